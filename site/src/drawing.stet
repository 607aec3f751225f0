// The tool in hand, the stroke that it's making, and the strokes that can be undone.
import shading { Vec2 }
import extra/undo
import ./rules/districts { District }
import ./rules/land { Land }
import ./tools { Hand, Tool }
import ./rules/walls { Walls }
import ./world

pub var hand = Hand {}
pub var history = undo.History<Land>.new(30)

// While a stroke is being made, these are the land as it was before, and where the pointer is.
var before: Land? = none
var last_place = Vec2.zero()
pub live is_in_stroke = @before is not none

pub fn pick_up(tool: Tool) { @hand.tool = tool }

pub fn size_brush(pixels: Int) { @hand.brush_pixels = pixels }

pub fn choose(district: District) {
  @hand.district = district
  if @hand.tool != :fill { @hand.tool = :paint }
}

// Rounds are played on a stroke from now on, so it mustn't begin until it's sure to be meant.
pub fn begin(place: Vec2, pixels_per_cell: F32) {
  (@before, @last_place) = (world.land, place)
  held = @hand
  world.preview((edit land) => held.press(edit land, place, pixels_per_cell))
}

pub fn extend(place: Vec2, pixels_per_cell: F32) {
  (from, held) = (replace(edit @last_place, place), @hand)
  world.preview((edit land) => held.drag(edit land, from, place, pixels_per_cell))
}

pub fn finish() {
  if @before.take() is some(earlier) and earlier != world.land {
    @history.record(earlier)
    world.save()
  }
}

pub fn undo_stroke() {
  finish()
  var earlier = copy world.land
  if @history.undo(edit earlier) { restore(earlier) }
}

pub fn redo_stroke() {
  finish()
  var later = copy world.land
  if @history.redo(edit later) { restore(later) }
}

pub fn forget_strokes() {
  @before = none
  @history.clear()
}

// Only what was drawn comes back. The customs and the other settings stay as they are now.
fn restore(earlier: Land) {
  world.change((edit land) => {
    land.homes = earlier.homes
    land.walls = Walls { ..earlier.walls, are_gates_open: land.walls.are_gates_open }
  })
}
