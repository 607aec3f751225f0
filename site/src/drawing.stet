// The tool in hand, the stroke that it's making, and the strokes that can be undone.
import shading { Vec2 }
import extra/undo
import ./rules/districts { District }
import ./rules/land { Land }
import ./tools { Hand, Tool }
import ./rules/walls { Walls }
import ./world

// The first finger of a pinch may slide this far before the second one lands.
const slip_pixels: F32 = 24

pub var hand = Hand {}
pub var history = undo.History<Land>.new(30)

// While a stroke is being made, these are the land as it was before, where the pointer is, and how
// far it has gone.
var before: Land? = none
var last_place = Vec2.zero()
var pixels_gone: F32 = 0
pub live is_in_stroke = @before is not none

pub fn pick_up(tool: Tool) { @hand.tool = tool }

pub fn size_brush(pixels: Int) { @hand.brush_pixels = pixels }

pub fn choose(district: District) {
  @hand.district = district
  if @hand.tool != :fill { @hand.tool = :paint }
}

pub fn begin(place: Vec2, pixels_per_cell: F32) {
  (@before, @last_place, @pixels_gone) = (world.land, place, 0)
  held = @hand
  world.preview((edit land) => held.press(edit land, place, pixels_per_cell))
}

pub fn extend(place: Vec2, pixels_per_cell: F32) {
  (from, held) = (replace(edit @last_place, place), @hand)
  @pixels_gone += (place - from).length() * pixels_per_cell
  world.preview((edit land) => held.drag(edit land, from, place, pixels_per_cell))
}

pub fn finish() {
  if @before.take() is some(earlier) and earlier != world.land {
    @history.record(earlier)
    world.save()
  }
}

// Ends the stroke early, as when a second finger lands. One that has hardly begun is taken back,
// since a pinch was probably meant.
pub fn interrupt() {
  if @pixels_gone > slip_pixels { return finish() }
  if @before.take() is some(earlier) { restore(earlier) }
}

pub fn undo_stroke() {
  finish()
  var earlier = copy world.land
  if @history.undo(edit earlier) { restore(earlier) }
}

pub fn redo_stroke() {
  finish()
  var later = copy world.land
  if @history.redo(edit later) { restore(later) }
}

pub fn forget_strokes() {
  @before = none
  @history.clear()
}

// Only what was drawn comes back. The customs and the other settings stay as they are now.
fn restore(earlier: Land) {
  world.change((edit land) => {
    land.homes = earlier.homes
    land.walls = Walls { ..earlier.walls, are_gates_open: land.walls.are_gates_open }
  })
}
