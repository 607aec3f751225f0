// The pointers on the canvas. One draws with the tool in hand. Two fingers, another button or the
// wheel move the camera, whatever the tool is. The keyboard can take the place of a pointer.
import browser
import shading { Vec2, vec2 }
import extra/gestures
import ./picture/camera { Camera }
import ./drawing
import ./following
import ./rules/grid { Cell }
import ./landmarks
import ./presses
import ./world

// How far an arrow key moves the pointer.
const step_pixels: F32 = 8

// The pointer picks out the richest neighbor within this many pixels, since a cell is hard to hit.
const pick_pixels: F32 = 9

// The first finger of a pinch may slide this far from where it landed.
const slip_pixels: F32 = 24

pub var camera = Camera()

// Where the pointer is on the canvas, if it's there.
pub var pointer: Vec2? = none

// Whether the arrow keys move the pointer. After a press on the land they move the camera instead.
pub var is_steered = true

var pressed = gestures.Pointers.new()

// The Follow tool waits for its pointer to lift, since a press may be the start of a pinch.
var is_picking = false

// A finger or a pen, and the places on the land where it has been.
data Touch { id: Int, places: List<Vec2>, pixels_per_cell: F32 }

// For the same reason, a touch draws nothing until it has lifted, or has slid too far for a pinch.
var undecided: Touch? = none

// The neighbor whom the readout names.
pub fn picked_cell() -> Cell? {
  place = @camera.place_under(try @pointer)
  landmarks.richest_near(place, pick_pixels / @camera.pixels_per_cell(), world.latest.shells)
}

fn follow_picked() { following.follow(picked_cell() else return) }

pub fn resize(canvas_size: Vec2) {
  if canvas_size != @camera.canvas_size { @camera.resize(canvas_size) }
}

// Notes where the pointer is, and returns the place on the land that's under it.
fn track(event: PointerEvent) -> Vec2 {
  point = vec2(F32(event.x), F32(event.y))
  resize(vec2(F32(event.width), F32(event.height)))
  @pointer = point
  @camera.place_under(point)
}

pub fn press(event: PointerEvent) {
  end_keyed_stroke()
  @is_steered = false
  place = track(event)
  @pressed.press(event)
  @is_picking = @pressed.count() == 1 and event.button == 0 and drawing.hand.tool == :follow
  if @pressed.count() > 1 {
    break_off()
  } else if event.button == 0 and drawing.hand.tool is not :move | :follow {
    if event.touch or event.pen {
      @undecided = Touch {
        id: event.id,
        places: [place],
        pixels_per_cell: @camera.pixels_per_cell(),
      }
    } else {
      drawing.begin(place, @camera.pixels_per_cell())
    }
  }
}

// One finger of a pinch may miss the land, so this hears every press on the page.
pub fn press_anywhere(event: PointerEvent) {
  if browser.event_of(event.handle)?.as<browser.PointerEvent>()?.is_primary == false {
    (@undecided, @is_picking) = (none, false)
  }
}

pub fn move(event: PointerEvent) {
  end_keyed_stroke()
  (place, motion) = (track(event), @pressed.move(event))
  if edit @undecided is some(touch) {
    if touch.id != event.id { return }
    touch.places.push(place)
    if (place - touch.places[0]).length() * touch.pixels_per_cell > slip_pixels { draw_touch() }
  } else if drawing.is_in_stroke {
    drawing.extend(place, @camera.pixels_per_cell())
  } else if not @is_picking and motion is some(moved) {
    follow(moved)
  }
}

pub fn lift(event: PointerEvent) {
  @pressed.lift(event)
  if replace(edit @is_picking, false) {
    follow_picked()

    // The page may have scrolled to the card, and even if not, a second tap could pick a neighbor.
    presses.spend()
  }

  draw_touch()
  drawing.finish()
}

// Begins the stroke of a touch that was undecided, from where it landed.
fn draw_touch() {
  Touch { places, pixels_per_cell, .. } = @undecided.take() else return
  drawing.begin(places[0], pixels_per_cell)
  for place in places[1..] { drawing.extend(place, pixels_per_cell) }
}

pub fn cancel(event: PointerEvent) {
  @pressed.cancel(event)
  break_off()
}

// What has been drawn stays, and what was still waiting never happens.
fn break_off() {
  (@undecided, @is_picking) = (none, false)
  drawing.finish()
}

pub fn leave() { @pointer = none }

pub fn turn_wheel(event: PointerEvent) {
  _ = track(event)
  follow(gestures.wheel(event, always_zooms: true))
}

pub fn press_key(event: KeyEvent) {
  size = @camera.canvas_size
  follow(gestures.key(event, F64(size.x), F64(size.y)) else return)
}

table way_of(key: Str) -> Vec2? {
  "ArrowLeft"  => vec2(-1, 0)
  "ArrowRight" => vec2(1, 0)
  "ArrowUp"    => vec2(0, -1)
  "ArrowDown"  => vec2(0, 1)
  else         => none
}

// While the land has the focus, the arrows move the pointer, Shift drags it, and Enter clicks.
pub fn steer(event: KeyEvent) {
  if not @is_steered or event.ctrl or event.meta or event.alt { return press_key(event) }
  if way_of(event.key) is some(way) {
    step(way * step_pixels, event.shift)
  } else {
    drawing.finish()
    if event.key is not "Enter" | " " { return press_key(event) }
    click(@camera.place_under(show_pointer()))
  }

  event.prevent_default()
}

fn click(place: Vec2) {
  if drawing.hand.tool == :follow { return follow_picked() }
  drawing.begin(place, @camera.pixels_per_cell())
  drawing.finish()
}

// The camera follows a pointer that's pushed against the edge of the canvas.
fn step(offset: Vec2, is_drag: Bool) {
  (from, scale) = (show_pointer(), @camera.pixels_per_cell())
  to = (from + offset).max(Vec2.zero()).min(@camera.canvas_size)
  @pointer = to
  if is_drag and drawing.hand.tool == :move { return @camera.follow(from, to, 1) }
  if is_drag and not drawing.is_in_stroke { drawing.begin(@camera.place_under(from), scale) }
  @camera.follow(from + offset, to, 1)
  if is_drag { drawing.extend(@camera.place_under(to), scale) } else { drawing.finish() }
}

// A pointer that isn't on the canvas starts in its middle.
fn show_pointer() -> Vec2 {
  point = @pointer else @camera.canvas_size / 2
  @pointer = point
  point
}

pub fn release_key(event: KeyEvent) {
  if event.key == "Shift" { end_keyed_stroke() }

  // Only the element that Tab has arrived at hears it come up.
  if event.key == "Tab" {
    @is_steered = true
    _ = show_pointer()
  }
}

pub fn lose_focus() {
  end_keyed_stroke()
  if @is_steered { leave() }
}

fn end_keyed_stroke() {
  if @is_steered { drawing.finish() }
}

pub fn zoom_by(scale: F64) {
  middle = @camera.canvas_size / 2
  @camera.follow(middle, middle, F32(scale))
}

fn follow(motion: gestures.Motion) {
  to = vec2(F32(motion.x), F32(motion.y))
  @camera.follow(to - vec2(F32(motion.dx), F32(motion.dy)), to, F32(motion.scale))
}
