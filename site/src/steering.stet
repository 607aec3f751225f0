// The keyboard, which can move the view, or take the place of a pointer on the land.
import shading { Vec2, vec2 }
import extra/gestures
import ./drawing
import ./following
import ./viewport

// How far an arrow key moves the pointer.
const step_pixels: F32 = 8

// Whether the arrow keys move the pointer. After a press on the land they move the view instead.
pub var is_steered = true

pub fn move_view(event: KeyEvent) {
  size = viewport.camera.canvas_size
  viewport.move_by(gestures.key(event, F64(size.x), F64(size.y)) else return)
}

table way_of(key: Str) -> Vec2? {
  "ArrowLeft"  => vec2(-1, 0)
  "ArrowRight" => vec2(1, 0)
  "ArrowUp"    => vec2(0, -1)
  "ArrowDown"  => vec2(0, 1)
  else         => none
}

// While the land has the focus, the arrows move the pointer, Shift drags it, and Enter clicks.
pub fn steer(event: KeyEvent) {
  if not @is_steered or event.ctrl or event.meta or event.alt { return move_view(event) }
  if way_of(event.key) is some(way) {
    step(way * step_pixels, event.shift)
  } else {
    drawing.finish()
    if event.key is not "Enter" | " " { return move_view(event) }
    click(viewport.camera.place_under(show_pointer()))
  }

  event.prevent_default()
}

fn click(place: Vec2) {
  if drawing.hand.tool == :follow { return following.follow_picked() }
  drawing.begin(place, viewport.camera.pixels_per_cell())
  drawing.finish()
}

// A pointer that's pushed against the edge of the canvas moves the view.
fn step(offset: Vec2, is_drag: Bool) {
  (from, scale) = (show_pointer(), viewport.camera.pixels_per_cell())
  to = (from + offset).max(Vec2.zero()).min(viewport.camera.canvas_size)
  viewport.put_pointer(to)
  if is_drag and drawing.hand.tool == :move { return viewport.pan(from, to) }
  if is_drag and not drawing.is_in_stroke {
    drawing.begin(viewport.camera.place_under(from), scale)
  }

  viewport.pan(from + offset, to)
  if is_drag { drawing.extend(viewport.camera.place_under(to), scale) } else { drawing.finish() }
}

// A pointer that isn't on the canvas starts in its middle.
fn show_pointer() -> Vec2 {
  point = viewport.pointer else viewport.camera.canvas_size / 2
  viewport.put_pointer(point)
  point
}

pub fn release_key(event: KeyEvent) {
  if event.key == "Shift" { end_keyed_stroke() }

  // Only the element that Tab has arrived at hears it come up.
  if event.key == "Tab" {
    @is_steered = true
    _ = show_pointer()
  }
}

pub fn lose_focus() {
  end_keyed_stroke()
  if @is_steered { viewport.hide_pointer() }
}

pub fn end_keyed_stroke() {
  if @is_steered { drawing.finish() }
}

// A mouse or a finger has pressed on the land, and has the pointer until Tab comes back to it.
pub fn give_way() {
  end_keyed_stroke()
  @is_steered = false
}
