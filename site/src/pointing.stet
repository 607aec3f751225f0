// The pointers on the canvas. One draws with the tool in hand. Two fingers, another button or the
// wheel move the camera, whatever the tool is.
import shading { Vec2, vec2 }
import extra/gestures
import ./picture/camera { Camera }
import ./drawing

pub var camera = Camera()

// Where the pointer is on the canvas, if it's there.
pub var pointer: Vec2? = none

var pressed = gestures.Pointers.new()

pub fn resize(canvas_size: Vec2) {
  if canvas_size != @camera.canvas_size { @camera.resize(canvas_size) }
}

// Notes where the pointer is, and returns the place on the land that's under it.
fn track(event: PointerEvent) -> Vec2 {
  point = vec2(F32(event.x), F32(event.y))
  resize(vec2(F32(event.width), F32(event.height)))
  @pointer = point
  @camera.place_under(point)
}

pub fn press(event: PointerEvent) {
  place = track(event)
  @pressed.press(event)
  if @pressed.count() > 1 {
    drawing.interrupt()
  } else if event.button == 0 and drawing.hand.tool != :move {
    drawing.begin(place, @camera.pixels_per_cell())
  }
}

pub fn move(event: PointerEvent) {
  (place, motion) = (track(event), @pressed.move(event))
  if drawing.is_in_stroke {
    drawing.extend(place, @camera.pixels_per_cell())
  } else if motion is some(moved) {
    follow(moved)
  }
}

pub fn lift(event: PointerEvent) {
  @pressed.lift(event)
  drawing.finish()
}

pub fn cancel(event: PointerEvent) {
  @pressed.cancel(event)
  drawing.interrupt()
}

pub fn leave() { @pointer = none }

pub fn turn_wheel(event: PointerEvent) {
  _ = track(event)
  follow(gestures.wheel(event, always_zooms: true))
}

pub fn press_key(event: KeyEvent) {
  size = @camera.canvas_size
  follow(gestures.key(event, F64(size.x), F64(size.y)) else return)
}

pub fn zoom_by(scale: F64) {
  middle = @camera.canvas_size / 2
  @camera.follow(middle, middle, F32(scale))
}

fn follow(motion: gestures.Motion) {
  to = vec2(F32(motion.x), F32(motion.y))
  @camera.follow(to - vec2(F32(motion.dx), F32(motion.dy)), to, F32(motion.scale))
}
