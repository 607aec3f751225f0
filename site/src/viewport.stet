// Which part of the land is in view, and where the pointer is on it. pointing.stet moves them by
// mouse and touch, and steering.stet by the keyboard.
import shading { Vec2, vec2 }
import extra/gestures
import ./picture/camera { Camera }
import ./rules/grid { Cell }
import ./landmarks
import ./world

// The pointer picks out the richest neighbor within this many pixels, since a cell is hard to hit.
const pick_pixels: F32 = 9

pub var camera = Camera()

// Where the pointer is on the canvas, if it's there.
pub var pointer: Vec2? = none

pub fn put_pointer(point: Vec2) { @pointer = point }

pub fn hide_pointer() { @pointer = none }

// The neighbor whom the readout names.
pub fn picked_cell() -> Cell? {
  place = @camera.place_under(try @pointer)
  landmarks.richest_near(place, pick_pixels / @camera.pixels_per_cell(), world.latest.shells)
}

pub fn resize(canvas_size: Vec2) {
  if canvas_size != @camera.canvas_size { @camera.resize(canvas_size) }
}

// What was under the point `from` comes to be under `to`.
pub fn pan(from: Vec2, to: Vec2) { @camera.pan_and_zoom(from, to, 1) }

pub fn zoom_by(scale: F64) {
  middle = @camera.canvas_size / 2
  @camera.pan_and_zoom(middle, middle, F32(scale))
}

pub fn move_by(motion: gestures.Motion) {
  to = vec2(F32(motion.x), F32(motion.y))
  @camera.pan_and_zoom(to - vec2(F32(motion.dx), F32(motion.dy)), to, F32(motion.scale))
}
