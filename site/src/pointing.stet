// The pointer on the canvas, which draws with the tool in hand.
import shading { Vec2, vec2 }
import ./camera { Camera }
import ./drawing

pub var camera = Camera()

// Where the pointer is on the canvas, if it's there.
pub var pointer: Vec2? = none

pub fn resize(canvas_size: Vec2) {
  if canvas_size != @camera.canvas_size { @camera.resize(canvas_size) }
}

fn point_of(event: PointerEvent) -> Vec2 { vec2(F32(event.x), F32(event.y)) }

pub fn press(event: PointerEvent) {
  resize(vec2(F32(event.width), F32(event.height)))
  @pointer = point_of(event)
  if event.button == 0 { drawing.begin(@camera.place_under(point_of(event)), @camera.pixels_per_cell()) }
}

pub fn move(event: PointerEvent) {
  @pointer = point_of(event)
  drawing.extend(@camera.place_under(point_of(event)), @camera.pixels_per_cell())
}

pub fn lift(event: PointerEvent) { drawing.finish() }

pub fn cancel(event: PointerEvent) { drawing.abandon() }

pub fn leave() { @pointer = none }
