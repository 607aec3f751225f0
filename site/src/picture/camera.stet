// Which part of the land the canvas shows. Places on the land are measured in cells, and points on
// the canvas in CSS pixels.
import shading { Camera2d, Vec2, clamp, vec2 }
import ../rules/grid

pub const land_size = vec2(F32(grid.width), F32(grid.height))

pub const most_zoom: F32 = 32

// At a `zoom` of 1 the whole land just fits in the canvas.
pub type Camera {
  pub readonly canvas_size: Vec2 = vec2(800, 500),
  center: Vec2 = land_size / 2,
  pub readonly zoom: F32 = 1,
}

pub fn Camera.new() -> Camera { Camera {} }

pub fn Camera.pixels_per_cell(self) -> F32 {
  min(@canvas_size.x / land_size.x, @canvas_size.y / land_size.y) * @zoom
}

pub fn Camera.area(self) -> Camera2d {
  size = @canvas_size / @pixels_per_cell()
  Camera2d { top_left: @center - size / 2, size }
}

pub fn Camera.cells_in_sight(self) -> grid.Area {
  (low, high) = (@place_under(Vec2.zero()), @place_under(@canvas_size) + 1)
  grid.Area {
    left: low.x.to_int_clamped(),
    top: low.y.to_int_clamped(),
    right: high.x.to_int_clamped(),
    bottom: high.y.to_int_clamped(),
  }
}

pub fn Camera.resize(edit self, canvas_size: Vec2) {
  @canvas_size = canvas_size.max(vec2(1, 1))
  @keep_on_land()
}

pub fn Camera.place_under(self, point: Vec2) -> Vec2 {
  @center + (point - @canvas_size / 2) / @pixels_per_cell()
}

pub fn Camera.point_of(self, place: Vec2) -> Vec2 {
  (place - @center) * @pixels_per_cell() + @canvas_size / 2
}

// Zooms by `scale`, and moves so that what was under the point `from` is under the point `to`.
pub fn Camera.pan_and_zoom(edit self, from: Vec2, to: Vec2, scale: F32) {
  held = @place_under(from)
  @zoom = clamp(@zoom * scale, 1, most_zoom)
  @center += held - @place_under(to)
  @keep_on_land()
}

// Each way, the land either fills the canvas or is in the middle of it.
fn Camera.keep_on_land(edit self) {
  margin = (@area().size / 2).min(land_size / 2)
  @center = @center.max(margin).min(land_size - margin)
}
