// Which part of the land the canvas shows. Places on the land are measured in cells, and points on
// the canvas in CSS pixels.
import shading { Camera2d, Vec2, clamp, vec2 }
import ./grid

pub const land_size = vec2(F32(grid.width), F32(grid.height))

// At a `zoom` of 1 the whole land just fits in the canvas.
pub type Camera {
  pub readonly canvas_size: Vec2 = vec2(800, 500),
  center: Vec2 = land_size / 2,
  zoom: F32 = 1,
}

pub fn Camera.new() -> Camera { Camera {} }

pub fn Camera.pixels_per_cell(self) -> F32 {
  min(@canvas_size.x / land_size.x, @canvas_size.y / land_size.y) * @zoom
}

pub fn Camera.area(self) -> Camera2d {
  size = @canvas_size / @pixels_per_cell()
  Camera2d { top_left: @center - size / 2, size }
}

pub fn Camera.resize(edit self, canvas_size: Vec2) { @canvas_size = canvas_size.max(vec2(1, 1)) }

pub fn Camera.place_under(self, point: Vec2) -> Vec2 {
  @center + (point - @canvas_size / 2) / @pixels_per_cell()
}
