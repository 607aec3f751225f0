// The shape of the terrain. Each neighbor's shells make a heap whose volume follows their number,
// so the land is a flat plain of height 1 while everyone is equal.
import gpu
import graphics as g
import math { tau }
import shading {
  Camera2d, Rgba, Vec2, direction, exp, gray, noise, saturate, smoothstep, transparent, vec2,
}
import ./camera { land_size }
import ../rules/grid
import ../rules/purses { Shells }

// A fortune of 1 is what everyone starts with. Up to this much of it raises the ground, and the
// rest is piled on top as a peak.
const ground_limit: F32 = 2

// Peaks that are just out of sight still cast their shadows into it.
const margin_cells: F32 = 10

pub data Heap { at: Vec2, fortune: F32 }

// The heaps follow the shells a moment behind, so that the land swells and doesn't flicker.
pub type Relief { pub readonly heaps: g.Grid<Heap> }

pub fn Relief.new() -> Relief {
  var heaps = g.Grid.filled(grid.width, grid.height, Heap { at: Vec2.zero(), fortune: 1 })
  heaps.update((x, y, edit heap) => { heap.at = vec2(F32(x), F32(y)) + 0.5 })
  Relief { heaps }
}

pub fn Relief.follow(edit self, shells: [Shells], seconds: F32) {
  (counts, catch_up) = (gpu.Buffer.of(shells), 1 - exp(seconds * -5))
  @heaps.cells.each((cell, edit heap) => {
    fortune = F32(counts.items()[cell]) / F32(purses.starting_shells)
    heap.fortune += (fortune - heap.fortune) * catch_up
  })
}

// The heights in one part of the land, for one frame.
pub data HeightMap { texture: g.Texture, area: Camera2d }

pub fn HeightMap.at(self, place: Vec2) -> F32 {
  @texture.sample((place - @area.top_left) / @area.size).r
}

pub fn Relief.draw_heights(
  self,
  edit frame: g.Frame,
  seen: Camera2d,
  width: g.Extent,
  height: g.Extent,
) -> HeightMap {
  area = Camera2d { top_left: seen.top_left - margin_cells, size: seen.size + margin_cells * 2 }
  ground = frame.render_to_texture(
    grid.width,
    grid.height,
    transparent,
    (edit pass) => pass.fill(pixel => gray(ground_height(@heaps, pixel.column(), pixel.row()))),
  )

  texture = frame.render_to_texture(width, height, transparent, format: :r16_float, (edit pass) => {
    pass.camera = area
    pass.fill(pixel => gray(smoothly(ground, pixel.position_2d()).r))
    @draw_heaps(
      edit pass,
      :sum,
      heap => heap.peak_radius(),
      (offset, heap) => gray(heap.peak_height(offset)).opaque(),
    )
  })

  HeightMap { texture, area }
}

// A point of the circle around a heap. `offset` is from its center, in radii.
data Spot { offset: Vec2, heap: Heap }

// Colors a circle around each heap whose radius isn't 0. Each circle is cut from one triangle of a
// single long list, which some GPUs draw many times faster than a hundred thousand quads.
pub inline fn Relief.draw_heaps(
  self,
  edit pass: g.RenderPass,
  blend: g.Blend,
  radius_of: pure fn(Heap) -> F32,
  color_at: pure fn(Vec2, Heap) -> Rgba?,
) {
  camera = pass.camera
  pass.draw(
    :triangles,
    grid.population * 3,
    1,
    blend,
    (corner, _) => {
      heap = try @heaps.cells.items().get(corner / 3)
      radius = radius_of(heap)
      if radius <= 0 { return none }
      offset = direction(F32(corner % 3) * (tau / 3)) * 2
      (camera.project(heap.at + offset * radius), Spot { offset, heap })
    },
    (_, spot, _) => if spot.offset.length() < 1 { color_at(spot.offset, spot.heap) } else { none },
  )
}

// A weighted average of the modest fortunes around a cell.
fn ground_height(heaps: g.Grid<Heap>, column: Size, row: Size) -> F32 {
  var sum: F32 = 0, weights: F32 = 0
  for down in -2..3 {
    for across in -2..3 {
      weight = exp(F32(across * across + down * down) * -0.35)
      sum += min(heaps.at(column + across, row + down).fortune, ground_limit) * weight
      weights += weight
    }
  }

  sum / weights
}

// Reads a texture that has a pixel for each cell. Four samples hide the creases that one would
// show.
pub fn smoothly(texture: g.Texture, place: Vec2) -> Rgba {
  (
    texture.sample((place + vec2(-0.25, -0.25)) / land_size)
      + texture.sample((place + vec2(0.25, -0.25)) / land_size)
      + texture.sample((place + vec2(-0.25, 0.25)) / land_size)
      + texture.sample((place + vec2(0.25, 0.25)) / land_size)
  ) / 4
}

// A peak grows in all three directions at once, so each goes by the cube root of its volume.
pub fn Heap.peak_size(self) -> F32 { max(@fortune - ground_limit, 1e-6).pow(1.0 / 3.0) }

fn Heap.peak_radius(self) -> F32 {
  if @fortune > ground_limit { 0.6 + @peak_size() * 1.5 } else { 0 }
}

// A peak is a hollow-sided cone. Ridges run down from its tip, and fade out toward its foot.
fn Heap.peak_height(self, offset: Vec2) -> F32 {
  radius = max(@peak_radius(), 0.1)
  bearing = offset.normalize_or_zero() * 1.1 + offset * 1.3 + @at * 0.37
  gullies = (noise(bearing) - 0.5).abs() + (noise(bearing * 1.9 + offset * 4) - 0.5).abs() * 0.45
  distance = offset.length()
  roughness = smoothstep(1.5, 4, radius) * saturate(1.5 - distance * 1.5)
  slope = saturate(1 - distance * (1 + gullies * roughness))
  slope * slope * (@fortune - ground_limit) * 2.5 / (radius * radius)
}
