// The shape of the terrain. Each neighbor's shells make a heap whose volume follows their number,
// so the land is a flat plain of height 1 while everyone is equal. The sea doesn't go by height,
// since a heap spreads, and would hide the broke beside it. It goes by who's broke.
import gpu
import graphics as g
import math { tau }
import shading {
  Camera2d, Rgb, Rgba, Vec2, black, direction, exp, mix, noise, rgb, saturate, smoothstep,
  transparent, vec2,
}
import ./camera { land_size }
import ../rules/grid
import ../rules/shells { Shells, starting_shells }

// A fortune of 1 is what everyone starts with. Up to this much of it raises the ground, and the
// rest is piled on top as a peak.
const ground_limit: F32 = 2

// Only the peak of a fortune that's greater than this can cover a neighbor who's broke.
const great_fortune: F32 = 10

// A place with less footing than this is under water.
const least_footing: F32 = 0.55

// Peaks that are just out of sight still cast their shadows into it.
const margin_cells: F32 = 10

// `dryness` is 0 for someone who's broke, and 1 for anyone else.
pub data Heap { at: Vec2, fortune: F32, dryness: F32 = 1 }

// The heaps lag a moment behind the shells, so that the land swells and doesn't flicker.
pub type Relief { pub readonly heaps: g.Grid<Heap> }

pub fn Relief.new() -> Relief {
  var heaps = g.Grid.filled(grid.width, grid.height, Heap { at: Vec2.zero(), fortune: 1 })
  heaps.update((x, y, edit heap) => { heap.at = vec2(F32(x), F32(y)) + 0.5 })
  Relief { heaps }
}

pub fn Relief.ease_toward(edit self, shells: [Shells], seconds: F32) {
  (counts, catch_up) = (gpu.Buffer.of(shells), 1 - exp(seconds * -5))
  @heaps.cells.each((cell, edit heap) => {
    fortune = F32(counts.items()[cell]) / F32(starting_shells)
    heap.fortune += (fortune - heap.fortune) * catch_up
    heap.dryness += ((if fortune > 0 { 1 } else { 0 }) - heap.dryness) * catch_up
  })
}

// The heights in one part of the land, for one frame. In `texture`, red is the height, and green is
// how much of it great fortunes have raised. Each pixel of `shores` is a cell's `shore_at`.
pub data HeightMap { texture: g.Texture, area: Camera2d, shores: g.Texture }

pub fn HeightMap.at(self, place: Vec2) -> F32 { @sample(place).r }

fn HeightMap.sample(self, place: Vec2) -> Rgba {
  @texture.sample((place - @area.top_left) / @area.size)
}

// A place is land if its `freeboard` is above 0, and sea if it's below. `shallowness` runs from 0
// in the open sea to 1 on a bank, and `firmness` from 0 among islets to 1 on mainland or a peak.
pub data Shore { freeboard: F32, shallowness: F32, firmness: F32 }

// In the middle of a cell, all that counts is that neighbor's own footing and any great peak. A
// peak's foot stays under water, or peaks would cover half of a district where nearly all are
// broke.
pub fn HeightMap.shore(self, place: Vec2) -> Shore {
  (cell, peaks) = (@shores.sample(place / land_size), @sample(place).g)
  Shore {
    freeboard: cell.r + peaks * 0.27 - least_footing,
    shallowness: saturate(cell.g + peaks * 0.5),
    firmness: saturate(cell.b + peaks * 0.7),
  }
}

pub fn Relief.draw_heights(
  self,
  edit frame: g.Frame,
  seen: Camera2d,
  width: g.Extent,
  height: g.Extent,
) -> HeightMap {
  area = Camera2d { top_left: seen.top_left - margin_cells, size: seen.size + margin_cells * 2 }
  ground = draw_cells(edit frame, (column, row) => ground_at(@heaps, column, row))
  shores = draw_cells(edit frame, (column, row) => shore_at(@heaps.at(column, row), ground))
  texture = frame.render_to_texture(
    width,
    height,
    transparent,
    format: :rg16_float,
    (edit pass) => {
      pass.camera = area
      pass.fill(pixel => rgb(smoothly(ground, pixel.position_2d()).r, 0, 0))
      @draw_heaps(
        edit pass,
        :sum,
        heap => heap.peak_radius(),
        (offset, heap) => (rgb(1, heap.greatness(), 0) * heap.peak_height(offset)).opaque(),
      )
    },
  )

  HeightMap { texture, area, shores }
}

inline fn draw_cells(edit frame: g.Frame, color_at: pure fn(Size, Size) -> Rgb) -> g.Texture {
  frame.render_to_texture(
    grid.width,
    grid.height,
    transparent,
    (edit pass) => pass.fill(pixel => color_at(pixel.column(), pixel.row())),
  )
}

// A point of the circle around a heap. `offset` is from its center, in radii.
data Spot { offset: Vec2, heap: Heap }

// Colors a circle around each heap whose radius isn't 0. Each circle is cut from one triangle of a
// single long list, which some GPUs draw many times faster than a hundred thousand quads.
pub inline fn Relief.draw_heaps(
  self,
  edit pass: g.RenderPass,
  blend: g.Blend,
  radius_of: pure fn(Heap) -> F32,
  color_at: pure fn(Vec2, Heap) -> Rgba?,
) {
  camera = pass.camera
  pass.draw(
    :triangles,
    grid.population * 3,
    1,
    blend,
    (corner, _) => {
      heap = try @heaps.cells.items().get(corner / 3)
      radius = radius_of(heap)
      if radius <= 0 { return none }
      offset = direction(F32(corner % 3) * (tau / 3)) * 2
      (camera.project(heap.at + offset * radius), Spot { offset, heap })
    },
    (_, spot, _) => if spot.offset.length() < 1 { color_at(spot.offset, spot.heap) } else { none },
  )
}

// Weighted averages of the neighbors around a cell. Red is the ground's height, green is their
// fortunes short of great ones, and blue is the share of them who have any shells.
fn ground_at(heaps: g.Grid<Heap>, column: Size, row: Size) -> Rgb {
  average((across, down) => {
    heap = heaps.at(column + across, row + down)
    rgb(min(heap.fortune, ground_limit), min(heap.fortune, great_fortune), heap.dryness)
  })
}

// Red is a neighbor's footing, which is 0 if they're broke, and otherwise keeps them above water.
// Green is the shallowness, and blue is the firmness. Islets of one size would look like noise, so
// where there are more shells nearby they're larger, and stand on a bank in shallower water.
fn shore_at(heap: Heap, ground: g.Texture) -> Rgb {
  // Each sample is taken where four cells meet, so that none is skipped.
  nearby = average((across, down) => {
    ground.sample((heap.at + vec2(F32(across), F32(down)) * 2 + 0.5) / land_size).rgb()
  })

  (bank, mainland) = (smoothstep(0.9, 1.08, nearby.g), smoothstep(0.55, 0.85, nearby.b))
  rgb(
    heap.dryness * mix(0.75 + bank * bank * 0.65, 0.95, mainland),
    nearby.b * 0.7 + nearby.g * 0.1 + max(bank, mainland) * 0.5,
    mainland,
  )
}

// A weighted average over five steps each way, in which the middle counts most.
inline fn average(value_at: pure fn(Int, Int) -> Rgb) -> Rgb {
  var sum = black, weights: F32 = 0
  for down in -2..3 {
    for across in -2..3 {
      weight = exp(F32(across * across + down * down) * -0.35)
      sum += value_at(across, down) * weight
      weights += weight
    }
  }

  sum / weights
}

// Reads a texture that has a pixel for each cell. Four samples hide the creases that one would
// show.
pub fn smoothly(texture: g.Texture, place: Vec2) -> Rgba {
  (
    texture.sample((place + vec2(-0.25, -0.25)) / land_size)
      + texture.sample((place + vec2(0.25, -0.25)) / land_size)
      + texture.sample((place + vec2(-0.25, 0.25)) / land_size)
      + texture.sample((place + vec2(0.25, 0.25)) / land_size)
  ) / 4
}

// This goes from 0 to 1 by degrees, so that no peak jumps out of the water.
fn Heap.greatness(self) -> F32 { smoothstep(great_fortune, great_fortune * 1.2, @fortune) }

// A peak grows in all three directions at once, so each goes by the cube root of its volume.
pub fn Heap.peak_size(self) -> F32 { max(@fortune - ground_limit, 1e-6).pow(1.0 / 3.0) }

fn Heap.peak_radius(self) -> F32 {
  if @fortune > ground_limit { 0.6 + @peak_size() * 1.5 } else { 0 }
}

// A peak is a hollow-sided cone. Ridges run down from its tip, and fade out toward its foot.
fn Heap.peak_height(self, offset: Vec2) -> F32 {
  radius = max(@peak_radius(), 0.1)
  bearing = offset.normalize_or_zero() * 1.1 + offset * 1.3 + @at * 0.37
  gullies = (noise(bearing) - 0.5).abs() + (noise(bearing * 1.9 + offset * 4) - 0.5).abs() * 0.45
  distance = offset.length()
  roughness = smoothstep(1.5, 4, radius) * saturate(1.5 - distance * 1.5)
  slope = saturate(1 - distance * (1 + gullies * roughness))
  slope * slope * (@fortune - ground_limit) * 2.5 / (radius * radius)
}
