// The colors of the terrain and the sea, and the light on them.
import shading {
  Rgb, Vec2, Vec3, direction, fract, mix, noise, rgb, saturate, smoothstep, srgb, vec2, vec3,
}
import ./relief { HeightMap, Shore }

const deep_sea = srgb(0x0e3157)
const open_sea = srgb(0x135a8c)
const shallows = srgb(0x2c92c0)
const sand = srgb(0xd9cd9a)
const meadow = srgb(0x4f9654)
const pasture = srgb(0x93a84e)
const forest = srgb(0x3b7444)
const rock = srgb(0x9a6a3c)
const gold = srgb(0xffb52e)
const white_gold = srgb(0xfff3c9)

const sunlight = rgb(1.75, 1.42, 1.05)
const skylight = rgb(0.17, 0.23, 0.42)

// How many cells a sunbeam drops for each that it crosses.
const sun_slope: F32 = 0.55

// The way to the sun, which wanders about the northwest.
fn sun_bearing(time: F32) -> Vec2 { direction(3.75 + (time * 0.04).sin() * 0.45) }

// How much of the sun can be seen from a place, from 0 to 1.
pub fn sunshine(heights: HeightMap, place: Vec2, time: F32) -> F32 {
  (bearing, here) = (sun_bearing(time), heights.at(place))
  var light: F32 = 1
  for k in 1..15 {
    distance = F32(k) * (0.3 + F32(k) * 0.045)
    clearance = here + distance * sun_slope - heights.at(place + bearing * distance)
    light = min(light, 0.5 + clearance / distance * 3)
  }

  clouds = noise(place * 0.013 + vec2(0.02, 0.008) * time)
  saturate(light) * (1 - smoothstep(0.5, 0.95, clouds) * 0.3)
}

// `pixel_size` is in cells, and `sun` is what `sunshine` gave.
pub fn color_at(heights: HeightMap, place: Vec2, sun: F32, pixel_size: F32, time: F32) -> Rgb {
  shore = heights.shore(place)

  // From afar, a hill and a beach on every islet would only be noise.
  nearness = smoothstep(0.25, 0.05, pixel_size)
  detail = max(shore.firmness, mix(0.2, 1, nearness))
  height = mix(1, heights.at(place), detail)
  slope = slope_at(heights, place, max(pixel_size, 0.08)) * detail
  soil = soil_color(height, place).mix(sand, smoothstep(0.2, 0, shore.freeboard) * nearness * 0.8)

  // The banks show instead. Each is lit as a whole, and the islets between them are dark.
  rise = shore.shallowness - heights.shore(place + sun_bearing(time) * 1.5).shallowness
  brightness = mix(0.5, 1, smoothstep(0.3, 0.75, shore.shallowness))
  blur = min(pixel_size * 0.7, 0.3)
  sea_color(shore, place, mix(0.7, 1, sun), nearness, time).mix(
    land_color(soil, height, slope, mix(1, sun, detail), time) * brightness,
    smoothstep(-blur, blur, shore.freeboard),
  ) * (1 + rise * 0.7)
}

fn slope_at(heights: HeightMap, place: Vec2, step: F32) -> Vec2 {
  vec2(
    heights.at(place + vec2(step, 0)) - heights.at(place - vec2(step, 0)),
    heights.at(place + vec2(0, step)) - heights.at(place - vec2(0, step)),
  ) / (step * 2)
}

// The patches of paler grass mean nothing. They only keep an equal land from looking like a cloth.
fn soil_color(height: F32, place: Vec2) -> Rgb {
  grass = meadow.mix(pasture, noise(place * 0.035) * 0.6 + noise(place * 0.13) * 0.3)
  sand
    .mix(grass, smoothstep(0.25, 0.65, height))
    .mix(forest, smoothstep(1.05, 1.6, height))
    .mix(rock, smoothstep(1.5, 2.3, height))
    .mix(gold, smoothstep(2.2, 3.6, height))
    .mix(white_gold, smoothstep(4.5, 10, height))
}

fn land_color(soil: Rgb, height: F32, slope: Vec2, sun: F32, time: F32) -> Rgb {
  normal = Vec3.of(slope * -1, 1).normalize_or_zero()
  to_sun = Vec3.of(sun_bearing(time), sun_slope).normalize_or_zero()
  gleam = saturate(normal.dot((to_sun + vec3(0, 0, 1)).normalize_or_zero())).powi(12)
  metal = smoothstep(2.2, 3.6, height)
  soil * (
    sunlight * (sun * (saturate(normal.dot(to_sun)) + gleam * metal)) + skylight
      + gold * (metal * 0.06)
  )
}

fn sea_color(shore: Shore, place: Vec2, sun: F32, nearness: F32, time: F32) -> Rgb {
  water = deep_sea
    .mix(open_sea, smoothstep(0, 0.4, shore.shallowness))
    .mix(shallows, smoothstep(0.35, 1, shore.shallowness))
  ripples = noise(place * vec2(0.5, 1.3) + vec2(0.3, 0.5) * time)
    * noise(place * vec2(0.8, 1.9) - vec2(0.4, 0.2) * time)
  surf = smoothstep(-0.25, 0, shore.freeboard)
    * smoothstep(0.5, 1, fract(shore.freeboard * 4 - time * 0.3))
  water * (skylight + sunlight * (sun * (0.4 + ripples * 0.25)))
    + sunlight * (surf * nearness * 0.08)
}
