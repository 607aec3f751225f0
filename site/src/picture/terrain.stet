// The colors of the terrain, and the light on it. Where people are poor, the land is under the sea.
import shading {
  Rgb, Vec2, Vec3, direction, fract, noise, rgb, saturate, smoothstep, srgb, vec2, vec3,
}
import ./relief { HeightMap }

const sea_level: F32 = 0.5

const deep_sea = srgb(0x0e3157)
const open_sea = srgb(0x11507a)
const shallows = srgb(0x35a7ab)
const sand = srgb(0xd9cd9a)
const meadow = srgb(0x4f9654)
const pasture = srgb(0x93a84e)
const forest = srgb(0x3b7444)
const rock = srgb(0x9a6a3c)
const gold = srgb(0xffb52e)
const white_gold = srgb(0xfff3c9)

const sunlight = rgb(1.75, 1.42, 1.05)
const skylight = rgb(0.17, 0.23, 0.42)

// How many cells a sunbeam drops for each that it crosses.
const sun_slope: F32 = 0.55

// The way to the sun, which wanders about the northwest.
fn sun_bearing(time: F32) -> Vec2 { direction(3.75 + (time * 0.04).sin() * 0.45) }

// How much of the sun can be seen from a place, from 0 to 1.
pub fn sunshine(heights: HeightMap, place: Vec2, time: F32) -> F32 {
  (bearing, here) = (sun_bearing(time), max(heights.at(place), sea_level))
  var light: F32 = 1
  for k in 1..15 {
    distance = F32(k) * (0.3 + F32(k) * 0.045)
    clearance = here + distance * sun_slope - heights.at(place + bearing * distance)
    light = min(light, 0.5 + clearance / distance * 3)
  }

  clouds = noise(place * 0.013 + vec2(0.02, 0.008) * time)
  saturate(light) * (1 - smoothstep(0.5, 0.95, clouds) * 0.3)
}

// `pixel_size` is in cells, and `sun` is what `sunshine` gave.
pub fn color_at(heights: HeightMap, place: Vec2, sun: F32, pixel_size: F32, time: F32) -> Rgb {
  height = heights.at(place)
  slope = slope_at(heights, place, max(pixel_size, 0.08))
  shore = slope.length() * pixel_size * 0.7 + 0.002
  sea_color(height, place, sun, time).mix(
    land_color(soil_color(height, place), height, slope, sun, time),
    smoothstep(-shore, shore, height - sea_level),
  )
}

fn slope_at(heights: HeightMap, place: Vec2, step: F32) -> Vec2 {
  vec2(
    heights.at(place + vec2(step, 0)) - heights.at(place - vec2(step, 0)),
    heights.at(place + vec2(0, step)) - heights.at(place - vec2(0, step)),
  ) / (step * 2)
}

// The patches of paler grass mean nothing. They only keep an equal land from looking like a cloth.
fn soil_color(height: F32, place: Vec2) -> Rgb {
  grass = meadow.mix(pasture, noise(place * 0.035) * 0.6 + noise(place * 0.13) * 0.3)
  sand
    .mix(grass, smoothstep(0.5, 0.72, height))
    .mix(forest, smoothstep(1.05, 1.6, height))
    .mix(rock, smoothstep(1.5, 2.3, height))
    .mix(gold, smoothstep(2.2, 3.6, height))
    .mix(white_gold, smoothstep(4.5, 10, height))
}

fn land_color(soil: Rgb, height: F32, slope: Vec2, sun: F32, time: F32) -> Rgb {
  normal = Vec3.of(slope * -1, 1).normalize_or_zero()
  to_sun = Vec3.of(sun_bearing(time), sun_slope).normalize_or_zero()
  gleam = saturate(normal.dot((to_sun + vec3(0, 0, 1)).normalize_or_zero())).powi(12)
  metal = smoothstep(2.2, 3.6, height)
  soil * (
    sunlight * (sun * (saturate(normal.dot(to_sun)) + gleam * metal)) + skylight
      + gold * (metal * 0.06)
  )
}

fn sea_color(height: F32, place: Vec2, sun: F32, time: F32) -> Rgb {
  water = deep_sea
    .mix(open_sea, smoothstep(0, 0.22, height))
    .mix(shallows, smoothstep(0.18, sea_level, height))
  ripples = noise(place * vec2(0.5, 1.3) + vec2(0.3, 0.5) * time)
    * noise(place * vec2(0.8, 1.9) - vec2(0.4, 0.2) * time)
  surf = smoothstep(0.36, sea_level, height) * smoothstep(0.5, 1, fract(height * 7 - time * 0.3))
  water * (skylight + sunlight * (sun * (0.4 + ripples * 0.25))) + sunlight * (surf * 0.08)
}
