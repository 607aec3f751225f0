// The districts' colors, which run along the inside of their borders as on a printed map.
import graphics as g
import shading { Rgb, Vec2, direction, smoothstep, srgb, step, vec2 }
import ./camera { land_size }
import ../rules/districts { District }
import ../rules/grid
import ./relief

const inks: List<u32> = District.all.map(district => srgb(district.color).opaque().to_packed())
const unblended = g.Sampler { smooth: false, repeats: false, mipmaps: false }

const band_cells: F32 = 9
const samples = 48

// The texture has a pixel for each cell. Its color is the district's, and its alpha is the share of
// the cells nearby that are in other districts.
pub type Borders { pub readonly texture: g.Texture }

pub fn Borders.new(homes: [District]) -> Borders {
  map = g.create_texture(homes.map(home => inks[Int(home)]), grid.width, unblended)
  texture = g.create_writable_texture(grid.width, grid.height)
  texture.fill((column, row) => {
    place = vec2(F32(column), F32(row)) + 0.5
    map.sample(place / land_size).rgb().with_alpha(share_of_strangers(map, place))
  })

  Borders { texture }
}

// The samples spiral outward by the golden angle, so that they favor no direction.
fn share_of_strangers(map: g.Texture, place: Vec2) -> F32 {
  own = map.sample(place / land_size).xyz()
  var strangers: F32 = 0
  for k in 0..samples {
    nearby = place + direction(F32(k) * 2.4) * (F32(k + 1) / F32(samples) * band_cells)
    strangers += step(0.01, (map.sample(nearby / land_size).xyz() - own).length())
  }

  strangers / F32(samples)
}

// The band narrows as the camera comes closer. A white one is kept faint, or it would look like
// fog.
pub fn tint(color: Rgb, borders: g.Texture, place: Vec2, pixel_size: F32) -> Rgb {
  ink = relief.smoothly(borders, place)
  whiteness = min(ink.r, min(ink.g, ink.b))
  band = smoothstep(smoothstep(0.3, 0.03, pixel_size) * 0.3, 0.45, ink.a)
  color.mix(ink.rgb() * 0.8, band * (0.75 - whiteness * 0.7))
}
