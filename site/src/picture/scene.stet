// The picture. All that it keeps on the GPU can be made again from the game.
import browser
import graphics as g
import shading { Camera2d, Vec2, gray, smoothstep, srgb, transparent }
import ./borders { Borders }
import ./camera { Camera, land_size }
import ./close_up { Flights }
import ../engine { Outcome }
import ./glitter
import ../rules/land { Land }
import ./masonry { Masonry }
import ./relief { HeightMap, Relief }
import ./terrain

const backdrop = srgb(0x0b0f1a)

// The terrain's heights are drawn no wider than this, however many pixels the screen has.
const widest_height_map = 1600

pub type Scene {
  relief: Relief,
  borders: Borders,
  masonry: Masonry,
  flights: Flights,
  time: F64 = 0.0,
}

pub fn Scene.new(land: Land) -> Scene {
  Scene {
    relief: Relief(),
    borders: Borders(land.homes),
    masonry: Masonry(land.walls),
    flights: Flights(),
  }
}

// Call this whenever the land has changed.
pub fn Scene.survey(edit self, land: Land) {
  (@borders, @masonry) = (Borders(land.homes), Masonry(land.walls))
}

pub fn Scene.advance(edit self, latest: Outcome, seconds: F64) {
  @time += seconds
  @relief.ease_toward(latest.shells, F32(seconds))
  @flights.advance(latest.round, latest.bets, seconds)
}

pub fn Scene.draw(self, canvas: HTMLCanvasElement, camera: Camera) {
  var frame = g.Frame.new(canvas)
  (area, time) = (camera.area(), F32(@time))
  width = min(frame.width, widest_height_map)
  height = max(frame.height * width / frame.width, 1)
  heights = @relief.draw_heights(edit frame, area, width, height)
  sunshine = draw_sunshine(edit frame, heights, area, time)
  pixel_size = area.size.x / F32(width)
  closeness = close_up.closeness(camera.pixels_per_cell())
  frame.render_to_screen(backdrop, (edit pass) => {
    pass.camera = area

    // The ground dims behind the shells, so that they stand out.
    @draw_ground(edit pass, heights, sunshine, pixel_size, 1 - closeness * 0.5)
    @masonry.draw(edit pass, pixel_size)
    if closeness > 0 {
      close_up.draw_shells(edit pass, @relief, closeness, pixel_size)
      @flights.draw(edit pass, closeness)
    }

    glitter.draw(edit pass, @relief, pixel_size, time)
  })
}

// Shadows are soft, so they're worked out for only a quarter as many pixels as the heights.
fn draw_sunshine(edit frame: g.Frame, heights: HeightMap, area: Camera2d, time: F32) -> g.Texture {
  (width, height) = (heights.texture.width.ceil_div(2), heights.texture.height.ceil_div(2))
  frame.render_to_texture(width, height, transparent, (edit pass) => {
    pass.camera = area
    pass.fill(pixel => gray(terrain.sunshine(heights, pixel.position_2d(), time)))
  })
}

fn Scene.draw_ground(
  self,
  edit pass: g.RenderPass,
  heights: HeightMap,
  sunshine: g.Texture,
  pixel_size: F32,
  brightness: F32,
) {
  (time, inks) = (F32(@time), @borders.texture)
  pass.fill(pixel => {
    place = pixel.position_2d()
    ground = terrain.color_at(heights, place, pixel.sample(sunshine, pixel.uv).r, pixel_size, time)
    backdrop.mix(
      borders.tint(ground * brightness, inks, place, pixel_size),
      smoothstep(pixel_size, 0, distance_outside(place)),
    )
  })
}

fn distance_outside(place: Vec2) -> F32 {
  ((place - land_size / 2).map(F32.abs) - land_size / 2).max(Vec2.zero()).length()
}
