// The picture. All that it keeps on the GPU can be made again from the game.
import browser
import graphics as g
import shading { Rgb, Vec2, gray, smoothstep, srgb, transparent, vec2 }
import ./camera { Camera, land_size }
import ./purses { Shells }
import ./relief { Relief }
import ./terrain

const backdrop = srgb(0x0b0f1a)

// The terrain's heights are drawn no wider than this, however many pixels the screen has.
const widest_height_map = 1600

pub type Scene { relief: Relief, time: F64 = 0.0 }

pub fn Scene.new() -> Scene { Scene { relief: Relief() } }

pub fn Scene.advance(edit self, shells: [Shells], seconds: F64) {
  @time += seconds
  @relief.follow(shells, F32(seconds))
}

pub fn Scene.draw(self, canvas: HTMLCanvasElement, camera: Camera) {
  var frame = g.Frame.new(canvas)
  (area, time) = (camera.area(), F32(@time))
  width = min(frame.width, widest_height_map)
  height = max(frame.height * width / frame.width, 1)
  heights = @relief.draw_heights(edit frame, area, width, height)
  sunshine = frame.render_to_texture(
    width.ceil_div(2),
    height.ceil_div(2),
    transparent,
    (edit pass) => {
      pass.camera = area
      pass.fill(pixel => gray(terrain.sunshine(heights, pixel.position_2d(), time)))
    },
  )

  pixel_size = area.size.x / F32(width)
  frame.render_to_screen(backdrop, (edit pass) => {
    pass.camera = area
    pass.fill(pixel => {
      place = pixel.position_2d()
      color = terrain.color_at(heights, place, pixel.sample(sunshine, pixel.uv).r, pixel_size, time)
      backdrop.mix(color, smoothstep(pixel_size, 0, distance_outside(place)))
    })
  })
}

fn distance_outside(place: Vec2) -> F32 {
  ((place - land_size / 2).map(F32.abs) - land_size / 2).max(Vec2.zero()).length()
}
