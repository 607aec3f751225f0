// The stars that twinkle on the tips of the great fortunes.
import graphics as g
import shading { Rgba, Vec2, exp, fract, rgb, saturate, smoothstep }
import ./relief { Heap, Relief }

const starlight = rgb(1, 0.86, 0.55)

// A star starts to show at this many times the starting fortune.
const least_fortune: F32 = 12

pub fn draw(edit pass: g.RenderPass, relief: Relief, pixel_size: F32, time: F32) {
  relief.draw_heaps(
    edit pass,
    :add,
    heap => if heap.fortune < least_fortune {
      0
    } else {
      min(heap.peak_size() * 1.25, pixel_size * 45) * brightness(heap, time)
    },
    (offset, _) => star(offset),
  )
}

// Every star flashes in its own time, and the greatest never go out.
fn brightness(heap: Heap, time: F32) -> F32 {
  phase = fract(heap.at.x * 0.618 + heap.at.y * 0.377 + heap.at.x * heap.at.y * 0.0131)
  flash = saturate((time * (0.9 + phase) + phase * 80).sin()).powi(10)
  max(flash, smoothstep(40, 600, heap.fortune) * 0.55)
}

fn star(offset: Vec2) -> Rgba {
  distance = offset.length()
  rays = exp(min(offset.x.abs(), offset.y.abs()) * -26) * saturate(1 - distance).powi(2)
  starlight.with_alpha(saturate(rays * 2.2 + exp(distance * -7) * 1.2 * (1 - distance)))
}
