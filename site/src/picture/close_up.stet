// What shows when the camera is close: each neighbor's fortune as one shell of a size to match, and
// the stakes of a round as they fly from the losers to the winners.
import gpu
import graphics as g
import math { pi }
import shading { Quad, Rgba, Vec2, fract, random, rgb, saturate, smoothstep, srgb, vec2 }
import ../rules/grid
import ../rules/purses { Bet }
import ./relief { Heap, Relief }

const pearl = srgb(0xfff1e6)
const blush = srgb(0xf08f7d)
const gilt = srgb(0xffc633)
const outline = srgb(0x2a1712)

const flight_seconds = 0.9

// How plainly the close-up shows, from 0 to 1.
pub fn closeness(pixels_per_cell: F32) -> F32 { smoothstep(9, 14, pixels_per_cell) }

pub fn draw_shells(edit pass: g.RenderPass, relief: Relief, opacity: F32, pixel_size: F32) {
  relief.draw_heaps(
    edit pass,
    :alpha,
    heap => shell_radius(heap),
    (offset, heap) => {
      color = scallop(offset, heap, pixel_size / shell_radius(heap))
      color.rgb().with_alpha(color.a * opacity)
    },
  )
}

// Someone who's broke has only a speck, to show that they still live there.
fn shell_radius(heap: Heap) -> F32 { max(max(heap.fortune, 1e-6).pow(1.0 / 3.0) * 0.36, 0.07) }

// A scallop is a fan of ribs that spread from its hinge, which has an ear on each side.
fn scallop(offset: Vec2, heap: Heap, blur: F32) -> Rgba {
  if heap.fortune < 0.005 {
    return pearl.with_alpha(smoothstep(1, 0.5, offset.length()) * 0.3)
  }

  from_hinge = offset - vec2(0, 0.7)
  (angle, distance) = (from_hinge.x.atan2(-from_hinge.y), from_hinge.length())
  rib = (angle * 9).cos().abs()
  fan = max(distance - (1.47 - angle * angle * 0.48 + rib * 0.06), (angle.abs() - 0.98) * distance)
  ears = max(offset.x.abs() - 0.36, (offset.y - 0.56).abs() - 0.17)
  outside = min(fan, ears)

  tint = blush
    .mix(pearl, smoothstep(0.2, 1.3, distance))
    .mix(gilt, smoothstep(2, 12, heap.fortune) * 0.9)
  shading = 0.62 + rib * 0.3 - offset.x * 0.18 + fract(distance * 3.5) * 0.08
  rim = max(blur * 1.2, 0.05)
  (tint * shading).mix(outline, smoothstep(-blur, 0, outside))
    .with_alpha(smoothstep(rim, rim * 0.4, outside))
}

// `delay` keeps the stakes from all leaving at once.
data Flight { from: Vec2, to: Vec2, radius: F32, delay: F32 }

// When the rounds come faster than their stakes can fly, some rounds aren't shown.
pub type Flights { flights: gpu.Buffer<Flight>, round: Size = 0, age: F64 = flight_seconds }

pub fn Flights.new() -> Flights { Flights { flights: gpu.Buffer.of(List<Flight>()) } }

pub fn Flights.advance(edit self, round: Size, bets: [Bet], seconds: F64) {
  @age += seconds
  if round == @round or @age < flight_seconds { return }
  (@flights, @round, @age) = (gpu.Buffer.of(bets.map(flight_of)), round, 0.0)
}

fn flight_of(bet: Bet) -> Flight {
  Flight {
    from: grid.center_of(bet.loser),
    to: grid.center_of(bet.winner),
    radius: 0.1 + F32(bet.stake).pow(1.0 / 3.0) * 0.04,
    delay: random(bet.winner + bet.loser) * 0.35,
  }
}

pub fn Flights.draw(self, edit pass: g.RenderPass, opacity: F32) {
  if @age >= flight_seconds { return }
  time = F32(@age / flight_seconds)
  pass.draw_quads(
    @flights,
    :alpha,
    flight => Quad.stroke(flight.place(time - 0.16), flight.place(time), flight.radius),
    (pixel, flight) => {
      (tail, head) = (flight.place(time - 0.16), flight.place(time))
      distance = grid.distance_to_line(pixel.position_2d(), tail, head) / flight.radius
      glow = saturate(1 - distance).powi(2) * pixel.uv.x
        * saturate((flight.progress(time) * pi).sin() * 3)
      rgb(1, 0.55, 0.03).mix(rgb(1, 0.95, 0.35), glow).with_alpha(saturate(glow * 4) * opacity)
    },
  )
}

fn Flight.progress(self, time: F32) -> F32 { saturate((time - @delay) / 0.65) }

// A stake is tossed in an arc, which is higher if it has farther to go.
fn Flight.place(self, time: F32) -> Vec2 {
  progress = @progress(time)
  @from.mix(@to, progress) - vec2(0, (progress * pi).sin() * (@to - @from).length().sqrt() * 0.3)
}
