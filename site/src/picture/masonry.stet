// How walls and gates look. Each edge between two cells is drawn as a block with round ends.
import gpu
import graphics as g
import shading { Quad, Rgba, Vec2, random, smoothstep, srgb, vec2 }
import ../rules/grid { Corner }
import ../rules/walls { Barrier, Walls }

const stone = srgb(0xe6dfd0)
const mortar = srgb(0x1c1a26)
const shut_gate = srgb(0xe0342c)
const roof = srgb(0xb5533a)
const lantern = srgb(0xffe9a8)

type Look = wall | shut_gate | open_gate | tower

data Block { from: Vec2, to: Vec2, look: Look, shade: F32 = 1 }

pub type Masonry { blocks: gpu.Buffer<Block> }

pub fn Masonry.new(walls: Walls) -> Masonry {
  blocks = blocks_of(walls)
  Masonry { blocks: gpu.Buffer.of(blocks + towers_of(blocks)) }
}

fn blocks_of(walls: Walls) -> List<Block> {
  var blocks = List<Block>()
  for cell in 0..grid.population {
    if walls.east[cell] == :open and walls.south[cell] == :open { continue }
    (corner, shade) = (grid.center_of(cell) + 0.5, 0.7 + random(cell) * 0.3)
    for (barrier, side) in [(walls.east[cell], vec2(0, 1)), (walls.south[cell], vec2(1, 0))] {
      look = look_of(barrier, walls.are_gates_open) else continue
      blocks.push(Block { from: corner - side, to: corner, look, shade })
    }
  }

  blocks
}

// A tower stands wherever a gate meets a wall.
fn towers_of(blocks: [Block]) -> List<Block> {
  wall_ends = Set.of(blocks.filter(block => block.look == :wall).flat_map(ends_of))
  gate_ends = blocks.filter(block => block.look != :wall).flat_map(ends_of)
  gate_ends
    .filter(end => wall_ends.has(end))
    .map(end => Block { from: end.place(), to: end.place(), look: :tower })
}

fn ends_of(block: Block) -> List<Corner> {
  [grid.nearest_corner(block.from), grid.nearest_corner(block.to)]
}

table look_of(barrier: Barrier, are_gates_open: Bool) -> Look? {
  :open | _     => none
  :wall | _     => :wall
  :gate | false => :shut_gate
  :gate | true  => :open_gate
}

// From far away a wall is drawn thicker than it is, so that it can still be seen. All the dark
// footings go down before any of the stones, so that the blocks join up.
pub fn Masonry.draw(self, edit pass: g.RenderPass, pixel_size: F32) {
  radius = max(0.17, min(pixel_size * 1.5, 0.9))
  pass.draw_quads(
    @blocks,
    :alpha,
    block => Quad.stroke(block.from, block.to, radius * 5),
    (pixel, block) => block.footing_at(pixel.position_2d(), radius, pixel_size),
  )
  pass.draw_quads(
    @blocks,
    :alpha,
    block => Quad.stroke(block.from, block.to, radius * 5),
    (pixel, block) => block.top_at(pixel.position_2d(), radius, pixel_size),
  )
}

fn Block.footing_at(self, place: Vec2, radius: F32, pixel_size: F32) -> Rgba? {
  if @look == :open_gate { return none }
  outside = @distance_outside(place, radius) - radius * 0.55
  in_shadow =
    smoothstep(1.2, -0.4, @distance_outside(place - vec2(1.3, 1) * radius, radius) / radius)
  mortar.with_alpha(max(smoothstep(pixel_size, 0, outside), in_shadow * 0.4))
}

// An open gate is only a row of small lanterns.
fn Block.top_at(self, place: Vec2, radius: F32, pixel_size: F32) -> Rgba {
  outside = if @look == :open_gate {
    (place - @to).length() - 0.1
  } else {
    @distance_outside(place, radius)
  }

  color = match @look {
    :wall => stone * @shade
    :shut_gate => shut_gate
    :open_gate => lantern
    :tower => stone.mix(roof, smoothstep(-0.5, -0.8, outside / radius))
  }

  color.with_alpha(smoothstep(0.5, -0.5, outside / pixel_size))
}

fn Block.distance_outside(self, place: Vec2, radius: F32) -> F32 {
  grid.distance_to_line(place, @from, @to) - (if @look == :tower { radius * 2.3 } else { radius })
}
