// Walls and gates. They stand on the edges between cells, so building one turns nobody out.
must only panic explicitly

import shading { Vec2, vec2 }
import ./grid { Cell, Corner, Heading, Stroke, height, population, width }

pub type Barrier = open | wall | gate

// For each cell, what stands on its east side and on its south side.
pub data Walls { east: List<Barrier>, south: List<Barrier>, are_gates_open: Bool = true }
  where east.size == population and south.size == population

pub fn Walls.new() -> Walls {
  Walls { east: List.filled(population, :open), south: List.filled(population, :open) }
}

// Whether the cells that are marked `inside` have a wall or a shut gate wherever they meet the
// rest.
pub spec fn Walls.encloses(self, inside: [Bool]) -> Bool {
  inside.size == population and every cell in 0..population {
    (cell % width == width - 1 or inside[cell] == inside[cell + 1] or @is_shut(@east[cell]))
      and (cell >= population - width
        or inside[cell] == inside[cell + width]
        or @is_shut(@south[cell]))
  }
}

pub spec fn Walls.is_shut(self, barrier: Barrier) -> Bool {
  barrier == :wall or (barrier == :gate and not @are_gates_open)
}

// Whether the land goes on that way, with no wall or shut gate on that side of the cell.
pub spec fn Walls.has_way(self, from: Cell, heading: Heading) -> Bool {
  match heading {
    :east => from % width < width - 1 and not @is_shut(@east[from])
    :west => from % width > 0 and not @is_shut(@east[from - 1])
    :south => from / width < height - 1 and not @is_shut(@south[from])
    :north => from / width > 0 and not @is_shut(@south[from - width])
  }
}

// The cell next door, unless something is in the way or the land ends there.
pub fn Walls.step(self, from: Cell, heading: Heading) -> Cell? {
  claim (result is not none) == @has_way(from, heading)
  claim if result is some(to) {
    grid.progress(from, to, heading) == 1 and grid.doors_between(from, to) == 1
  }

  claim every inside: List<Bool> {
    if @encloses(inside) and result is some(to) { inside[to] == inside[from] }
  }

  match heading {
    :east if grid.column_of(from) < width - 1 and @lets_through(@east[from]) => from + 1
    :west if grid.column_of(from) > 0 and @lets_through(@east[from - 1]) => from - 1
    :south if from < population - width and @lets_through(@south[from]) => from + width
    :north if from >= width and @lets_through(@south[from - width]) => from - width
    else => none
  }
}

fn Walls.lets_through(self, barrier: Barrier) -> Bool {
  barrier == :open or (barrier == :gate and @are_gates_open)
}

// Whether the edge that runs down from this corner has a wall, or is on the rim and needs none.
spec fn Walls.runs_down(self, x: Int, y: Int) -> Bool {
  x <= 0 or x >= width or (0 <= y < height and @east[y * width + x - 1] == :wall)
}

// The same, for the edge that runs to its right.
spec fn Walls.runs_across(self, x: Int, y: Int) -> Bool {
  y <= 0 or y >= height or (0 <= x < width and @south[(y - 1) * width + x] == :wall)
}

// Whether a wall leads back from the corner (x, y) to `from`, with no gap and no detour.
spec fn Walls.joins(self, from: Corner, x: Int, y: Int) -> Bool {
  decreases (x - from.x).abs() + (y - from.y).abs()

  (x == from.x and y == from.y)
    or (x > from.x and @runs_across(x - 1, y) and @joins(from, x - 1, y))
    or (x < from.x and @runs_across(x, y) and @joins(from, x + 1, y))
    or (y > from.y and @runs_down(x, y - 1) and @joins(from, x, y - 1))
    or (y < from.y and @runs_down(x, y) and @joins(from, x, y + 1))
}

// Whether new walls are the only difference from `earlier`.
spec fn Walls.adds_to(self, earlier: Walls) -> Bool {
  @are_gates_open == earlier.are_gates_open and every cell in 0..population {
    (@east[cell] == earlier.east[cell] or @east[cell] == :wall)
      and (@south[cell] == earlier.south[cell] or @south[cell] == :wall)
  }
}

// Builds an unbroken wall along the edges that lie nearest to the line between two corners.
pub fn Walls.build(edit self, from: Corner, to: Corner) {
  claim @joins(from, to.x, to.y) and @adds_to(old self)

  (across, down) = ((to.x - from.x).abs(), (to.y - from.y).abs())
  var at = from
  while at != to {
    invariant min(from.x, to.x) <= at.x <= max(from.x, to.x)
    invariant min(from.y, to.y) <= at.y <= max(from.y, to.y)
    invariant @joins(from, at.x, at.y) and @adds_to(old self)

    // It goes whichever way it has made the least progress, counting from the middle of the edge.
    (gone_across, gone_down) = ((at.x - from.x).abs(), (at.y - from.y).abs())
    next = if (2 * gone_across + 1) * down < (2 * gone_down + 1) * across {
      Corner { x: at.x + (to.x - at.x).clamp(-1, 1), y: at.y }
    } else {
      Corner { x: at.x, y: at.y + (to.y - at.y).clamp(-1, 1) }
    }

    spec before = self
    @build_edge(at, next)
    proof stays_joined(before, self, from, at.x, at.y)
    at = next
  }
}

// The rim of the land needs no wall, since nobody lives beyond it.
fn Walls.build_edge(edit self, a: Corner, b: Corner) {
  proved require a != b

  (x, y) = (min(a.x, b.x), min(a.y, b.y))
  if a.x == b.x and 0 < x < width { @east[grid.cell_at(x - 1, y)] = :wall }
  if a.y == b.y and 0 < y < height { @south[grid.cell_at(x, y - 1)] = :wall }
}

// Turns whatever stands under the stroke into `barrier`, and leaves open ground as it is.
pub fn Walls.replace(edit self, stroke: Stroke, barrier: Barrier) {
  claim @are_gates_open == old @are_gates_open
  claim every cell in 0..population {
    (@east[cell] == (old @east)[cell] or (@east[cell] == barrier and (old @east)[cell] != :open))
      and (@south[cell] == (old @south)[cell]
        or (@south[cell] == barrier and (old @south)[cell] != :open))
  }

  for cell in stroke.nearby_cells() {
    center = grid.center_of(cell)
    if @east[cell] != :open and stroke.covers(center + vec2(0.5, 0)) { @east[cell] = barrier }
    if @south[cell] != :open and stroke.covers(center + vec2(0, 0.5)) { @south[cell] = barrier }
  }
}

proof fn stays_joined(earlier: Walls, later: Walls, from: Corner, x: Int, y: Int) {
  require later.adds_to(earlier)
  claim if earlier.joins(from, x, y) { later.joins(from, x, y) }
  decreases (x - from.x).abs() + (y - from.y).abs()

  if x > from.x { stays_joined(earlier, later, from, x - 1, y) }
  if x < from.x { stays_joined(earlier, later, from, x + 1, y) }
  if y > from.y { stays_joined(earlier, later, from, x, y - 1) }
  if y < from.y { stays_joined(earlier, later, from, x, y + 1) }
}
