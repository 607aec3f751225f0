// Walls and gates. They stand on the edges between cells, so building one turns nobody out.
import shading { Vec2, vec2 }
import ./grid { Cell, Corner, Heading, Stroke, height, population, width }

pub type Barrier = open | wall | gate

// For each cell, what stands on its east side and on its south side.
pub data Walls { east: List<Barrier>, south: List<Barrier>, are_gates_open: Bool = true }
  where east.size == population and south.size == population

pub fn Walls.new() -> Walls {
  Walls { east: List.filled(population, :open), south: List.filled(population, :open) }
}

// Whether the cells that are marked `inside` have a wall or a shut gate wherever they meet the
// rest.
pub spec fn Walls.encloses(self, inside: [Bool]) -> Bool {
  inside.size == population and every cell in 0..population {
    (cell % width == width - 1 or inside[cell] == inside[cell + 1] or @is_shut(@east[cell]))
      and (cell >= population - width
        or inside[cell] == inside[cell + width]
        or @is_shut(@south[cell]))
  }
}

pub spec fn Walls.is_shut(self, barrier: Barrier) -> Bool {
  barrier == :wall or (barrier == :gate and not @are_gates_open)
}

// Whether the land goes on that way, with no wall or shut gate on that side of the cell.
pub spec fn Walls.has_way(self, from: Cell, heading: Heading) -> Bool {
  match heading {
    :east => from % width < width - 1 and not @is_shut(@east[from])
    :west => from % width > 0 and not @is_shut(@east[from - 1])
    :south => from / width < height - 1 and not @is_shut(@south[from])
    :north => from / width > 0 and not @is_shut(@south[from - width])
  }
}

// The cell next door, unless something is in the way or the land ends there.
pub fn Walls.step(self, from: Cell, heading: Heading) -> Cell? {
  claim (result is not none) == @has_way(from, heading)
  claim if result is some(to) {
    grid.progress(from, to, heading) == 1 and grid.doors_between(from, to) == 1
  }

  claim every inside: List<Bool> {
    if @encloses(inside) and result is some(to) { inside[to] == inside[from] }
  }

  match heading {
    :east if grid.column_of(from) < width - 1 and @lets_through(@east[from]) => from + 1
    :west if grid.column_of(from) > 0 and @lets_through(@east[from - 1]) => from - 1
    :south if from < population - width and @lets_through(@south[from]) => from + width
    :north if from >= width and @lets_through(@south[from - width]) => from - width
    else => none
  }
}

fn Walls.lets_through(self, barrier: Barrier) -> Bool {
  barrier == :open or (barrier == :gate and @are_gates_open)
}

// Builds an unbroken wall along the edges that lie nearest to the line between two corners.
pub fn Walls.build(edit self, from: Corner, to: Corner) {
  (across, down) = ((to.x - from.x).abs(), (to.y - from.y).abs())
  var at = from
  while at != to {
    // It goes whichever way it has made the least progress, counting from the middle of the edge.
    (gone_across, gone_down) = ((at.x - from.x).abs(), (at.y - from.y).abs())
    next = if (2 * gone_across + 1) * down < (2 * gone_down + 1) * across {
      Corner { x: at.x + (to.x - at.x).clamp(-1, 1), y: at.y }
    } else {
      Corner { x: at.x, y: at.y + (to.y - at.y).clamp(-1, 1) }
    }

    @build_edge(at, next)
    at = next
  }
}

// The rim of the land needs no wall, since nobody lives beyond it.
fn Walls.build_edge(edit self, a: Corner, b: Corner) {
  (x, y) = (min(a.x, b.x), min(a.y, b.y))
  if a.x == b.x and 0 < x < width { @east[grid.cell_at(x - 1, y)] = :wall }
  if a.y == b.y and 0 < y < height { @south[grid.cell_at(x, y - 1)] = :wall }
}

// Turns whatever stands under the stroke into `barrier`, and leaves open ground as it is.
pub fn Walls.replace(edit self, stroke: Stroke, barrier: Barrier) {
  for cell in stroke.nearby_cells() {
    center = grid.center_of(cell)
    if @east[cell] != :open and stroke.covers(center + vec2(0.5, 0)) { @east[cell] = barrier }
    if @south[cell] != :open and stroke.covers(center + vec2(0, 0.5)) { @south[cell] = barrier }
  }
}
