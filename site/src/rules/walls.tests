fn corner(x: Int, y: Int) -> Corner { Corner { x, y } }

// How many cells someone could walk to, counting the one that they start from.
fn cells_in_reach(walls: Walls, start: Cell) -> Int {
  var is_seen = List.filled(population, false), waiting: List<Cell> = [start]
  is_seen[start] = true
  while waiting.pop() is some(cell) {
    for heading in grid.headings {
      next = walls.step(cell, heading) else continue
      if not replace(edit is_seen[next], true) { waiting.push(next) }
    }
  }

  is_seen.count(seen => seen)
}

// A yard of 10 by 6 cells.
fn yard() -> Walls {
  var walls = Walls()
  corners = [corner(20, 30), corner(30, 30), corner(30, 36), corner(20, 36)]
  for k in 0..4 { walls.build(corners[k], corners[(k + 1) % 4]) }
  walls
}

const in_yard = grid.cell_at(25, 33)

test "the land doesn't wrap around at its edges" {
  walls = Walls()
  expect grid.headings.map(heading => walls.step(0, heading)) == [1, width, none, none]
  expect walls.step(width - 1, :east) is none and walls.step(width, :west) is none
  expect walls.step(population - 1, :south) is none
}

test "four walls make a yard that nobody can leave or enter" {
  expect cells_in_reach(yard(), in_yard) == 60
  expect cells_in_reach(yard(), 0) == population - 60
}

test "a wall at any slant has no gaps" {
  (top, bottom) = (each(1, 200, 399), each(1, 77, 200, 399))
  var walls = Walls()
  walls.build(corner(top, 0), corner(bottom, height))
  expect cells_in_reach(walls, 0) + cells_in_reach(walls, width - 1) == population
  expect (cells_in_reach(walls, 0) - (top + bottom) * height / 2).abs() <= height / 2
}

test "a wall along the rim of the land builds nothing" {
  var walls = Walls()
  corners = [corner(0, 0), corner(width, 0), corner(width, height), corner(0, height)]
  for k in 0..4 { walls.build(corners[k], corners[(k + 1) % 4]) }
  expect walls == Walls()
}

test "a gate lets people through until it's shut" {
  var walls = yard()
  walls.replace(Stroke.dab(vec2(25, 30), 1), :gate)
  expect walls.south.count(barrier => barrier == :gate) == 2
  expect cells_in_reach(walls, in_yard) == population

  walls.are_gates_open = false
  expect cells_in_reach(walls, in_yard) == 60
}

test "a gate can only be made in a wall" {
  var walls = Walls()
  walls.replace(Stroke.dab(vec2(25, 30), 9), :gate)
  expect walls == Walls()
}

test "a wall can be pulled down" {
  var walls = yard()
  walls.replace(Stroke { from: vec2(-50, 33), to: vec2(500, 33), radius: 3 }, :open)
  expect walls == Walls()
}

test "a wall of any length and slant, drawn either way, keeps close to its line" (
  from: Corner,
  to: Corner,
) {
  var walls = Walls()
  walls.build(from, to)
  (across, down) = (to.x - from.x, to.y - from.y)

  // A cross product gives a corner's distance from the line, times the line's length.
  for cell in 0..population {
    if walls.east[cell] == :open and walls.south[cell] == :open { continue }
    (x, y) = (cell % width + 1, cell / width + 1)
    expect 2 * ((x - from.x) * down - (y - from.y) * across).abs() <= across.abs() + down.abs()
  }

  built = walls.east.count(edge => edge == :wall) + walls.south.count(edge => edge == :wall)
  expect built <= across.abs() + down.abs()
}

type Radius = Int where 1 <= it <= 30

test "a gate or the eraser takes every wall within its radius, and no other" (
  at: Corner,
  radius: Radius,
  barrier: Barrier,
) {
  var walls = Walls { east: List.filled(population, :wall), south: List.filled(population, :wall) }
  walls.replace(Stroke.dab(at.place(), F32(radius)), barrier)

  // In half cells, an edge's middle is an odd number from a corner one way and an even number the
  // other. So it's never just on the circle, and rounding doesn't matter.
  limit = 4 * radius * radius
  for cell in 0..population {
    (x, y) = (2 * (cell % width - at.x) + 1, 2 * (cell / width - at.y) + 1)
    expect walls.east[cell] == (if (x + 1) * (x + 1) + y * y < limit { barrier } else { :wall })
    expect walls.south[cell] == (if x * x + (y + 1) * (y + 1) < limit { barrier } else { :wall })
  }
}
