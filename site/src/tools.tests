import shading { vec2 }
import ./rules/grid { height, population, width }

fn painted(land: Land) -> Int { land.homes.count(home => home == :jade) }

test "a brush covers fewer cells as the camera zooms in, but never none" {
  covered = [F32(4), 40, 4000].map(pixels_per_cell => {
    var land = Land()
    Hand {}.drag(edit land, vec2(50, 50), vec2(50, 50), pixels_per_cell)
    painted(land)
  })

  expect covered == [316, 4, 4]
}

test "a fill happens at a press on the land, and not as the pointer moves on" {
  var land = Land()
  hand = Hand { tool: :fill }
  hand.drag(edit land, vec2(5, 5), vec2(6, 5), 2)
  hand.drag(edit land, vec2(6, 5), vec2(6, 5), 2)
  hand.press(edit land, vec2(-0.5, 5), 2)
  expect painted(land) == 0
  hand.press(edit land, vec2(5, 5), 2)
  expect painted(land) == 100_000
}

test "any tool can be dragged anywhere, even far off the land" (
  hand: Tool,
  from: (i16, i16),
  to: (i16, i16),
) {
  var land = Land()
  Hand { tool: hand }.drag(edit land, vec2(F32(from.0), F32(from.1)), vec2(F32(to.0), F32(to.1)), 2)
  expect painted(land) == 0 or hand == :paint
}

fn with_wall(from: Vec2, to: Vec2) -> Land {
  var land = Land()
  Hand { tool: :wall }.drag(edit land, from, to, 2)
  land
}

test "a wall that's dragged past a corner of the land, without touching it, builds nothing" {
  expect with_wall(vec2(-40, 20), vec2(20, -40)).walls.east.count(edge => edge == :wall) == 0
}

// These are in quarters of a cell, and reach well beyond the land on every side.
type Across = Int where -600 <= it <= 2_200
type Down = Int where -600 <= it <= 1_600

fn place_of(quarters: (Int, Int)) -> Vec2 { vec2(F32(quarters.0), F32(quarters.1)) / 4 }

// The middle of each edge that has a wall.
fn stones_of(land: Land) -> List<Vec2> {
  var stones = List<Vec2>()
  for cell in 0..population {
    if land.walls.east[cell] == :wall { stones.push(grid.center_of(cell) + vec2(0.5, 0)) }
    if land.walls.south[cell] == :wall { stones.push(grid.center_of(cell) + vec2(0, 0.5)) }
  }

  stones
}

test "a wall stands where the pointer crossed the land, and nowhere else" (
  from: (Across, Down),
  to: (Across, Down),
) {
  (start, end) = (place_of((from.0, from.1)), place_of((to.0, to.1)))
  stones = stones_of(with_wall(start, end))

  // Moving an end to a corner, and keeping to the edges, can each shift a wall by 0.71 of a cell.
  expect stones.all(stone => grid.distance_to_line(stone, start, end) < 1.42)
  if (end - start).length() < 2 { return }
  for k in 0..=100 {
    passed = start.mix(end, F32(k) / 100)
    if 2 < passed.x < F32(width - 2) and 2 < passed.y < F32(height - 2) {
      expect stones.any(stone => (stone - passed).length() < 1.42)
    }
  }
}

type Inland = Int where 8 <= it <= 1_592

test "a wall that's dragged from above the land to below it parts east from west, however it wanders" (
  top: Inland,
  turns: List<(Inland, Down)>,
  bottom: Inland,
) {
  path =
    [place_of((top, -40))] + turns.map(((x, y)) => place_of((x, y))) + [place_of((bottom, 1_040))]
  var land = Land()
  for k in 1..path.size {
    Hand { tool: :wall }.drag(edit land, path[k - 1], path[k], 2)
  }

  land.fill(0, :jade)
  expect land.homes[width - 1] == :pearl
}
