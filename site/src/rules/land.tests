import shading { vec2 }
import ./grid { Corner }

fn people_in(land: Land, district: District) -> Int { land.homes.count(home => home == district) }

test "a stroke paints all along its line, and stops at the rim" {
  var land = Land()
  land.paint(Stroke { from: vec2(-90, 100), to: vec2(900, 100), radius: 2 }, :jade)
  expect people_in(land, :jade) == 4 * 400
  expect [97, 98, 101, 102].map(row => land.homes[grid.cell_at(7, row)])
    == [:pearl, :jade, :jade, :pearl]
}

test "a fill stops at walls, at gates and at other districts" {
  var land = Land()
  land.walls.build(Corner { x: 10, y: 0 }, Corner { x: 10, y: 250 })
  land.walls.replace(Stroke.dab(vec2(10, 20), 5), :gate)
  land.paint(Stroke { from: vec2(0, 100), to: vec2(400, 100), radius: 2 }, :jade)
  land.fill(0, :iris)
  expect people_in(land, :iris) == 10 * 98 and people_in(land, :jade) == 4 * 400
}

// These reach a little beyond the land on every side.
type Across = Int where -40 <= it <= 440
type Down = Int where -40 <= it <= 290
type Radius = Int where 1 <= it <= 60

test "a stroke paints everyone within its radius, and nobody else" (
  from: (Across, Down),
  to: (Across, Down),
  radius: Radius,
) {
  var land = Land()
  (start, end) = (vec2(F32(from.0), F32(from.1)), vec2(F32(to.0), F32(to.1)))
  land.paint(Stroke { from: start, to: end, radius: F32(radius) }, :jade)
  expect land == Land { ..Land(), homes: land.homes }
  for cell in 0..population {
    distance = plain_distance(F64(cell % 400) + 0.5, F64(cell / 400) + 0.5, from, to)

    // An F32 may round either way at the very edge.
    if (distance - F64(radius)).abs() < 0.001 { continue }
    expect (land.homes[cell] == :jade) == (distance < F64(radius))
  }
}

// The nearest point of a line is one of its ends, unless (x, y) is beside it.
fn plain_distance(x: F64, y: F64, from: (Across, Down), to: (Across, Down)) -> F64 {
  (ax, ay, bx, by) = (F64(from.0) - x, F64(from.1) - y, F64(to.0) - x, F64(to.1) - y)
  (dx, dy) = (bx - ax, by - ay)
  if ax * dx + ay * dy < 0.0 < bx * dx + by * dy {
    return (ax * by - ay * bx).abs() / (dx * dx + dy * dy).sqrt()
  }

  min(ax * ax + ay * ay, bx * bx + by * by).sqrt()
}
