import shading { vec2 }
import ./grid { Corner }

fn people_in(land: Land, district: District) -> Int { land.homes.count(home => home == district) }

test "a stroke paints all along its line, and stops at the rim" {
  var land = Land()
  land.paint(Stroke { from: vec2(-90, 100), to: vec2(900, 100), radius: 2 }, :jade)
  expect people_in(land, :jade) == 4 * 400
  expect [97, 98, 101, 102].map(row => land.homes[grid.cell_at(7, row)])
    == [:pearl, :jade, :jade, :pearl]
}

test "a fill stops at walls, at gates and at other districts" {
  var land = Land()
  land.walls.build(Corner { x: 10, y: 0 }, Corner { x: 10, y: 250 })
  land.walls.replace(Stroke.dab(vec2(10, 20), 5), :gate)
  land.paint(Stroke { from: vec2(0, 100), to: vec2(400, 100), radius: 2 }, :jade)
  land.fill(0, :iris)
  expect people_in(land, :iris) == 10 * 98 and people_in(land, :jade) == 4 * 400
}
