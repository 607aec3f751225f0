import shading { vec2 }
import ./rules/land { Land }

test "a district's name goes well inside it, and a speck gets none" {
  var land = Land()
  land.paint(Stroke.dab(vec2(100, 100), 30), :jade)
  land.paint(Stroke.dab(vec2(300, 100), 2), :iris)
  [pearl, jade] = hearts(land.homes) else panic("two districts have room")
  expect pearl.room == most_room and (pearl.place - vec2(100, 100)).length() > 80
  expect jade.district == :jade and (jade.place - vec2(100, 100)).length() < 6
}

test "pointing finds the richest neighbor in range, and nobody off the land" {
  var shells = List.filled(grid.population, Shells(0))
  shells[grid.cell_at(12, 10)] = 5
  shells[grid.cell_at(14, 10)] = 9
  found = [F32(0.1), 2.5, 4.5].map(radius => richest_near(vec2(10.5, 10.5), radius, shells))
  expect found == [grid.cell_at(10, 10), grid.cell_at(12, 10), grid.cell_at(14, 10)]
  expect richest_near(vec2(-1, 10), 5, shells) is none
}
