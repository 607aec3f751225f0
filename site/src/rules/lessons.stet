// Lands to start from, each of which asks a question.
import math { tau }
import shading { Vec2, direction, noise, vec2 }
import ./customs { Custom, Kind }
import ./districts { District }
import ./grid { Stroke }
import ./land { Land }
import ./purses { Percent }

pub table Lesson | title: Str           | question: Str {
  five_customs   | "Five customs"       | "Everyone starts with 100 shells, and every toss is fair. Which towns stay equal?"
  open_field     | "An open field"      | "Everyone keeps the same custom. Watch the fortunes rise, and then paint a pot over them."
  stakes         | "Does caution help?" | "These strips stake 5%, 10%, 20% and 50%. Do small stakes stop the drift, or only slow it?"
  pots           | "How large a pot?"   | "The first strip has no pot, and the rest pay in 1%, 3% and 10%. How much sharing is enough?"
  next_door      | "Only next door"     | "Nobody walks past a broke neighbor. How rich can anyone get, before the betting stops?"
}

pub fn Lesson.land(self) -> Land {
  match self {
    :five_customs => five_towns()
    :open_field => Land()
    :stakes => strips([5, 10, 20, 50].map(percent => custom(:proportional, percent)))
    :pots => strips([Custom.of(:proportional), custom(:pot, 1), custom(:pot, 3), custom(:pot, 10)])
    :next_door => Land { ..Land(), reach: 1 }
  }
}

fn custom(kind: Kind, amount: Percent) -> Custom { Custom { kind, amount } }

fn five_towns() -> Land {
  var land = Land()
  add_town(edit land, :jade, vec2(82, 72), 52)
  add_town(edit land, :coral, vec2(312, 78), 62)
  add_town(edit land, :amber, vec2(128, 190), 44)
  add_town(edit land, :iris, vec2(268, 194), 42)
  land
}

const corners_of_a_town = 18

// A town is roughly round, and has a wall with three gates.
fn add_town(edit land: Land, district: District, center: Vec2, radius: F32) {
  corners = List.filled_by(corners_of_a_town, k => {
    outward = direction(F32(k) / F32(corners_of_a_town) * tau)
    grid.nearest_corner(
      center + outward * vec2(1.15, 1) * (radius * (0.7 + noise(center + outward * 1.2) * 0.4))
    )
  })

  for k, corner in corners { land.walls.build(corner, corners[(k + 1) % corners.size]) }
  land.fill(grid.cell_under(center) else panic("the town is off the land"), district)
  for k in 1..corners.size by 6 {
    land.walls.replace(Stroke.dab(corners[k].place().mix(corners[k + 1].place(), 0.5), 6), :gate)
  }
}

// Districts side by side, each of which has a wall with a gate between it and the next.
fn strips(customs: [Custom]) -> Land {
  var land = Land()
  for k in reverse 0..customs.size {
    west = F32(k * grid.width / customs.size)
    land.walls.build(
      grid.nearest_corner(vec2(west, 0)),
      grid.nearest_corner(vec2(west, F32(grid.height))),
    )
    land.fill(k * grid.width / customs.size, District.all[k])
    land.set_custom(District.all[k], customs[k])
    land.walls.replace(Stroke.dab(vec2(west, F32(grid.height) / 2), 5), :gate)
  }

  land
}
