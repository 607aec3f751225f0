import shading { vec2 }

fn painted(land: Land) -> Int { land.homes.count(home => home == :jade) }

test "a brush covers fewer cells as the camera zooms in, but never none" {
  covered = [F32(4), 40, 4000].map(pixels_per_cell => {
    var land = Land()
    Hand {}.drag(edit land, vec2(50, 50), vec2(50, 50), pixels_per_cell)
    painted(land)
  })

  expect covered == [316, 4, 4]
}

test "a fill happens at a press on the land, and not as the pointer moves on" {
  var land = Land()
  hand = Hand { tool: :fill }
  hand.drag(edit land, vec2(5, 5), vec2(6, 5), 2)
  hand.drag(edit land, vec2(6, 5), vec2(6, 5), 2)
  hand.press(edit land, vec2(-0.5, 5), 2)
  expect painted(land) == 0
  hand.press(edit land, vec2(5, 5), 2)
  expect painted(land) == 100_000
}

test "any tool can be dragged anywhere, even far off the land" (
  hand: Tool,
  from: (i16, i16),
  to: (i16, i16),
) {
  var land = Land()
  Hand { tool: hand }.drag(edit land, vec2(F32(from.0), F32(from.1)), vec2(F32(to.0), F32(to.1)), 2)
  expect painted(land) == 0 or hand == :paint
}

fn with_wall(from: Vec2, to: Vec2) -> Land {
  var land = Land()
  Hand { tool: :wall }.drag(edit land, from, to, 2)
  land
}

test "a wall that's dragged past a corner of the land, without touching it, builds nothing" {
  expect with_wall(vec2(-40, 20), vec2(20, -40)).walls.east.count(edge => edge == :wall) == 0
}
