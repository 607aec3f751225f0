import random
import shading { vec2 }
import ./grid { Corner, Stroke }

const caller = grid.cell_at(50, 50)
const eastward = Route { ahead: :east, aside: :south, lean: 0 }

// The three neighbors to the east of the caller are broke.
fn poor_street() -> Purses {
  var purses = Purses()
  for door in 1..=3 {
    purses.settle(Bet { winner: 0, loser: caller + door, stake: 100 })
  }

  purses
}

fn doors_from_caller(cell: Cell) -> Int { (cell % 400 - 50).abs() + (cell / 400 - 50).abs() }

test "a caller walks past broke neighbors, but only as far as the reach allows" {
  shells = poor_street().shells
  expect find_partner(caller, eastward, shells, Walls(), 4) == caller + 4
  expect find_partner(caller, eastward, shells, Walls(), 3) is none
}

test "every reach is walked to its last door, and no farther" (luck: Luck) {
  // All that stands between the caller and the rest is this many rings of broke neighbors.
  rings = each(0, 19, 20, 39, 40)
  var purses = Purses()
  for cell in 0..grid.population {
    if 1 <= doors_from_caller(cell) <= rings {
      purses.settle(Bet { winner: 0, loser: cell, stake: 100 })
    }
  }

  var land = Land()
  for reach in 1..=40 {
    land.reach = reach
    walked = arrange(caller, purses, land, luck)
      .map(bet => doors_from_caller(bet.winner) + doors_from_caller(bet.loser))
    expect walked == (if rings < reach { some(rings + 1) } else { none })
  }
}

test "a route that leans steps aside now and then" {
  leaning = Route { ..eastward, lean: 100 }
  expect find_partner(caller, leaning, poor_street().shells, Walls(), 9) == grid.cell_at(52, 51)
}

test "a caller gives up at a wall, and goes on through a gate" {
  var walls = Walls()
  walls.build(Corner { x: 53, y: 0 }, Corner { x: 53, y: 250 })
  expect find_partner(caller, eastward, poor_street().shells, walls, 9) is none

  walls.replace(Stroke.dab(vec2(53, 50), 2), :gate)
  expect find_partner(caller, eastward, poor_street().shells, walls, 9) == caller + 4
}

test "the dice choose each of the eight kinds of route equally often" {
  routes = List.filled_by(1024, dice => Route.of(u32(dice)))
  for ahead in grid.headings {
    for aside in grid.headings {
      expect routes.count(route => route.ahead == ahead and route.aside == aside) is 0 | 128
    }
  }
}

test "every slant is chosen equally often, and a bit above the lowest ten changes nothing" {
  routes = List.filled_by(1024, dice => Route.of(u32(dice)))
  for dice, route in routes {
    expect routes.count(other => other == route) == 1
    expect Route.of(u32(dice) + 0x7fff_fc00) == route
  }
}

test "a caller sets off each way equally often" {
  var rng = random.new(1)
  (purses, land) = (Purses(), Land())
  partners = List.filled_by(10_000, _ => {
    bet = arrange(caller, purses, land, Luck.draw(edit rng)) else panic("no bet")
    bet.winner + bet.loser - caller
  })

  for offset in [1, -1, 400, -400] {
    expect 2_300 < partners.count(partner => partner == caller + offset) < 2_700
  }
}

test "someone who's broke makes no bet" (luck: Luck) {
  expect arrange(caller + 1, poor_street(), Land(), luck) is none
}

test "a bet across a border follows the more careful custom, and either side wins half the time" {
  var land = Land(), rng = random.new(1)
  land.paint(Stroke.dab(grid.center_of(caller), 0.1), :coral)
  land.paint(Stroke.dab(grid.center_of(caller + 1), 0.1), :amber)
  purses = Purses()
  made = List.filled_by(
    10_000,
    _ => arrange(caller, purses, land, Luck.draw(edit rng)) else panic("no bet"),
  )
  for bet in made {
    expect bet.stake == (if caller + 1 == max(bet.winner, bet.loser) { 5 } else { 20 })
  }

  expect 4_800 < made.count(bet => bet.winner == caller) < 5_200
}
