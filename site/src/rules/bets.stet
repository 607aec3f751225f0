// How one person finds a partner, and what the two of them bet.
must only panic explicitly

import ./customs
import ./grid { Cell, Heading }
import ./land { Land, Reach }
import ./luck { Luck }
import ./purses { Bet, Purses }
import ./shells { Shells }
import ./walls { Walls }

// A straight walk. It goes `ahead`, and `lean` of every 256 steps go `aside`, which is to the left
// or the right of that.
type Route { ahead: Heading, aside: Heading, lean: Int } where 0 <= lean < 128
  claim @ahead.is_level() != @aside.is_level()

fn Route.of(dice: u32) -> Route {
  turn = if dice & 4 == 0 { 1 } else { 3 }
  Route {
    ahead: grid.headings[dice & 3],
    aside: grid.headings[((dice & 3) + turn) & 3],
    lean: (dice >> 3) & 127,
  }
}

// Where a walk is after this many steps, unless it has met a wall, a shut gate or the land's rim.
spec fn Route.door(self, caller: Cell, walls: Walls, steps: Int) -> Cell? {
  decreases steps

  if steps <= 0 { return caller }
  is_aside = steps * @lean / 256 > (steps - 1) * @lean / 256
  walls.step(try @door(caller, walls, steps - 1), if is_aside { @aside } else { @ahead })
}

// The nearest person who has any shells, among this many doors of a walk.
spec fn first_solvent(
  caller: Cell,
  route: Route,
  shells: [Shells],
  walls: Walls,
  doors: Int,
) -> Cell? {
  require shells.size == grid.population
  decreases doors

  if doors <= 0 { return none }
  if first_solvent(caller, route, shells, walls, doors - 1) is some(nearer) { return nearer }
  last = try route.door(caller, walls, doors)
  if shells[last] > 0 { last } else { none }
}

// The first person along the route who has any shells. That's the one next door unless they're
// broke. The caller gives up at a wall, at a shut gate, or after trying `reach` doors.
fn find_partner(caller: Cell, route: Route, shells: [Shells], walls: Walls, reach: Reach) -> Cell? {
  proved require shells.size == grid.population
  claim result == first_solvent(caller, route, shells, walls, reach)
  claim if result is some(partner) {
    shells[partner] > 0 and 1 <= grid.doors_between(caller, partner) <= reach
  }

  claim if walls.step(caller, route.ahead) is some(next_door) and shells[next_door] > 0 {
    result == next_door
  }

  claim every inside: List<Bool> {
    if walls.encloses(inside) and result is some(partner) { inside[partner] == inside[caller] }
  }

  var here = caller, drift = 0
  for doors in 0..reach {
    invariant drift == doors * route.lean % 256
    invariant route.door(caller, walls, doors) == here
    invariant first_solvent(caller, route, shells, walls, doors) is none
    invariant grid.progress(caller, here, route.ahead) >= 0
      and grid.progress(caller, here, route.aside) >= 0
    invariant grid.progress(caller, here, route.ahead) + grid.progress(caller, here, route.aside)
      == doors
    invariant if doors > 0 {
      walls.step(caller, route.ahead) is some(next_door) and shells[next_door] == 0
    }

    proof walk_ends(caller, route, shells, walls, doors + 1, reach)
    drift += route.lean
    here = try walls.step(here, if drift >= 256 { route.aside } else { route.ahead })
    drift %= 256
    if shells[here] > 0 { return here }
  }

  none
}

// Once a walk has been stopped or has found someone, a longer reach changes nothing.
proof fn walk_ends(
  caller: Cell,
  route: Route,
  shells: [Shells],
  walls: Walls,
  doors: Int,
  reach: Int,
) {
  require shells.size == grid.population and 0 <= doors <= reach

  spec found = first_solvent(caller, route, shells, walls, doors)
  spec is_stopped = route.door(caller, walls, doors) is none
  claim if is_stopped { route.door(caller, walls, reach) is none }
  claim if is_stopped or found is not none {
    first_solvent(caller, route, shells, walls, reach) == found
  }

  decreases reach

  if doors < reach { walk_ends(caller, route, shells, walls, doors, reach - 1) }
}

// The bet that the rules call for, when it's this caller's turn.
pub spec fn bet_due(caller: Cell, shells: [Shells], land: Land, luck: Luck) -> Bet? {
  require shells.size == grid.population
  claim if result is some(bet) { bet.stake <= shells[bet.loser] }

  if shells[caller] == 0 { return none }
  partner = try first_solvent(caller, Route.of(luck.dice(caller)), shells, land.walls, land.reach)
  poorer = min(shells[caller], shells[partner])
  stake = min(
    land.customs[Int(land.homes[caller])].named_stake(poorer),
    land.customs[Int(land.homes[partner])].named_stake(poorer),
  )

  if luck.is_heads(caller) {
    Bet { winner: caller, loser: partner, stake: Shells(stake) }
  } else {
    Bet { winner: partner, loser: caller, stake: Shells(stake) }
  }
}

// The bet that `caller` makes in this round, if they have shells and can find a partner. They win
// if their coin shows heads.
pub fn arrange(caller: Cell, purses: Purses, land: Land, luck: Luck) -> Bet? {
  claim result == bet_due(caller, purses.shells, land, luck)
  claim if result is some(bet) {
    1 <= bet.stake <= min(purses.shells[bet.winner], purses.shells[bet.loser])
      and 1 <= grid.doors_between(bet.winner, bet.loser) <= land.reach
      and caller == (if luck.is_heads(caller) { bet.winner } else { bet.loser })
  }

  claim every inside: List<Bool> {
    if land.walls.encloses(inside) and result is some(bet) {
      inside[bet.winner] == inside[bet.loser]
    }
  }

  // Someone who has shells, and has neighbors with shells on every side, never sits a round out.
  spec has_company = every heading: Heading {
    land.walls.step(caller, heading) is some(next_door) and purses.shells[next_door] > 0
  }

  claim if purses.shells[caller] > 0 and has_company { result is not none }

  if purses.shells[caller] == 0 { return none }
  route = Route.of(luck.dice(caller))
  partner = try find_partner(caller, route, purses.shells, land.walls, land.reach)
  stake = customs.agreed_stake(
    land.custom_at(caller),
    purses.shells[caller],
    land.custom_at(partner),
    purses.shells[partner],
  )

  is_heads = luck.is_heads(caller)
  Bet {
    winner: if is_heads { caller } else { partner },
    loser: if is_heads { partner } else { caller },
    stake,
  }
}

// The values of Luck come in pairs that differ only in which way up the coins are. Whoever wins
// under one of a pair loses just as much, to the same partner, under the other. That's so for any
// fortunes, customs and walls.
pub proof fn every_toss_is_fair(caller: Cell, purses: Purses, land: Land, seed: u32) {
  spec one_way = arrange(caller, purses, land, Luck { seed, is_flipped: false })
  spec other_way = arrange(caller, purses, land, Luck { seed, is_flipped: true })
  claim other_way
    == one_way.map(bet => Bet { winner: bet.loser, loser: bet.winner, stake: bet.stake })
}
