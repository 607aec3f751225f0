import random
import ./party { Letter, Party }
import ./rules/customs { Custom }
import ./rules/lessons { Lesson }
import ./landmarks

test "only the last round's bets are reported, and only those in the watched area" {
  var engine = Engine(1, Land())
  expect engine.play(1, none).bets.is_empty()
  outcome = engine.play(3, Area { left: 10, top: 20, right: 40, bottom: 30 })
  expect outcome.round == 4 and 250 < outcome.bets.size < 350
  expect outcome.bets.all(bet => 10 <= bet.loser % 400 < 40 and 20 <= bet.loser / 400 < 30)
}

test "the engine plays its seed's game, and a new land changes only the rounds that follow" {
  seed = each(1, 1 << 47)
  (towns, strips) = (Lesson.five_customs.land(), Lesson.stakes.land())
  var engine = Engine(seed, towns), game = Game(seed)
  for land in [towns, towns, strips, strips, strips] {
    game.play_round(land, _ => {})
  }

  _ = engine.play(2, none)
  engine.set_land(strips)
  outcome = engine.play(3, none)
  expect outcome.round == 5 and outcome.shells == game.purses.shells
  expect engine.take_census() == Census.of(game.purses.shells, strips.homes, 5)
}

test "each jubilee's round and the one before are counted as they were, wherever a run begins" {
  set_time_limit(2m)
  var land = Lesson.five_customs.land()
  var engine = Engine(1, land), twin = Engine(1, land)
  first_run = each(0, 18, 19)
  expect engine.play(first_run, none).censuses.is_empty()

  // The jubilee may be brought forward when it's only a round away.
  land.set_custom(:iris, Custom { kind: :jubilee, amount: 1 })
  engine.set_land(land)
  twin.set_land(land)
  var counts = List<Census>()
  for round in 1..=49 {
    _ = twin.play(1, none)
    if round is 19 | 20 | 39 | 40 { counts.push(twin.take_census()) }
  }

  expect engine.play(49 - first_run, none).censuses == counts
}

test "counting a jubilee changes nothing in the game" {
  var land = Lesson.five_customs.land()
  land.set_custom(:iris, Custom { kind: :jubilee, amount: 1 })
  var engine = Engine(1, land), game = Game(1)
  for _ in 0..25 {
    game.play_round(land, _ => {})
  }

  expect engine.play(25, none).shells == game.purses.shells
}

test "a pot adds no count, and nor does a jubilee where nobody lives" {
  var land = Land()
  land.set_custom(:pearl, Custom { kind: :pot, amount: 100 })
  land.set_custom(:iris, Custom { kind: :jubilee, amount: 1 })
  var engine = Engine(1, land)
  expect engine.play(21, none).censuses.is_empty()
}

test "an audit has each person's own figures, and begins as the page supposes" {
  land = Lesson.five_customs.land()
  var engine = Engine(1, land), game = Game(1)
  followed: List<Cell> = [grid.cell_at(82, 72), 99_999, 0]
  expect engine.audit(followed) == Audit.opening(followed)

  _ = engine.play(9, none)
  for _ in 0..9 {
    game.play_round(land, _ => {})
  }

  audit = engine.audit(followed)
  expect audit.round == 9 and audit.tallies == game.tallies and audit.statement_of(1) is none
  for cell in followed {
    expect audit.statement_of(cell) == Statement {
      cell,
      shells: game.purses.shells[cell],
      account: game.purses.accounts.read(cell),
      best: game.bests.at(cell),
    }
  }
}

test "600 rounds are the same one at a time, with people followed, as 60 at a time with nobody" {
  set_time_limit(3m)
  land = Lesson.five_customs.land()
  var watched = Engine(5, land), alone = Engine(5, land), party = Party(), lot = random.new(1)
  for round in 1..=600 {
    outcome = watched.play(1, Area { left: 0, top: 0, right: 9, bottom: 9 }, party.cells())
    expect outcome.fortunes == watched.audit(party.cells()).fortunes()
    for fortune in outcome.fortunes { party.note(fortune) }
    if round % 7 == 0 { party.drop(Letter.all[lot.below(6)]) }
    cell = match round % 15 {
      0 => landmarks.richest_near(grid.center_of(lot.below(100_000)), 4, outcome.shells)
        else continue
      5 => watched.take_census().standings[lot.below(5)].richest_cell
      10 => party.stranger(() => lot.below(100_000))
      else => continue
    }

    _ = party.pick(Fortune { cell, round, shells: outcome.shells[cell] })
  }

  for _ in 0..10 { _ = alone.play(60, none) }
  everyone = List.filled_by(100_000, cell => Cell(cell))
  expect party.cells().size > 0 and watched.audit(everyone) == alone.audit(everyone)
}

test "a run of rounds gives each followed person's fortune at every round of it" {
  var engine = Engine(1, Land()), twin = Engine(1, Land()), expected = List<Fortune>()
  for round in 1..=12 {
    shells = twin.play(1, none).shells
    for cell in [900, 7] { expected.push(Fortune { cell, round, shells: shells[cell] }) }
  }

  expect engine.play(12, none, [900, 7]).fortunes == expected
}
