import ./rules/customs { Custom }
import ./rules/lessons { Lesson }

test "only the last round's bets are reported, and only those in the watched area" {
  var engine = Engine(1, Land())
  expect engine.play(1, none).bets.is_empty()
  outcome = engine.play(3, Area { left: 10, top: 20, right: 40, bottom: 30 })
  expect outcome.round == 4 and 250 < outcome.bets.size < 350
  expect outcome.bets.all(bet => 10 <= bet.loser % 400 < 40 and 20 <= bet.loser / 400 < 30)
}

test "the engine plays its seed's game, and a new land changes only the rounds that follow" {
  seed = each(1, 1 << 47)
  (towns, strips) = (Lesson.five_customs.land(), Lesson.stakes.land())
  var engine = Engine(seed, towns), game = Game(seed)
  for land in [towns, towns, strips, strips, strips] {
    game.play_round(land, _ => {})
  }

  _ = engine.play(2, none)
  engine.set_land(strips)
  outcome = engine.play(3, none)
  expect outcome.round == 5 and outcome.shells == game.purses.shells
  expect engine.take_census() == Census.of(game.purses.shells, strips.homes, 5)
}

test "each jubilee's own round is counted, even in the middle of a run of rounds" {
  var land = Lesson.five_customs.land()
  land.set_custom(:iris, Custom { kind: :jubilee, amount: 1 })
  var engine = Engine(1, land), twin = Engine(1, land)
  expect engine.play(19, none).jubilees.is_empty()
  expect engine.play(30, none).jubilees == List.filled_by(2, _ => {
    _ = twin.play(20, none)
    twin.take_census()
  })
}

test "a pot adds no count, and nor does a jubilee where nobody lives" {
  var land = Land()
  land.set_custom(:pearl, Custom { kind: :pot, amount: 100 })
  land.set_custom(:iris, Custom { kind: :jubilee, amount: 1 })
  var engine = Engine(1, land)
  expect engine.play(21, none).jubilees.is_empty()
}

test "an audit has each person's own figures, and begins as the page supposes" {
  land = Lesson.five_customs.land()
  var engine = Engine(1, land), game = Game(1)
  followed: List<Cell> = [grid.cell_at(82, 72), 99_999, 0]
  expect engine.audit(followed) == Audit.opening(followed)

  _ = engine.play(9, none)
  for _ in 0..9 {
    game.play_round(land, _ => {})
  }

  audit = engine.audit(followed)
  expect audit.round == 9 and audit.tallies == game.tallies and audit.statement_of(1) is none
  for cell in followed {
    expect audit.statement_of(cell) == Statement {
      cell,
      shells: game.purses.shells[cell],
      account: game.purses.accounts.read(cell),
      best: game.bests.at(cell),
    }
  }
}
