import ./rules/shells { Shells }

fn at_first(cell: Cell) -> Fortune { Fortune { cell, round: 0, shells: 100 } }

fn party_of(cells: [Cell]) -> Party {
  var party = Party()
  for cell in cells { _ = party.pick(at_first(cell)) }
  party
}

test "a seventh is refused, but one of the six can be picked again" {
  var party = party_of([50, 40, 30, 20, 10, 0])
  expect party.pick(at_first(7)) is none and party.pick(at_first(30)) == Letter.c
  expect party.cells() == [50, 40, 30, 20, 10, 0]
}

test "a newcomer gets the first free letter, and the others keep theirs" {
  var party = party_of([50, 40, 30, 20])
  party.drop(:c)
  party.drop(:a)
  expect party.pick(at_first(30)) == Letter.a
  expect party.people().map(person => (person.letter.label, Int(person.cell)))
    == [("A", 30), ("B", 40), ("D", 20)]
}

test "a lot that falls on someone who's followed is drawn again" {
  var draws: List<Cell> = [8, 99_999, 0, 5, 0]
  expect party_of([0, 5]).stranger(() => draws.pop() else panic("no more draws")) == 99_999
}

fn line_of(party: Party, letter: Letter) -> List<(Int, F64)> {
  (party.fortunes_of(letter) else panic("nobody has that letter")).points()
    .map(point => (Int(point.round), point.value))
}

test "a line has only its own person's fortunes, from when they were first picked" {
  var party = party_of([50])
  _ = party.pick(Fortune { cell: 60, round: 8, shells: 30 })
  for (cell, round, shells) in [
    (60, 7, 1), (60, 8, 30), (50, 9, 0), (70, 9, 2), (60, 9, 36), (60, 9, 36),
  ] {
    party.note(Fortune { cell, round, shells: Shells(shells) })
  }

  _ = party.pick(Fortune { cell: 60, round: 9, shells: 36 })
  expect line_of(party, :a) == [(0, 100.0), (9, 0.0)]
    and line_of(party, :b) == [(8, 30.0), (9, 36.0)]
  party.start_over()
  expect party.cells() == [50, 60] and line_of(party, :b) == [(0, 100.0)]
}

test "a round keeps only its last fortune, even where the line is thinned to its highs and lows" {
  var party = party_of([50])
  for (round, shells) in [(0, 200), (0, 190), (1, 9_000), (1, 0), (1, 150), (0, 7)] {
    party.note(Fortune { cell: 50, round, shells: Shells(shells) })
  }

  expect line_of(party, :a) == [(0, 190.0), (1, 150.0)]
  party.note(Fortune { cell: 50, round: 9_000, shells: 160 })
  expect line_of(party, :a) == [(0, 190.0), (1, 150.0), (9_000, 160.0)]
}

test "a line of a day's rounds fits the limit, and keeps a fortune that lasted one round" {
  set_time_limit(2m)
  var party = party_of([50])
  for round in 1..=20_736_000 {
    party.note(Fortune {
      cell: 50,
      round,
      shells: if round == 777_777 { 100_000 } else { Shells(round % 9) },
    })
  }

  line = line_of(party, :a)
  expect line.size <= 512 and line[0] == (0, 100.0) and line.last() == (20_736_000, 0.0)
  expect line.has((777_777, 100_000.0))
}
