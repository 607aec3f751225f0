fn party_of(cells: [Cell]) -> Party {
  var party = Party()
  for cell in cells { _ = party.pick(cell) }
  party
}

test "a seventh is refused, but one of the six can be picked again" {
  var party = party_of([50, 40, 30, 20, 10, 0])
  expect party.pick(7) is none and party.pick(30) == Letter.c
  expect party.cells() == [50, 40, 30, 20, 10, 0]
}

test "a newcomer gets the first free letter, and the others keep theirs" {
  var party = party_of([50, 40, 30, 20])
  party.drop(:c)
  party.drop(:a)
  expect party.pick(30) == Letter.a
  expect party.people().map(person => (person.letter.label, Int(person.cell)))
    == [("A", 30), ("B", 40), ("D", 20)]
}

test "a lot that falls on someone who's followed is drawn again" {
  var draws: List<Cell> = [8, 99_999, 0, 5, 0]
  expect party_of([0, 5]).stranger(() => draws.pop() else panic("no more draws")) == 99_999
}
