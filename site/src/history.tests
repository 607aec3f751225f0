import ./rules/census { Standing }

// A census of a land where at most Jade is lived in.
fn jade_at(round: Size, gini: F64?) -> Census {
  found = gini else return Census { round, standings: [] }
  standing = Standing {
    district: :jade,
    people: 1,
    shells: 100,
    broke: 0,
    richest: 100,
    richest_cell: 0,
    gini: found,
    curve: [],
  }

  Census { round, standings: [standing] }
}

test "the recent view has the last 480 counts, and the whole game still begins at round 0" {
  var history = History()
  for count in 0..100_000 { history.add(jade_at(count * 5, F64(count) / 1e5)) }
  expect history.rounds(:recent) == (497_600, 499_995)
  expect history.points(:recent, :jade).map(point => (point.round, point.value))
    == List.filled_by(480, k => (Size((99_520 + k) * 5), F64(99_520 + k) / 1e5))

  whole = history.points(:whole_game, :jade)
  expect history.rounds(:whole_game) == (0, 499_995) and whole.size <= 512
  expect whole[0] == Point { round: 0, value: 0.0, since: 0 }
  expect whole.last() == Point { round: 499_995, value: 0.99999, since: 0 }
  expect history.points(:whole_game, :pearl).is_empty()
}

test "a round that's counted again keeps only its last count, and an empty one breaks the line" {
  var history = History()
  counts = [
    (0, some(0.0)), (5, some(0.9)), (5, none), (5, some(0.2)), (9, some(0.3)), (9, none),
    (12, some(0.8)), (12, some(0.4)),
  ]
  for (round, gini) in counts { history.add(jade_at(round, gini)) }
  period = each(Period.whole_game, :recent)
  expect history.rounds(period) == (0, 12)
  expect history.points(period, :jade).map(point => (point.round, point.value, point.since))
    == [(0, 0.0, 0), (5, 0.2, 0), (12, 0.4, 12)]
}
