// Counts are five rounds apart, as at the steady pace.
fn points_after(counts: Size, gini_at: fn(Size) -> F64?) -> List<Point> {
  var timeline = Timeline(0, none)
  for count in 0..counts { timeline.add(count * 5, gini_at(count)) }
  timeline.points()
}

test "a short game keeps every count" {
  points = points_after(100, count => F64(count % 7) / 10.0)
  expect points
    == List.filled_by(100, k => Point { round: k * 5, value: F64(k % 7) / 10.0, since: 0 })
}

test "100,000 counts fit the limit, and every part of them keeps a jubilee's rise and fall" {
  period = each(4, 120, 128, 400)
  points = points_after(100_000, count => F64(count % period) / F64(period - 1) * 0.9)
  expect points.size <= 512 and points[0].round == 0 and points.last()?.round == 499_995
  for part in 0..50 {
    ginis = points.filter(point => point.round / 10_000 == part).map(point => point.value)
    expect ginis.has(0.0) and ginis.has(0.9)
  }
}

test "a district that was empty for the middle third has a gap there, and nowhere else" {
  points = points_after(100_000, count => if 33_333 <= count < 66_667 { none } else { 0.5 })
  breaks = List
    .filled_by(points.size - 1, k => (points[k], points[k + 1]))
    .filter(((a, b)) => a.since != b.since)
  expect breaks.map(((a, b)) => (a.round, b.round)) == [(33_332 * 5, 66_667 * 5)]
}

// Some counts in a row, at one pace. Their index climbs or falls from `gini`.
data Spell { counts: u8, rounds_apart: u8, gini: u8?, climb: i8 }

test "any game's points are its own counts, with its ends, its extremes and its gaps" (
  spells: List<Spell>,
) {
  var timeline = Timeline(0, none), counts = List<(Size, F64?)>(), next_round: Size = 0
  for spell in spells {
    for k in 0..=Int(spell.counts) {
      gini = spell.gini.map(start => F64((Int(start) + k * spell.climb).floor_mod(256)) / 256.0)
      timeline.add(next_round, gini)
      counts.push((next_round, gini))
      next_round += Int(spell.rounds_apart) + 1
    }
  }

  (points, lived) = (timeline.points(), counts.filter(count => count.1 is not none))
  expect points.size <= 512
  expect points.first()?.round == lived.first()?.0 and points.last()?.round == lived.last()?.0

  // Where each point comes among the counts.
  places = points.map(point => counts.partition_point(count => count.0 < point.round))
  for k, point in points {
    expect counts[places[k]] == (point.round, some(point.value))
    if k == 0 { continue }
    expect places[k - 1] < places[k]
    was_empty = counts[places[k - 1]..places[k]].any(count => count.1 is none)
    expect (point.since != points[k - 1].since) == was_empty
  }

  // Within a 64th of the chart of each count, there's a point as high and a point as low.
  for (round, counted) in lived {
    gini = counted else continue
    from = points.partition_point(point => point.round < round - next_round / 64)
    to = points.partition_point(point => point.round <= round + next_round / 64)
    expect points[from..to].any(point => point.value >= gini)
    expect points[from..to].any(point => point.value <= gini)
  }
}

test "a line that begins late in a long game is as fine as one that begins at round 0" {
  var timeline = Timeline(20_000_000, none)
  for k in 0..500 { timeline.add(20_000_000 + k, F64(k % 3)) }
  points = timeline.points()
  expect points[0].round == 20_000_000 and points.last()?.round == 20_000_499 and points.size > 400
}
