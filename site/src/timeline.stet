// One district's Gini index over a whole game, in a fixed amount of memory.

const stretch_count = 128

const most_points = stretch_count * 4

// A count of a district that someone lived in. `since` is the first count after it was last empty,
// so two points may be joined by a line just if they have the same one.
pub data Point { round: Size, gini: F64, since: Size }

// What's kept of the counts in some rounds. The low and the high keep a jubilee's rise and fall.
data Stretch { first: Point, low: Point, high: Point, last: Point }

fn Stretch.of(point: Point) -> Stretch {
  Stretch { first: point, low: point, high: point, last: point }
}

fn joined(earlier: Stretch?, later: Stretch?) -> Stretch? {
  a = earlier else return later
  b = later else return earlier
  Stretch {
    first: a.first,
    low: if b.low.gini < a.low.gini { b.low } else { a.low },
    high: if b.high.gini > a.high.gini { b.high } else { a.high },
    last: b.last,
  }
}

// The game is cut into stretches of `span` rounds, which double in length whenever it outgrows
// them. They go by rounds, as the chart does, so a change of pace leaves no part of it coarser.
// `counts` has every round and index that was added. It's only for the claims, and is never built.
pub type Timeline {
  stretches: List<Stretch?> = List.filled(stretch_count, none),
  span: Size = 1,
  since: Size? = none,
  pub readonly counts: ProofOnly<List<(Size, F64?)>> = proof_only([]),
}
  claim @stretches.size == stretch_count and @span >= 1
  claim every kept in @stretches {
    if kept is some(stretch) {
      is_true_to(@counts, stretch.first)
        and is_true_to(@counts, stretch.low)
        and is_true_to(@counts, stretch.high)
        and is_true_to(@counts, stretch.last)
    }
  }
  claim if @since is some(since) {
    (any count in @counts { count.0 == since })
      and every count in @counts { count.0 < since or count.1 is not none }
  }

// The point is one of the counts, and the district was never empty from its `since` up to it.
pub spec fn is_true_to(counts: [(Size, F64?)], point: Point) -> Bool {
  (any count in counts { identical(count, (point.round, some(point.gini))) })
    and point.since <= point.round
    and every count in counts {
      if point.since <= count.0 <= point.round { count.1 is not none }
    }
}

pub fn Timeline.new() -> Timeline { Timeline {} }

// The counts have to come in order. `gini` is none if nobody lived in the district.
pub fn Timeline.add(edit self, round: Size, gini: F64?) {
  proved require every count in @counts { count.0 < round }
  claim identical(@counts, old @counts + [(round, gini)])

  @counts = proof_only(@counts + [(round, gini)])
  point = next_point(edit @since, round, gini) else return
  while round / @span >= stretch_count {
    @stretches = List.filled_by(stretch_count, k => if k < stretch_count / 2 {
      joined(@stretches[k * 2], @stretches[k * 2 + 1])
    } else {
      none
    })

    @span *= 2
  }

  @stretches[round / @span] = joined(@stretches[round / @span], Stretch.of(point))
}

// The point for a line's next count. `since` is none while the district is empty.
pub fn next_point(edit since: Size?, round: Size, gini: F64?) -> Point? {
  since = if gini is none { none } else { since else round }
  Point { round, gini: try gini, since: try since }
}

// The points that have been kept, in order.
pub fn Timeline.points(self) -> List<Point> {
  claim result.size <= most_points
  claim every point in result { is_true_to(@counts, point) }

  var points = List<Point>()
  for kept in @stretches {
    Stretch { first, low, high, last } = kept else continue
    (sooner, later) = if low.round < high.round { (low, high) } else { (high, low) }
    for point in [first, sooner, later, last] {
      if points.last()?.round != point.round { points.push(point) }
    }
  }

  points
}
