// One figure over a whole game, in a fixed amount of memory. It's a district's Gini index, or
// someone's fortune.

const stretch_count = 128

pub const most_points = stretch_count * 4

claim most_points == 512

// A count that found a value. `since` is the first count after the last that found none, so two
// points may be joined by a line just if they have the same one.
pub data Point { round: Size, value: F64, since: Size }

// The last count is only thinned with the others once there's a later one, since a gift or a stroke
// may change it meanwhile. A value is none for a district where nobody lived.
pub type Timeline { earlier: Thinned, pub readonly last_round: Size, last_value: F64? }
  claim @earlier.first_round <= @last_round
  claim every count in @earlier.counts { count.0 < @last_round }

// Its value at each round that was counted, though most of them are no longer kept.
pub spec fn Timeline.counts(self) -> [(Size, F64?)] {
  @earlier.counts + [(@last_round, @last_value)]
}

pub fn Timeline.new(round: Size, value: F64?) -> Timeline {
  claim identical(result.counts(), [(round, value)])

  Timeline { earlier: Thinned { first_round: round }, last_round: round, last_value: value }
}

// A new count of the last round takes the place of the old, and one of an earlier round is ignored.
pub spec fn is_added(before: Timeline, after: Timeline, round: Size, value: F64?) -> Bool {
  if round < before.last_round { return identical(after, before) }
  identical(after.counts(), before.counts().filter(count => count.0 < round) + [(round, value)])
}

pub fn Timeline.add(edit self, round: Size, value: F64?) {
  claim is_added(old self, self, round, value)

  if round < @last_round { return }
  if round > @last_round { @earlier.add(@last_round, @last_value) }
  (@last_round, @last_value) = (round, value)
}

// The point is one of the counts, and none was without a value from its `since` up to it.
pub spec fn is_true_to(counts: [(Size, F64?)], point: Point) -> Bool {
  (any count in counts { identical(count, (point.round, some(point.value))) })
    and point.since <= point.round
    and every count in counts {
      if point.since <= count.0 <= point.round { count.1 is not none }
    }
}

// The points that have been kept, in order.
pub fn Timeline.points(self) -> List<Point> {
  claim result.size <= most_points
  claim every point in result { is_true_to(@counts(), point) }

  var whole = copy @earlier
  whole.add(@last_round, @last_value)
  whole.points()
}

// What's kept of the counts in some rounds. The low and the high keep a jubilee's rise and fall.
data Stretch { first: Point, low: Point, high: Point, last: Point }

fn Stretch.of(point: Point) -> Stretch {
  Stretch { first: point, low: point, high: point, last: point }
}

fn joined(earlier: Stretch?, later: Stretch?) -> Stretch? {
  a = earlier else return later
  b = later else return earlier
  Stretch {
    first: a.first,
    low: if b.low.value < a.low.value { b.low } else { a.low },
    high: if b.high.value > a.high.value { b.high } else { a.high },
    last: b.last,
  }
}

// From `first_round` on, the game is cut into stretches of `span` rounds, which double in length
// whenever it outgrows them. They go by rounds, as the chart does, so a change of pace leaves no
// part of it coarser. `counts` has every round and value that was added. It's only for the claims,
// and is never built.
type Thinned {
  first_round: Size,
  stretches: List<Stretch?> = List.filled(stretch_count, none),
  span: Size = 1,
  since: Size? = none,
  counts: ProofOnly<List<(Size, F64?)>> = proof_only([]),
}
  claim @stretches.size == stretch_count and @span >= 1
  claim every kept in @stretches {
    if kept is some(stretch) {
      is_true_to(@counts, stretch.first)
        and is_true_to(@counts, stretch.low)
        and is_true_to(@counts, stretch.high)
        and is_true_to(@counts, stretch.last)
    }
  }
  claim if @since is some(since) {
    (any count in @counts { count.0 == since })
      and every count in @counts { count.0 < since or count.1 is not none }
  }

// The counts have to come in order.
fn Thinned.add(edit self, round: Size, value: F64?) {
  proved require round >= @first_round
  proved require every count in @counts { count.0 < round }
  claim identical(@counts, old @counts + [(round, value)])

  @counts = proof_only(@counts + [(round, value)])
  point = next_point(edit @since, round, value) else return
  age = round - @first_round
  while age / @span >= stretch_count {
    @stretches = List.filled_by(stretch_count, k => if k < stretch_count / 2 {
      joined(@stretches[k * 2], @stretches[k * 2 + 1])
    } else {
      none
    })

    @span *= 2
  }

  @stretches[age / @span] = joined(@stretches[age / @span], Stretch.of(point))
}

// The point for a line's next count. `since` is none while the counts find no value.
pub fn next_point(edit since: Size?, round: Size, value: F64?) -> Point? {
  since = if value is none { none } else { since else round }
  Point { round, value: try value, since: try since }
}

fn Thinned.points(self) -> List<Point> {
  claim result.size <= most_points
  claim every point in result { is_true_to(@counts, point) }

  var points = List<Point>()
  for kept in @stretches {
    Stretch { first, low, high, last } = kept else continue
    (sooner, later) = if low.round < high.round { (low, high) } else { (high, low) }
    for point in [first, sooner, later, last] {
      if points.last()?.round != point.round { points.push(point) }
    }
  }

  points
}
