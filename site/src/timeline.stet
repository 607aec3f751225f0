// One district's Gini index over a whole game, in a fixed amount of memory.

const stretch_count = 128

pub const most_points = stretch_count * 4

// A count of a district that someone lived in. `since` is the first count after it was last empty,
// so two points may be joined by a line just if they have the same one.
pub data Point { round: Size, gini: F64, since: Size }

// What's kept of the counts in some rounds. The low and the high keep a jubilee's rise and fall.
data Stretch { first: Point, low: Point, high: Point, last: Point }

fn Stretch.of(point: Point) -> Stretch {
  Stretch { first: point, low: point, high: point, last: point }
}

fn joined(earlier: Stretch?, later: Stretch?) -> Stretch? {
  a = earlier else return later
  b = later else return earlier
  Stretch {
    first: a.first,
    low: if b.low.gini < a.low.gini { b.low } else { a.low },
    high: if b.high.gini > a.high.gini { b.high } else { a.high },
    last: b.last,
  }
}

// The game is cut into stretches of `span` rounds, which double in length whenever it outgrows
// them. They go by rounds, as the chart does, so a change of pace leaves no part of it coarser.
pub type Timeline {
  stretches: List<Stretch?> = List.filled(stretch_count, none),
  span: Size = 1,
  since: Size? = none,
}

pub fn Timeline.new() -> Timeline { Timeline {} }

// The counts have to come in order. `gini` is none if nobody lived in the district.
pub fn Timeline.add(edit self, round: Size, gini: F64?) {
  point = next_point(edit @since, round, gini) else return
  while round / @span >= stretch_count {
    @stretches = List.filled_by(stretch_count, k => if k < stretch_count / 2 {
      joined(@stretches[k * 2], @stretches[k * 2 + 1])
    } else {
      none
    })

    @span *= 2
  }

  @stretches[round / @span] = joined(@stretches[round / @span], Stretch.of(point))
}

// The point for a line's next count. `since` is none while the district is empty.
pub fn next_point(edit since: Size?, round: Size, gini: F64?) -> Point? {
  since = if gini is none { none } else { since else round }
  Point { round, gini: try gini, since: try since }
}

// The points that have been kept, in order.
pub fn Timeline.points(self) -> List<Point> {
  var points = List<Point>()
  for kept in @stretches {
    Stretch { first, low, high, last } = kept else continue
    for point in if low.round < high.round {
      [first, low, high, last]
    } else {
      [first, high, low, last]
    } {
      if points.last()?.round != point.round { points.push(point) }
    }
  }

  points
}
