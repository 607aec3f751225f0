// One person's fortunes since they were first followed, in a fixed amount of memory.
import ./rules/purses { Shells }
import ./timeline { Point, Timeline }

pub type Trail { timeline: Timeline, pub readonly last_round: Size }
  claim @timeline.first_round <= @last_round
  claim every count in @timeline.counts { count.0 <= @last_round }

pub fn Trail.new(round: Size, shells: Shells) -> Trail {
  claim identical(result.timeline.counts, [(round, some(F64(shells)))])

  var timeline = Timeline(first_round: round)
  timeline.add(round, F64(shells))
  Trail { timeline, last_round: round }
}

// News of a round may come twice, or be from before following began.
pub fn Trail.add(edit self, round: Size, shells: Shells) {
  claim if round > old @last_round {
    identical(@timeline.counts, old @timeline.counts + [(round, some(F64(shells)))])
  } else {
    identical(self, old self)
  }

  if round <= @last_round { return }
  @timeline.add(round, F64(shells))
  @last_round = round
}

pub fn Trail.points(self) -> List<Point> {
  claim result.size <= 512
  claim every point in result { timeline.is_true_to(@timeline.counts, point) }

  @timeline.points()
}
