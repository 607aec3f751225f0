// One person's fortunes since they were first followed, in a fixed amount of memory.
import ./rules/purses { Shells }
import ./timeline { Point, Timeline }

// The last fortune goes into the timeline only once there's a later one, since a gift may change
// it.
pub type Trail { timeline: Timeline, pub readonly last_round: Size, last_shells: Shells }
  claim @timeline.first_round <= @last_round
  claim every count in @timeline.counts { count.0 < @last_round }

// Its fortune at each round, though most of them are no longer kept.
spec fn Trail.counts(self) -> [(Size, F64?)] {
  @timeline.counts + [(@last_round, some(F64(@last_shells)))]
}

pub fn Trail.new(round: Size, shells: Shells) -> Trail {
  claim identical(result.counts(), [(round, some(F64(shells)))])

  Trail { timeline: Timeline(first_round: round), last_round: round, last_shells: shells }
}

// Later news of the last round takes the place of the earlier. News may also be from before
// following began.
pub fn Trail.add(edit self, round: Size, shells: Shells) {
  claim if round >= old @last_round {
    identical(
      @counts(),
      (old self).counts().filter(count => count.0 < round) + [(round, some(F64(shells)))],
    )
  } else {
    identical(self, old self)
  }

  if round < @last_round { return }
  if round > @last_round { @timeline.add(@last_round, F64(@last_shells)) }
  (@last_round, @last_shells) = (round, shells)
}

pub fn Trail.points(self) -> List<Point> {
  claim result.size <= 512
  claim every point in result { timeline.is_true_to(@counts(), point) }

  var whole = copy @timeline
  whole.add(@last_round, F64(@last_shells))
  whole.points()
}
