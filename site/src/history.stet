// What's remembered of a game's censuses, for the two views of the Gini chart.
import ./rules/census { Census }
import ./rules/districts { District, district_count }
import ./timeline { Point, Timeline }

// That's two minutes' worth.
const most_recent_counts = 480

pub table Period | label: Str {
  whole_game     | "Whole game"
  recent         | "Recent"
}

// The Gini index of each district that anyone lived in.
data Count { round: Size, ginis: List<F64?> } where ginis.size == district_count

// The latest count goes into the timelines only once a later round has been counted, since a paused
// game is counted again and again, and may be painted meanwhile.
pub type History { latest: Count, earlier: List<Count>, timelines: List<Timeline> }
  claim @earlier.size < most_recent_counts and @timelines.size == district_count
  claim every line in @timelines {
    line.first_round == 0 and every count in line.counts { count.0 < @latest.round }
  }

// Every count of a district in this game, though most of them are no longer kept.
spec fn History.counts_of(self, district: District) -> [(Size, F64?)] {
  @timelines[Int(district)].counts + [(@latest.round, @latest.ginis[Int(district)])]
}

pub fn History.new() -> History {
  claim every district: District { identical(result.counts_of(district), [(0, none)]) }

  History {
    latest: Count { round: 0, ginis: List.filled(district_count, none) },
    earlier: [],
    timelines: List.filled(district_count, Timeline()),
  }
}

pub fn History.add(edit self, census: Census) {
  require census.round >= @latest.round
  claim every district: District {
    identical(
      @counts_of(district),
      (old self).counts_of(district).filter(count => count.0 < census.round)
        + [(census.round, census.standings.first_where(found => found.district == district)?.gini)],
    )
  }

  if census.round > @latest.round {
    for district, gini in @latest.ginis { @timelines[district].add(@latest.round, gini) }
    @earlier.push(@latest)
    if @earlier.size >= most_recent_counts { _ = @earlier.remove(0) }
  }

  ginis = District.all.map(
    district => census.standings.first_where(found => found.district == district)?.gini
  )
  @latest = Count { round: census.round, ginis }
}

// The first and last rounds of a period.
pub fn History.rounds(self, period: Period) -> (Size, Size) {
  claim result.1 == @latest.round and (period == :recent or result.0 == 0)

  match period {
    :whole_game => (0, @latest.round)
    :recent => (@earlier.first()?.round else @latest.round, @latest.round)
  }
}

pub fn History.points(self, period: Period, district: District) -> List<Point> {
  claim result.size <= 512
  claim if period == :whole_game {
    every point in result { timeline.is_true_to(@counts_of(district), point) }
  }

  match period {
    :whole_game => {
      var whole = copy @timelines[Int(district)]
      whole.add(@latest.round, @latest.ginis[Int(district)])
      whole.points()
    }
    :recent => {
      var since: Size? = none
      (@earlier + [@latest]).filter_map(
        count => timeline.next_point(edit since, count.round, count.ginis[Int(district)])
      )
    }
  }
}
