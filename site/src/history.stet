// What's remembered of a game's censuses, for the two views of the Gini chart.
import ./rules/census { Census }
import ./rules/districts { District, district_count }
import ./timeline { Point, Timeline }

// That's two minutes of play, or eight at the slow pace, and less if jubilees or gifts add counts.
const most_recent_counts = 480

pub table Period | label: Str {
  whole_game     | "Whole game"
  recent         | "Recent"
}

// The Gini index of each district that anyone lived in.
data Count { round: Size, ginis: List<F64?> } where ginis.size == district_count

// Each district has a timeline, and the latest counts are also kept unthinned.
pub type History { recent: List<Count>, timelines: List<Timeline> }
  claim 1 <= @recent.size <= most_recent_counts and @timelines.size == district_count
  claim every line in @timelines { line.last_round == @recent[@recent.size - 1].round }

fn History.last_round(self) -> Size { @recent[@recent.size - 1].round }

pub fn History.new() -> History {
  claim every line in result.timelines { identical(line.counts(), [(0, none)]) }

  History {
    recent: [Count { round: 0, ginis: List.filled(district_count, none) }],
    timelines: List.filled(district_count, Timeline(0, none)),
  }
}

pub fn History.add(edit self, census: Census) {
  require census.round >= @last_round()
  claim every district: District {
    timeline.is_added(
      (old @timelines)[Int(district)],
      @timelines[Int(district)],
      census.round,
      census.standings.first_where(found => found.district == district)?.gini,
    )
  }

  ginis = District.all.map(
    district => census.standings.first_where(found => found.district == district)?.gini
  )
  if census.round == @last_round() { _ = @recent.pop() }
  @recent.push(Count { round: census.round, ginis })
  if @recent.size > most_recent_counts { _ = @recent.remove(0) }
  for district, gini in ginis { @timelines[district].add(census.round, gini) }
}

// The first and last rounds of a period.
pub fn History.rounds(self, period: Period) -> (Size, Size) {
  claim result.1 == @last_round() and (period == :recent or result.0 == 0)

  match period {
    :whole_game => (0, @last_round())
    :recent => (@recent[0].round, @last_round())
  }
}

pub fn History.points(self, period: Period, district: District) -> List<Point> {
  claim result.size <= timeline.most_points
  claim if period == :whole_game {
    every point in result {
      timeline.is_true_to(@timelines[Int(district)].counts(), point)
    }
  }

  match period {
    :whole_game => @timelines[Int(district)].points()
    :recent => {
      var since: Size? = none
      @recent.filter_map(
        count => timeline.next_point(edit since, count.round, count.ginis[Int(district)])
      )
    }
  }
}
