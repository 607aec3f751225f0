// The fortunes of the people who are followed, over time. Each line is in its pin's color.
import ./party { Letter, Party }
import ./timeline { Point }

const plot_width = 250.0
const plot_height = 210.0

// Each rung is ten times the last, but for the lowest, since no such scale ever reaches nothing.
const rungs: List<Text> = [
  "Broke", "1", "10", "100", "1,000", "10,000", "100,000", "1 million", "10 million",
]

const least_top_rung = 6

fn rung_of(shells: F64) -> F64 {
  if shells == 0.0 { 0.0 } else { 1.0 + shells.log10() }
}

data Line { key letter: Letter, points: List<Point> }

// What the chart's edges stand for.
data Frame { first_round: Size, last_round: Size, top_rung: Int }

fn Frame.around(points: [Point]) -> Frame? {
  highest = try points.max_by(point => point.value)
  Frame {
    first_round: try points.map(point => point.round).min(),
    last_round: try points.map(point => point.round).max(),
    top_rung: max(try rung_of(highest.value).ceil().to_int(), least_top_rung),
  }
}

fn Frame.x_of(self, round: Size) -> F64 {
  F64(round - @first_round) / F64(max(@last_round - @first_round, 1)) * plot_width
}

fn Frame.y_of(self, rung: F64) -> F64 { (1.0 - rung / F64(@top_rung)) * plot_height }

fn Frame.polyline(self, points: [Point]) -> Text {
  points
    .map(point => "{@x_of(point.round).to_fixed(1)},{@y_of(rung_of(point.value)).to_fixed(1)}")
    .join(" ")
}

pub view FortuneChart(followed: Party, shown: Letter?) {
  lines = Letter.all.filter_map(letter => Line {
    letter,
    points: (try followed.fortunes_of(letter)).points(),
  })

  frame = Frame.around(lines.flat_map(line => line.points)) else return

  <section>
    <h2>
      "Their fortunes" <small class="muted">" In shells. Each step up is ten times as many"</small>
    </h2>
    <svg
      class="chart fortunes"
      viewBox="-54 -8 364 236"
      role="img"
      aria-label="The fortunes of the people who are followed, over time"
    >
      for rung in 0..=frame.top_rung {
        y = frame.y_of(F64(rung))
        <path class="rule" class.sea={rung == 0} d="M0 {y}H{plot_width}"/>
        <text class="rung" x="-6" y={y + 4.0} text-anchor="end">{rungs[rung]}</text>
      }
      <text class="round" y="225">"Round {frame.first_round.with_commas()}"</text>
      <text class="round" x={plot_width} y="225" text-anchor="end">
        {frame.last_round.with_commas()}
      </text>
      for k, line in lines {
        end = line.points.last() else continue
        y = frame.y_of(rung_of(end.value))

        // Each letter has a column of its own, since several lines may end at one height.
        <g class="life letter-{line.letter.name}" class.shown={shown == line.letter}>
          <polyline points={frame.polyline(line.points)}/>
          <circle cx={frame.x_of(end.round)} cy={y} r="2.5"/>
          <text x={plot_width + 5.0 + F64(k) * 9.0} y={y + 4.0}>{line.letter.label}</text>
        </g>
      }
    </svg>
  </section>
}
