// The Lorenz curves, and the Gini indexes over time. Each district's line is in its own color.
import ./rules/census { Standing }
import ./rules/districts { District }
import ./history { History, Period }
import ./timeline { Point }

// Both charts plot on an area of this width, whose top left corner is the origin.
const plot_width = 300.0
const lorenz_height = 210.0
const history_height = 80.0

pub view LorenzChart(standings: [Standing]) {
  <svg
    class="chart lorenz"
    viewBox="-46 -10 364 254"
    role="img"
    aria-label="The Lorenz curve of each district"
  >
    for quarter in 0..=4 {
      (x, y) = (F64(quarter) / 4.0 * plot_width, F64(4 - quarter) / 4.0 * lorenz_height)
      <path class="rule" d="M{x} 0V{lorenz_height}M0 {y}H{plot_width}"/>
      <text x={x} y={lorenz_height + 15.0} text-anchor="middle">"{quarter * 25}%"</text>
      <text x="-6" y={y + 4.0} text-anchor="end">"{quarter * 25}%"</text>
    }
    <path class="diagonal" d="M0 {lorenz_height}L{plot_width} 0"/>
    <text transform="translate(146 99) rotate(-35)" text-anchor="middle">"everyone equal"</text>
    <text x="150" y="241" text-anchor="middle">"The poorest share of the people…"</text>
    <text transform="translate(-37 105) rotate(-90)" text-anchor="middle">
      "…hold this share of the shells"
    </text>
    for standing in standings {
      <polyline
        class="curve district-{standing.district.name}"
        points={lorenz_points(standing.curve)}
      />
    }
  </svg>
}

fn lorenz_points(curve: [F64]) -> Text {
  List.filled_by(curve.size, k => point(F64(k) / 100.0, curve[k], lorenz_height)).join(" ")
}

pub view HistoryChart(history: History, period: Period) {
  (first, last) = history.rounds(period)

  <svg
    class="chart history"
    viewBox="-46 -8 364 106"
    role="img"
    aria-label="The Gini index of each district over time"
  >
    for half in 0..=2 {
      y = F64(2 - half) / 2.0 * history_height
      <path class="rule" d="M0 {y}H{plot_width}"/>
      <text x="-6" y={y + 4.0} text-anchor="end">{(F64(half) / 2.0).to_fixed(1)}</text>
    }
    <text y="95">"Round {first.with_commas()}"</text>
    <text x={plot_width} y="95" text-anchor="end">{last.with_commas()}</text>
    for district in District.all {
      <path
        class="curve district-{district.name}"
        d={history_path(history.points(period, district), first, last, period)}
      />
    }
  </svg>
}

// The line breaks off wherever nobody lived in the district.
fn history_path(points: [Point], first: Size, last: Size, period: Period) -> Text {
  var path = ""
  for k, count in points {
    is_joined = k > 0 and points[k - 1].since == count.since
    path.add(if is_joined { "L" } else { "M" })
    path.add(
      point(F64(count.round - first) / F64(max(last - first, 1)), count.value, history_height)
    )

    // Thinning may leave a high or a low alone between two gaps, and it still has to show.
    is_alone = not is_joined and points.get(k + 1)?.since != count.since
    if is_alone and period == :whole_game { path.add("h1") }
  }

  path
}

// `across` and `up` run from 0 to 1.
fn point(across: F64, up: F64, height: F64) -> Text {
  "{(across * plot_width).to_fixed(1)},{((1.0 - up) * height).to_fixed(1)}"
}

test "a district's history has a gap where it was empty" {
  points = [(10, 0.0, 10), (20, 0.25, 10), (50, 1.0, 50)].map(((round, value, since)) => Point {
    round,
    value,
    since,
  })

  expect history_path(points, 10, 50, :recent) == "M0.0,80.0L75.0,60.0M300.0,0.0"
  expect history_path(points, 0, 100, :whole_game) == "M30.0,80.0L60.0,60.0M150.0,0.0h1"
  expect history_path([], 0, 0, :recent) == ""
}
