// The Lorenz curves, and the Gini indexes over time. Each district's line is in its own color.
import ./rules/census { Standing }
import ./rules/districts { District }
import ./world { Record }

// Both charts plot on an area of this width, whose top left corner is the origin.
const plot_width = 300.0
const lorenz_height = 210.0
const history_height = 80.0

pub view LorenzChart(standings: [Standing]) {
  <svg
    class="chart lorenz"
    viewBox="-46 -10 364 254"
    role="img"
    aria-label="The Lorenz curve of each district"
  >
    for quarter in 0..=4 {
      (x, y) = (F64(quarter) / 4.0 * plot_width, F64(4 - quarter) / 4.0 * lorenz_height)
      <path class="rule" d="M{x} 0V{lorenz_height}M0 {y}H{plot_width}"/>
      <text x={x} y={lorenz_height + 15.0} text-anchor="middle">"{quarter * 25}%"</text>
      <text x="-6" y={y + 4.0} text-anchor="end">"{quarter * 25}%"</text>
    }
    <path class="diagonal" d="M0 {lorenz_height}L{plot_width} 0"/>
    <text transform="translate(146 99) rotate(-35)" text-anchor="middle">"everyone equal"</text>
    <text x="150" y="241" text-anchor="middle">"The poorest share of the people…"</text>
    <text transform="translate(-37 105) rotate(-90)" text-anchor="middle">
      "…hold this share of the shells"
    </text>
    for standing in standings {
      <polyline
        class="curve district-{standing.district.name}"
        points={lorenz_points(standing.curve)}
      />
    }
  </svg>
}

fn lorenz_points(curve: [F64]) -> Text {
  List.filled_by(curve.size, k => point(F64(k) / 100.0, curve[k], lorenz_height)).join(" ")
}

pub view HistoryChart(history: [Record]) {
  <svg
    class="chart history"
    viewBox="-46 -8 364 106"
    role="img"
    aria-label="The Gini index of each district over time"
  >
    for half in 0..=2 {
      y = F64(2 - half) / 2.0 * history_height
      <path class="rule" d="M0 {y}H{plot_width}"/>
      <text x="-6" y={y + 4.0} text-anchor="end">{(F64(half) / 2.0).to_fixed(1)}</text>
    }
    <text y="95">"Round {(history.first()?.round else 0).with_commas()}"</text>
    <text x={plot_width} y="95" text-anchor="end">
      {(history.last()?.round else 0).with_commas()}
    </text>
    for district in District.all {
      <path class="curve district-{district.name}" d={history_path(history, district)}/>
    }
  </svg>
}

// The line breaks off wherever nobody lived in the district.
fn history_path(history: [Record], district: District) -> Text {
  first = history.first()?.round else 0
  span = max((history.last()?.round else 0) - first, 1)
  var path = "", is_pen_down = false
  for record in history {
    if record.ginis[Int(district)] is some(gini) {
      path.add(if is_pen_down { "L" } else { "M" })
      path.add(point(F64(record.round - first) / F64(span), gini, history_height))
    }

    is_pen_down = record.ginis[Int(district)] is not none
  }

  path
}

// `across` and `up` run from 0 to 1.
fn point(across: F64, up: F64, height: F64) -> Text {
  "{(across * plot_width).to_fixed(1)},{((1.0 - up) * height).to_fixed(1)}"
}

test "a district's history has a gap where it was empty" {
  history = [(10, some(0.0)), (20, some(0.25)), (30, none), (50, some(1.0))].map(
    ((round, gini)) => Record { round, ginis: [gini] }
  )
  expect history_path(history, :pearl) == "M0.0,80.0L75.0,60.0M300.0,0.0"
  expect history_path([], :pearl) == ""
}
