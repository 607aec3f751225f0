import test_tabs { BrowserTab, becomes_true, css, open_tab }
import ./helpers { column, drag_through, open_paused, play_rounds, round_shown }

with test_tabs

test "the report starts equal, and then follows each district's own fortunes" {
  set_time_limit(2m)
  tab = open_tab("/")
  tab.set_frame_rate(4)
  expect column(tab, 1) == [
    "Pearl Stakes of 20%",
    "Coral All in",
    "Jade Pot of 3%",
    "Iris Jubilee",
    "Amber Stakes of 5 shells",
  ]
  expect column(tab, 2) == ["0.00", "0.00", "0.00", "0.00", "0.00"]
  expect column(tab, 3) == ["0%", "0%", "0%", "0%", "0%"]
  expect column(tab, 4) == ["1%", "1%", "1%", "1%", "1%"]
  expect column(tab, 5) == ["100", "100", "100", "100", "100"]
  expect tab.texts(css(".tally span")) == ["Round 0", "10,000,000 shells"]

  expect becomes_true(10s, () => round_shown(tab) >= 40)
  expect tab.texts(css(".tally span"))[1] == "10,000,000 shells"
  [pearl, coral, jade, _, amber] = column(tab, 2) else panic("there are five districts")
  expect amber < jade < pearl < "0.9" < coral
  expect column(tab, 3)[1].starts_with("9") and column(tab, 3)[2] == "0%"

  // Halfway along, Coral's curve is still on the floor, and Jade's has left it.
  expect (tab.attribute(css(".lorenz .district-coral"), "points") else "").contains(" 150.0,210.0 ")
  expect not (tab.attribute(css(".lorenz .district-jade"), "points") else "").contains(
    " 150.0,210.0 "
  )
  expect (tab.attribute(css(".history .district-coral"), "d") else "").starts_with("M0.0,80.0L")
}

test "a district's line gives its own shares" {
  [standing] = census.Census.of([0, 0, 0, 40, 360], List.filled(5, District.jade), 0).standings
    else panic("there's one district")
  line = line_of(standing, "")
  expect (line.people, line.shells, line.richest) == (5, 400, 360)
  expect [line.gini, line.broke, line.top].map(share => share.to_fixed(3))
    == ["0.760", "0.600", "0.045"]
}

// Where a district's line ends on the chart of the Gini index, which is 300 wide and 80 high.
fn end_of_history(tab: BrowserTab, district: Str) -> (F64, F64)? {
  path = try tab.attribute(css(".history .district-{district}"), "d")
  (x, y) = (try path.replace("M", "L").cut_last('L').1).cut(',')
  (try x.to_float(), try (try y).to_float())
}

test "a district's history ends at the index in the table, or stops when it's painted over" {
  set_time_limit(2m)
  tab = open_paused()
  play_rounds(tab, 2)
  tab.click("Fill")
  drag_through(tab, [(312.0, 78.0)])
  play_rounds(tab, 2)
  for row, district in ["pearl", "jade", "iris", "amber"] {
    (x, y) = end_of_history(tab, district) else panic("no line")
    gini = column(tab, 2)[row].to_float() else panic("no index")
    expect x == 300.0 and (1.0 - y / 80.0 - gini).abs() < 0.006
  }

  expect end_of_history(tab, "coral") is some((x, _)) and x <= 150.0
  expect end_of_history(tab, "azure") is none
}
