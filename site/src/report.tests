import test_tabs { becomes_true, css, open_tab }
import ./helpers { column, round_shown }

with test_tabs

test "the report starts equal, and then follows each district's own fortunes" {
  set_time_limit(2m)
  tab = open_tab("/")
  tab.set_frame_rate(4)
  expect column(tab, 1) == [
    "Pearl Stakes of 20%",
    "Coral All in",
    "Jade Pot of 3%",
    "Iris Jubilee",
    "Amber Stakes of 5 shells",
  ]
  expect column(tab, 2) == ["0.00", "0.00", "0.00", "0.00", "0.00"]
  expect column(tab, 3) == ["0%", "0%", "0%", "0%", "0%"]
  expect column(tab, 4) == ["1%", "1%", "1%", "1%", "1%"]
  expect column(tab, 5) == ["100", "100", "100", "100", "100"]
  expect tab.texts(css(".tally span")) == ["Round 0", "10,000,000 shells"]

  expect becomes_true(10s, () => round_shown(tab) >= 40)
  expect tab.texts(css(".tally span"))[1] == "10,000,000 shells"
  [pearl, coral, jade, _, amber] = column(tab, 2) else panic("there are five districts")
  expect amber < jade < pearl < "0.9" < coral
  expect column(tab, 3)[1].starts_with("9") and column(tab, 3)[2] == "0%"

  // Halfway along, Coral's curve is still on the floor, and Jade's has left it.
  expect (tab.attribute(css(".lorenz .district-coral"), "points") else "").contains(" 150.0,210.0 ")
  expect not (tab.attribute(css(".lorenz .district-jade"), "points") else "").contains(
    " 150.0,210.0 "
  )
  expect (tab.attribute(css(".history .district-coral"), "d") else "").starts_with("M0.0,80.0L")
}
