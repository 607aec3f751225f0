import test_tabs { BrowserTab, becomes_true, css }
import ./helpers { column, drag_through, open_paused, play_rounds, round_shown }

with test_tabs

fn has_districts(tab: BrowserTab, names: [Text]) -> Bool {
  becomes_true(10s, () => tab.texts(css(".standings .name strong")) == names)
}

test "a painted district joins the game and keeps the custom that it's given, until it's undone" {
  set_time_limit(2m)
  tab = open_paused()
  tab.type("Lesson", "An open field")
  expect tab.is_disabled("Undo")
  tab.click("Azure")
  drag_through(tab, [(100.0, 100.0), (200.0, 100.0)])
  expect has_districts(tab, ["Pearl", "Azure"])

  tab.type("Custom", "Shared pot")
  tab.type("Amount", "100")
  expect tab.texts(css(".custom p"))
    == ["In Azure, they stake 20%, and after each round all pay 100% into a shared pot."]
  play_rounds(tab, 3)
  expect column(tab, 2)[0] > "0.10" and column(tab, 2)[1] == "0.00"

  tab.click("Undo")
  expect has_districts(tab, ["Pearl"])
  expect tab.value("Amount") == "100"
  expect tab.texts(css(".tally span"))[1] == "10,000,000 shells"
}

test "a fill takes over a whole town" {
  set_time_limit(2m)
  tab = open_paused()
  tab.press("f")
  tab.press("6")
  drag_through(tab, [(312.0, 78.0)])
  expect has_districts(tab, ["Pearl", "Jade", "Iris", "Amber", "Azure"])
}

test "the shortest reach leaves no great fortunes" {
  set_time_limit(2m)
  tab = open_paused()
  tab.type("Reach", "1")
  tab.click("Fast")
  expect becomes_true(30s, () => round_shown(tab) > 60)
  expect (column(tab, 5)[1].replace(",", "").to_int() else 0) is 500..=5_000
}
