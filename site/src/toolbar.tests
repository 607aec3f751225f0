import test_tabs { BrowserTab, TestColor, becomes_true, css }
import ./helpers {
  color_of, colors_across, column, drag_through, draw, is_meadow, is_stone, open_paused, open_world,
  play_rounds, round_shown,
}

with test_tabs

fn has_districts(tab: BrowserTab, names: [Text]) -> Bool {
  becomes_true(10s, () => tab.texts(css(".standings .name strong")) == names)
}

test "a painted district joins the game and keeps the custom that it's given, until it's undone" {
  set_time_limit(2m)
  tab = open_paused()
  tab.type("Lesson", "An open field")
  expect tab.is_disabled("Undo")
  tab.click("Azure")
  drag_through(tab, [(100.0, 100.0), (200.0, 100.0)])
  expect has_districts(tab, ["Pearl", "Azure"])

  tab.type("Custom", "Shared pot")
  tab.type("Amount", "100")
  expect tab.texts(css(".custom p"))
    == ["In Azure, they stake 20%, and after each round all pay 100% into a shared pot."]
  play_rounds(tab, 3)
  expect column(tab, 2)[0] > "0.10" and column(tab, 2)[1] == "0.00"

  tab.click("Undo")
  expect has_districts(tab, ["Pearl"])
  expect tab.value("Amount") == "100"
  expect tab.texts(css(".tally span"))[1] == "10,000,000 shells"
}

test "a fill takes over a whole town" {
  set_time_limit(2m)
  tab = open_paused()
  tab.press("f")
  tab.press("6")
  drag_through(tab, [(312.0, 78.0)])
  expect has_districts(tab, ["Pearl", "Jade", "Iris", "Amber", "Azure"])
}

test "the shortest reach leaves no great fortunes" {
  set_time_limit(2m)
  tab = open_paused()
  tab.type("Reach", "1")
  tab.click("Fast")
  expect becomes_true(30s, () => round_shown(tab) > 60)
  expect (column(tab, 5)[1].replace(",", "").to_int() else 0) is 500..=5_000
}

test "paint, walls and gates show where they're drawn" {
  set_time_limit(5m)
  tab = open_world()
  tab.click("Pause")
  tab.type("Lesson", "An open field")
  tab.click("Coral")
  drag_through(tab, [(300.0, 2.0), (300.0, 248.0)])
  tab.click("Wall")
  drag_through(tab, [(100.0, 20.0), (100.0, 230.0)])
  tab.click("Gate")
  drag_through(tab, [(100.0, 100.0)])
  tab.click("Erase")
  drag_through(tab, [(100.0, 180.0)])
  draw(tab)
  expect colors_across(tab, 100.0, 50.0).any(is_stone)
  expect colors_across(tab, 100.0, 180.0).all(is_meadow)
  expect not colors_across(tab, 100.0, 100.0).any(is_red)
  expect List.filled_by(24, k => color_of(tab, 100.0, 88.0 + F64(k))).any(is_red)  // A tower's roof

  // Coral's border
  expect List.filled_by(30, k => color_of(tab, 270.0 + F64(k), 125.0)).any(is_red)
  expect is_meadow(color_of(tab, 300.0, 125.0))

  tab.click("Gates open")
  draw(tab)
  expect colors_across(tab, 100.0, 100.0).any(is_red)
}

fn is_red(color: TestColor) -> Bool { color.r > color.g + 30 and color.r > color.b + 30 }
