import test_tabs { BrowserTab, becomes_true, css, open_tab, wait }
import ./helpers/controls { play_rounds }
import ./helpers/figures { column, figure, round_shown }
import ./helpers/gini_chart { gini_path, gini_points, gini_rounds }
import ./helpers/opening { open_paused, open_touch_screen }
import ./helpers/pointers { drag_through }

with test_tabs

test "the report starts equal, and then follows each district's own fortunes" {
  set_time_limit(2m)
  tab = open_tab("/")
  tab.set_frame_rate(4)
  expect column(tab, "District") == [
    "Pearl Stakes of 20%",
    "Coral All in",
    "Jade Pot of 3%",
    "Iris Jubilee",
    "Amber Stakes of 5 shells",
  ]
  expect column(tab, "Gini") == ["0.00", "0.00", "0.00", "0.00", "0.00"]
  expect column(tab, "Broke") == ["0%", "0%", "0%", "0%", "0%"]
  expect column(tab, "Top 1%") == ["1%", "1%", "1%", "1%", "1%"]
  expect column(tab, "Richest") == ["100", "100", "100", "100", "100"]
  expect tab.texts(css(".tally span")) == ["Round 0", "10,000,000 shells"]

  expect becomes_true(10s, () => round_shown(tab) >= 40)
  expect tab.texts(css(".tally span"))[1] == "10,000,000 shells"
  [pearl, coral, jade, _, amber] = column(tab, "Gini") else panic("there are five districts")
  expect amber < jade < pearl < "0.9" < coral
  expect figure(tab, "Coral", "Broke").starts_with("9") and figure(tab, "Jade", "Broke") == "0%"

  // Halfway along, Coral's curve is still on the floor, and Jade's has left it.
  expect (tab.attribute(css(".lorenz .district-coral"), "points") else "").contains(" 150.0,210.0 ")
  expect not (tab.attribute(css(".lorenz .district-jade"), "points") else "").contains(
    " 150.0,210.0 "
  )
  expect gini_path(tab, "coral").starts_with("M0.0,80.0L")
}

test "a district's history ends at the index in the table, or stops when it's painted over" {
  set_time_limit(2m)
  tab = open_paused()
  play_rounds(tab, 2)
  tab.click("Fill")
  drag_through(tab, [(312.0, 78.0)])
  play_rounds(tab, 2)
  for row, district in ["pearl", "jade", "iris", "amber"] {
    end = gini_points(tab, district).last() else panic("no line")
    gini = column(tab, "Gini")[row].to_float() else panic("no index")
    expect end.x == 300.0 and (end.gini - gini).abs() < 0.006
  }

  expect gini_points(tab, "coral").last() is some(end) and end.x <= 150.0
  expect gini_points(tab, "azure").is_empty()
}

// The lines of the districts in "Five customs".
fn lines(tab: BrowserTab) -> List<Text> {
  ["pearl", "coral", "jade", "iris", "amber"].map(district => gini_path(tab, district))
}

fn shown_period(tab: BrowserTab) -> List<Text> {
  tab.texts(css(".over-time [role=tab][aria-selected=true]"))
}

test "after three minutes the whole game still starts from equality, and the last two are recent" {
  set_time_limit(15m)
  tab = open_paused()
  tab.click("Play")
  wait(3m)
  tab.click("Pause")
  wait(1s)
  (round, whole, figures) = (round_shown(tab), lines(tab), tab.texts(css(".standings td")))
  expect shown_period(tab) == ["Whole game"] and round > 3500
  expect gini_rounds(tab) == [0, round]
  expect whole.all(line => line.starts_with("M0.0,80.0L") and line.contains("L300.0,"))

  tab.click("Recent")
  counted = List.filled_by(round + 1, k => k).filter(k => k % 5 == 0 or k % 600 == 599)
  expect gini_rounds(tab) == [counted[counted.size - 480], round]
  expect gini_path(tab, "pearl").starts_with("M0.0,0.") and gini_points(tab, "pearl").size == 480

  tab.click("Whole game")
  wait(1s)
  expect gini_rounds(tab) == [0, round] and lines(tab) == whole
  expect tab.texts(css(".standings td")) == figures and tab.is_visible("Play")
}

test "whatever starts everyone equal clears both views, whichever is showing" {
  set_time_limit(4m)
  tab = open_paused()
  for start in ["Start equal", "Lesson", "Reset the land"] {
    for (showing, other) in [("Whole game", "Recent"), ("Recent", "Whole game")] {
      tab.type("Reach", if showing == "Recent" { "8" } else { "9" })
      tab.click(showing)
      play_rounds(tab, 2)
      if start == "Lesson" {
        tab.type("Lesson", "An open field")
        tab.type("Lesson", "Five customs")
      } else {
        tab.click(start)
        if start == "Reset the land" { tab.click("Reset") }
      }

      wait(1s)
      expect shown_period(tab) == [showing]
      for period in [showing, other] {
        tab.click(period)
        expect gini_rounds(tab) == [0, 0]
        expect lines(tab).all(line => line.replace("h1", "") == "M0.0,80.0")
      }
    }
  }
}

test "the keyboard and a finger switch views too, and the land stays where it is" {
  set_time_limit(2m)
  tab = open_touch_screen(1280, 800, is_paused: false)
  tab.click("Zoom in")
  name = tab.bounding_box(css(".caption.district-jade"))
  tab.press_in("Whole game", "arrowright")
  expect shown_period(tab) == ["Recent"] and tab.bounding_box(css(".caption.district-jade")) == name
  tab.press("arrowleft")
  expect shown_period(tab) == ["Whole game"]
  tab.tap("Recent")
  expect shown_period(tab) == ["Recent"]
}

test "at the fast pace, Iris's line falls to nothing at each jubilee's own round" {
  set_time_limit(5m)
  tab = open_paused()

  // From round 1, no frame ends on a multiple of 600.
  play_rounds(tab, 1)
  tab.click("Fast")
  expect becomes_true(60s, () => round_shown(tab) > 1_810)
  tab.click("Pause")
  wait(1s)
  last = F64(round_shown(tab))
  for jubilee in [600.0, 1_200.0, 1_800.0] {
    x = (jubilee / last * 300.0).to_fixed(1)
    point = gini_points(tab, "iris").first_where(drawn => drawn.x.to_fixed(1) == x)
      else panic("round {jubilee} isn't charted")
    expect point.gini < 0.01
  }
}

test "at the fast pace, both views show the whole rise before each of many jubilees" {
  set_time_limit(6m)
  (apart, peak) = each((20, 0.48), (60, 0.68))
  tab = open_paused()
  tab.click("Iris")
  tab.type("Amount", "{apart / 20}")
  tab.set_frame_rate(60)
  for goal in [200, 950] {
    tab.click("Fast")
    expect becomes_true(60s, () => round_shown(tab) >= goal)
    tab.click("Pause")
    wait(600ms)
    for shown in ["Recent", "Whole game"] {
      tab.click(shown)
      counts = gini_points(tab, "iris")
      falls = List
        .filled_by(counts.size - 1, k => (counts[k], counts[k + 1]))
        .filter(((a, b)) => a.gini - b.gini > 0.1)
      expect falls.map(((a, b)) => (a.round, b.round))
        == List.filled_by(round_shown(tab) / apart, k => ((k + 1) * apart - 1, (k + 1) * apart))
      expect falls.all(((a, b)) => (a.gini - peak).abs() < 0.03 and b.gini < 0.005)
    }
  }
}
