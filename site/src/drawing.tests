import test_tabs { BrowserTab, becomes_true, css, wait }
import ./helpers {
  card, column, fairness, follow_richest, holdings, open_touch_screen, point_of, round_shown,
}

with test_tabs

// The first finger slides 10 pixels, and the second lands after `delay`.
fn pinch(tab: BrowserTab, point: (F64, F64), delay: Duration) {
  (x, y) = point
  inward = if x < 300.0 { 1.0 } else { -1.0 }
  tab.finger_down(css("canvas"), x, y)
  tab.finger_move(css("canvas"), x + inward * 10.0, y)
  wait(delay)
  tab.finger_down(css("canvas"), x + inward * 60.0, y, finger: 2)
  tab.finger_move(css("canvas"), x + inward * 160.0, y, finger: 2)
  tab.finger_up(2)
  tab.finger_up()
  expect tab.is_enabled("Zoom out")
  tab.click("Show all")
  wait(500ms)
}

test "a pinch on the richest person takes no dues from them, with Paint or Fill" {
  set_time_limit(6m)
  tab = open_touch_screen(1024, 768)
  tab.type("Lesson", "An open field")
  tab.click("Fast")
  expect becomes_true(60s, () => round_shown(tab) > 900)
  tab.click("Steady")
  tab.set_frame_rate(30)
  broke = column(tab, 3)
  follow_richest(tab, "pearl")
  (pin, land) = (tab.bounding_box(css(".pin .point")), tab.bounding_box(css("canvas")))
  for tool in ["Paint", "Fill"] {
    tab.click(tool)
    for delay in [50ms, 1s] { pinch(tab, (pin.x - land.x, pin.y - land.y), delay) }
  }

  expect card(tab)[4] == "Paid 0 in dues and received 0 in shares." and fairness(tab, 2)[2] == "0"
  tab.click("Districts")
  expect column(tab, 3) >= broke and tab.attribute(css(".history .district-jade"), "d") == ""
  expect tab.is_disabled("Undo")
}

test "a pinch or a canceled touch on a shut town's wall lets no shell through" {
  set_time_limit(3m)
  tab = open_touch_screen(1024, 768)
  tab.click("Gates open")
  saved = tab.stored(:local, "shelf")
  tab.click("Fast")
  (x, y) = point_of(tab, 128.0, 152.0)
  for tool in ["Erase", "Gate"] {
    tab.click(tool)
    pinch(tab, (x, y), 500ms)
  }

  tab.click("Erase")
  tab.finger_down(css("canvas"), x, y)
  wait(500ms)
  tab.cancel_touch()
  wait(1s)
  expect holdings(tab, ["amber"]) == ["540,000 shells among 5,400 neighbors"]
  expect tab.stored(:local, "shelf") == saved and tab.is_disabled("Undo")
}
