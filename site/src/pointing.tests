import test_tabs { BrowserTab, becomes_true, css, wait }
import ./helpers { drag_through, open_paused, point_of }

with test_tabs

fn districts(tab: BrowserTab) -> List<Text> { tab.texts(css(".standings .name strong")) }

test "a tool works on what's under it after the land has been zoomed and dragged" {
  set_time_limit(2m)
  tab = open_paused()
  tab.click("Zoom in")
  tab.click("Move")

  // At twice the size, this drag brings Coral to where the middle of the land was.
  drag_through(tab, [(380.0, 40.0), (300.0, 80.0), (180.0, 134.0)])
  tab.click("Fill")
  drag_through(tab, [(200.0, 125.0)])
  expect becomes_true(10s, () => districts(tab) == ["Pearl", "Jade", "Iris", "Amber"])
}

test "a pinch zooms, and leaves no paint where the first finger landed" {
  set_time_limit(2m)
  tab = open_paused()
  tab.click("Azure")
  expect tab.is_disabled("Zoom out")
  (x, y) = point_of(tab, 200.0, 125.0)
  tab.finger_down(css("canvas"), x, y)
  expect becomes_true(10s, () => districts(tab).has("Azure"))
  tab.finger_down(css("canvas"), x + 40.0, y, finger: 2)
  tab.finger_move(css("canvas"), x + 160.0, y, finger: 2)
  tab.finger_up(2)
  tab.finger_up()
  expect becomes_true(10s, () => not districts(tab).has("Azure"))
  expect tab.is_enabled("Zoom out") and tab.is_disabled("Undo")
}

test "a long stroke stays when a second hand touches the screen" {
  set_time_limit(2m)
  tab = open_paused()
  tab.click("Azure")
  (x, y) = point_of(tab, 100.0, 125.0)
  tab.finger_down(css("canvas"), x, y)
  tab.finger_move(css("canvas"), x + 300.0, y)
  tab.finger_down(css("canvas"), x, y + 90.0, finger: 2)
  tab.finger_up(2)
  tab.finger_up()
  wait(1s)
  expect districts(tab).has("Azure")
}
