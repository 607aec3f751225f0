import test_tabs { BrowserTab, css, wait }
import ./helpers { card, drag_through, holdings, letters, open_paused, open_touch_screen }

with test_tabs

// Clicks whatever is under the mouse by now.
fn click_here(tab: BrowserTab) {
  tab.pointer_down()
  tab.pointer_up()
}

fn click_twice(tab: BrowserTab, target: Str) {
  wait(1s)
  tab.hover(target)
  click_here(tab)
  wait(150ms)
  click_here(tab)
  wait(1s)
}

// Taps whatever is at a point of the window.
fn tap_at(tab: BrowserTab, point: (F64, F64)) {
  page = tab.bounding_box(css(".page"))
  tab.finger_down(css(".page"), point.0 - page.x, point.1 - page.y)
  tab.finger_up()
}

test "on a phone, a double tap with Follow doesn't press what the page's jump brings under it" {
  set_time_limit(2m)
  point = each((244.0, 458.0), (97.0, 332.0))
  tab = open_touch_screen(390, 844)
  tab.tap("Follow")
  tap_at(tab, point)
  wait(150ms)
  tap_at(tab, point)
  expect letters(tab) == ["A"] and tab.stored(:local, "shelf") is none
}

test "a double click gives two gifts, but drops only one person" {
  set_time_limit(2m)
  tab = open_paused()
  tab.type("Lesson", "An open field")
  for _ in 0..3 { tab.click("Follow anyone") }
  click_twice(tab, "Give C 100 shells")
  expect card(tab)[5] == "Received 200 in gifts and gave 0."
  click_twice(tab, "Drop C")
  expect letters(tab) == ["A", "B"] and tab.count(css(".life")) == 2
  tab.click("Drop A")
  expect letters(tab) == ["B"]
}

test "a double click on Reset doesn't paint the land behind its dialog" {
  set_time_limit(2m)
  tab = open_paused()
  tab.type("Lesson", "An open field")
  drag_through(tab, [(100.0, 100.0)])
  tab.click("Reset the land")
  click_twice(tab, "Reset")
  expect holdings(tab, ["pearl"]) == ["10,000,000 shells among 100,000 neighbors"]
  expect tab.is_disabled("Undo")
}
