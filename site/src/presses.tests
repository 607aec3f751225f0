import test_tabs { BrowserTab, css, wait }
import ./helpers/figures { card, holdings, letters, round_shown }
import ./helpers/opening { open_paused, open_touch_screen }
import ./helpers/places { point_of }
import ./helpers/pointers { drag_through }

with test_tabs

// Clicks whatever is under the mouse by now.
fn click_here(tab: BrowserTab) {
  tab.pointer_down()
  tab.pointer_up()
}

fn click_twice(tab: BrowserTab, target: Str) {
  wait(1s)
  tab.hover(target)
  click_here(tab)
  wait(150ms)
  click_here(tab)
  wait(1s)
}

// Taps whatever is at a point of the window.
fn tap_at(tab: BrowserTab, point: (F64, F64)) {
  page = tab.bounding_box(css(".page"))
  tab.finger_down(css(".page"), point.0 - page.x, point.1 - page.y)
  tab.finger_up()
}

test "on a phone, a double tap with Follow doesn't press what the page's jump brings under it" {
  set_time_limit(2m)
  point = each((244.0, 458.0), (97.0, 332.0))
  tab = open_touch_screen(390, 844)
  tab.tap("Follow")
  tap_at(tab, point)
  wait(150ms)
  tap_at(tab, point)
  expect letters(tab) == ["A"] and tab.stored(:local, "shelf") is none
}

test "a double click gives two gifts, but drops only one person" {
  set_time_limit(2m)
  tab = open_paused()
  tab.type("Lesson", "An open field")
  for _ in 0..3 { tab.click("Follow anyone") }
  click_twice(tab, "Give C 100 shells")
  expect card(tab).account.gifts == "Received 200 in gifts and gave 0."
  click_twice(tab, "Drop C")
  expect letters(tab) == ["A", "B"] and tab.count(css(".life")) == 2
  tab.click("Drop A")
  expect letters(tab) == ["B"]
}

test "a double click on Reset doesn't paint the land behind its dialog" {
  set_time_limit(2m)
  tab = open_paused()
  tab.type("Lesson", "An open field")
  drag_through(tab, [(100.0, 100.0)])
  tab.click("Reset the land")
  click_twice(tab, "Reset")
  expect holdings(tab, ["pearl"]) == ["10,000,000 shells among 100,000 neighbors"]
  expect tab.is_disabled("Undo")
}

// All that a press can change at once.
fn state_of(tab: BrowserTab) -> List<Text> {
  tab.texts(css("[aria-pressed=true], [aria-selected=true], [role=tab], dialog h2, .reach"))
    + [tab.stored(:local, "shelf") else "", "{tab.count(css(".pin"))}"]
    + ["{tab.count(css("[aria-label=Pause]"))}", "{tab.count(css(":disabled"))}"]
}

test "a second click on any button changes nothing more, unless it's one that counts each" {
  set_time_limit(6m)
  (side, part) = each(
    ("People and tosses", "main"),
    ("People and tosses", ".page > header"),
    ("People and tosses", "aside"),
    ("Districts", "aside"),
  )
  tab = open_paused()
  for _ in 0..3 { tab.click("Follow anyone") }
  drag_through(tab, [(200.0, 125.0)])
  tab.click("Zoom in")
  var number = 0
  loop {
    tab.click(side)
    wait(1s)
    box = tab.bounding_boxes(css("{part} button")).get(number) else break
    number += 1
    if box == tab.bounding_box("Follow anyone") { continue }
    tab.point_at(css(".page"), box.x + box.width / 2.0, box.y + box.height / 2.0)
    click_here(tab)
    wait(450ms)
    once = state_of(tab)
    click_here(tab)
    expect (number, state_of(tab)) == (number, once)
    if tab.count(css("dialog")) > 0 { tab.press("escape") }
    if tab.is_visible("Pause") { tab.press("p") }
  }

  expect number > 7
}

test "a double tap with Follow anywhere on the land follows one person, and that's all" {
  set_time_limit(8m)
  (width, height) = each((390, 844), (1024, 768))
  tab = open_touch_screen(width, height)
  tab.tap("Follow")
  (land, untouched) = (tab.bounding_box(css("canvas")), state_of(tab))
  for k in 0..24 {
    // The zoom buttons are at the right.
    (x, y) = point_of(tab, F64(k * 7 % 24 + 1) * 10.0, F64(k) * 10.0 + 10.0)
    tap_at(tab, (x, land.y + y))
    wait(150ms)
    tap_at(tab, (x + 6.0, land.y + y))
    wait(1s)
    expect letters(tab) == ["A"] and card(tab).account.gifts == "Received 0 in gifts and gave 0."
    for control in ["Drop A", "Districts"] { tab.tap(control) }
    tab.scroll_by(css(".toolbar"), 0.0, -2000.0)
    wait(1s)
    expect (k, state_of(tab)) == (k, untouched)
  }
}

test "quick taps on a button that stays the same each count, and so do those on its neighbor" {
  set_time_limit(2m)
  tab = open_touch_screen(390, 844)
  for control in ["Play one round", "Follow anyone", "Give B 100 shells", "Give B 1,000 shells"] {
    for _ in 0..2 {
      tab.tap(control)
      wait(150ms)
    }
  }

  wait(1s)
  expect round_shown(tab) == 2 and card(tab).account.gifts == "Received 2,200 in gifts and gave 0."
}

test "after a click that's ignored, a key works at once, and a click after half a second" {
  set_time_limit(2m)
  tab = open_paused()
  for _ in 0..4 { tab.click("Follow anyone") }
  tab.click("Drop D")
  wait(490ms)
  tab.click("Drop A")
  expect letters(tab) == ["A", "B", "C"]
  tab.press("enter")
  expect letters(tab) == ["B", "C"]
  wait(20ms)
  tab.click("Drop B")
  expect letters(tab) == ["C"]
}

test "a second touch can't drag a slider that the first brought under it" {
  set_time_limit(2m)
  tab = open_touch_screen(390, 844)
  tab.tap("Follow")
  tap_at(tab, (244.0, 458.0))
  slider = tab.bounding_box("Amount")
  tab.finger_down("Amount", 244.0 - slider.x, 458.0 - slider.y)
  tab.finger_move("Amount", 300.0 - slider.x, 458.0 - slider.y)
  tab.finger_up()
  expect tab.value("Amount") == "3"
}

test "a double click on one of a list's options doesn't paint the land behind the list" {
  set_time_limit(2m)
  tab = open_paused()
  tab.click("Lesson")
  tab.type("Lesson", "An open field")
  drag_through(tab, [(100.0, 20.0)])
  expect tab.is_disabled("Undo")

  // It's no double click once the mouse has moved on.
  drag_through(tab, [(200.0, 125.0)])
  expect tab.is_enabled("Undo")
}
