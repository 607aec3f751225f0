import test_tabs { BrowserTab, css, wait }
import ./helpers/figures { holdings }
import ./helpers/opening { open_paused, open_touch_screen }
import ./helpers/places { is_on_screen }

with test_tabs

// Slides a finger down the window, or up it if `down` is negative.
fn swipe(tab: BrowserTab, x: F64, y: F64, down: F64) {
  top = tab.bounding_box(css(".page")).y
  tab.finger_down(css(".page"), x, y - top)
  tab.finger_move(css(".page"), x, y - top + down)
  tab.finger_up()
}

test "on a phone that's held sideways, swipes at the edge reach everything and paint nothing" {
  set_time_limit(5m)
  (width, height) = each((844, 390), (740, 360), (667, 375))
  tab = open_touch_screen(width, height)
  for down in [-100.0, 100.0] {
    var unseen: List<Text> = ["[aria-label=Play]", "canvas", "[aria-label=Tool]", ".history"]
    for _ in 0..30 {
      unseen.retain(part => not is_on_screen(tab, part, F64(width), F64(height)))
      if unseen.is_empty() { break }
      swipe(tab, if down < 0.0 { 43.0 } else { F64(width) - 43.0 }, 180.0, down)
    }

    expect unseen == []
  }

  wait(1s)
  expect holdings(tab, ["jade"]) == ["743,400 shells among 7,434 neighbors"]
  tab.finger_down(css("canvas"), 200.0, 100.0)
  tab.finger_move(css("canvas"), 300.0, 100.0)
  tab.finger_up()
  expect tab.is_enabled("Undo")
}

// However a page is scrolled, one of the two ends of the window has half of what the land leaves.
test "in a window of any shape the whole land fits, and leaves a strip of 44 pixels to swipe" {
  set_time_limit(4m)
  tab = open_touch_screen(1280, 800)
  var traps = List<(Int, Int)>()
  for width in [320, 390, 568, 667, 740, 844, 860, 861, 932, 1024, 1366] {
    for height in [280, 320, 390, 430, 540, 600, 768, 844] {
      tab.resize(width, height)
      land = tab.bounding_box(css("canvas"))

      // In a wide window, only the land and its tools scroll.
      strip = (min(F64(height), tab.bounding_box(css("main")).height) - land.height) / 2.0
      if strip < 44.0 or land.width > F64(width) { traps.push((width, height)) }
    }
  }

  expect traps == []
}

test "the page fits a phone" {
  set_time_limit(2m)
  tab = open_paused()
  tab.resize(390, 800)
  expect not tab.overflows_horizontally(css("html"))
  expect tab.bounding_box(css("canvas")).width == 390.0
}

test "on an upright phone, the land is as wide as the screen" {
  set_time_limit(2m)
  land = open_touch_screen(390, 844).bounding_box(css("canvas"))
  expect (land.x, land.width, land.height) == (0.0, 390.0, 243.75)
}

test "a swipe that begins on any of the toolbar's controls scrolls, and changes nothing" {
  set_time_limit(4m)
  tab = open_touch_screen(390, 844)
  controls = css(".toolbar :is(button, input, select)")
  for k in 0..tab.count(controls) {
    box = tab.bounding_boxes(controls)[k]
    swipe(tab, box.x + box.width * 0.8, box.y + box.height / 2.0, -60.0)
    expect tab.bounding_boxes(controls)[k].y < box.y
    expect ["Brush", "Reach", "Amount"].map(slider => tab.value(slider)) == ["40", "20", "3"]
    expect tab.stored(:local, "shelf") is none
    tab.scroll_by(css(".question"), 0.0, -2000.0)
  }
}

test "a finger sets a slider, by a tap or as it slides along" {
  set_time_limit(2m)
  tab = open_touch_screen(390, 844)
  box = tab.bounding_box("Reach")
  tab.finger_down("Reach", box.width - 1.0, box.height / 2.0)
  tab.finger_up()
  expect tab.texts(css(".reach")) == ["Reach 40"]
  tab.finger_down("Reach", box.width / 2.0, box.height / 2.0)
  tab.finger_move("Reach", -10.0, box.height / 2.0)
  expect tab.texts(css(".reach")) == ["Reach 1"]
}
