import test_tabs { BrowserTab, css, wait }
import ./helpers { holdings, is_on_screen, open_touch_screen }

with test_tabs

// Slides a finger down the window, or up it if `down` is negative.
fn swipe(tab: BrowserTab, x: F64, y: F64, down: F64) {
  top = tab.bounding_box(css(".page")).y
  tab.finger_down(css(".page"), x, y - top)
  tab.finger_move(css(".page"), x, y - top + down)
  tab.finger_up()
}

test "on a phone that's held sideways, swipes at the edge reach everything and paint nothing" {
  set_time_limit(5m)
  (width, height) = each((844, 390), (740, 360), (667, 375))
  tab = open_touch_screen(width, height)
  for down in [-100.0, 100.0] {
    var unseen: List<Text> = ["[aria-label=Play]", "canvas", "[aria-label=Tool]", ".history"]
    for _ in 0..30 {
      unseen.retain(part => not is_on_screen(tab, part, F64(width), F64(height)))
      if unseen.is_empty() { break }
      swipe(tab, if down < 0.0 { 43.0 } else { F64(width) - 43.0 }, 180.0, down)
    }

    expect unseen == []
  }

  wait(1s)
  expect holdings(tab, ["jade"]) == ["743,400 shells among 7,434 neighbors"]
  tab.finger_down(css("canvas"), 200.0, 100.0)
  tab.finger_move(css("canvas"), 300.0, 100.0)
  tab.finger_up()
  expect tab.is_enabled("Undo")
}
