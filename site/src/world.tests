import test_tabs { BrowserTab, css, wait }
import ./helpers { drag_through, open_paused }

with test_tabs

fn districts(tab: BrowserTab) -> List<Text> {
  wait(1s)
  tab.texts(css(".standings .name strong"))
}

test "what's painted is still there after a look at another lesson, and after a reload" {
  set_time_limit(2m)
  tab = open_paused()
  tab.click("Azure")
  drag_through(tab, [(200.0, 125.0)])
  tab.type("Lesson", "An open field")
  expect districts(tab) == ["Pearl"]
  tab.type("Lesson", "Five customs")
  expect districts(tab).has("Azure")
  tab.reload()
  expect districts(tab).has("Azure")
}
