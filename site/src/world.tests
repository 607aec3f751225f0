import test_tabs { BrowserTab, css, role, wait }
import ./helpers/controls { pause_at_start, play_rounds }
import ./helpers/figures { districts, holdings }
import ./helpers/opening { open_paused }
import ./helpers/pointers { drag_through }

with test_tabs

test "what's painted is still there after a look at another lesson, and after a reload" {
  set_time_limit(2m)
  tab = open_paused()
  tab.click("Azure")
  drag_through(tab, [(200.0, 125.0)])
  tab.type("Lesson", "An open field")
  expect districts(tab) == ["Pearl"]
  tab.type("Lesson", "Five customs")
  expect districts(tab).has("Azure")
  tab.reload()
  expect districts(tab).has("Azure")
}

type Departure = other_lesson | reload | next_day | other_tab_saves

// Leaves the lesson about caution in some way, and returns a tab that shows it again, paused.
fn come_back(tab: BrowserTab, departure: Departure) -> BrowserTab {
  match departure {
    :other_lesson => {
      tab.type("Lesson", "An open field")
      drag_through(tab, [(200.0, 125.0)])
      tab.type("Lesson", "Does caution help?")
    }
    :reload => {
      tab.reload()
      pause_at_start(tab)
    }
    :next_day => {
      tab.close()
      return open_paused()
    }
    :other_tab_saves => {
      other = open_paused()
      other.type("Lesson", "An open field")
      drag_through(other, [(200.0, 125.0)])
      other.close()
      tab.reload()
      tab.click("Pause")
      tab.type("Lesson", "Does caution help?")
    }
  }

  tab
}

// All that the page says of the land, at round 0.
fn description(tab: BrowserTab) -> List<Text> {
  wait(1s)
  holdings(tab, ["pearl", "coral", "jade", "iris", "azure"])
    + tab.texts(css(".question, .swatches small, .reach"))
    + ["{tab.is_checked("Gates open")}"]
}

test "every kind of change to the land outlasts every way of leaving it" {
  set_time_limit(5m)
  first = open_paused()
  first.type("Lesson", "Does caution help?")
  first.click("Azure")
  first.type("Custom", "Fixed stakes")
  first.type("Amount", "17")
  first.type("Reach", "9")
  first.click("Gates open")
  drag_through(first, [(350.0, 60.0)])
  first.click("Erase")
  drag_through(first, [(100.0, 20.0), (100.0, 80.0)])
  made = description(first)

  tab = come_back(first, each(:other_lesson, :reload, :next_day, :other_tab_saves))
  expect description(tab) == made

  // Shells pass where the wall was erased, and the other walls still hold them in.
  play_rounds(tab, 3)
  even = "2,500,000 shells among 25,000 neighbors"
  expect holdings(tab, ["pearl", "jade"]).map(held => held == even) == [false, true]
}

test "two tabs can take turns on one land, and neither erases the other's work" {
  set_time_limit(3m)
  (first, second) = (open_paused(), open_paused())
  first.type("Lesson", "An open field")
  second.type("Lesson", "An open field")
  drag_through(first, [(100.0, 125.0)])
  expect districts(second) == ["Pearl", "Jade"]
  second.click("Azure")
  drag_through(second, [(300.0, 125.0)])
  expect districts(first) == ["Pearl", "Jade", "Azure"] and first.is_disabled("Undo")
  first.reload()
  expect districts(first) == ["Pearl", "Jade", "Azure"]
}

test "a browser that can't save says so, and keeps the land for as long as the page is open" {
  set_time_limit(2m)
  tab = open_paused()
  tab.set_storage_full(true)
  tab.click("Azure")
  drag_through(tab, [(200.0, 125.0)])
  expect tab.has_text(role(:alert), "saved")
  tab.type("Lesson", "An open field")
  tab.type("Lesson", "Five customs")
  expect districts(tab).has("Azure")
}

test "a saved land that can't be read gives way to the lesson's own" {
  set_time_limit(2m)
  tab = open_paused()
  tab.type("Reach", "9")
  saved = tab.stored(:local, "shelf") else panic("nothing was saved")
  tab.store(:local, "shelf", saved.replace(`"cells":"AAAA`, `"cells":"////`), is_heard: false)
  tab.reload()
  expect tab.texts(css(".reach")) == ["Reach 20"] and districts(tab).size == 5
}

test "a reset asks first, and then gives back this lesson's own land and leaves the others" {
  set_time_limit(2m)
  tab = open_paused()
  expect tab.is_disabled("Reset the land")
  tab.type("Reach", "7")
  tab.type("Lesson", "An open field")
  tab.type("Reach", "9")
  drag_through(tab, [(200.0, 125.0)])
  tab.click("Reset the land")
  tab.click("Cancel")
  expect districts(tab) == ["Pearl", "Jade"]

  tab.click("Reset the land")
  tab.click("Reset")
  expect districts(tab) == ["Pearl"] and tab.is_disabled("Undo")
  tab.reload()
  expect districts(tab) == ["Pearl"] and tab.texts(css(".reach")) == ["Reach 20"]
  tab.type("Lesson", "Five customs")
  expect tab.texts(css(".reach")) == ["Reach 7"]
}
