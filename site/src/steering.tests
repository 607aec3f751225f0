import test_tabs { BrowserTab, becomes_true, css, role }
import ./helpers/controls { tab_to_land }
import ./helpers/opening { open_paused }
import ./helpers/places { point_of }
import ./helpers/pointers { drag_through }
import ./tools { Tool }

with test_tabs

test "someone with only a keyboard can paint, and see what a neighbor has" {
  set_time_limit(2m)
  tab = open_paused()
  tab.press("6")
  tab_to_land(tab)
  expect tab.texts(css(".readout")) == ["This neighbor in Pearl has 100 shells"]
  tab.press("enter")
  expect tab.texts(css(".readout")) == ["This neighbor in Azure has 100 shells"]
}

// The land as it's saved, and where its captions lie, which shows where the camera is.
fn outcome_of(tool: Tool, use_tool: fn(BrowserTab)) -> (Text?, List<Int>) {
  tab = open_paused()

  // A wall runs down the middle of this land, so that every tool has something to work on.
  tab.type("Lesson", "Does caution help?")
  tab.click("Zoom in")
  tab.click("Azure")
  tab.click(tool.label)
  use_tool(tab)
  outcome = (
    tab.stored(:local, "shelf"),
    tab.bounding_boxes(css(".caption")).map(box => box.x.round().to_int_clamped()),
  )

  // One Undo takes back the whole stroke.
  if tab.is_enabled("Undo") { tab.click("Undo") }
  expect tab.is_disabled("Undo")
  tab.store(:local, "shelf", none, is_heard: false)
  tab.close()
  outcome
}

test "each tool does by keyboard just what it does by mouse" {
  set_time_limit(6m)
  tool = each(Tool.paint, :fill, :wall, :gate, :erase, :move)
  by_mouse = outcome_of(tool, tab => {
    (x, y) = point_of(tab, 200.0, 125.0)
    for k, (across, down) in [(-8.0, 8.0), (0.0, 8.0), (8.0, 8.0), (8.0, 16.0)] {
      tab.point_at(css("canvas"), x + across, y + down)
      if k == 0 { tab.pointer_down() }
    }

    tab.pointer_up()
  })

  by_keyboard = outcome_of(tool, tab => {
    tab_to_land(tab)
    for key in ["left", "down"] { tab.press(key) }
    tab.key_down("shift")
    for key in ["right", "right", "down"] { tab.press(key) }
    tab.key_up("shift")
  })

  expect by_keyboard == by_mouse and by_mouse != outcome_of(tool, _ => {})
}

test "every tip can be reached by keyboard" {
  set_time_limit(2m)
  tab = open_paused()
  expect tab.count(css("[data-tip]")) > 10
  expect tab.count(css("[data-tip]:not(button, input, [tabindex='0'])")) == 0
  tab.focus("Brush")
  tab.press("tab")
  expect becomes_true(2s, () => tab.count(role(:tooltip)) == 1)
  expect tab.has_text(role(:tooltip), "How many doors")
}

test "the keyboard can reach the land's far side while it's zoomed in" {
  set_time_limit(3m)
  tab = open_paused()
  tab.type("Lesson", "Does caution help?")
  tab_to_land(tab)
  tab.press("+")
  expect tab.is_enabled("Zoom out")

  // Only Coral and Jade are in sight, and the pointer meets the canvas's edge after 56 steps.
  for _ in 0..70 { tab.press("left") }
  expect tab.has_text(css(".readout"), "in Pearl")
}

test "after a click on the land, the arrows move the camera and Enter draws nothing" {
  set_time_limit(2m)
  tab = open_paused()
  tab.click("Zoom in")
  tab.click("Gate")
  drag_through(tab, [(200.0, 125.0)])
  before = tab.bounding_box(css(".caption.district-jade")).x
  for key in ["b", "left", "enter"] { tab.press(key) }
  expect tab.bounding_box(css(".caption.district-jade")).x > before + 40.0
    and tab.is_disabled("Undo")
}
