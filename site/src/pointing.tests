import test_tabs { BrowserTab, becomes_true, css, role, wait }
import ./helpers/controls { play_rounds }
import ./helpers/figures { balanced_figures, card, districts, holdings, numbers_in }
import ./helpers/opening { open_paused }
import ./helpers/places { point_of }
import ./helpers/pointers { drag_through, point_at }
import ./tools { Tool }

with test_tabs

test "a tool works on what's under it after the land has been zoomed and dragged" {
  set_time_limit(2m)
  tab = open_paused()
  tab.click("Zoom in")
  tab.click("Move")

  // At twice the size, this drag brings Coral to where the middle of the land was.
  drag_through(tab, [(380.0, 40.0), (300.0, 80.0), (180.0, 134.0)])
  tab.click("Fill")
  drag_through(tab, [(200.0, 125.0)])
  expect districts(tab) == ["Pearl", "Jade", "Iris", "Amber"]
}

type Interruption = second_finger | canceled_touch | wheel | other_tool | help

fn interrupt(tab: BrowserTab, interruption: Interruption) {
  match interruption {
    :second_finger => {
      tab.finger_down(css("canvas"), 50.0, 50.0, finger: 2)
      tab.finger_up(2)
    }
    :canceled_touch => return tab.cancel_touch()
    :wheel => tab.scroll_by(css("canvas"), 0.0, -100.0)
    :other_tool => tab.press("f")
    :help => {
      tab.press("?")
      tab.press("escape")
    }
  }

  tab.finger_up()
}

test "whatever interrupts a long stroke, all of it stays, and one Undo takes it back" {
  set_time_limit(4m)
  tab = open_paused()
  tab.click("Azure")
  (x, y) = point_of(tab, 100.0, 125.0)
  tab.finger_down(css("canvas"), x, y)

  // It goes in short moves, and ends where it began, as the outline of a town would.
  for k in 1..=12 {
    tab.finger_move(css("canvas"), x + F64(min(k, 12 - k)) * 10.0, y)
  }

  wait(1s)
  drawn = holdings(tab, ["azure"])
  interrupt(tab, each(:second_finger, :canceled_touch, :wheel, :other_tool, :help))
  expect districts(tab).has("Azure") and holdings(tab, ["azure"]) == drawn
  expect tab.stored(:local, "shelf") is not none
  tab.click("Undo")
  expect not districts(tab).has("Azure") and tab.is_disabled("Undo")
}

// Presses Tab until the land has the focus.
fn tab_to_land(tab: BrowserTab) {
  tab.focus("How it works")
  tab.press("tab")
  expect tab.is_focused(css("canvas"))
}

test "someone with only a keyboard can paint, and see what a neighbor has" {
  set_time_limit(2m)
  tab = open_paused()
  tab.press("6")
  tab_to_land(tab)
  expect tab.texts(css(".readout")) == ["This neighbor in Pearl has 100 shells"]
  tab.press("enter")
  expect tab.texts(css(".readout")) == ["This neighbor in Azure has 100 shells"]
}

// The land as it's saved, and where its captions lie, which shows where the camera is.
fn outcome_of(tool: Tool, use_tool: fn(BrowserTab)) -> (Text?, List<Int>) {
  tab = open_paused()

  // A wall runs down the middle of this land, so that every tool has something to work on.
  tab.type("Lesson", "Does caution help?")
  tab.click("Zoom in")
  tab.click("Azure")
  tab.click(tool.label)
  use_tool(tab)
  outcome = (
    tab.stored(:local, "shelf"),
    tab.bounding_boxes(css(".caption")).map(box => box.x.round().to_int_clamped()),
  )

  // One Undo takes back the whole stroke.
  if tab.is_enabled("Undo") { tab.click("Undo") }
  expect tab.is_disabled("Undo")
  tab.store(:local, "shelf", none, is_heard: false)
  tab.close()
  outcome
}

test "each tool does by keyboard just what it does by mouse" {
  set_time_limit(6m)
  tool = each(Tool.paint, :fill, :wall, :gate, :erase, :move)
  by_mouse = outcome_of(tool, tab => {
    (x, y) = point_of(tab, 200.0, 125.0)
    for k, (across, down) in [(-8.0, 8.0), (0.0, 8.0), (8.0, 8.0), (8.0, 16.0)] {
      tab.point_at(css("canvas"), x + across, y + down)
      if k == 0 { tab.pointer_down() }
    }

    tab.pointer_up()
  })

  by_keyboard = outcome_of(tool, tab => {
    tab_to_land(tab)
    for key in ["left", "down"] { tab.press(key) }
    tab.key_down("shift")
    for key in ["right", "right", "down"] { tab.press(key) }
    tab.key_up("shift")
  })

  expect by_keyboard == by_mouse and by_mouse != outcome_of(tool, _ => {})
}

test "every tip can be reached by keyboard" {
  set_time_limit(2m)
  tab = open_paused()
  expect tab.count(css("[data-tip]")) > 10
  expect tab.count(css("[data-tip]:not(button, input, [tabindex='0'])")) == 0
  tab.focus("Brush")
  tab.press("tab")
  expect becomes_true(2s, () => tab.count(role(:tooltip)) == 1)
  expect tab.has_text(role(:tooltip), "How many doors")
}

test "the keyboard can reach the land's far side while it's zoomed in" {
  set_time_limit(3m)
  tab = open_paused()
  tab.type("Lesson", "Does caution help?")
  tab_to_land(tab)
  tab.press("+")
  expect tab.is_enabled("Zoom out")

  // Only Coral and Jade are in sight, and the pointer meets the canvas's edge after 56 steps.
  for _ in 0..70 { tab.press("left") }
  expect tab.has_text(css(".readout"), "in Pearl")
}

test "after a click on the land, the arrows move the camera and Enter draws nothing" {
  set_time_limit(2m)
  tab = open_paused()
  tab.click("Zoom in")
  tab.click("Gate")
  drag_through(tab, [(200.0, 125.0)])
  before = tab.bounding_box(css(".caption.district-jade")).x
  for key in ["b", "left", "enter"] { tab.press(key) }
  expect tab.bounding_box(css(".caption.district-jade")).x > before + 40.0
    and tab.is_disabled("Undo")
}

type Device = mouse | finger | keyboard

test "the Follow tool picks the neighbor whom the readout names, and leaves the land alone" {
  set_time_limit(2m)
  tab = open_paused()
  play_rounds(tab, 5)
  tab.click("Follow")
  (x, y) = point_of(tab, 312.0, 78.0)
  device = each(Device.mouse, :finger, :keyboard)
  match device {
    :mouse => {
      point_at(tab, 312.0, 78.0)
      tab.pointer_down()
    }
    :finger => {
      tab.finger_down(css("canvas"), x - 150.0, y)
      tab.finger_move(css("canvas"), x, y)
    }
    :keyboard => tab_to_land(tab)
  }

  (readout, ring) = (tab.texts(css(".readout"))[0], tab.bounding_box(css(".ring.picked")))
  match device {
    :mouse => tab.pointer_up()
    :finger => tab.finger_up()
    :keyboard => tab.press("enter")
  }

  home = if device == :keyboard { "in Pearl" } else { "in Coral" }
  expect card(tab).home.contains(home) and readout.contains(home)
  expect [balanced_figures(tab).shells] == numbers_in(readout)
  point = tab.bounding_box(css(".pin .point"))
  expect (point.x + point.width / 2.0 - ring.x - ring.width / 2.0).abs() < 0.5
  expect (point.y + point.height / 2.0 - ring.y - ring.height / 2.0).abs() < 0.5
  expect tab.is_disabled("Undo") and tab.is_disabled("Reset the land")
  if device == :keyboard { expect tab.is_focused(css("canvas")) }
}
