import test_tabs { BrowserTab, css, wait }
import ./helpers/controls { play_rounds, tab_to_land }
import ./helpers/figures { balanced_figures, card, districts, holdings, numbers_in }
import ./helpers/opening { open_paused, open_touch_screen }
import ./helpers/places { point_of }
import ./helpers/pointers { drag_through, point_at }

with test_tabs

test "a tool works on what's under it after the land has been zoomed and dragged" {
  set_time_limit(2m)
  tab = open_paused()
  tab.click("Zoom in")
  tab.click("Move")

  // At twice the size, this drag brings Coral to where the middle of the land was.
  drag_through(tab, [(380.0, 40.0), (300.0, 80.0), (180.0, 134.0)])
  tab.click("Fill")
  drag_through(tab, [(200.0, 125.0)])
  expect districts(tab) == ["Pearl", "Jade", "Iris", "Amber"]
}

type Interruption = second_finger | canceled_touch | wheel | other_tool | help

fn interrupt(tab: BrowserTab, interruption: Interruption) {
  match interruption {
    :second_finger => {
      tab.finger_down(css("canvas"), 50.0, 50.0, finger: 2)
      tab.finger_up(2)
    }
    :canceled_touch => return tab.cancel_touch()
    :wheel => tab.scroll_by(css("canvas"), 0.0, -100.0)
    :other_tool => tab.press("f")
    :help => {
      tab.press("?")
      tab.press("escape")
    }
  }

  tab.finger_up()
}

test "whatever interrupts a long stroke, all of it stays, and one Undo takes it back" {
  set_time_limit(4m)
  tab = open_paused()
  tab.click("Azure")
  (x, y) = point_of(tab, 100.0, 125.0)
  tab.finger_down(css("canvas"), x, y)

  // It goes in short moves, and ends where it began, as the outline of a town would.
  for k in 1..=12 {
    tab.finger_move(css("canvas"), x + F64(min(k, 12 - k)) * 10.0, y)
  }

  wait(1s)
  drawn = holdings(tab, ["azure"])
  interrupt(tab, each(:second_finger, :canceled_touch, :wheel, :other_tool, :help))
  expect districts(tab).has("Azure") and holdings(tab, ["azure"]) == drawn
  expect tab.stored(:local, "shelf") is not none
  tab.click("Undo")
  expect not districts(tab).has("Azure") and tab.is_disabled("Undo")
}

type Device = mouse | finger | keyboard

test "the Follow tool picks the neighbor whom the readout names, and leaves the land alone" {
  set_time_limit(2m)
  tab = open_paused()
  play_rounds(tab, 5)
  tab.click("Follow")
  (x, y) = point_of(tab, 312.0, 78.0)
  device = each(Device.mouse, :finger, :keyboard)
  match device {
    :mouse => {
      point_at(tab, 312.0, 78.0)
      tab.pointer_down()
    }
    :finger => {
      tab.finger_down(css("canvas"), x - 150.0, y)
      tab.finger_move(css("canvas"), x, y)
    }
    :keyboard => tab_to_land(tab)
  }

  (readout, ring) = (tab.texts(css(".readout"))[0], tab.bounding_box(css(".ring.picked")))
  match device {
    :mouse => tab.pointer_up()
    :finger => tab.finger_up()
    :keyboard => tab.press("enter")
  }

  home = if device == :keyboard { "in Pearl" } else { "in Coral" }
  expect card(tab).home.contains(home) and readout.contains(home)
  expect [balanced_figures(tab).shells] == numbers_in(readout)
  point = tab.bounding_box(css(".pin .point"))
  expect (point.x + point.width / 2.0 - ring.x - ring.width / 2.0).abs() < 0.5
  expect (point.y + point.height / 2.0 - ring.y - ring.height / 2.0).abs() < 0.5
  expect tab.is_disabled("Undo") and tab.is_disabled("Reset the land")
  if device == :keyboard { expect tab.is_focused(css("canvas")) }
}

test "a stroke that's undone while the mouse is down paints nothing more" {
  set_time_limit(2m)
  tab = open_paused()
  tab.type("Lesson", "An open field")
  point_at(tab, 100.0, 125.0)
  tab.pointer_down()
  expect districts(tab) == ["Pearl", "Jade"]
  tab.press("control+z")
  point_at(tab, 300.0, 125.0)
  tab.pointer_up()
  expect districts(tab) == ["Pearl"] and tab.is_disabled("Undo")
}

test "a finger that lands off the land doesn't end a stroke that has begun" {
  set_time_limit(2m)
  tab = open_touch_screen(1024, 768)
  tab.type("Lesson", "An open field")
  tab.finger_down(css("canvas"), 100.0, 200.0)
  tab.finger_move(css("canvas"), 150.0, 200.0)
  expect districts(tab) == ["Pearl", "Jade"]
  drawn = holdings(tab, ["jade"])
  tab.finger_down(css(".question"), 100.0, 10.0, finger: 2)
  tab.finger_move(css("canvas"), 300.0, 200.0)
  wait(1s)
  expect holdings(tab, ["jade"]) != drawn
}
