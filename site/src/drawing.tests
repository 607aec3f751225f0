import test_tabs { css }
import ./helpers/figures { districts }
import ./helpers/opening { open_paused, open_touch_screen }
import ./helpers/pointers { drag_through }

with test_tabs

test "a finger's tap or stroke draws just what the mouse's does, and one Undo takes it back" {
  set_time_limit(3m)
  marks: List<(Text, List<(F64, F64)>)> = [
    ("Paint", [(0.0, 0.0)]),
    ("Fill", [(0.0, 0.0)]),
    ("Paint", [(0.0, 0.0), (100.0, 0.0)]),
    ("Wall", [(0.0, 0.0), (16.0, 0.0), (16.0, 16.0)]),
  ]
  (tool, path) = marks[each(0..marks.size)]
  tab = open_touch_screen(1024, 768)
  tab.type("Lesson", "An open field")
  tab.click(tool)

  // A mouse is always on a whole pixel of the window.
  (x, y) = (200.0, 350.0 - tab.bounding_box(css("canvas")).y)
  for k, (across, down) in path {
    tab.point_at(css("canvas"), x + across, y + down)
    if k == 0 { tab.pointer_down() }
  }

  tab.pointer_up()
  by_mouse = tab.stored(:local, "shelf")
  tab.click("Undo")
  blank = tab.stored(:local, "shelf")

  tab.finger_down(css("canvas"), x, y)
  for (across, down) in path[1..] { tab.finger_move(css("canvas"), x + across, y + down) }
  tab.finger_up()
  expect tab.stored(:local, "shelf") == by_mouse and by_mouse != blank
  tab.click("Undo")
  expect tab.stored(:local, "shelf") == blank and tab.is_disabled("Undo")
}

test "a finger draws once it has slid 25 pixels, and its paint outlasts a canceled touch" {
  set_time_limit(2m)
  tab = open_touch_screen(1024, 768)
  tab.type("Lesson", "An open field")
  tab.finger_down(css("canvas"), 200.0, 200.0)
  tab.finger_move(css("canvas"), 225.0, 200.0)
  expect districts(tab) == ["Pearl", "Jade"]
  tab.cancel_touch()
  expect districts(tab) == ["Pearl", "Jade"] and tab.is_enabled("Undo")
}

test "Undo and Redo cover the last 30 strokes" {
  set_time_limit(4m)
  tab = open_paused()
  tab.type("Lesson", "An open field")
  lands = List.filled_by(31, k => {
    drag_through(tab, [(25.0 + F64(k % 8) * 50.0, 40.0 + F64(k / 8) * 45.0)])
    tab.stored(:local, "shelf") else panic("nothing was saved")
  })

  expect Set.of(lands).size == 31
  for _ in 0..30 { tab.click("Undo") }
  expect tab.stored(:local, "shelf") == lands[0] and tab.is_disabled("Undo")
  for _ in 0..30 { tab.click("Redo") }
  expect tab.stored(:local, "shelf") == lands[30] and tab.is_disabled("Redo")
}
