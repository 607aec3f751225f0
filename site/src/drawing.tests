import test_tabs { css }
import ./helpers/opening { open_touch_screen }

with test_tabs

test "a finger's tap or stroke draws just what the mouse's does, and one Undo takes it back" {
  set_time_limit(3m)
  marks: List<(Text, List<(F64, F64)>)> = [
    ("Paint", [(0.0, 0.0)]),
    ("Fill", [(0.0, 0.0)]),
    ("Paint", [(0.0, 0.0), (100.0, 0.0)]),
    ("Wall", [(0.0, 0.0), (16.0, 0.0), (16.0, 16.0)]),
  ]
  (tool, path) = marks[each(0..marks.size)]
  tab = open_touch_screen(1024, 768)
  tab.type("Lesson", "An open field")
  tab.click(tool)

  // A mouse is always on a whole pixel of the window.
  (x, y) = (200.0, 350.0 - tab.bounding_box(css("canvas")).y)
  for k, (across, down) in path {
    tab.point_at(css("canvas"), x + across, y + down)
    if k == 0 { tab.pointer_down() }
  }

  tab.pointer_up()
  by_mouse = tab.stored(:local, "shelf")
  tab.click("Undo")
  blank = tab.stored(:local, "shelf")

  tab.finger_down(css("canvas"), x, y)
  for (across, down) in path[1..] { tab.finger_move(css("canvas"), x + across, y + down) }
  tab.finger_up()
  expect tab.stored(:local, "shelf") == by_mouse and by_mouse != blank
  tab.click("Undo")
  expect tab.stored(:local, "shelf") == blank and tab.is_disabled("Undo")
}
