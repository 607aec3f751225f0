import shading { vec2 }
import test_tabs { BrowserTab, css }
import ./helpers/controls { follow_richest }
import ./helpers/opening { open_paused }
import ./helpers/places { point_of }
import ./helpers/pointers { drag_through }

const canvas = vec2(390, 244)

test "six next-door neighbors' letters don't cover one another, and the first stands upright" {
  heads = heads_of(List.filled_by(6, k => vec2(100 + F32(k) * 0.1, 100)), canvas)
  expect (heads[0] - vec2(100, 73)).length() < 0.01
  for k, head in heads {
    expect heads[..k].all(other => (head - other).length() >= 20)
  }
}

test "a letter stays on the canvas, even in a corner with five others" {
  corner = vec2(each(F32(0.5), 389.5), each(F32(0.5), 243.5))
  for head in heads_of(List.filled(6, corner), canvas) {
    expect 10 <= head.x <= 380 and 10 <= head.y <= 234
  }
}

// The point of the canvas where a pin is stuck in.
fn point_of_pin(tab: BrowserTab, letter: Str) -> (F64, F64) {
  (land, dot) =
    (tab.bounding_box(css("canvas")), tab.bounding_box(css(".pin.letter-{letter} .point")))
  (dot.x + dot.width / 2.0 - land.x, dot.y + dot.height / 2.0 - land.y)
}

test "a pin stays on its person at every zoom, until they're dropped" with test_tabs {
  set_time_limit(2m)
  tab = open_paused()
  follow_richest(tab, "pearl")
  tab.click("Follow")
  drag_through(tab, [(202.5, 123.5)])
  expect tab.texts(css(".pin text")) == ["A", "B"]
  (corner, pinned) = (point_of(tab, 0.5, 0.5), point_of_pin(tab, "a"))
  expect (corner.0 - pinned.0).abs() < 0.5 and (corner.1 - pinned.1).abs() < 0.5

  for zoom in [1.0, 2.0, 4.0, 8.0, 16.0, 32.0] {
    (x, y) = point_of(tab, 200.0 + 2.5 * zoom, 125.0 - 1.5 * zoom)
    (across, down) = point_of_pin(tab, "b")
    expect (across - x).abs() < 1.0 and (down - y).abs() < 1.0
    expect (tab.bounding_box(css(".pin.letter-b .head")).width - 21.0).abs() < 1.5
    if zoom < 32.0 { tab.click("Zoom in") }
  }

  expect tab.is_disabled("Zoom in")
  tab.click("Drop B")
  expect tab.texts(css(".pin text")) == ["A"]
}
