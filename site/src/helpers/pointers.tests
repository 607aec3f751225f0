// What a mouse or a finger does on the land.
import test_tabs { BrowserTab, css }
import ./figures { shells_pointed_at }
import ./places { point_of }

pub fn point_at(tab: BrowserTab, x: F64, y: F64) {
  (across, down) = point_of(tab, x, y)
  tab.point_at(css("canvas"), across, down)
}

// Presses at the first place, drags through the others, and lets go.
pub fn drag_through(tab: BrowserTab, places: [(F64, F64)]) {
  for k, (x, y) in places {
    point_at(tab, x, y)
    if k == 0 { tab.pointer_down() }
  }

  tab.pointer_up()
}

// Clicks on one of that row with a tool, from so close that it touches nobody else.
pub fn click_member(tab: BrowserTab, tool: Str, across: Int) {
  for _ in 0..4 { tab.click("Zoom in") }
  tab.click(tool)
  drag_through(tab, [(200.0 + (F64(across) + 0.5) * 16.0, 133.0)])
  tab.click("Show all")
}

// Sweeps the pointer over a square of fifty cells, and returns the point of the canvas where the
// page rings the richest neighbor that it finds.
pub fn richest_around(tab: BrowserTab, x: F64, y: F64) -> (F64, F64) {
  canvas = tab.bounding_box(css("canvas"))
  var most = 0, found = (0.0, 0.0)
  for k in 0..64 {
    point_at(tab, x + (F64(k % 8) - 3.5) * 6.5, y + (F64(k / 8) - 3.5) * 6.5)
    shells = shells_pointed_at(tab)
    if shells <= most { continue }
    ring = tab.bounding_box(css(".ring.picked"))
    (most, found) =
      (shells, (ring.x + ring.width / 2.0 - canvas.x, ring.y + ring.height / 2.0 - canvas.y))
  }

  found
}

// Zooms to four times the size, and drags what was at `point` to the middle, which it returns.
pub fn zoom_in_on(tab: BrowserTab, point: (F64, F64)) -> (F64, F64) {
  middle = point_of(tab, 200.0, 125.0)
  for _ in 0..2 { tab.click("Zoom in") }
  tab.click("Move")
  for _ in 0..4 {
    tab.point_at(css("canvas"), point.0, point.1)
    tab.pointer_down()
    tab.point_at(css("canvas"), middle.0, middle.1)
    tab.pointer_up()
  }

  middle
}
