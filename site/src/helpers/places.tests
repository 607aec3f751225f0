// Where things are on the screen. Places on the land are in cells, and are turned into pixels here
// without any help from the page's own camera.
import test_tabs { BrowserTab, css }

// The point of the canvas that shows a place, while the whole land is in view.
pub fn point_of(tab: BrowserTab, x: F64, y: F64) -> (F64, F64) {
  box = tab.bounding_box(css("canvas"))
  scale = min(box.width / 400.0, box.height / 250.0)
  (box.width / 2.0 + (x - 200.0) * scale, box.height / 2.0 + (y - 125.0) * scale)
}

pub fn is_on_screen(tab: BrowserTab, selector: Str, width: F64, height: F64) -> Bool {
  box = tab.bounding_box(css(selector))
  box.x >= 0.0
    and box.y >= 0.0
    and box.x + box.width <= width
    and box.y + box.height <= height + 1.0
}
