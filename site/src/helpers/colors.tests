// What the GPU draws.
import test_tabs { BrowserTab, TestColor, css, wait }
import ./places { point_of }

pub fn draw(tab: BrowserTab) {
  tab.set_gpu_drawing(true)
  wait(250ms)
  tab.set_gpu_drawing(false)
}

pub fn color_of(tab: BrowserTab, x: F64, y: F64) -> TestColor {
  (across, down) = point_of(tab, x, y)
  tab.color_at(css("canvas"), across, down)
}

// The colors of 200 places that are spread evenly over a square, whose middle is at (x, y).
pub fn colors_in(tab: BrowserTab, x: F64, y: F64, side: F64) -> List<TestColor> {
  (left, top) = point_of(tab, x - side / 2.0, y - side / 2.0)
  pixels = point_of(tab, x + side / 2.0, y).0 - left
  List.filled_by(200, k => {
    tab.color_at(
      css("canvas"),
      left + pixels * F64(k) / 200.0,
      top + pixels * F64(k * 123 % 200) / 200.0,
    )
  })
}

// The colors across a line that runs north and south, from two cells west of it to two cells east.
pub fn colors_across(tab: BrowserTab, x: F64, y: F64) -> List<TestColor> {
  List.filled_by(9, k => color_of(tab, x - 2.0 + F64(k) / 2.0, y))
}

pub fn is_meadow(color: TestColor) -> Bool { color.g > color.r + 10 and color.g > color.b + 25 }

pub fn is_sea(color: TestColor) -> Bool { color.b > color.r + 35 and color.b > color.g }

pub fn is_gold(color: TestColor) -> Bool { color.r > 130 and color.r > color.g > color.b + 30 }

pub fn is_stone(color: TestColor) -> Bool {
  color.b > 150 and 0 <= color.r - color.b < 40 and color.r >= color.g
}

pub fn percent_sea(colors: [TestColor]) -> Int { colors.count(is_sea) * 100 / colors.size }
