import test_tabs { BrowserTab, TestColor, css, wait }
import ./helpers { draw, is_meadow, open_world, point_of }

with test_tabs

// At sixteen times the size, the color this many cells from the middle of the land.
fn color_near_middle(tab: BrowserTab, across: F64, down: F64) -> TestColor {
  (x, y) = point_of(tab, 200.0 + across * 16.0, 125.0 + down * 16.0)
  tab.color_at(css("canvas"), x, y)
}

// The colors halfway between the neighbors in two rows, where no shell reaches at first.
fn gaps(tab: BrowserTab) -> List<TestColor> {
  List.filled_by(40, k => color_near_middle(tab, F64(k % 20) - 10.0, F64(k / 20) + 0.22))
}

fn is_spark(color: TestColor) -> Bool { color.r > 200 and color.g > 150 and color.r > color.b + 60 }

test "from close by each neighbor is a shell, and a round's stakes fly between them" {
  set_time_limit(5m)
  tab = open_world()
  tab.click("Pause")
  tab.type("Lesson", "An open field")
  for _ in 0..4 { tab.click("Zoom in") }
  wait(2s)
  draw(tab)
  shell = color_near_middle(tab, 0.5, 0.4)
  expect shell.r > shell.g and shell.b > 130
  expect gaps(tab).all(is_meadow)

  tab.set_frame_rate(10)
  tab.click("Play one round")
  wait(400ms)
  draw(tab)
  expect gaps(tab).any(is_spark)
}
