import test_tabs { css, open_tab, wait }
import ./helpers { colors_around, draw, is_gold, is_meadow, is_sea, open_world }

with test_tabs

test "a green plain turns into golden peaks in a sea" {
  set_time_limit(3m)
  tab = open_world()
  draw(tab)
  expect colors_around(tab, 200.0, 125.0).all(is_meadow)

  wait(25s)
  draw(tab)
  later = colors_around(tab, 200.0, 125.0) + colors_around(tab, 100.0, 125.0)
  expect later.count(is_sea) > 10 and later.any(is_gold)
}

test "a browser without WebGPU is told so" {
  tab = open_tab("/")
  expect tab.has_text(css("main"), "This page needs WebGPU.")
}
