import test_tabs { becomes_true, css, open_tab, wait }
import ./helpers {
  color_of, colors_across, colors_around, draw, is_gold, is_meadow, is_sea, is_stone, open_paused,
  open_world, richest_around, round_shown, zoom_in_on,
}

with test_tabs

test "a green plain turns into golden peaks in a sea, except where a pot is shared" {
  set_time_limit(3m)
  tab = open_world()
  draw(tab)
  expect colors_around(tab, 312.0, 78.0).all(is_meadow)

  // Coral goes all in, and Jade shares a pot.
  wait(3s)
  draw(tab)
  coral = colors_around(tab, 312.0, 78.0) + colors_around(tab, 335.0, 78.0)
  expect coral.count(is_sea) > 20 and coral.any(is_gold)
  expect colors_around(tab, 82.0, 72.0).all(is_meadow)
}

test "the richest neighbor stands on a golden peak, under a star" {
  set_time_limit(4m)
  tab = open_world()
  tab.click("Fast")
  expect becomes_true(20s, () => round_shown(tab) > 150)
  tab.click("Pause")
  wait(2s)
  (x, y) = zoom_in_on(tab, richest_around(tab, 312.0, 78.0))
  draw(tab)

  // The sun is in the northwest, so only the star can light the southeast side of the tip.
  sunny_side = tab.color_at(css("canvas"), x - 20.0, y - 20.0)
  shady_side = tab.color_at(css("canvas"), x + 20.0, y + 20.0)
  expect is_gold(sunny_side) and sunny_side.r > shady_side.r + 50
  expect tab.color_at(css("canvas"), x + 2.0, y + 2.0).r > 225
}

test "a town has a wall, with a band of its color inside" {
  set_time_limit(3m)
  tab = open_world()
  draw(tab)

  // This is Amber's east wall. The band is read beyond the wall's dark footing.
  expect colors_across(tab, 168.0, 180.0).any(is_stone)
  expect not colors_across(tab, 150.0, 180.0).any(is_stone)
  band = color_of(tab, 164.5, 180.0)
  expect band.r > band.g > band.b
}

test "a browser without WebGPU is told so" {
  tab = open_tab("/")
  expect tab.has_text(css("main"), "This page needs WebGPU to draw the land.")
}

test "the game outlasts the GPU, and is drawn again when there's another" {
  set_time_limit(4m)
  tab = open_world()
  expect becomes_true(20s, () => round_shown(tab) > 60)
  tab.click("Pause")
  tab.lose_gpu(missing_for: 1s)
  wait(7s)
  draw(tab)
  expect colors_around(tab, 312.0, 78.0).count(is_sea) > 8
  expect colors_across(tab, 168.0, 180.0).any(is_stone)
}

test "the rules are there for whoever asks" {
  set_time_limit(2m)
  tab = open_paused()
  tab.click("How it works")
  expect tab.has_text(css("dialog"), "A fair coin picks the winner.")
  tab.click("Back to the field")
  expect tab.count(css("dialog")) == 0
}

test "the page fits a phone" {
  set_time_limit(2m)
  tab = open_paused()
  tab.resize(390, 800)
  expect not tab.overflows_horizontally(css("html"))
  expect tab.bounding_box(css("canvas")).width == 390.0
}
