import test_tabs { BrowserTab, TestColor, becomes_true, css, open_tab, wait }
import ./helpers/colors {
  color_of, colors_across, colors_in, draw, is_gold, is_meadow, is_stone, percent_sea,
}
import ./helpers/controls { follow_richest }
import ./helpers/figures { Figures, balanced_figures, card, column, figure, round_shown }
import ./helpers/opening { open_paused, open_world }
import ./helpers/places { point_of }
import ./helpers/pointers { drag_through, richest_around, zoom_in_on }

with test_tabs

test "a green plain turns into golden peaks in a sea, except where a pot is shared" {
  set_time_limit(8m)
  tab = open_world()
  draw(tab)
  expect colors_in(tab, 312.0, 78.0, 30.0).all(is_meadow)

  // Coral goes all in, and Jade shares a pot.
  wait(3s)
  draw(tab)
  coral = colors_in(tab, 312.0, 78.0, 30.0) + colors_in(tab, 335.0, 78.0, 30.0)
  expect percent_sea(coral) > 26 and coral.count(is_gold) >= 5
  expect colors_in(tab, 82.0, 72.0, 30.0).all(is_meadow)
}

test "the richest neighbor stands on a golden peak, under a star" {
  set_time_limit(8m)
  tab = open_world()
  tab.click("Fast")
  expect becomes_true(20s, () => round_shown(tab) > 150)
  tab.click("Pause")
  wait(2s)
  (x, y) = zoom_in_on(tab, richest_around(tab, 312.0, 78.0))
  draw(tab)

  // The sun is in the northwest, so only the star can light the southeast side of the tip.
  sunny_side = tab.color_at(css("canvas"), x - 20.0, y - 20.0)
  shady_side = tab.color_at(css("canvas"), x + 20.0, y + 20.0)
  expect is_gold(sunny_side) and sunny_side.r > shady_side.r + 50
  expect tab.color_at(css("canvas"), x + 2.0, y + 2.0).r > 225
}

test "a town has a wall, with a band of its color inside" {
  set_time_limit(8m)
  tab = open_world()
  draw(tab)

  // This is Amber's east wall. The band is read beyond the wall's dark footing.
  expect colors_across(tab, 168.0, 180.0).any(is_stone)
  expect not colors_across(tab, 150.0, 180.0).any(is_stone)
  band = color_of(tab, 164.5, 180.0)
  expect band.r > band.g > band.b
}

test "paint, walls and gates show where they're drawn" {
  set_time_limit(8m)
  tab = open_world()
  tab.click("Pause")
  tab.type("Lesson", "An open field")
  tab.click("Coral")
  drag_through(tab, [(300.0, 2.0), (300.0, 248.0)])
  tab.click("Wall")
  drag_through(tab, [(100.0, 20.0), (100.0, 230.0)])
  tab.click("Gate")
  drag_through(tab, [(100.0, 100.0)])
  tab.click("Erase")
  drag_through(tab, [(100.0, 180.0)])
  draw(tab)
  expect colors_across(tab, 100.0, 50.0).any(is_stone)
  expect colors_across(tab, 100.0, 180.0).all(is_meadow)
  expect not colors_across(tab, 100.0, 100.0).any(is_red)
  expect List.filled_by(24, k => color_of(tab, 100.0, 88.0 + F64(k))).any(is_red)  // A tower's roof

  // Coral's border
  expect List.filled_by(30, k => color_of(tab, 270.0 + F64(k), 125.0)).any(is_red)
  expect is_meadow(color_of(tab, 300.0, 125.0))

  tab.click("Gates open")
  draw(tab)
  expect colors_across(tab, 100.0, 100.0).any(is_red)
}

fn is_red(color: TestColor) -> Bool { color.r > color.g + 30 and color.r > color.b + 30 }

// At sixteen times the size, the color this many cells from the middle of the land.
fn color_near_middle(tab: BrowserTab, across: F64, down: F64) -> TestColor {
  (x, y) = point_of(tab, 200.0 + across * 16.0, 125.0 + down * 16.0)
  tab.color_at(css("canvas"), x, y)
}

// The colors halfway between the neighbors in two rows, where no shell reaches at first.
fn gaps(tab: BrowserTab) -> List<TestColor> {
  List.filled_by(40, k => color_near_middle(tab, F64(k % 20) - 10.0, F64(k / 20) + 0.22))
}

fn is_spark(color: TestColor) -> Bool { color.r > 200 and color.g > 150 and color.r > color.b + 60 }

test "from close by each neighbor is a shell, and a round's stakes fly between them" {
  set_time_limit(8m)
  tab = open_world()
  tab.click("Pause")
  tab.type("Lesson", "An open field")
  for _ in 0..4 { tab.click("Zoom in") }
  wait(2s)
  draw(tab)
  shell = color_near_middle(tab, 0.5, 0.4)
  expect shell.r > shell.g and shell.b > 130
  expect gaps(tab).all(is_meadow)

  tab.set_frame_rate(10)
  tab.click("Play one round")
  wait(400ms)
  draw(tab)
  expect gaps(tab).any(is_spark)
}

test "a browser without WebGPU is told so" {
  tab = open_tab("/")
  expect tab.has_text(css("main"), "This page needs WebGPU to draw the land.")
}

test "the game outlasts the GPU, and is drawn again when there's another" {
  set_time_limit(8m)
  tab = open_world()
  expect becomes_true(20s, () => round_shown(tab) > 60)
  tab.click("Pause")
  tab.lose_gpu(missing_for: 1s)
  wait(7s)
  draw(tab)
  expect percent_sea(colors_in(tab, 312.0, 78.0, 30.0)) > 22
  expect colors_across(tab, 168.0, 180.0).any(is_stone)
}

test "the rules are there for whoever asks" {
  set_time_limit(2m)
  tab = open_paused()
  tab.click("How it works")
  expect tab.bounding_box(css("dialog h2")).y > tab.bounding_box(css("dialog")).y
  expect tab.has_text(css("dialog"), "A fair coin picks the winner.")
  expect tab.has_text(css("dialog"), "Someone who's broke is sea, and anyone with a shell is land")
  expect tab.has_text(css("dialog"), "Dues are rounded down to whole shells")
  for topic in [
    "It always balances",
    "follow up to six people",
    "Were the tosses fair?",
    "another life",
    "chips in, in equal parts",
    "no gift is made",
  ] {
    expect tab.has_text(css("dialog"), topic)
  }

  tab.click("Back to the field")
  expect tab.count(css("dialog")) == 0
}

test "each tool's key picks it up and changes nothing else, whichever field has the focus" {
  set_time_limit(4m)
  tab = open_paused()
  tab.type("Lesson", "An open field")
  customs = tab.texts(css(".swatches small"))
  for field in ["Lesson", "Brush", "Reach", "Gates open", "Custom", "Amount"] {
    for tool in Tool.all {
      tab.press_in(field, tool.shortcut)
      expect tab.attribute(tool.label, "aria-pressed") == "true"
      expect tab.value("Lesson") == "open_field" and tab.texts(css(".swatches small")) == customs
    }
  }
}

test "the first lesson in README.md goes as it says" {
  set_time_limit(6m)
  tab = open_paused()
  tab.type("Lesson", "An open field")
  expect column(tab, "Gini") == ["0.00"] and column(tab, "Richest") == ["100"]

  tab.click("Fast")
  expect becomes_true(60s, () => round_shown(tab) > 1_000)
  tab.click("Pause")
  wait(1s)
  expect column(tab, "Gini") == [">0.99"] and figure(tab, "Pearl", "Broke") >= "98%"
  expect tab.texts(css(".tally span"))[1] == "10,000,000 shells"

  follow_richest(tab, "pearl")
  expect card(tab).home.starts_with("A lives in Pearl")
  Figures { shells, won, lost, .. } = balanced_figures(tab)
  expect shells > 10_000 and 45 <= won * 100 / (won + lost) < 60
  expect figure(tab, "Whole land", "The poorer won") is "49.9%" | "50.0%" | "50.1%"

  for control in ["Districts", "Fill"] { tab.click(control) }
  drag_through(tab, [(200.0, 125.0)])
  goal = round_shown(tab) + 200
  tab.click("Play")
  expect becomes_true(60s, () => round_shown(tab) > goal)
  expect column(tab, "District") == ["Jade Pot of 3%"] and column(tab, "Broke") == ["0%"]
  expect "0.35" <= figure(tab, "Jade", "Gini") <= "0.45"
}
