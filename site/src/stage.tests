import test_tabs { BrowserTab, becomes_true, css, wait }
import ./helpers/colors { color_of, colors_in, draw, is_gold, is_meadow, is_sea, percent_sea }
import ./helpers/controls { give, play_rounds }
import ./helpers/figures { card, column, round_shown }
import ./helpers/lands { azure_row, near_middle }
import ./helpers/opening { open_world, visit_land }
import ./helpers/pointers { click_member, point_at }
import ./rules/grid { Corner }
import ./rules/lessons { Lesson }

with test_tabs

// Plays on to this round, pauses, and draws the land once it has settled.
fn pause_at(tab: BrowserTab, round: Int) {
  tab.click("Fast")
  expect becomes_true(1m, () => round_shown(tab) >= round - 30)
  tab.click("Pause")
  wait(500ms)
  play_rounds(tab, round - round_shown(tab))
  wait(2s)
  draw(tab)
}

// What the table says of each district.
fn percents_broke(tab: BrowserTab) -> List<F64> {
  column(tab, "Broke").map(
    text => text.replace("%", "").replace("<", "").replace(">", "").to_float()
      else panic("{text} isn't a share")
  )
}

test "where only next-door neighbors bet, two thirds go broke and most of the land is sea" {
  set_time_limit(8m)
  tab = open_world()
  tab.type("Lesson", "Only next door")
  pause_at(tab, 500)
  expect 66.0 <= percents_broke(tab)[0] <= 70.0
  expect percent_sea(colors_in(tab, 200.0, 125.0, 240.0)) >= 50
}

test "of five customs, those that leave more people broke leave more sea, until a jubilee" {
  set_time_limit(8m)
  tab = open_world()
  pause_at(tab, 150)
  broke = percents_broke(tab)
  expect broke[0] > 60.0 and broke[2] == 0.0 and 20.0 < broke[4] < 30.0
  pearl = percent_sea(colors_in(tab, 190.0, 70.0, 80.0))
  amber = percent_sea(colors_in(tab, 128.0, 190.0, 40.0))
  expect pearl >= 40 and 10 <= amber < pearl - 20
  jade = colors_in(tab, 82.0, 72.0, 50.0)
  expect percent_sea(jade) == 0 and jade.count(is_meadow) >= 190
  coral = colors_in(tab, 312.0, 78.0, 60.0)
  expect percent_sea(coral) >= 60 and coral.any(is_gold)

  pause_at(tab, 600)
  expect colors_in(tab, 268.0, 194.0, 30.0).all(is_meadow)
}

test "every lesson starts as a green plain, whatever the last game left" {
  set_time_limit(8m)
  tab = open_world()
  pause_at(tab, 20)
  for lesson in Lesson.all.reversed() {
    tab.type("Lesson", lesson.title)
    wait(2s)
    draw(tab)
    colors = colors_in(tab, 200.0, 125.0, 240.0)

    // The rest are walls and borders.
    expect percent_sea(colors) == 0 and colors.count(is_meadow) >= 160
  }
}

test "a district's share of sea follows its share of the broke, early and late" {
  set_time_limit(8m)
  tab = open_world()
  tab.type("Lesson", each("Does caution help?", "How large a pot?"))
  for round in [30, 120, 400] {
    pause_at(tab, round)
    for strip, broke in percents_broke(tab) {
      sea = F64(percent_sea(colors_in(tab, 50.0 + F64(strip) * 100.0, 125.0, 76.0)))

      // Great peaks cover some of the broke, and an islet is smaller than its owner's cell.
      expect broke * 0.7 - 5.0 <= sea <= broke * 1.4 + 5.0
    }
  }
}

// The middle of one of sixty cells in the middle of the land, as it's placed at this zoom.
fn neighbor(k: Int, zoom: F64) -> (F64, F64) {
  (200.0 + (F64(k % 10) - 4.5) * zoom, 125.0 + (F64(k / 10) - 2.5) * zoom)
}

fn is_under_sea(tab: BrowserTab, k: Int, zoom: F64) -> Bool {
  (x, y) = neighbor(k, zoom)
  is_sea(color_of(tab, x, y))
}

// None of these games has gone on long enough to raise a peak that could cover anyone.
test "whoever is broke is sea, and nobody else is, whoever lives beside them" {
  set_time_limit(8m)
  (custom, amount, rounds) =
    each(("Fixed stakes", "10", 60), ("Fixed stakes", "100", 2), ("Proportional stakes", "50", 14))
  tab = open_world()
  tab.click("Pause")
  tab.type("Lesson", "An open field")
  tab.click("Pearl")
  tab.type("Custom", custom)
  tab.type("Amount", amount)
  play_rounds(tab, rounds)
  for _ in 0..4 { tab.click("Zoom in") }
  are_broke = List.filled_by(60, k => {
    (x, y) = neighbor(k, 16.0)
    point_at(tab, x, y)
    tab.texts(css(".readout strong")) == ["0 shells"]
  })

  expect are_broke.has(true) and are_broke.has(false)

  // It takes a sharp screen for a pixel to fall in the middle of every cell.
  tab.resize(1200, 700, pixel_ratio: 2.0)
  for _ in 0..3 { tab.click("Zoom out") }
  wait(2s)
  draw(tab)
  expect List.filled_by(60, k => is_under_sea(tab, k, 2.0)) == are_broke
  tab.click("Show all")
  draw(tab)
  for k, is_broke in are_broke { expect not is_broke or is_under_sea(tab, k, 1.0) }
}

fn shells_at(tab: BrowserTab, x: F64, y: F64) -> Text {
  point_at(tab, x, y)
  tab.texts(css(".readout strong"))[0]
}

test "a gift from a district that's in pieces, with a wall through it, raises a peak in a paused game" {
  set_time_limit(8m)
  var land = azure_row(1)
  for k in 0..100 {
    land.homes[near_middle(k % 10 + 1, k / 10)] = :azure
    land.homes[near_middle(k % 10 - 150, k / 10 - 100)] = :azure
  }

  land.walls.build(Corner { x: 206, y: 120 }, Corner { x: 206, y: 140 })
  tab = open_world()
  visit_land(tab, land)
  click_member(tab, "Follow", 0)
  draw(tab)
  expect not colors_in(tab, 200.5, 125.5, 8.0).any(is_gold)

  give(tab, "A", "10,000")
  wait(2s)
  draw(tab)
  expect colors_in(tab, 200.5, 125.5, 8.0).any(is_gold) and round_shown(tab) == 0

  tab.click("Districts")
  expect column(tab, "Richest") == ["100", "10,100"] and column(tab, "Gini") == ["0.00", "0.50"]

  // These are beyond the wall, and in the far piece.
  for (x, y) in [(206.5, 130.5), (55.0, 30.0)] { expect shells_at(tab, x, y) == "50 shells" }
}

test "someone who's broke is land again after a gift, and the tosses stay as they were" {
  set_time_limit(8m)
  tab = open_world()
  visit_land(tab, azure_row(0))
  tab.click("Pearl")
  tab.type("Custom", "Fixed stakes")
  tab.type("Amount", "100")
  play_rounds(tab, 2)
  tab.resize(1200, 700, pixel_ratio: 2.0)
  wait(2s)
  draw(tab)
  across = List.filled_by(10, k => is_sea(color_of(tab, 200.5 + F64(k), 125.5))).find(true)
    else panic("nobody there is broke")
  click_member(tab, "Follow", across)
  expect card(tab).account.fortune.starts_with("0 shells")
  tosses = column(tab, "Unequal tosses") + column(tab, "The poorer won")

  give(tab, "A", "100")
  wait(2s)
  draw(tab)
  expect not is_sea(color_of(tab, 200.5 + F64(across), 125.5))
  expect card(tab).account.fortune.starts_with("100 shells")
    and column(tab, "Unequal tosses") + column(tab, "The poorer won") == tosses
}
