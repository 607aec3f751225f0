import test_tabs { BrowserTab, TestColor, becomes_true, css, wait }
import ./helpers {
  column, draw, is_gold, is_meadow, is_sea, open_world, play_rounds, point_of, round_shown,
}

with test_tabs

// Plays on to this round, pauses, and draws the land once it has settled.
fn pause_at(tab: BrowserTab, round: Int) {
  tab.click("Fast")
  expect becomes_true(1m, () => round_shown(tab) >= round - 30)
  tab.click("Pause")
  wait(500ms)
  play_rounds(tab, round - round_shown(tab))
  wait(2s)
  draw(tab)
}

// The colors of 200 places that are spread evenly over a square.
fn colors_in(tab: BrowserTab, x: F64, y: F64, side: F64) -> List<TestColor> {
  (left, top) = point_of(tab, x - side / 2.0, y - side / 2.0)
  pixels = point_of(tab, x + side / 2.0, y).0 - left
  List.filled_by(200, k => {
    tab.color_at(
      css("canvas"),
      left + pixels * F64(k) / 200.0,
      top + pixels * F64(k * 123 % 200) / 200.0,
    )
  })
}

fn percent_sea(colors: [TestColor]) -> Int { colors.count(is_sea) * 100 / colors.size }

// What the table says of each district.
fn percents_broke(tab: BrowserTab) -> List<F64> {
  column(tab, 3).map(text => text.replace("%", "").to_float() else panic("{text} isn't a share"))
}

test "where only next-door neighbors bet, two thirds go broke and most of the land is sea" {
  set_time_limit(8m)
  tab = open_world()
  tab.type("Lesson", "Only next door")
  pause_at(tab, 500)
  expect 66.0 <= percents_broke(tab)[0] <= 70.0
  expect percent_sea(colors_in(tab, 200.0, 125.0, 240.0)) >= 50
}

test "of five customs, those that leave more people broke leave more sea, until a jubilee" {
  set_time_limit(8m)
  tab = open_world()
  pause_at(tab, 150)
  broke = percents_broke(tab)
  expect broke[0] > 60.0 and broke[2] == 0.0 and 20.0 < broke[4] < 30.0
  pearl = percent_sea(colors_in(tab, 190.0, 70.0, 80.0))
  amber = percent_sea(colors_in(tab, 128.0, 190.0, 40.0))
  expect pearl >= 40 and 10 <= amber < pearl - 20
  jade = colors_in(tab, 82.0, 72.0, 50.0)
  expect percent_sea(jade) == 0 and jade.count(is_meadow) >= 190
  coral = colors_in(tab, 312.0, 78.0, 60.0)
  expect percent_sea(coral) >= 60 and coral.any(is_gold)

  pause_at(tab, 600)
  expect colors_in(tab, 268.0, 194.0, 30.0).all(is_meadow)
}
