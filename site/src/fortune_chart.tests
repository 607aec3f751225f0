import test_tabs { BrowserTab, css, wait }
import ./helpers/controls { follow_richest, give, play_rounds, show_card }
import ./helpers/figures { balanced_figures, card, column, new_account }
import ./helpers/gini_chart { gini_path }
import ./helpers/lands { azure_row }
import ./helpers/opening { open_land, open_paused }
import ./helpers/pointers { click_member }

fn points_of(fortunes: [Int]) -> List<Point> {
  List.filled_by(fortunes.size, k => Point { round: 40 + k, value: F64(fortunes[k]), since: 40 })
}

test "being broke, 1 shell, 10 shells and 100,000 are each at a rung of their own" {
  points = points_of([0, 1, 10, 100_000, 100, 0])
  frame = Frame.around(points) else panic("there are points")
  expect frame.polyline(points)
    == "0.0,210.0 50.0,175.0 100.0,140.0 150.0,0.0 200.0,105.0 250.0,210.0"
}

test "the chart grows to hold any fortune" {
  (fortune, top) =
    each((0, "100,000"), (100_000, "100,000"), (100_001, "1 million"), (10_000_000, "10 million"))
  frame = Frame.around(points_of([fortune])) else panic("there's a point")
  expect rungs[frame.top_rung] == top and frame.x_of(40) == 0.0
}

fn rounds_charted(tab: BrowserTab) -> List<Text> { tab.texts(css(".fortunes .round")) }

// A person's line, as how far across each point is, and the shells that its height stands for.
fn line_of(tab: BrowserTab, letter: Str) -> List<(F64, F64)> {
  points = tab.attribute(css(".life.letter-{letter} polyline"), "points") else panic("no line")
  points.split(' ').list().filter_map(point => {
    (x, y) = point.cut(',')
    rung = (210.0 - try (try y).to_float()) / 210.0 * 6.0
    (try x.to_float(), if rung == 0.0 { 0.0 } else { F64(10).pow(rung - 1.0).round() })
  })
}

test "each line begins when its person was picked, has what their card said, and starts again with the game"
    with test_tabs {
  set_time_limit(2m)
  tab = open_paused()
  tab.type("Lesson", "An open field")
  play_rounds(tab, 3)
  follow_richest(tab, "pearl")
  expect rounds_charted(tab) == ["Round 3", "3"] and card(tab).home.starts_with("A")
  var said = [balanced_figures(tab).shells].map(shells => F64(shells))
  for _ in 0..4 {
    play_rounds(tab, 1)
    said.push(F64(balanced_figures(tab).shells))
  }

  tab.click("Follow anyone")
  play_rounds(tab, 6)
  expect rounds_charted(tab) == ["Round 3", "13"] and tab.texts(css(".life text")) == ["A", "B"]
  (a, b) = (line_of(tab, "a"), line_of(tab, "b"))
  expect a.map(point => point.0) == List.filled_by(11, k => F64(k * 25))
  expect b.map(point => point.0) == List.filled_by(7, k => F64(100 + k * 25))

  // A height is drawn to a tenth of a pixel, which is less than one percent.
  for k, shells in said { expect (a[k].1 - shells).abs() <= shells * 0.01 }
  expect (b[6].1 - F64(balanced_figures(tab).shells)).abs() <= b[6].1 * 0.01

  tab.click("Drop B")
  tab.click("Start equal")
  wait(1s)
  expect rounds_charted(tab) == ["Round 0", "0"] and tab.texts(css(".life text")) == ["A"]
  expect line_of(tab, "a") == [(0.0, 100.0)]
}

test "picking, dropping and starting again in full flight leave nothing of the last game"
    with test_tabs {
  set_time_limit(2m)
  tab = open_paused()
  tab.set_frame_rate(20)
  tab.click("Fast")
  for _ in 0..3 {
    wait(150ms)
    tab.click("Follow anyone")
  }

  // Some rounds have been played since the chart was last drawn.
  wait(100ms)
  tab.click("Drop C")
  tab.click("Play one round")
  tab.click("Start equal")
  wait(1s)
  expect card(tab).account == new_account and column(tab, "Unequal tosses") == List.filled(7, "0")
  play_rounds(tab, 2)
  for letter in ["a", "b"] {
    expect line_of(tab, letter).map(point => point.0) == [0.0, 125.0, 250.0]
  }
}

test "the chart has a round as its last gift left it, though a best fortune stays" with test_tabs {
  set_time_limit(2m)
  tab = open_land(azure_row(11))
  for across in [0, 1] { click_member(tab, "Follow", across) }
  give(tab, "A", "100")
  expect line_of(tab, "a") == [(0.0, 200.0)] and line_of(tab, "b") == [(0.0, 90.0)]
  give(tab, "B", "100")
  for (letter, best) in [("A", 200), ("B", 190)] {
    show_card(tab, letter)
    expect balanced_figures(tab).shells == 190
    expect card(tab).account.gifts == "Received 100 in gifts and gave 10."
    expect card(tab).account.best == "Best fortune: {best} shells, first at round 0."
  }

  // That's the height of 190, to a tenth of a pixel.
  for letter in ["a", "b"] {
    expect tab.attribute(css(".life.letter-{letter} polyline"), "points") == "0.0,95.2"
  }

  click_member(tab, "Follow", 10)
  expect card(tab).account.fortune.starts_with("80 shells at round 0")
}

// Azure's pot of 100% undoes the gift in the very next round.
test "both charts have a gift's own round, even if the game plays straight on" with test_tabs {
  set_time_limit(2m)
  tab = open_land(azure_row(21))
  tab.click("Azure")
  tab.type("Custom", "Shared pot")
  tab.type("Amount", "100")
  follow_richest(tab, "azure")
  tab.click("Give A 1,000 shells")
  tab.click("Fast")
  wait(1s)
  tab.click("Pause")
  line = line_of(tab, "a")
  expect line[0].0 == 0.0 and (line[0].1 - 1_100.0).abs() < 11.0 and line[1].1 < 200.0

  // That's the height of a Gini index of 0.48.
  tab.click("Districts")
  for period in ["Whole game", "Recent"] {
    tab.click(period)
    expect gini_path(tab, "azure").starts_with("M0.0,41.9L")
  }
}
