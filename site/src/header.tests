import test_tabs { BrowserTab, becomes_true, css, wait }
import ./helpers/controls { play_rounds }
import ./helpers/figures { column, holdings, round_shown }
import ./helpers/opening { open_paused }

with test_tabs

test "a paused game only moves a round at a time, and can be started equal again" {
  set_time_limit(2m)
  tab = open_paused()
  wait(2s)
  expect round_shown(tab) == 0
  play_rounds(tab, 2)
  tab.press("n")
  expect becomes_true(10s, () => round_shown(tab) == 3)
  wait(2s)
  expect round_shown(tab) == 3 and not column(tab, "Gini").has("0.00")

  tab.click("Start equal")
  expect round_shown(tab) == 0 and column(tab, "Gini").all(gini => gini == "0.00")
}

test "a game that's started again in full flight leaves nothing of the last one" {
  set_time_limit(2m)
  tab = open_paused()
  tab.click("Fast")
  expect becomes_true(10s, () => round_shown(tab) > 20)
  tab.click("Play one round")
  tab.click("Start equal")
  wait(1s)
  expect round_shown(tab) == 0 and column(tab, "Richest").all(richest => richest == "100")
  play_rounds(tab, 1)
}

// What the report says of every district's fortunes, five rounds from now.
fn fortunes_ahead(tab: BrowserTab) -> List<Text> {
  play_rounds(tab, 5)
  column(tab, "Richest") + holdings(tab, ["pearl", "coral", "jade", "iris", "amber"])
}

test "each start is a new game, in which other people get rich" {
  set_time_limit(2m)
  tab = open_paused()
  first = fortunes_ahead(tab)
  tab.click("Start equal")
  second = fortunes_ahead(tab)

  // A class that opens the page another day doesn't see the same game either.
  tab.close()
  third = fortunes_ahead(open_paused())
  expect first != second and first != third and second != third
}

test "choosing a pace sets the game going at that pace" {
  set_time_limit(2m)
  tab = open_paused()
  tab.click("Slow")
  expect becomes_true(10s, () => round_shown(tab) > 0)
  before = round_shown(tab)
  wait(4s)
  expect round_shown(tab) - before == 4
  expect tab.is_visible("Pause")
}

test "a lesson brings its own land and its own question" {
  set_time_limit(2m)
  tab = open_paused()
  play_rounds(tab, 1)
  tab.type("Lesson", "How large a pot?")
  expect round_shown(tab) == 0
  expect column(tab, "District")
    == ["Pearl Stakes of 20%", "Coral Pot of 1%", "Jade Pot of 3%", "Iris Pot of 10%"]
  expect tab.attribute(css(".standings .district-jade"), "data-tip")
    == "2,500,000 shells among 25,000 neighbors"
  expect tab.has_text(css(".question"), "How much sharing is enough?")

  play_rounds(tab, 8)
  ginis = column(tab, "Gini")
  expect ginis[0] > ginis[2] > ginis[3]
}

test "the bolder a strip's stakes, the sooner it grows unequal" {
  set_time_limit(2m)
  tab = open_paused()
  tab.type("Lesson", "Does caution help?")
  play_rounds(tab, 5)

  // After ten bets each, fortunes spread by about the stake times three, and a bell curve's Gini
  // index is 0.56 of its spread. It's less for bold stakes, which follow the poorer partner.
  [five, ten, twenty, fifty] = column(tab, "Gini") else panic("there are four strips")
  expect "0.07" <= five <= "0.09" and "0.14" <= ten <= "0.18"
  expect "0.25" <= twenty <= "0.33" and "0.50" <= fifty
}
