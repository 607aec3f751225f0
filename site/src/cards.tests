import test_tabs { BrowserTab, css, wait }
import ./helpers {
  balanced_figures, card, drag_through, letters, new_account, open_paused, play_rounds,
}

with test_tabs

fn card_of(tab: BrowserTab, letter: Str) -> List<Text> {
  tab.click(css(".cards [role=tab]", text: letter))
  card(tab)
}

test "anyone who's followed at round 0 has 100 shells and an empty account" {
  set_time_limit(2m)
  tab = open_paused()
  tab.type("Lesson", "An open field")
  tab.click("Follow anyone")
  expect card(tab)[0].starts_with("A lives in Pearl") and card(tab)[1..] == new_account
  tab.click("Drop A")
  expect tab.has_text(css(".cards"), "Nobody is followed") and tab.is_focused(css(".cards"))
}

test "a card balances whenever it's read, in full flight and with a pot" {
  set_time_limit(2m)
  tab = open_paused()
  tab.type("Lesson", "An open field")
  tab.click("Pearl")
  tab.type("Custom", "Shared pot")
  play_rounds(tab, 3)
  tab.click("Follow anyone")
  tab.click("Fast")
  var round = 3
  for _ in 0..5 {
    wait(500ms)
    figures = balanced_figures(tab)
    expect figures.round > round and figures.shares > 0 and figures.won + figures.lost > round
    round = figures.round
  }
}

test "painting someone changes the district on their card, and nothing else" {
  set_time_limit(2m)
  tab = open_paused()
  tab.type("Lesson", "An open field")
  tab.click("Follow anyone")
  play_rounds(tab, 4)
  before = card(tab)
  tab.click("Amber")
  tab.click("Fill")
  drag_through(tab, [(200.0, 125.0)])
  expect card(tab) == before.map(line => line.replace("Pearl", "Amber")) and card(tab) != before
}

test "six stay followed through a seventh, an Undo and a start, and none through a reload" {
  set_time_limit(3m)
  tab = open_paused()
  tab.type("Lesson", "An open field")
  drag_through(tab, [(200.0, 125.0)])
  saved = tab.stored(:local, "shelf")
  for _ in 0..6 { tab.click("Follow anyone") }
  six: List<Text> = ["A", "B", "C", "D", "E", "F"]
  expect letters(tab) == six
    and tab.count(css(".toast")) == 0
    and tab.stored(:local, "shelf") == saved
  tab.click("Follow anyone")
  expect tab.has_text(css(".toast"), "six people at most") and letters(tab) == six
  tab.click("Undo")
  expect tab.is_disabled("Undo") and letters(tab) == six

  _ = card_of(tab, "C")
  tab.click("Drop C")
  five: List<Text> = ["A", "B", "D", "E", "F"]
  homes = five.map(letter => card_of(tab, letter)[0])
  for start in ["Start equal", "Lesson", "Reset the land"] {
    play_rounds(tab, 3)
    expect card(tab)[1..] != new_account
    if start == "Lesson" {
      tab.type("Lesson", "Only next door")
      tab.type("Lesson", "An open field")
    } else {
      tab.click(start)
      if start == "Reset the land" { tab.click("Reset") }
    }

    expect letters(tab) == five
    for k, letter in five { expect card_of(tab, letter) == [homes[k]] + new_account }
  }

  tab.reload()
  tab.click("People and tosses")
  expect letters(tab).is_empty()
}
