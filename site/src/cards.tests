import test_tabs { BrowserTab, becomes_true, css, wait }
import ./helpers/controls { follow_richest, give, play_rounds, show_card }
import ./helpers/figures {
  AccountText, CardText, balanced_figures, card, column, figure, holdings, letters, new_account,
  number_in, round_shown,
}
import ./helpers/lands { azure_row }
import ./helpers/opening { open_land, open_paused, open_touch_screen }
import ./helpers/places { is_on_screen }
import ./helpers/pointers { click_member, drag_through }
import ./rules/customs { Custom }
import ./rules/grid { Corner }
import ./rules/land { Land }

with test_tabs

fn card_of(tab: BrowserTab, letter: Str) -> CardText {
  show_card(tab, letter)
  card(tab)
}

test "anyone who's followed at round 0 has 100 shells and an empty account" {
  set_time_limit(2m)
  tab = open_paused()
  tab.type("Lesson", "An open field")
  tab.click("Follow anyone")
  expect card(tab).home.starts_with("A lives in Pearl") and card(tab).account == new_account
  tab.click("Drop A")
  expect tab.has_text(css(".cards"), "Nobody is followed") and tab.is_focused(css(".cards"))
}

test "a card balances whenever it's read, in full flight and with a pot" {
  set_time_limit(2m)
  tab = open_paused()
  tab.type("Lesson", "An open field")
  tab.click("Pearl")
  tab.type("Custom", "Shared pot")
  play_rounds(tab, 3)
  tab.click("Follow anyone")
  tab.click("Fast")
  var round = 3
  for _ in 0..5 {
    wait(500ms)
    figures = balanced_figures(tab)
    expect figures.round > round and figures.shares > 0 and figures.won + figures.lost > round
    round = figures.round
  }
}

test "painting someone changes the district on their card, and nothing else" {
  set_time_limit(2m)
  tab = open_paused()
  tab.type("Lesson", "An open field")
  tab.click("Follow anyone")
  play_rounds(tab, 4)
  before = card(tab)
  tab.click("Amber")
  tab.click("Fill")
  drag_through(tab, [(200.0, 125.0)])
  expect card(tab) == CardText { ..before, home: before.home.replace("Pearl", "Amber") }
  expect card(tab) != before
}

test "six stay followed through a seventh, an Undo and a start, and none through a reload" {
  set_time_limit(3m)
  tab = open_paused()
  tab.type("Lesson", "An open field")
  drag_through(tab, [(200.0, 125.0)])
  saved = tab.stored(:local, "shelf")
  for _ in 0..6 { tab.click("Follow anyone") }
  six: List<Text> = ["A", "B", "C", "D", "E", "F"]
  expect letters(tab) == six
    and tab.count(css(".toast")) == 0
    and tab.stored(:local, "shelf") == saved
  tab.click("Follow anyone")
  expect tab.has_text(css(".toast"), "six people at most") and letters(tab) == six
  tab.click("Undo")
  expect tab.is_disabled("Undo") and letters(tab) == six

  show_card(tab, "C")
  tab.click("Drop C")
  five: List<Text> = ["A", "B", "D", "E", "F"]
  homes = five.map(letter => card_of(tab, letter).home)
  for start in ["Start equal", "Lesson", "Reset the land"] {
    play_rounds(tab, 3)
    expect card(tab).account != new_account
    if start == "Lesson" {
      tab.type("Lesson", "Only next door")
      tab.type("Lesson", "An open field")
    } else {
      tab.click(start)
      if start == "Reset the land" { tab.click("Reset") }
    }

    expect letters(tab) == five
    for k, letter in five {
      expect card_of(tab, letter) == CardText { home: homes[k], account: new_account }
    }
  }

  tab.reload()
  tab.click("People and tosses")
  expect letters(tab).is_empty()
}

test "where all are equal, Richest picks the top left corner, and picking them again shows their card" {
  set_time_limit(2m)
  tab = open_paused()
  tab.type("Lesson", "An open field")
  follow_richest(tab, "pearl")
  expect card(tab) == CardText { home: "A lives in Pearl row 1, column 1", account: new_account }
    and tab.is_focused(css(".cards"))
  tab.click("Follow anyone")
  expect card(tab).home.starts_with("B lives")
  follow_richest(tab, "pearl")
  expect card(tab).home == "A lives in Pearl row 1, column 1" and letters(tab) == ["A", "B"]
}

test "each district's Richest picks the person there who has that figure" {
  set_time_limit(2m)
  tab = open_paused()
  play_rounds(tab, 6)
  richest = column(tab, "Richest")
  for row, district in ["Pearl", "Coral", "Jade", "Iris", "Amber"] {
    follow_richest(tab, district.lower_ascii())
    expect card(tab).home.contains("lives in {district}")
    expect balanced_figures(tab).shells == number_in(richest[row])
  }
}

test "the richest of the open field won about half of their tosses, and so did the poorer partners" {
  set_time_limit(5m)
  tab = open_paused()
  tab.type("Lesson", "An open field")
  tab.click("Fast")
  expect becomes_true(60s, () => round_shown(tab) >= 1_000)
  tab.click("Pause")
  wait(1s)
  (richest, round) = (number_in(figure(tab, "Pearl", "Richest")), round_shown(tab))
  follow_richest(tab, "pearl")
  share = card(tab).account.tosses.cut_text("Share won: ").1 else panic("no share")
  figures = balanced_figures(tab)
  expect figures.shells == richest and figures.round == round and figures.won + figures.lost > 500
  expect share == "{(F64(figures.won) * 100.0 / F64(figures.won + figures.lost)).to_fixed(1)}%"
  expect "45.0%" <= share <= "60.0%"
    and figure(tab, "Whole land", "The poorer won") is "49.9%" | "50.0%" | "50.1%"
}

test "on a laptop, a card and the fortune chart are beside the land, which keeps its size" {
  set_time_limit(2m)
  tab = open_paused()
  tab.resize(1366, 768)
  tab.click("Azure")
  drag_through(tab, [(200.0, 125.0)])
  play_rounds(tab, 2)
  expect column(tab, "District").size == 6 and is_on_screen(tab, ".history", 1366.0, 768.0)
  for _ in 0..6 { tab.click("Follow anyone") }
  expect card(tab).home.starts_with("F lives")
  land = tab.bounding_box(css("canvas"))
  expect land.width == 976.0 and land.height > 551.0
  for part in [".cards", ".fortunes", ".fairness"] {
    expect is_on_screen(tab, part, 1366.0, 768.0) and tab.bounding_box(css(part)).x >= 976.0
  }
}

test "on a touch screen of a laptop's size, the card, the chart and the tosses fit too" {
  set_time_limit(2m)
  tab = open_touch_screen(1366, 768, is_paused: false)
  tab.tap("Follow anyone")
  expect card(tab).home.starts_with("A lives")
  for part in [".cards", ".fortunes", ".fairness"] { expect is_on_screen(tab, part, 1366.0, 768.0) }
}

test "on a phone, a tap on the land brings the card into view, and others give a gift and drop it" {
  set_time_limit(2m)
  tab = open_touch_screen(360, 740, is_paused: false)
  tab.tap("Follow")
  tab.tap(css("canvas"))
  expect card(tab).home.starts_with("A lives in Pearl")
    and is_on_screen(tab, ".cards", 360.0, 740.0)
  for _ in 0..5 { tab.tap("Follow anyone") }
  expect letters(tab).size == 6 and not tab.overflows_horizontally(css("html"))
  expect not tab.overflows_horizontally(css(".fairness"))
    and not tab.overflows_horizontally(css("aside"))
  tab.tap("Give F 10,000 shells")
  expect becomes_true(2s, () => card(tab).account.gifts.starts_with("Received 10,000 in gifts"))
  expect not tab.overflows_horizontally(css(".cards"))
  tab.tap("Drop F")
  expect letters(tab).size == 5
}

// The account of someone who has had nothing but gifts, at round 0.
fn gifted(shells: Str, received: Str, given: Str, best: Str) -> AccountText {
  AccountText {
    ..new_account,
    fortune: "{shells} shells at round 0, from 100 at the start",
    gifts: "Received {received} in gifts and gave {given}.",
    best: "Best fortune: {best} shells, first at round 0.",
  }
}

test "a gift shows at once in a paused game, and comes from wherever its receiver lives just then" {
  set_time_limit(3m)
  var land = azure_row(21)
  for cell in 0..10 { land.homes[cell] = :amber }
  tab = open_land(land)
  follow_richest(tab, "azure")
  give(tab, "A", "1,000")
  expect card(tab).account == gifted(shells: "1,100", received: "1,000", given: "0", best: "1,100")
    and round_shown(tab) == 0
  tab.click("Districts")
  expect column(tab, "Gini") == ["0.00", "0.00", "0.48"]
    and column(tab, "Richest") == ["100", "100", "1,100"]
  click_member(tab, "Follow", 5)
  expect card(tab) == CardText {
    home: "B lives in Azure row 126, column 206",
    account: gifted(shells: "50", received: "0", given: "50", best: "100"),
  }

  // The Undo comes before the engine has heard of the paint or the gift.
  show_card(tab, "A")
  tab.click("Amber")
  tab.type("Brush", "4")
  click_member(tab, "Paint", 0)
  tab.click("Give A 100 shells")
  tab.click("Undo")
  wait(500ms)
  expect card(tab) == CardText {
    home: "A lives in Azure row 126, column 201",
    account: gifted(shells: "1,200", received: "1,100", given: "0", best: "1,200"),
  }

  tab.click("Districts")
  expect column(tab, "Richest") == ["100", "90", "1,200"]
  expect holdings(tab, ["amber", "azure"])
    == ["900 shells among 10 neighbors", "2,200 shells among 21 neighbors"]
}

test "a gift that can't be raised is refused with a reason, and moves no shell" {
  set_time_limit(2m)
  (members, reason) =
    each((1, "nobody else lives in Azure"), (10, "the rest of Azure has fewer than 1,000 shells"))

  tab = open_land(azure_row(members))
  follow_richest(tab, "azure")
  give(tab, "A", "1,000")
  expect tab.has_text(css(".toast"), reason) and card(tab).account == new_account
}

// Eleven people in Azure, with fixed stakes, none of whom can reach anyone.
fn walled_in_alone() -> Land {
  var land = azure_row(11)
  land.set_custom(:azure, Custom.of(:fixed))
  for y in [125, 126] { land.walls.build(Corner { x: 200, y }, Corner { x: 211, y }) }
  for x in 200..=211 { land.walls.build(Corner { x, y: 125 }, Corner { x, y: 126 }) }
  land
}

test "quick gifts in full flight are all made, and a start clears even one that's on its way" {
  set_time_limit(3m)
  tab = open_land(walled_in_alone())
  follow_richest(tab, "azure")
  tab.click("Fast")
  wait(500ms)
  for _ in 0..3 { tab.click("Give A 100 shells") }
  wait(1s)
  expect balanced_figures(tab).shells == 400
    and card(tab).account.gifts == "Received 300 in gifts and gave 0."
  for across in 1..11 {
    click_member(tab, "Follow", across)
    expect card(tab).account.gifts == "Received 0 in gifts and gave 30."
      and balanced_figures(tab).shells == 70
    tab.click("Drop B")
  }

  round = round_shown(tab)
  expect becomes_true(2s, () => round_shown(tab) > round)

  for control in ["Give A 100 shells", "Pause", "Start equal"] { tab.click(control) }
  wait(2s)
  expect card(tab)
    == CardText { home: "A lives in Azure row 126, column 201", account: new_account }
  expect tab.attribute(css(".life polyline"), "points") == "0.0,105.0"
  tab.click("Districts")
  expect column(tab, "Richest") == ["100", "100"] and column(tab, "Gini") == ["0.00", "0.00"]
}

test "a start, gifts and single rounds take effect in the order that they were asked for" {
  set_time_limit(2m)
  tab = open_land(walled_in_alone())
  follow_richest(tab, "azure")
  (gift, step) = ("Give A 100 shells", "Play one round")
  for control in [gift, "Start equal", gift, step, step, gift, step] { tab.click(control) }
  wait(2s)
  expect card(tab).account.fortune.starts_with("300 shells at round 3,")
  expect card(tab).account.best == "Best fortune: 300 shells, first at round 2."
}

test "the keyboard gives gifts, which aren't saved and can't be undone" {
  set_time_limit(2m)
  tab = open_paused()
  tab.type("Lesson", "An open field")
  saved = tab.stored(:local, "shelf")
  follow_richest(tab, "pearl")
  tab.focus("Drop A")
  for key in ["tab", "enter", "tab", "space", "tab", "enter", "enter"] {
    tab.press(key)
    wait(250ms)
  }

  wait(1s)
  expect card(tab).account
    == gifted(shells: "21,200", received: "21,100", given: "0", best: "21,200")
  expect tab.is_disabled("Undo") and tab.stored(:local, "shelf") == saved
  expect tab.texts(css(".tally span")) == ["Round 0", "10,000,000 shells"]
}

test "each gift has a fresh lot, so any of three givers may be the one who pays the odd shell" {
  set_time_limit(10m)
  tab = open_land(azure_row(4))
  for across in 0..4 { click_member(tab, "Follow", across) }
  var times_paid = [0; 3]
  for _ in 0..60 {
    tab.click("Start equal")
    wait(1s)
    give(tab, "A", "100")
    expect balanced_figures(tab).shells == 200
    givers = ["B", "C", "D"].map(letter => {
      show_card(tab, letter)
      balanced_figures(tab).shells
    })

    expect givers.sorted() == [66, 67, 67]
    times_paid[givers.find(66) else panic("nobody paid it")] += 1
  }

  expect times_paid.all(times => times >= 5)
}
