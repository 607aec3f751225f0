import test_tabs { BrowserTab, becomes_true, css }
import ./helpers/controls { play_rounds }
import ./helpers/figures { column, districts, figure, holdings, number_in, round_shown }
import ./helpers/opening { open_paused }
import ./helpers/pointers { drag_through }

with test_tabs

test "a painted district joins the game and keeps the custom that it's given, until it's undone" {
  set_time_limit(2m)
  tab = open_paused()
  tab.type("Lesson", "An open field")
  expect tab.is_disabled("Undo")
  tab.click("Azure")
  drag_through(tab, [(100.0, 100.0), (200.0, 100.0)])
  expect districts(tab) == ["Pearl", "Azure"]

  tab.type("Custom", "Shared pot")
  tab.type("Amount", "100")
  expect tab.texts(css(".custom p")) == [
    "In Azure, they stake 20%, and after each round pay 100% into a shared pot. Dues are rounded down to whole shells.",
  ]
  play_rounds(tab, 3)
  expect figure(tab, "Pearl", "Gini") > "0.10" and figure(tab, "Azure", "Gini") == "0.00"

  tab.click("Undo")
  expect districts(tab) == ["Pearl"]
  expect tab.value("Amount") == "100"
  expect tab.texts(css(".tally span"))[1] == "10,000,000 shells"
}

test "a fill takes over a whole town" {
  set_time_limit(2m)
  tab = open_paused()
  tab.press("f")
  tab.press("6")
  drag_through(tab, [(312.0, 78.0)])
  expect districts(tab) == ["Pearl", "Jade", "Iris", "Amber", "Azure"]
}

test "a fill takes only the town that was pressed, even if the pointer slips out and rests" {
  set_time_limit(2m)
  tab = open_paused()
  tab.click("Azure")
  tab.click("Fill")

  // A pen or a finger reports a move of no length whenever its pressure changes.
  drag_through(tab, [(312.0, 78.0), (200.0, 125.0), (200.0, 125.0)])
  expect districts(tab) == ["Pearl", "Jade", "Iris", "Amber", "Azure"]
}

test "the shortest reach leaves no great fortunes" {
  set_time_limit(2m)
  tab = open_paused()
  tab.type("Reach", "1")
  tab.click("Fast")
  expect becomes_true(30s, () => round_shown(tab) > 60)
  expect number_in(figure(tab, "Coral", "Richest")) is 500..=5_000
}

test "the longest reach leaves fewer than one in a thousand with any shells" {
  set_time_limit(4m)
  tab = open_paused()
  tab.type("Lesson", "An open field")
  tab.click("Pearl")
  tab.type("Custom", "All in")
  tab.type("Reach", "40")
  expect tab.texts(css(".reach")) == ["Reach 40"]
  tab.click("Fast")

  // After 120 rounds, about 80 people are left. With a reach of 20 it's about 220.
  expect becomes_true(30s, () => round_shown(tab) > 150)
  expect column(tab, "Broke") == [">99.9%"]
}

const strips: List<Text> = ["pearl", "coral", "jade", "iris"]

fn are_strips_even(tab: BrowserTab) -> Bool {
  holdings(tab, strips).all(held => held == "2,500,000 shells among 25,000 neighbors")
}

test "shut gates keep each strip's shells in, through a fresh start, until they're opened" {
  set_time_limit(2m)
  tab = open_paused()
  tab.type("Lesson", "Does caution help?")
  tab.click("Gates open")
  play_rounds(tab, 3)
  expect are_strips_even(tab)

  tab.click("Start equal")
  play_rounds(tab, 3)
  expect are_strips_even(tab)

  tab.click("Gates open")
  play_rounds(tab, 3)
  expect not are_strips_even(tab)
}

test "an erased wall lets bets through, and undoing that leaves the gates as they now are" {
  set_time_limit(2m)
  tab = open_paused()
  tab.type("Lesson", "Does caution help?")
  tab.click("Erase")
  drag_through(tab, [(100.0, 20.0), (100.0, 80.0)])
  tab.click("Gates open")
  play_rounds(tab, 3)
  expect not are_strips_even(tab)

  tab.click("Undo")
  tab.click("Start equal")
  play_rounds(tab, 3)
  expect are_strips_even(tab) and not tab.is_checked("Gates open")
}

test "strokes that were undone by mistake can be redone" {
  set_time_limit(2m)
  tab = open_paused()
  tab.type("Lesson", "An open field")
  drag_through(tab, [(100.0, 125.0)])
  tab.click("Azure")
  drag_through(tab, [(300.0, 125.0)])
  for _ in 0..2 { tab.click("Undo") }
  expect districts(tab) == ["Pearl"]
  tab.press("control+shift+z")
  expect districts(tab) == ["Pearl", "Jade"]
  tab.click("Redo")
  expect districts(tab) == ["Pearl", "Jade", "Azure"] and tab.is_disabled("Redo")
}

test "a new lesson can't be undone into the last one's land" {
  set_time_limit(2m)
  tab = open_paused()
  drag_through(tab, [(200.0, 125.0)])
  expect tab.is_enabled("Undo")
  tab.type("Lesson", "Only next door")
  expect tab.is_disabled("Undo") and tab.texts(css(".reach")) == ["Reach 1"]
}

test "P starts the game just after a custom has been chosen, and leaves that custom alone" {
  set_time_limit(2m)
  tab = open_paused()
  tab.type("Custom", "Jubilee")
  tab.press_in("Custom", "p")
  expect tab.value("Custom") == "jubilee" and tab.is_visible("Pause")
}

test "a pot of 1% says that its dues are rounded down, and saying so doesn't move the land" {
  set_time_limit(2m)
  tab = open_paused()
  tab.resize(1200, 700)
  tab.click("Coral")
  canvas = tab.bounding_box(css("canvas"))
  tab.type("Custom", "Shared pot")
  tab.type("Amount", "1")
  expect tab.has_text(
    css(".custom p"),
    "pay 1% into a shared pot. Dues are rounded down to whole shells.",
  )
  expect tab.bounding_box(css("canvas")) == canvas
}

test "a newly chosen custom begins at its usual amount, and only All in has none to set" {
  set_time_limit(2m)
  tab = open_paused()
  tab.type("Lesson", "Does caution help?")
  tab.click("Pearl")
  swatch = css(".swatches .district-pearl small")
  expect tab.texts(swatch) == ["Stakes of 5%"] and tab.is_enabled("Amount")
  for (custom, name) in [
    ("Shared pot", "Pot of 3%"),
    ("Jubilee", "Jubilee"),
    ("All in", "All in"),
    ("Fixed stakes", "Stakes of 5 shells"),
    ("Proportional stakes", "Stakes of 20%"),
  ] {
    tab.type("Custom", custom)
    expect tab.texts(swatch) == [name] and tab.is_disabled("Amount") == (custom == "All in")
    expect tab.has_text(css(".custom p"), "every 600 rounds") == (custom == "Jubilee")
  }
}
