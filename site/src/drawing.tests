import clock { FakeRandom }
import test_tabs { BrowserTab, becomes_true, css, wait }
import ./helpers/controls { follow_richest, play_rounds }
import ./helpers/figures { card, column, figure, holdings, round_shown }
import ./helpers/gini_chart { gini_path }
import ./helpers/opening { open_touch_screen }
import ./helpers/places { point_of }
import ./tools { Tool }

with test_tabs

// The first finger slides 10 pixels, and the second lands after `delay`.
fn pinch(tab: BrowserTab, point: (F64, F64), delay: Duration) {
  (x, y) = point
  inward = if x < 300.0 { 1.0 } else { -1.0 }
  tab.finger_down(css("canvas"), x, y)
  tab.finger_move(css("canvas"), x + inward * 10.0, y)
  wait(delay)
  tab.finger_down(css("canvas"), x + inward * 60.0, y, finger: 2)
  tab.finger_move(css("canvas"), x + inward * 160.0, y, finger: 2)
  tab.finger_up(2)
  tab.finger_up()
  expect tab.is_enabled("Zoom out")
  tab.click("Show all")
  wait(500ms)
}

test "a pinch on the richest person takes no dues from them, with Paint or Fill" {
  set_time_limit(6m)
  tab = open_touch_screen(1024, 768)
  tab.type("Lesson", "An open field")
  tab.click("Fast")
  expect becomes_true(60s, () => round_shown(tab) > 900)
  tab.click("Steady")
  tab.set_frame_rate(30)
  broke = column(tab, "Broke")
  follow_richest(tab, "pearl")
  (pin, land) = (tab.bounding_box(css(".pin .point")), tab.bounding_box(css("canvas")))
  for tool in ["Paint", "Fill"] {
    tab.click(tool)
    for delay in [50ms, 1s] { pinch(tab, (pin.x - land.x, pin.y - land.y), delay) }
  }

  expect card(tab).account.pots == "Paid 0 in dues and received 0 in shares."
  expect figure(tab, "Jade", "Unequal tosses") == "0"
  tab.click("Districts")
  expect column(tab, "Broke") >= broke and gini_path(tab, "jade") == ""
  expect tab.is_disabled("Undo")
}

test "a pinch or a canceled touch on a shut town's wall lets no shell through" {
  set_time_limit(3m)
  tab = open_touch_screen(1024, 768)
  tab.click("Gates open")
  saved = tab.stored(:local, "shelf")
  tab.click("Fast")
  (x, y) = point_of(tab, 128.0, 152.0)
  for tool in ["Erase", "Gate"] {
    tab.click(tool)
    pinch(tab, (x, y), 500ms)
  }

  tab.click("Erase")
  tab.finger_down(css("canvas"), x, y)
  wait(500ms)
  tab.cancel_touch()
  wait(1s)
  expect holdings(tab, ["amber"]) == ["540,000 shells among 5,400 neighbors"]
  expect tab.stored(:local, "shelf") == saved and tab.is_disabled("Undo")
}

// The ways of touching the land that are neither a tap nor a stroke.
type Gesture = pinch | trembling_pinch | canceled | pinch_off_the_land | pinch_onto_the_land

// It's on a wall between two districts, and a round is played at each stage of it.
fn make(tab: BrowserTab, gesture: Gesture) {
  (x, y) = point_of(tab, 200.0, 10.0)
  if gesture == :pinch_onto_the_land { tab.finger_down(css(".question"), x, 10.0, finger: 2) }
  tab.finger_down(css("canvas"), x, y)
  play_round(tab)
  slides = if gesture == :trembling_pinch { [4.0, -4.0, 4.0, -4.0, 4.0] } else { [23.0] }
  for slide in slides { tab.finger_move(css("canvas"), x + slide, y) }
  play_round(tab)
  match gesture {
    :pinch | :trembling_pinch => tab.finger_down(css("canvas"), x - 40.0, y, finger: 2)
    :pinch_off_the_land => tab.finger_down(css(".question"), x, 10.0, finger: 2)
    :pinch_onto_the_land => {}
    :canceled => return tab.cancel_touch()
  }

  tab.finger_move(css("canvas"), x + 100.0, y + 100.0)
  tab.finger_up(2)
  tab.finger_up()
  if tab.is_enabled("Show all") { tab.click("Show all") }
}

// It's by a key, since a click would be another pointer.
fn play_round(tab: BrowserTab) {
  goal = round_shown(tab) + 1
  tab.press("n")
  expect becomes_true(20s, () => round_shown(tab) == goal)
}

// All that the page says and has saved of a game, once each tool has had a turn. Each new browser
// plays the same seed.
fn game_after(browser: Str, take_turn: fn(BrowserTab)) -> List<Text> {
  tab = with Random = FakeRandom() { open_touch_screen(1024, 768, browser: browser) }
  tab.type("Lesson", "How large a pot?")
  tab.click("Gates open")
  tab.click("Azure")
  for tool in Tool.all {
    tab.click(tool.label)
    take_turn(tab)
  }

  play_rounds(tab, 1)
  var said = tab.texts(css(".tally, .standings td")) + holdings(tab, ["coral", "jade"])
  for district in ["coral", "jade", "azure"] { said.push(gini_path(tab, district)) }
  tab.click("People and tosses")
  said.extend(tab.texts(css(".cards, .fairness td")))
  said.push(tab.stored(:local, "shelf") else panic("nothing was saved"))
  expect tab.is_disabled("Undo")
  tab.close()
  said
}

test "a touch that's no tap or stroke leaves the game as if it had never been made, with any tool" {
  set_time_limit(8m)
  untouched = game_after("untouched", tab => {
    for _ in 0..2 { play_round(tab) }
  })

  for gesture in Gesture.all {
    expect (gesture, game_after(gesture.name, tab => make(tab, gesture))) == (gesture, untouched)
  }
}

test "a finger's tap or stroke draws just what the mouse's does, and one Undo takes it back" {
  set_time_limit(3m)
  marks: List<(Text, List<(F64, F64)>)> = [
    ("Paint", [(0.0, 0.0)]),
    ("Fill", [(0.0, 0.0)]),
    ("Paint", [(0.0, 0.0), (100.0, 0.0)]),
    ("Wall", [(0.0, 0.0), (16.0, 0.0), (16.0, 16.0)]),
  ]
  (tool, path) = marks[each(0..marks.size)]
  tab = open_touch_screen(1024, 768)
  tab.type("Lesson", "An open field")
  tab.click(tool)

  // A mouse is always on a whole pixel of the window.
  (x, y) = (200.0, 350.0 - tab.bounding_box(css("canvas")).y)
  for k, (across, down) in path {
    tab.point_at(css("canvas"), x + across, y + down)
    if k == 0 { tab.pointer_down() }
  }

  tab.pointer_up()
  by_mouse = tab.stored(:local, "shelf")
  tab.click("Undo")
  blank = tab.stored(:local, "shelf")

  tab.finger_down(css("canvas"), x, y)
  for (across, down) in path[1..] { tab.finger_move(css("canvas"), x + across, y + down) }
  tab.finger_up()
  expect tab.stored(:local, "shelf") == by_mouse and by_mouse != blank
  tab.click("Undo")
  expect tab.stored(:local, "shelf") == blank and tab.is_disabled("Undo")
}
