// A pinch only zooms, and a touch that the browser cancels does nothing at all.
import clock { FakeRandom }
import test_tabs { BrowserTab, becomes_true, css, wait }
import ./helpers/controls { follow_richest, play_rounds }
import ./helpers/figures { card, column, districts, figure, holdings, letters, round_shown }
import ./helpers/gini_chart { gini_path }
import ./helpers/opening { open_paused, open_touch_screen }
import ./helpers/places { point_of }
import ./helpers/pointers { drag_through }
import ./tools { Tool }

with test_tabs

// Where a pinch's second finger lands. The last of these comes before the finger on the land.
type SecondFinger = on_the_land | off_the_land | already_off_the_land

// One finger lands on this point of the canvas, and is alone there while `meanwhile` runs. Then a
// second lands, they spread, and both lift.
fn pinch(tab: BrowserTab, point: (F64, F64), meanwhile: fn(), second: SecondFinger = :on_the_land) {
  (x, y) = point
  if second == :already_off_the_land { tab.finger_down(css(".question"), x, 10.0, finger: 2) }
  tab.finger_down(css("canvas"), x, y)
  meanwhile()
  if second == :off_the_land { tab.finger_down(css(".question"), x, 10.0, finger: 2) }
  if second == :on_the_land {
    tab.finger_down(css("canvas"), inward(point, 40.0), y, finger: 2)
    tab.finger_move(css("canvas"), inward(point, 160.0), y, finger: 2)
  }

  tab.finger_move(css("canvas"), x, y + 100.0)
  tab.finger_up(2)
  tab.finger_up()
}

fn cancel_touch(tab: BrowserTab, point: (F64, F64), meanwhile: fn()) {
  tab.finger_down(css("canvas"), point.0, point.1)
  meanwhile()
  tab.cancel_touch()
}

// How far across a finger is once it's this many pixels from the point, away from the nearer edge.
fn inward(point: (F64, F64), pixels: F64) -> F64 {
  if point.0 < 300.0 { point.0 + pixels } else { point.0 - pixels }
}

fn slide(tab: BrowserTab, from: (F64, F64), pixels: F64) {
  tab.finger_move(css("canvas"), inward(from, pixels), from.1)
}

test "a pinch zooms, and leaves no paint where the first finger landed" {
  set_time_limit(2m)
  tab = open_paused()
  tab.click("Azure")
  expect tab.is_disabled("Zoom out")
  middle = point_of(tab, 200.0, 125.0)
  pinch(tab, middle, () => {
    slide(tab, middle, 10.0)
    expect not districts(tab).has("Azure")
  })

  expect not districts(tab).has("Azure")
  expect tab.is_enabled("Zoom out") and tab.is_disabled("Undo")
}

test "with the Follow tool, a pinch, a canceled touch or a click off the land picks nobody" {
  set_time_limit(2m)
  tab = open_paused()
  tab.click("People and tosses")
  tab.click("Follow")
  drag_through(tab, [(200.0, 125.0), (200.0, -10.0)])
  middle = point_of(tab, 200.0, 125.0)
  cancel_touch(tab, middle, () => {})
  pinch(tab, middle, () => {})
  expect tab.is_enabled("Zoom out") and letters(tab).is_empty()
  drag_through(tab, [(200.0, 125.0)])
  expect letters(tab) == ["A"]
}

// The first finger slides 10 pixels, and the second lands after `delay`.
fn zoom_in_and_out(tab: BrowserTab, point: (F64, F64), delay: Duration) {
  pinch(tab, point, () => {
    slide(tab, point, 10.0)
    wait(delay)
  })

  expect tab.is_enabled("Zoom out")
  tab.click("Show all")
  wait(500ms)
}

test "a pinch on the richest person takes no dues from them, with Paint or Fill" {
  set_time_limit(6m)
  tab = open_touch_screen(1024, 768)
  tab.type("Lesson", "An open field")
  tab.click("Fast")
  expect becomes_true(60s, () => round_shown(tab) > 900)
  tab.click("Steady")
  tab.set_frame_rate(30)
  broke = column(tab, "Broke")
  follow_richest(tab, "pearl")
  (pin, land) = (tab.bounding_box(css(".pin .point")), tab.bounding_box(css("canvas")))
  for tool in ["Paint", "Fill"] {
    tab.click(tool)
    for delay in [50ms, 1s] {
      zoom_in_and_out(tab, (pin.x - land.x, pin.y - land.y), delay)
    }
  }

  expect card(tab).account.pots == "Paid 0 in dues and received 0 in shares."
  expect figure(tab, "Jade", "Unequal tosses") == "0"
  tab.click("Districts")
  expect column(tab, "Broke") >= broke and gini_path(tab, "jade") == ""
  expect tab.is_disabled("Undo")
}

test "a pinch or a canceled touch on a shut town's wall lets no shell through" {
  set_time_limit(3m)
  tab = open_touch_screen(1024, 768)
  tab.click("Gates open")
  saved = tab.stored(:local, "shelf")
  tab.click("Fast")
  wall = point_of(tab, 128.0, 152.0)
  for tool in ["Erase", "Gate"] {
    tab.click(tool)
    zoom_in_and_out(tab, wall, 500ms)
  }

  tab.click("Erase")
  cancel_touch(tab, wall, () => wait(500ms))
  wait(1s)
  expect holdings(tab, ["amber"]) == ["540,000 shells among 5,400 neighbors"]
  expect tab.stored(:local, "shelf") == saved and tab.is_disabled("Undo")
}

// The ways of touching the land that are neither a tap nor a stroke.
type Gesture = pinch | trembling_pinch | canceled | pinch_off_the_land | pinch_onto_the_land

// It's on a wall between two districts, and a round is played at each stage of it.
fn make(tab: BrowserTab, gesture: Gesture) {
  wall = point_of(tab, 200.0, 10.0)
  match gesture {
    :pinch => pinch(tab, wall, () => linger(tab, wall, [23.0]))
    :trembling_pinch => pinch(tab, wall, () => linger(tab, wall, [4.0, -4.0, 4.0, -4.0, 4.0]))
    :canceled => cancel_touch(tab, wall, () => linger(tab, wall, [23.0]))
    :pinch_off_the_land => pinch(tab, wall, () => linger(tab, wall, [23.0]), second: :off_the_land)
    :pinch_onto_the_land =>
      pinch(tab, wall, () => linger(tab, wall, [23.0]), second: :already_off_the_land)
  }

  if tab.is_enabled("Show all") { tab.click("Show all") }
}

fn linger(tab: BrowserTab, point: (F64, F64), slides: [F64]) {
  play_round(tab)
  for pixels in slides { slide(tab, point, pixels) }
  play_round(tab)
}

// It's by a key, since a click would be another pointer.
fn play_round(tab: BrowserTab) {
  goal = round_shown(tab) + 1
  tab.press("n")
  expect becomes_true(20s, () => round_shown(tab) == goal)
}

// All that the page says and has saved of a game, once each tool has had a turn. Each new browser
// plays the same seed.
fn game_after(browser: Str, take_turn: fn(BrowserTab)) -> List<Text> {
  tab = with Random = FakeRandom() { open_touch_screen(1024, 768, browser: browser) }
  tab.type("Lesson", "How large a pot?")
  tab.click("Gates open")
  tab.click("Azure")
  for tool in Tool.all {
    tab.click(tool.label)
    take_turn(tab)
  }

  play_rounds(tab, 1)
  var said = tab.texts(css(".tally, .standings td")) + holdings(tab, ["coral", "jade"])
  for district in ["coral", "jade", "azure"] { said.push(gini_path(tab, district)) }
  tab.click("People and tosses")
  said.extend(tab.texts(css(".cards, .fairness td")))
  said.push(tab.stored(:local, "shelf") else panic("nothing was saved"))
  expect tab.is_disabled("Undo")
  tab.close()
  said
}

test "a touch that's no tap or stroke leaves the game as if it had never been made, with any tool" {
  set_time_limit(8m)
  untouched = game_after("untouched", tab => {
    for _ in 0..2 { play_round(tab) }
  })

  for gesture in Gesture.all {
    expect (gesture, game_after(gesture.name, tab => make(tab, gesture))) == (gesture, untouched)
  }
}
