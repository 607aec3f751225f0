// Steps that the page's tests share. Places on the land are in cells, and are turned into pixels
// here without any help from the page's own camera.
import json
import test_tabs { BrowserTab, TestColor, becomes_true, css, open_blank_tab, wait }
import ./rules/grid { Cell }
import ./rules/land { Land }
import ./rules/sketch { Sketch }

// The GPU is drawn in software, so frames are few and coarse, and are only drawn when a test looks.
pub fn open_world() -> BrowserTab {
  tab = open_blank_tab()
  tab.add_gpu()
  tab.resize(1200, 700, pixel_ratio: 0.5)
  tab.set_frame_rate(4)
  tab.set_gpu_drawing(false)
  tab.visit("/")
  tab
}

pub fn draw(tab: BrowserTab) {
  tab.set_gpu_drawing(true)
  wait(250ms)
  tab.set_gpu_drawing(false)
}

// The point of the canvas that shows a place, while the whole land is in view.
pub fn point_of(tab: BrowserTab, x: F64, y: F64) -> (F64, F64) {
  box = tab.bounding_box(css("canvas"))
  scale = min(box.width / 400.0, box.height / 250.0)
  (box.width / 2.0 + (x - 200.0) * scale, box.height / 2.0 + (y - 125.0) * scale)
}

pub fn color_of(tab: BrowserTab, x: F64, y: F64) -> TestColor {
  (across, down) = point_of(tab, x, y)
  tab.color_at(css("canvas"), across, down)
}

// The colors of forty places in a square that's thirty cells wide.
pub fn colors_around(tab: BrowserTab, x: F64, y: F64) -> List<TestColor> {
  (across, down) = point_of(tab, x - 15.0, y - 15.0)
  side = point_of(tab, x + 15.0, y).0 - across
  List.filled_by(
    40,
    k => tab.color_at(
      css("canvas"),
      across + side * F64(k) / 40.0,
      down + side * F64(k * 11 % 40) / 40.0,
    ),
  )
}

pub fn is_meadow(color: TestColor) -> Bool { color.g > color.r + 10 and color.g > color.b + 25 }

pub fn is_sea(color: TestColor) -> Bool { color.b > color.r + 35 and color.b > color.g }

pub fn is_gold(color: TestColor) -> Bool { color.r > 130 and color.r > color.g > color.b + 30 }

// The colors across a line that runs north and south, from two cells west of it to two cells east.
pub fn colors_across(tab: BrowserTab, x: F64, y: F64) -> List<TestColor> {
  List.filled_by(9, k => color_of(tab, x - 2.0 + F64(k) / 2.0, y))
}

pub fn is_stone(color: TestColor) -> Bool {
  color.b > 150 and 0 <= color.r - color.b < 40 and color.r >= color.g
}

pub fn round_shown(tab: BrowserTab) -> Int {
  tab.texts(css(".tally strong"))[0].replace(",", "").to_int()
    else panic("the round isn't a number")
}

// A page with no GPU, which is quicker for tests that only read it. It's paused at round 0.
pub fn open_paused() -> BrowserTab {
  tab = open_blank_tab()
  tab.set_frame_rate(4)
  tab.visit("/")
  tab.click("Pause")
  tab.click("Start equal")
  tab
}

// The same, on a touch screen.
pub fn open_touch_screen(width: Int, height: Int, browser: Str = "tab") -> BrowserTab {
  tab = open_blank_tab(browser: browser)
  tab.add_touch_screen()
  tab.resize(width, height)
  tab.set_frame_rate(4)
  tab.visit("/")
  tab.click("Pause")
  tab.click("Start equal")
  tab
}

pub fn is_on_screen(tab: BrowserTab, selector: Str, width: F64, height: F64) -> Bool {
  box = tab.bounding_box(css(selector))
  box.x >= 0.0
    and box.y >= 0.0
    and box.x + box.width <= width
    and box.y + box.height <= height + 1.0
}

pub fn play_rounds(tab: BrowserTab, count: Int) {
  goal = round_shown(tab) + count
  for _ in 0..count { tab.click("Play one round") }
  expect becomes_true(20s, () => round_shown(tab) == goal)
}

// A column of the table of districts, counting from 1.
pub fn column(tab: BrowserTab, number: Int) -> List<Text> {
  tab.texts(css(".standings tbody td:nth-child({number})"))
}

// A column of "Were the tosses fair?", whose last row is the whole land's.
pub fn fairness(tab: BrowserTab, number: Int) -> List<Text> {
  tab.texts(css(".fairness tbody td:nth-child({number})"))
}

pub fn number_in(text: Str) -> Int {
  text.replace(",", "").to_int() else panic("{text} isn't a number")
}

pub fn follow_richest(tab: BrowserTab, district: Str) {
  tab.click("Districts")
  tab.click(css(".standings tr:has(.district-{district}) button"))
}

pub fn letters(tab: BrowserTab) -> List<Text> { tab.texts(css(".cards [role=tab]")) }

// The lines of the card that's showing, once its figures have come.
pub fn card(tab: BrowserTab) -> List<Text> {
  expect becomes_true(2s, () => not tab.has_text(css(".cards"), "Counting"))
  tab.texts(css(".cards h2, .cards [role=tabpanel] p"))
}

pub const new_account: List<Text> = [
  "100 shells at round 0, from 100 at the start",
  "Won 0 tosses and lost 0. Share won: —",
  "Won 0 shells in bets and lost 0.",
  "Paid 0 in dues and received 0 in shares.",
  "Received 0 in gifts and gave 0.",
  "Best fortune: 100 shells, first at round 0.",
]

// The whole numbers among some words.
pub fn numbers_in(text: Str) -> List<Int> {
  text.split(' ')
    .list()
    .filter_map(word => (word.strip_suffix(".") else word).replace(",", "").to_int())
}

// What the card that's showing says, which has to balance.
pub data Figures { shells: Int, round: Int, won: Int, lost: Int, shares: Int }

pub fn balanced_figures(tab: BrowserTab) -> Figures {
  [
    shells,
    round,
    100,
    won,
    lost,
    winnings,
    losses,
    dues,
    shares,
    received,
    given,
    best,
    best_round,
  ] = numbers_in(tab.texts(css(".cards [role=tabpanel] p")).join(" "))
    else panic("that isn't a card")
  expect 100 + winnings - losses + shares - dues + received - given == shells
  expect best >= max(shells, 100) and best_round <= round
  Figures { shells, round, won, lost, shares }
}

// What the table says that each of these districts holds, such as "900 shells among 9 neighbors".
pub fn holdings(tab: BrowserTab, districts: [Text]) -> List<Text> {
  districts.map(
    name => tab.attribute(css(".standings .district-{name}"), "data-tip") else panic("no tip")
  )
}

pub fn point_at(tab: BrowserTab, x: F64, y: F64) {
  (across, down) = point_of(tab, x, y)
  tab.point_at(css("canvas"), across, down)
}

// Presses at the first place, drags through the others, and lets go.
pub fn drag_through(tab: BrowserTab, places: [(F64, F64)]) {
  for k, (x, y) in places {
    point_at(tab, x, y)
    if k == 0 { tab.pointer_down() }
  }

  tab.pointer_up()
}

// Sweeps the pointer over a square of fifty cells, and returns the point of the canvas where the
// page rings the richest neighbor that it finds.
pub fn richest_around(tab: BrowserTab, x: F64, y: F64) -> (F64, F64) {
  canvas = tab.bounding_box(css("canvas"))
  var most = 0, found = (0.0, 0.0)
  for k in 0..64 {
    point_at(tab, x + (F64(k % 8) - 3.5) * 6.5, y + (F64(k / 8) - 3.5) * 6.5)
    shells = tab.texts(css(".readout strong"))[0].cut(' ').0.replace(",", "").to_int()
      else panic("no number")
    if shells <= most { continue }
    ring = tab.bounding_box(css(".ring.picked"))
    (most, found) =
      (shells, (ring.x + ring.width / 2.0 - canvas.x, ring.y + ring.height / 2.0 - canvas.y))
  }

  found
}

// Zooms to four times the size, and drags what was at `point` to the middle, which it returns.
pub fn zoom_in_on(tab: BrowserTab, point: (F64, F64)) -> (F64, F64) {
  middle = point_of(tab, 200.0, 125.0)
  for _ in 0..2 { tab.click("Zoom in") }
  tab.click("Move")
  for _ in 0..4 {
    tab.point_at(css("canvas"), point.0, point.1)
    tab.pointer_down()
    tab.point_at(css("canvas"), middle.0, middle.1)
    tab.pointer_up()
  }

  middle
}

// The cell that's this far from the middle of the land.
pub fn near_middle(across: Int, down: Int) -> Cell { (125 + down) * 400 + 200 + across }

// Opens the page on this land, as if the class had drawn it earlier. It's paused at round 0.
pub fn visit_land(tab: BrowserTab, land: Land) {
  shelf = "\{\"lands\":[[\"open_field\",{json.encode(Sketch.of(land))}]],\"lesson\":\"open_field\"}"
  tab.store(:local, "shelf", shelf, is_heard: false)
  tab.reload()
  tab.click("Pause")
  tab.click("Start equal")

  // The engine takes three frames to begin a game.
  wait(1s)
}

// Azure is a row of people, which runs east from the middle of an open field.
pub fn azure_row(members: Int) -> Land {
  var land = Land()
  for across in 0..members { land.homes[near_middle(across, 0)] = :azure }
  land
}

// Clicks on one of that row with a tool, from so close that it touches nobody else.
pub fn click_member(tab: BrowserTab, tool: Str, across: Int) {
  for _ in 0..4 { tab.click("Zoom in") }
  tab.click(tool)
  drag_through(tab, [(200.0 + (F64(across) + 0.5) * 16.0, 133.0)])
  tab.click("Show all")
}

pub fn open_land(land: Land) -> BrowserTab {
  tab = open_paused()
  visit_land(tab, land)
  tab
}

pub fn give(tab: BrowserTab, letter: Str, shells: Str) {
  tab.click(css(".cards [role=tab]", text: letter))
  tab.click("Give {letter} {shells} shells")
  wait(500ms)
}
