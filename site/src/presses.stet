// A press may bring something else under the pointer, as when it closes a dialog or scrolls the
// page. So the second press of a double click or tap is ignored, unless it lands on just what the
// first did. That's decided here for the whole page, before any control hears of it.
import browser

const double_time = 500ms

// How far apart the two presses may be. A finger is less steady than a mouse.
const mouse_pixels = 12.0
const finger_pixels = 30.0

// What a press lands on. A button that has changed its name, as "Drop C" does, is another button.
data Aim { element: Element, name: Text? }

// A place in the window.
data Spot { x: F64, y: F64 }

// The last press that counted.
type LastPress =
  // It chose one of a list's options, and the pointer hasn't been seen since.
  | in_list(Aim)
  // A second press counts if it has the same aim.
  | repeatable(Aim, Spot)
  // No second press counts.
  | used_up(Spot)

// What the press that's being made has landed on, and whether it's being ignored.
var aimed: Aim? = none
var is_ignoring = false

var last_press: LastPress? = none

// When the time for doubling the last press ran out, if it has.
var lapsed_at: F64? = none

pub fn listen() {
  window.on_pointerdown(event => judge_press(event), capture: true)
  window.on_pointerup(event => note_release(event), capture: true)
  window.on_change(event => note_list_choice(event), capture: true)
  window.on_pointermove(event => place_list_choice(event), capture: true)
  window.on_mousedown(event => block_if_ignoring(event), capture: true)

  // A click that's made by a key has no count.
  window.on_click(event => if event.detail > 0 { block_if_ignoring(event) }, capture: true)

  // A finger drags a slider by touch events. Elsewhere they're left alone, so that it can scroll.
  window.on_touchstart(
    event => if event.target_element?.matches("input") == true { block_if_ignoring(event) },
    capture: true,
    passive: false,
  )
}

// Nothing more comes of the press that's just ending. That rules out a second one, and also the
// click that the browser makes of a tap, which goes to whatever is there after the finger has
// lifted.
pub fn ignore_rest_of_press() {
  @is_ignoring = true
  if @last_press is some(:repeatable(_, spot)) { @last_press = :used_up(spot) }
}

fn judge_press(event: browser.PointerEvent) {
  // A pinch's second finger has to be heard, wherever it lands.
  @is_ignoring = false
  if not event.is_primary { return }
  place_list_choice(event)
  @aimed = aim_of(event)
  @is_ignoring = is_stray_double(event)
  block_if_ignoring(event)
}

// Whether this is the second press of a double, and lands on something that wasn't aimed at.
fn is_stray_double(second: browser.PointerEvent) -> Bool {
  if @lapsed_at is some(time) and second.time_stamp >= time { return false }
  first = @last_press else return false
  match first {
    :in_list(_) => panic("the second press has placed it")
    :repeatable(aim, spot) => is_near(spot, second) and @aimed != aim
    :used_up(spot) => is_near(spot, second)
  }
}

fn is_near(spot: Spot, event: browser.PointerEvent) -> Bool {
  pixels = if event.pointer_type == "mouse" { mouse_pixels } else { finger_pixels }
  (event.client_x - spot.x).hypot(event.client_y - spot.y) <= pixels
}

fn spot_of(event: browser.PointerEvent) -> Spot { Spot { x: event.client_x, y: event.client_y } }

fn aim_of(event: Event) -> Aim? {
  target = try event.target_element
  element = target.closest("button, label, select") else target
  Aim { element, name: element.aria_label else element.text_content }
}

fn note_release(event: browser.PointerEvent) {
  if @is_ignoring or not event.is_primary { return }
  spot = spot_of(event)
  remember(if @aimed is some(aim) { :repeatable(aim, spot) } else { :used_up(spot) })
}

// A busy page may hear a press long after it was made, so the lapse is noted by the events' clock.
action remember(press: LastPress) {
  restart if running

  (@last_press, @lapsed_at) = (press, none)
  await sleep(double_time)
  @lapsed_at = Event("").time_stamp
}

// The browser shows a list's options above the page, which never hears the press that chooses one.
fn note_list_choice(event: Event) {
  if event.target_element?.matches("select") == true and @aimed == aim_of(event) {
    remember(:in_list(@aimed.take() else return))
  }
}

// That press is taken to have been wherever the pointer is next seen.
fn place_list_choice(event: browser.PointerEvent) {
  if @last_press is some(:in_list(aim)) { @last_press = :repeatable(aim, spot_of(event)) }
}

fn block_if_ignoring(event: Event) {
  if not @is_ignoring { return }
  event.prevent_default()
  event.stop_immediate_propagation()
}
