// A press may bring something else under the pointer, as when it closes a dialog or scrolls the
// page. So the second press of a double click or tap is ignored, unless it lands on just what the
// first did. That's decided here for the whole page, before any control hears of it.
import browser

const double_time = 500ms

// How far apart the two presses may be. A finger is less steady than a mouse.
const mouse_pixels = 12.0
const finger_pixels = 30.0

// What a press lands on. A button that has changed its name, as "Drop C" does, is another button.
data Aim { element: Element, name: Text? }

// The last press that counted. It has no `aim` if nothing may follow it, no `point` until that's
// known, and no `lapsed_at` for half a second.
data Release { aim: Aim?, point: (F64, F64)?, lapsed_at: F64? = none }

var aimed: Aim? = none
var released: Release? = none
var is_ignoring = false

pub fn listen() {
  window.on_pointerdown(event => press(event), capture: true)
  window.on_pointerup(event => release(event), capture: true)
  window.on_change(event => choose(event), capture: true)
  window.on_pointermove(event => locate(event), capture: true)
  window.on_mousedown(event => screen(event), capture: true)

  // A click that's made by a key has no count.
  window.on_click(event => if event.detail > 0 { screen(event) }, capture: true)

  // A finger drags a slider by touch events. Elsewhere they're left alone, so that it can scroll.
  window.on_touchstart(
    event => if event.target_element?.matches("input") == true { screen(event) },
    capture: true,
    passive: false,
  )
}

// Nothing more comes of the press that's just ending. That rules out a second one, and also the
// click that the browser makes of a tap, which goes to whatever is there after the finger has
// lifted.
pub fn spend() {
  @is_ignoring = true
  if edit @released is some(first) { first.aim = none }
}

fn press(event: browser.PointerEvent) {
  // A pinch's second finger has to be heard, wherever it lands.
  @is_ignoring = false
  if not event.is_primary { return }
  locate(event)
  @aimed = aim_of(event)
  @is_ignoring = @released is some(first) and is_double(first, event) and first.aim != @aimed
  screen(event)
}

fn is_double(first: Release, second: browser.PointerEvent) -> Bool {
  if first.lapsed_at is some(time) and second.time_stamp >= time { return false }
  (x, y) = first.point else panic("the press has located it")
  pixels = if second.pointer_type == "mouse" { mouse_pixels } else { finger_pixels }
  (second.client_x - x).hypot(second.client_y - y) <= pixels
}

fn aim_of(event: Event) -> Aim? {
  target = try event.target_element
  element = target.closest("button, label, select") else target
  Aim { element, name: element.aria_label else element.text_content }
}

fn release(event: browser.PointerEvent) {
  if @is_ignoring or not event.is_primary { return }
  remember(Release { aim: @aimed, point: (event.client_x, event.client_y) })
}

// A busy page may hear a press long after it was made, so the lapse is noted by the events' clock.
action remember(first: Release) {
  restart if running

  @released = first
  await sleep(double_time)
  if edit @released is some(lapsed) { lapsed.lapsed_at = Event("").time_stamp }
}

// The browser shows a list's options above the page, which never hears the press that chooses one.
// That press is taken to have been wherever the pointer is next seen.
fn choose(event: Event) {
  if event.target_element?.matches("select") == true and @aimed == aim_of(event) {
    remember(Release { aim: @aimed.take(), point: none })
  }
}

fn locate(event: browser.PointerEvent) {
  if edit @released is some(first) and first.point is none {
    first.point = (event.client_x, event.client_y)
  }
}

fn screen(event: Event) {
  if not @is_ignoring { return }
  event.prevent_default()
  event.stop_immediate_propagation()
}
