// The pointers on the canvas. One draws with the tool in hand. Two fingers, another button or the
// wheel move the view, whatever the tool is.
import browser
import shading { Vec2, vec2 }
import extra/gestures
import ./drawing
import ./following
import ./presses
import ./steering
import ./viewport

// The first finger of a pinch may slide this far from where it landed.
const slip_pixels: F32 = 24

// What the press on the land is doing.
type Job =
  // Any pointers that are down only move the view. This is also the job between presses.
  | viewing
  // The Follow tool waits for its pointer to lift, since a press may be the start of a pinch.
  | picking
  // For the same reason, a touch draws nothing until it lifts, or has slid too far for a pinch.
  | undecided(Touch)
  | stroking

// A finger or a pen, and the places on the land where it has been.
data Touch { id: Int, places: List<Vec2>, pixels_per_cell: F32 }

var job = Job.viewing

// This only turns the pointers' moves into pans and zooms.
var pointers = gestures.Pointers.new()

// Notes where the pointer is, and returns the place on the land that's under it.
fn track(event: PointerEvent) -> Vec2 {
  point = vec2(F32(event.x), F32(event.y))
  viewport.resize(vec2(F32(event.width), F32(event.height)))
  viewport.put_pointer(point)
  viewport.camera.place_under(point)
}

pub fn press(event: PointerEvent) {
  steering.give_way()
  place = track(event)
  pixels_per_cell = viewport.camera.pixels_per_cell()
  @pointers.press(event)
  if @pointers.count() > 1 {
    break_off()
  } else if event.button != 0 or drawing.hand.tool == :move {
    @job = :viewing
  } else if drawing.hand.tool == :follow {
    @job = :picking
  } else if event.touch or event.pen {
    @job = :undecided(Touch { id: event.id, places: [place], pixels_per_cell })
  } else {
    begin_stroke([place], pixels_per_cell)
  }
}

// One finger of a pinch may miss the land, so this hears every press on the page. A stroke that has
// begun goes on.
pub fn press_anywhere(event: PointerEvent) {
  is_second = browser.event_of(event.handle)?.as<browser.PointerEvent>()?.is_primary == false
  if is_second and @job is not :stroking { @job = :viewing }
}

pub fn move(event: PointerEvent) {
  steering.end_keyed_stroke()
  (place, motion) = (track(event), @pointers.move(event))

  // Undo, or a change from another tab, can end a stroke whose pointer is still down.
  if @job is :stroking and not drawing.is_in_stroke { @job = :viewing }
  match edit @job {
    :viewing => viewport.move_by(motion else return)
    :picking => {}
    :undecided(touch) => if touch.id == event.id { touch.places.push(place) }
    :stroking => drawing.extend(place, viewport.camera.pixels_per_cell())
  }

  if @job is :undecided(touch) and touch.has_slid() {
    begin_stroke(touch.places, touch.pixels_per_cell)
  }
}

fn Touch.has_slid(self) -> Bool {
  (@places[@places.size - 1] - @places[0]).length() * @pixels_per_cell > slip_pixels
}

pub fn lift(event: PointerEvent) {
  @pointers.lift(event)
  match @job {
    :picking => {
      following.follow_picked()

      // The page may have scrolled to the card, and even if not, a second tap could pick a
      // neighbor.
      presses.ignore_rest_of_press()
    }
    :undecided(touch) => begin_stroke(touch.places, touch.pixels_per_cell)
    :viewing | :stroking => {}
  }

  break_off()
}

pub fn cancel(event: PointerEvent) {
  @pointers.cancel(event)
  break_off()
}

// Draws through all the places where the pointer has been so far.
fn begin_stroke(places: [Vec2], pixels_per_cell: F32) {
  drawing.begin(places[0], pixels_per_cell)
  for place in places[1..] { drawing.extend(place, pixels_per_cell) }
  @job = :stroking
}

// What has been drawn stays, and what was still waiting never happens.
fn break_off() {
  @job = :viewing
  drawing.finish()
}

pub fn turn_wheel(event: PointerEvent) {
  _ = track(event)
  viewport.move_by(gestures.wheel(event, always_zooms: true))
}
