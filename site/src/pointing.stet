// The pointers on the canvas. One draws with the tool in hand. Two fingers, another button or the
// wheel move the camera, whatever the tool is.
import browser
import shading { Vec2, vec2 }
import extra/gestures
import ./drawing
import ./following
import ./presses
import ./steering
import ./viewport

// The first finger of a pinch may slide this far from where it landed.
const slip_pixels: F32 = 24

var pressed = gestures.Pointers.new()

// The Follow tool waits for its pointer to lift, since a press may be the start of a pinch.
var is_picking = false

// A finger or a pen, and the places on the land where it has been.
data Touch { id: Int, places: List<Vec2>, pixels_per_cell: F32 }

// For the same reason, a touch draws nothing until it has lifted, or has slid too far for a pinch.
var undecided: Touch? = none

// Notes where the pointer is, and returns the place on the land that's under it.
fn track(event: PointerEvent) -> Vec2 {
  point = vec2(F32(event.x), F32(event.y))
  viewport.resize(vec2(F32(event.width), F32(event.height)))
  viewport.put_pointer(point)
  viewport.camera.place_under(point)
}

pub fn press(event: PointerEvent) {
  steering.give_way()
  place = track(event)
  @pressed.press(event)
  @is_picking = @pressed.count() == 1 and event.button == 0 and drawing.hand.tool == :follow
  if @pressed.count() > 1 {
    break_off()
  } else if event.button == 0 and drawing.hand.tool is not :move | :follow {
    if event.touch or event.pen {
      @undecided = Touch {
        id: event.id,
        places: [place],
        pixels_per_cell: viewport.camera.pixels_per_cell(),
      }
    } else {
      drawing.begin(place, viewport.camera.pixels_per_cell())
    }
  }
}

// One finger of a pinch may miss the land, so this hears every press on the page.
pub fn press_anywhere(event: PointerEvent) {
  if browser.event_of(event.handle)?.as<browser.PointerEvent>()?.is_primary == false {
    (@undecided, @is_picking) = (none, false)
  }
}

pub fn move(event: PointerEvent) {
  steering.end_keyed_stroke()
  (place, motion) = (track(event), @pressed.move(event))
  if edit @undecided is some(touch) {
    if touch.id != event.id { return }
    touch.places.push(place)
    if (place - touch.places[0]).length() * touch.pixels_per_cell > slip_pixels { draw_touch() }
  } else if drawing.is_in_stroke {
    drawing.extend(place, viewport.camera.pixels_per_cell())
  } else if not @is_picking and motion is some(moved) {
    viewport.move_by(moved)
  }
}

pub fn lift(event: PointerEvent) {
  @pressed.lift(event)
  if replace(edit @is_picking, false) {
    following.follow_picked()

    // The page may have scrolled to the card, and even if not, a second tap could pick a neighbor.
    presses.spend()
  }

  draw_touch()
  drawing.finish()
}

// Begins the stroke of a touch that was undecided, from where it landed.
fn draw_touch() {
  Touch { places, pixels_per_cell, .. } = @undecided.take() else return
  drawing.begin(places[0], pixels_per_cell)
  for place in places[1..] { drawing.extend(place, pixels_per_cell) }
}

pub fn cancel(event: PointerEvent) {
  @pressed.cancel(event)
  break_off()
}

// What has been drawn stays, and what was still waiting never happens.
fn break_off() {
  (@undecided, @is_picking) = (none, false)
  drawing.finish()
}

pub fn turn_wheel(event: PointerEvent) {
  _ = track(event)
  viewport.move_by(gestures.wheel(event, always_zooms: true))
}
