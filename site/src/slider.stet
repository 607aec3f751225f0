// A slider that a swipe can scroll the page from. The browser moves the thumb as soon as a finger
// lands, so that first move is held back until the finger lifts or slides along.

pub view Slider(setting: Int, on.slide: Int, ...input) {
  var is_landing = false
  var held: Int? = none
  live shown = @held else setting

  <input
    ...
    type="range"
    value={@shown}
    on.pointerdown={@is_landing = event.touch or event.pen}
    on.input={
      @held = if replace(edit @is_landing, false) { value } else { none }
      if @held is none { on.slide(value) }
    }
    on.pointerup={
      @is_landing = false
      if @held.take() is some(tapped) { on.slide(tapped) }
    }
    on.pointercancel={(@is_landing, @held) = (false, none)}
  />
}
