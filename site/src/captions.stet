// The words that lie over the land: the districts' names, a key, and who's under the pointer.
import ./picture/close_up
import ./drawing
import ./rules/grid
import ./landmarks
import ./viewport
import ./wording
import ./world

pub view DistrictNames() {
  live hearts = landmarks.hearts(world.land.homes)

  // A name would only get in the way of a stroke, or of a close look.
  if drawing.is_in_stroke or viewport.camera.zoom > 3 { return }
  for heart in @hearts {
    point = viewport.camera.point_of(heart.place)
    <p
      class="caption name district-{heart.district.name}"
      style.left="{point.x}px"
      style.top="{point.y}px"
    >
      <strong>{heart.district.label}</strong>
      " "
      <small>{wording.name_of(world.land.custom_of(heart.district))}</small>
    </p>
  }
}

pub view Readout() {
  if viewport.picked_cell() is some(cell) {
    point = viewport.camera.point_of(grid.center_of(cell))
    <div
      class="ring picked"
      style.left="{point.x}px"
      style.top="{point.y}px"
      style.width="11px"
    ></div>
    <p class="readout">
      "This neighbor in {world.land.homes[cell].label} has "
      <strong>{Int(world.latest.shells[cell]).with_noun("shell", "shells")}</strong>
    </p>
  } else {
    <p class="readout key">
      <span class="sea">"Broke"</span>
      <span class="plain-land">"Has some shells"</span>
      <span class="peak">"A great fortune"</span>
      if close_up.closeness(viewport.camera.pixels_per_cell()) < 1 {
        <em>"Zoom in to see the bets"</em>
      }
    </p>
  }
}
