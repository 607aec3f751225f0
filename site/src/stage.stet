// The canvas, which draws the land on each frame.
import browser
import gpu
import graphics
import shading { vec2 }
import extra/zoomable/buttons
import ./picture/camera
import ./captions { DistrictNames, Readout }
import ./picture/close_up
import ./drawing
import ./pins { Pins }
import ./playing
import ./pointing
import ./picture/scene { Scene }
import ./steering
import ./viewport
import ./world

var screen: HTMLCanvasElement? = none
var has_gpu: Bool? = none

// A browser may take its GPU away, as after a long sleep, and then have none for a while.
task find_gpu {
  loop {
    @has_gpu = await gpu.start()
    if @has_gpu == true {
      await gpu.lost()
      @has_gpu = none
    }

    await sleep(2s)
  }
}

task fit_camera {
  run while @screen is some(canvas)

  loop {
    viewport.resize(vec2(F32(canvas.client_width), F32(canvas.client_height)))
    _ = await Window.next_frame()
  }
}

task draw {
  run while @has_gpu == true and @screen is some(canvas)

  var scene = Scene(world.land), surveyed = world.revision
  var last_frame = await Window.next_frame()
  loop {
    now = await Window.next_frame()
    if replace(edit surveyed, world.revision) != world.revision { scene.survey(world.land) }
    graphics.resize_to_display(canvas)
    is_close = close_up.closeness(viewport.camera.pixels_per_cell()) > 0
    playing.watch(if is_close { viewport.camera.cells_in_sight() } else { none })
    scene.advance(world.latest, (now - last_frame) / 1000.0)
    scene.draw(canvas, viewport.camera)
    last_frame = now
  }
}

pub view Stage() {
  <div class="stage">
    <canvas
      role="application"
      tabindex="0"
      class.steered={steering.is_steered}
      class.movable={drawing.hand.tool == :move}
      aria-label="The land. It's sea where people are broke, green where they have some shells, and golden peaks where they have great fortunes."
      on.mount={@screen = element}
      on.pointerdown={pointing.press(event)}
      on.pointermove={pointing.move(event)}
      on.pointerup={pointing.lift(event)}
      on.pointercancel={pointing.cancel(event)}
      on.pointerleave={viewport.hide_pointer()}
      on.wheel.prevent={pointing.turn_wheel(event)}
      on.keydown={steering.steer(event)}
      on.keyup={steering.release_key(event)}
      on.blur={steering.lose_focus()}
      on.contextmenu.prevent={}
    ></canvas>
    <DistrictNames/>
    <Readout/>
    <BrushRing/>
    <Steering/>
    <buttons.Buttons
      can_zoom_in={viewport.camera.zoom < camera.most_zoom}
      can_zoom_out={viewport.camera.zoom > 1}
      on.zoom={viewport.zoom_by(value)}
    />
    <Pins/>
    if playing.has_failed {
      <p class="notice">"The game couldn't be loaded. Please reload the page."</p>
    } else if @has_gpu == false {
      <p class="notice">"This page needs WebGPU to draw the land."</p>
    }
  </div>
}

// The style sheet shows these only while the keyboard is moving the pointer.
view Steering() {
  point = viewport.pointer else return

  <div class="steering ring" style.left="{point.x}px" style.top="{point.y}px"></div>
  <p class="steering hint">"The arrows move, Shift and an arrow drags, and Enter clicks."</p>
}

view BrushRing() {
  point = viewport.pointer else return
  radius = drawing.hand.radius()

  if radius > 0 {
    <div
      class="ring district-{drawing.hand.district.name}"
      class.colored={drawing.hand.tool == :paint}
      style.left="{point.x}px"
      style.top="{point.y}px"
      style.width="{radius * 2}px"
    ></div>
  }
}
