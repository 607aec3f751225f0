// The page: it plays the rounds as they fall due, and draws the land on each frame.
import browser
import gpu
import graphics
import shading { vec2 }
import site
import ./camera { Camera }
import ./scene { Scene }
import ./world

const config = site.Config { wasm: ["site/src/engine"] }

var screen: HTMLCanvasElement? = none
var has_gpu: Bool? = none

// A browser may take its GPU away, as after a long sleep, and then have none for a while.
task find_gpu {
  loop {
    @has_gpu = await gpu.start()
    if @has_gpu == true {
      await gpu.lost()
      @has_gpu = none
    }

    await sleep(2s)
  }
}

task play {
  run while @has_gpu == true and @screen is some(canvas)

  var scene = Scene(world.land), camera = Camera(), last_frame = await Window.next_frame()
  loop {
    now = await Window.next_frame()

    // A hidden tab gets no frames, so the gap is limited.
    seconds = min(now - last_frame, 100.0) / 1000.0
    last_frame = now
    graphics.resize_to_display(canvas)
    camera.resize(vec2(F32(canvas.client_width), F32(canvas.client_height)))
    scene.advance(world.latest.shells, seconds)
    scene.draw(canvas, camera)
  }
}

view Page() {
  <main>
    <canvas role="img" aria-label="The land" on.mount={@screen = element}></canvas>
    if @has_gpu == false { <p>"This page needs WebGPU."</p> }
    if world.has_failed {
      <p>"The game couldn't be loaded. Please reload the page."</p>
    }
  </main>
}
