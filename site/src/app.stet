// The page: a canvas that fills the window, with the lake drawn on it.
import browser
import gpu
import graphics
import shading { Camera2d, vec2 }
import ./life/lake
import ./picture/scene { Scene }

var screen: HTMLCanvasElement? = none
var has_gpu: Bool? = none

// A browser may take its GPU away, as after a long sleep, and then have none for a while.
task find_gpu {
  loop {
    @has_gpu = await gpu.start()
    if @has_gpu == true {
      await gpu.lost()
      @has_gpu = none
    }

    await sleep(2s)
  }
}

task play {
  run while @has_gpu == true and @screen is some(canvas)

  scene = Scene()
  loop {
    now = await Window.next_frame()
    graphics.resize_to_display(canvas)
    window = vec2(F32(max(canvas.width, 1)), F32(max(canvas.height, 1)))
    size = window * (lake.size / window).max_abs_component()
    scene.draw(canvas, Camera2d { top_left: lake.middle - size / 2, size }, F32(now / 1000.0))
  }
}

view Page() {
  <main>
    <canvas
      role="img"
      aria-label="A soda lake, seen from above"
      on.mount={@screen = element}
    ></canvas>
    if @has_gpu == false { <p>"This page needs WebGPU."</p> }
  </main>
}
