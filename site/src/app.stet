// The page: a canvas that fills the window, with the lake drawn on it.
import browser
import gpu
import graphics
import shading { Camera2d, vec2 }
import ./life/lake
import ./life/ticks { ticks_per_second }
import ./life/world { World }
import ./picture/scene { Scene }

var screen: HTMLCanvasElement? = none
var has_gpu: Bool? = none

// A browser may take its GPU away, as after a long sleep, and then have none for a while.
task find_gpu {
  loop {
    @has_gpu = await gpu.start()
    if @has_gpu == true {
      await gpu.lost()
      @has_gpu = none
    }

    await sleep(2s)
  }
}

task play {
  run while @has_gpu == true and @screen is some(canvas)

  var world = World(1), scene = Scene(world)
  var last_frame = await Window.next_frame(), ticks_owed = 0.0
  loop {
    now = await Window.next_frame()

    // A hidden tab gets no frames, so the gap is limited.
    ticks_owed += min(now - last_frame, 250.0) / 1000.0 * ticks_per_second
    last_frame = now
    while ticks_owed >= 1.0 {
      world.step()
      ticks_owed -= 1.0
    }

    scene.refresh(world, F32(ticks_owed))
    graphics.resize_to_display(canvas)
    window = vec2(F32(max(canvas.width, 1)), F32(max(canvas.height, 1)))
    size = window * (lake.size / window).max_abs_component()
    scene.draw(canvas, Camera2d { top_left: lake.middle - size / 2, size })
  }
}

view Page() {
  <main>
    <canvas
      role="img"
      aria-label="A soda lake, seen from above"
      on.mount={@screen = element}
    ></canvas>
    if @has_gpu == false { <p>"This page needs WebGPU."</p> }
  </main>
}
