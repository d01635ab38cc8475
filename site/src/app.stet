// The page: it finds a GPU, and then steps and draws the world on each frame.
import browser
import gpu
import graphics
import ./paint/lens { Lens }
import ./paint/painter { Painter }
import ./river/current { step_seconds }
import ./river/world { World }

var screen: HTMLCanvasElement? = none
var has_gpu: Bool? = none

// A browser may take its GPU away, as after a long sleep, and then have none for a while.
task find_gpu {
  loop {
    @has_gpu = await gpu.start()
    if @has_gpu == true {
      await gpu.lost()
      @has_gpu = none
    }

    await sleep(2s)
  }
}

task play {
  run while @has_gpu == true and @screen is some(canvas)

  painter = Painter()
  var world = World(1)
  var last_frame = await Window.next_frame(), unspent: F32 = 0
  loop {
    now = await Window.next_frame()
    unspent += F32(min(now - last_frame, 250.0) / 1000.0)
    last_frame = now
    while unspent >= step_seconds {
      world.step()
      unspent -= step_seconds
    }

    graphics.resize_to_display(canvas)
    painter.draw(
      canvas,
      world,
      Lens(F32(canvas.width) / F32(max(canvas.height, 1))),
      step_seconds - unspent,
    )
  }
}

view Page() {
  <main>
    <canvas role="img" aria-label="A river in the thaw" on.mount={@screen = element}></canvas>
    if @has_gpu == false { <p>"This page needs WebGPU."</p> }
  </main>
}
