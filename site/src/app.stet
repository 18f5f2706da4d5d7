// The page: it steps the world and draws it on each frame.
import browser
import gpu
import graphics
import shading { Camera2d, vec2 }
import ./mosaic
import ./picture/picture { Picture }
import ./world { World }

var screen: HTMLCanvasElement? = none
var has_gpu: Bool? = none

// A browser may take its GPU away, as after a long sleep, and then have none for a while.
task find_gpu {
  loop {
    @has_gpu = await gpu.start()
    if @has_gpu == true {
      await gpu.lost()
      @has_gpu = none
    }

    await sleep(2s)
  }
}

// The world outlasts the GPU, so that nobody's painting is lost with it.
task play {
  run while @screen is some(canvas)

  var world = World(:kidney, 1), picture: Picture? = none
  var last_frame = await Window.next_frame()
  loop {
    now = await Window.next_frame()

    // A hidden tab gets no frames, so the gap is limited.
    seconds = min(now - last_frame, 100.0) / 1000.0
    last_frame = now
    if @has_gpu != true {
      picture = none
      continue
    }

    graphics.resize_to_display(canvas)
    world.step(seconds)
    if picture is none { picture = Picture(world) }
    if edit picture is some(shown) { shown.draw(canvas, world, whole_sheet(canvas)) }
  }
}

fn whole_sheet(canvas: HTMLCanvasElement) -> Camera2d {
  window = vec2(F32(max(canvas.width, 1)), F32(max(canvas.height, 1)))
  size = window * max((mosaic.size.x + 12) / window.x, (mosaic.size.y + 12) / window.y)
  Camera2d { top_left: (mosaic.size - size) / 2, size }
}

view Page() {
  <main>
    <canvas
      role="img"
      aria-label="An organ, with a tree of arteries growing to feed it"
      on.mount={@screen = element}
    ></canvas>
    if @has_gpu == false { <p>"This page needs WebGPU."</p> }
  </main>
}
