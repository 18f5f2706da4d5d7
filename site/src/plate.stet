// The picture and its caption, and what the pointer does there.
import browser
import shading { Vec2 }
import ./studio
import ./tools
import ./world { Aim }

// Where the pointer is over the canvas, in pixels.
var cursor: (F64, F64)? = none

fn place(event: PointerEvent) -> Vec2 { studio.lens.place_under(event.x, event.y) }

// A finger is blunter than a mouse, so it can be more pixels from a vessel and still touch it.
fn aim(event: PointerEvent) -> Aim {
  pixels: F32 = if event.touch { 16 } else { 8 }
  Aim { place: place(event), slack: pixels * studio.lens.pixel() }
}

fn press(event: PointerEvent) {
  if tools.brush is some(brush) and event.button == 0 {
    studio.send(:start_stroke(brush, place(event)))
  }
}

fn move(event: PointerEvent) {
  @cursor = (event.x, event.y)
  studio.send(if tools.held == :trace { :hover(aim(event)) } else { :extend_stroke(place(event)) })
}

fn lift(event: PointerEvent) {
  studio.send(:end_stroke)
  if tools.held == :trace { studio.send(:inject(aim(event))) }
  if tools.held == :inlet { studio.send(:open_inlet(place(event))) }
}

fn leave() {
  @cursor = none
  studio.send(:hover(none))
}

pub view Plate() {
  <figure class="plate">
    <div class="frame">
      <canvas
        role="img"
        aria-label="An organ, with a tree of arteries growing to feed it"
        on.mount={studio.attach(element)}
        on.pointerdown={press(event)}
        on.pointermove={move(event)}
        on.pointerup={lift(event)}
        on.pointercancel={studio.send(:end_stroke)}
        on.pointerleave={leave()}
      ></canvas>
      <BrushRing/>
      if studio.has_gpu == false { <p class="alert">"This page needs WebGPU."</p> }
    </div>
    <figcaption>{studio.caption}</figcaption>
  </figure>
}

view BrushRing() {
  if @cursor is some((x, y)) and tools.brush is some(brush) {
    diameter = F64(2 * brush.radius / studio.lens.pixel())
    <div class="brush-ring" style.left="{x}px" style.top="{y}px" style.width="{diameter}px"></div>
  }
}
