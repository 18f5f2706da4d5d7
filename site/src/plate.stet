// The picture and its caption, and what the pointer does there.
import browser
import shading { Vec2 }
import extra/gestures
import extra/zoomable/buttons
import ./lens { most_zoom }
import ./studio
import ./tools
import ./world { Aim }

// Where the pointer is over the canvas, in pixels.
var cursor: (F64, F64)? = none
var pointers = gestures.Pointers.new()
var is_painting = false

fn place(event: PointerEvent) -> Vec2 { studio.lens.place_under(event.x, event.y) }

// A finger is blunter than a mouse, so it can be more pixels from a vessel and still touch it.
fn aim(event: PointerEvent) -> Aim {
  pixels: F32 = if event.touch { 16 } else { 8 }
  Aim { place: place(event), slack: pixels * studio.lens.pixel() }
}

// With a brush, one pointer paints. A second finger or another button moves the sheet instead.
fn press(event: PointerEvent) {
  @pointers.press(event)

  // The first finger of a pinch has already made a mark.
  if replace(edit @is_painting, false) { studio.send(:cancel_stroke) }
  if tools.brush is some(brush) and event.button == 0 and @pointers.count() == 1 {
    @is_painting = true
    studio.send(:start_stroke(brush, place(event)))
  }
}

fn move(event: PointerEvent) {
  @cursor = (event.x, event.y)
  motion = @pointers.move(event)
  if @is_painting {
    studio.send(:extend_stroke(place(event)))
  } else if motion is some(drag) {
    studio.move_lens(drag)
  } else {
    studio.send(:hover(if tools.held == :trace { aim(event) } else { none }))
  }
}

fn lift(event: PointerEvent) {
  stop_painting()
  if not @pointers.lift(event) or event.button != 0 { return }
  if tools.held == :trace { studio.send(:inject(aim(event))) }
  if tools.held == :inlet { studio.send(:open_inlet(place(event))) }
}

fn cancel(event: PointerEvent) {
  stop_painting()
  @pointers.cancel(event)
}

fn stop_painting() {
  if replace(edit @is_painting, false) { studio.send(:end_stroke) }
}

fn leave() {
  @cursor = none
  studio.send(:hover(none))
}

pub view Plate() {
  <figure class="plate">
    <div class="frame">
      <canvas
        role="img"
        aria-label="An organ, with a tree of arteries growing to feed it"
        on.mount={studio.attach(element)}
        on.pointerdown={press(event)}
        on.pointermove={move(event)}
        on.pointerup={lift(event)}
        on.pointercancel={cancel(event)}
        on.pointerleave={leave()}
        on.wheel.prevent={studio.move_lens(gestures.wheel(event, always_zooms: true))}
        on.contextmenu.prevent={}
      ></canvas>
      <BrushRing/>
      <buttons.Buttons
        can_zoom_in={studio.lens.zoom < most_zoom}
        can_zoom_out={studio.lens.zoom > 1}
        on.zoom={studio.zoom(value)}
      />
      if studio.has_gpu == false { <p class="alert">"This page needs WebGPU."</p> }
    </div>
    <figcaption>{studio.caption}</figcaption>
  </figure>
}

view BrushRing() {
  if @cursor is some((x, y)) and tools.brush is some(brush) {
    diameter = F64(2 * brush.radius / studio.lens.pixel())
    <div class="brush-ring" style.left="{x}px" style.top="{y}px" style.width="{diameter}px"></div>
  }
}
