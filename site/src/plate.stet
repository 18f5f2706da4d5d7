// The picture and its caption, and what the pointer does there.
import browser
import ./studio
import ./world { Aim }

// A finger is blunter than a mouse, so it can be more pixels from a vessel and still touch it.
fn aim(event: PointerEvent) -> Aim {
  pixels: F32 = if event.touch { 16 } else { 8 }
  Aim { place: studio.lens.place_under(event.x, event.y), slack: pixels * studio.lens.pixel() }
}

pub view Plate() {
  <figure class="plate">
    <div class="frame">
      <canvas
        role="img"
        aria-label="An organ, with a tree of arteries growing to feed it"
        on.mount={studio.attach(element)}
        on.pointermove={studio.send(:hover(aim(event)))}
        on.pointerleave={studio.send(:hover(none))}
        on.pointerup={studio.send(:inject(aim(event)))}
      ></canvas>
      if studio.has_gpu == false { <p class="alert">"This page needs WebGPU."</p> }
    </div>
    <figcaption>{studio.caption}</figcaption>
  </figure>
}
