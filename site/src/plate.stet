// The picture and its caption, and what the pointer and the arrow keys do there.
import browser
import shading { Vec2 }
import extra/gestures
import extra/zoomable/buttons
import ./cursor
import ./gpu_search
import ./hands { Hands, Lift, Pointer }
import ./inbox
import ./lens { most_zoom }
import ./names { Names }
import ./readout
import ./studio
import ./tools
import ./viewport

var hands = Hands()
live is_painting = @hands.painter is not none

fn place(event: PointerEvent) -> Vec2 { viewport.lens.place_under(event.x, event.y) }

// As the glass comes and goes, another vessel comes under a pointer that hasn't moved.
task follow_glass {
  restart on viewport.glass

  if not @hands.is_pinched() { cursor.refresh_preview() }
}

fn tap(at: Vec2, pointer: Pointer) {
  if tools.held == :inlet { inbox.send(:open_inlet(at)) }
  aimed = cursor.aim(at, pointer) else return
  if tools.held == :trace { inbox.send(:inject(aimed)) }
  if tools.held == :label {
    // The preview would hide the new color.
    cursor.end_preview()
    inbox.send(:label(aimed))
  }
}

fn start_painting(at: Vec2) {
  if tools.brush is some(brush) { inbox.send(:start_stroke(brush, at)) }
}

// With a brush, one pointer paints. A second finger or another button moves the sheet instead.
fn press(event: PointerEvent) {
  match @hands.press(event, event.button == 0 and tools.brush is not none) {
    :paints => start_painting(place(event))

    // The first finger of a pinch has already made a mark.
    :pinches => inbox.send(:cancel_stroke)
    :holds => {}
    :ignored => return
  }

  leave_by_key()
}

fn move(event: PointerEvent) {
  if not @hands.heeds(Pointer.of(event)) { return }
  leave_by_key()
  cursor.move_to(event.x, event.y)
  motion = @hands.move(event)
  if @is_painting {
    inbox.send(:extend_stroke(place(event)))
  } else if motion is some(drag) {
    viewport.move(drag)
  } else {
    cursor.preview(Pointer.of(event))
  }
}

fn lift(event: PointerEvent) {
  Lift { ends_stroke, is_tap } = @hands.lift(event)
  if ends_stroke { inbox.send(:end_stroke) }
  if is_tap and event.button == 0 { tap(place(event), Pointer.of(event)) }
}

fn cancel(event: PointerEvent) {
  if @hands.cancel(event) { inbox.send(:end_stroke) }
}

fn lift_keys() {
  if @hands.lift_keys() { inbox.send(:end_stroke) }
}

table arrow(key: Str) -> (F64, F64)? {
  "ArrowLeft"  => (-1.0, 0.0)
  "ArrowRight" => (1.0, 0.0)
  "ArrowUp"    => (0.0, -1.0)
  "ArrowDown"  => (0.0, 1.0)
  else         => none
}

fn is_button(event: KeyEvent) -> Bool { event.key is " " | "Enter" }

// The arrows move the pointer, and Space or Enter is its button.
fn press_key(event: KeyEvent) {
  is_ours = is_button(event) or arrow(event.key) is not none
  if not is_ours or event.ctrl or event.alt or event.meta or @hands.is_held() { return }
  event.prevent_default()

  (across, down) = arrow(event.key) else (0.0, 0.0)
  pixels = if event.shift { 3.0 } else { 12.0 }
  at = cursor.nudge(across * pixels, down * pixels)
  if @is_painting {
    inbox.send(:extend_stroke(at))
  } else if is_button(event) and not event.repeat {
    if tools.brush is not none and @hands.press_keys() { start_painting(at) }
    tap(at, :keys)
  } else {
    cursor.preview(:keys)
  }
}

fn leave_by_key() {
  if not cursor.is_keyed { return }
  lift_keys()
  cursor.leave()
}

// With Label, a finger's tap is kept from focusing the canvas, since it may have focused a name.
pub view Plate() {
  <figure class="plate">
    <div class="frame">
      <canvas
        role="application"
        aria-label="An organ, with a tree of arteries growing to feed it"
        tabindex="0"
        class.under-pen={@hands.painter is some(:pen(_))}
        on.mount={studio.attach(element)}
        on.pointerdown={press(event)}
        on.pointermove={move(event)}
        on.pointerup={lift(event)}
        on.pointercancel={cancel(event)}
        on.pointerleave={if not @is_painting { cursor.leave() }}
        on.touchend={if tools.held == :label { event.prevent_default() }}
        on.wheel.prevent={viewport.move(gestures.wheel(event, always_zooms: true))}
        on.contextmenu.prevent={}
        on.keydown={press_key(event)}
        on.keyup={if is_button(event) { lift_keys() }}
        on.blur={leave_by_key()}
      ></canvas>
      <p class="key-hint">
        "The arrows move the pointer, finely with Shift. Space presses, and is held to paint."
      </p>
      if gpu_search.state == :found { <Names/> }
      <cursor.Rings/>
      if gpu_search.state == :missing { <p class="alert">"This page needs WebGPU."</p> }
    </div>
    <div class="zoom">
      <buttons.Buttons
        can_zoom_in={viewport.lens.zoom < most_zoom}
        can_zoom_out={viewport.lens.zoom > 1}
        on.zoom={viewport.zoom(value)}
      />
    </div>
    <figcaption>
      if gpu_search.state != :missing { {readout.caption} }
    </figcaption>
  </figure>
}
