// Which pointers are down on the picture, which of them is painting, and which are ignored.
import extra/gestures { Motion }

// A mouse is treated as a pen, since both hover and neither comes to rest by accident.
pub type Pointer = pen(Int) | finger(Int) | keys

pub fn Pointer.of(event: PointerEvent) -> Pointer {
  if event.touch { :finger(event.id) } else { :pen(event.id) }
}

// A press starts a stroke, makes a pinch of a finger's stroke, or holds the sheet to tap or drag
// it.
pub type Press = paints | pinches | holds | ignored

pub data Lift { ends_stroke: Bool, is_tap: Bool }

// `down` leaves out any pointer that's being ignored until it lifts. `gesture` only measures the
// taps and drags of those that are in `down`. It can't say which they are, so it's never asked.
pub type Hands {
  pub readonly painter: Pointer? = none,
  down: List<Pointer> = [],
  gesture: gestures.Pointers = gestures.Pointers.new(),
}
  // Nothing else holds the sheet during a stroke, so nothing can drag it from under the brush.
  claim if @painter is some(pointer) { @down == [pointer] }

pub fn Hands.new() -> Hands { Hands {} }

// Whether a pointer's moves count. A finger can't hover, so one that isn't `down` is being ignored.
pub fn Hands.heeds(self, pointer: Pointer) -> Bool {
  claim if @painter is some(painter) { result == (pointer == painter) }

  @down.has(pointer) or (@painter is none and pointer is not :finger(_))
}

pub fn Hands.is_held(self) -> Bool { @down.any(pointer => pointer != :keys) }

pub fn Hands.is_pinched(self) -> Bool { @down.size >= 2 }

// A press `may_paint` if she has a brush, and it's by the main button.
pub fn Hands.press(edit self, event: PointerEvent, may_paint: Bool) -> Press {
  press = @put_down(Pointer.of(event), may_paint)
  if press != :ignored { @gesture.press(event) }
  press
}

// Returns how the sheet has been dragged or pinched, if it has.
pub fn Hands.move(edit self, event: PointerEvent) -> Motion? { @gesture.move(event) }

pub fn Hands.lift(edit self, event: PointerEvent) -> Lift {
  is_tap = @gesture.lift(event)
  Lift { ends_stroke: @take_up(Pointer.of(event)), is_tap }
}

// Call this when a pointer is interrupted. Returns whether that ends the stroke.
pub fn Hands.cancel(edit self, event: PointerEvent) -> Bool {
  @gesture.cancel(event)
  @take_up(Pointer.of(event))
}

// Returns whether that starts a stroke.
pub fn Hands.press_keys(edit self) -> Bool { @put_down(:keys, true) == :paints }

// Returns whether that ends the stroke.
pub fn Hands.lift_keys(edit self) -> Bool { @take_up(:keys) }

fn Hands.put_down(edit self, pointer: Pointer, may_paint: Bool) -> Press {
  // Only a second finger can take a stroke away, and only a finger's.
  claim if old @painter is some(painter) and painter != pointer {
    if painter is :finger(_) and pointer is :finger(_) {
      result == :pinches and @painter is none
    } else {
      result == :ignored and identical(self, old self)
    }
  } else {
    result != :pinches and (@painter == pointer) == (result == :paints)
  }

  // No resting hand keeps a pen from starting one, unless that hand is painting.
  claim if old @painter is none and may_paint and pointer is :pen(_) { result == :paints }

  is_taken = @painter is some(painter) and painter != pointer
  is_pinch = is_taken and @painter is some(:finger(_)) and pointer is :finger(_)
  if is_taken and not is_pinch { return :ignored }

  // Any fingers that were holding the sheet are ignored from here on.
  if may_paint and (pointer is not :finger(_) or @down.is_empty()) {
    self = Hands { painter: pointer, down: [pointer] }
    return :paints
  }

  @painter = none
  if not @down.has(pointer) { @down.push(pointer) }
  if is_pinch { :pinches } else { :holds }
}

// Returns whether that ends the stroke.
fn Hands.take_up(edit self, pointer: Pointer) -> Bool {
  claim result == (old @painter == pointer)
  claim @painter == if result { none } else { old @painter }

  if @painter is some(painter) {
    if painter == pointer { self = Hands() }
    return painter == pointer
  }

  @down.retain(other => other != pointer)
  false
}
