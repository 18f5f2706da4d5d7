// Which pointer is painting, and which others count meanwhile.

// A mouse is treated as a pen, since both hover and neither comes to rest by accident.
pub type Pointer = pen(Int) | finger(Int) | keys

// A press starts a stroke, makes a pinch of a finger's stroke, or holds the sheet to tap or drag
// it.
pub type Press = paints | pinches | holds | ignored

// `down` leaves out any pointer that's being ignored until it lifts.
pub type Hands { pub readonly painter: Pointer? = none, down: List<Pointer> = [] }
  // Nothing else holds the sheet during a stroke, so nothing can drag it from under the brush.
  claim if @painter is some(pointer) { @down == [pointer] }

pub fn Hands.new() -> Hands { Hands {} }

// Whether a pointer's moves count. A finger can't hover, so one that isn't `down` is being ignored.
pub fn Hands.heeds(self, pointer: Pointer) -> Bool {
  claim if @painter is some(painter) { result == (pointer == painter) }

  @down.has(pointer) or (@painter is none and pointer is not :finger(_))
}

pub fn Hands.press(edit self, pointer: Pointer, has_brush: Bool) -> Press {
  // Only a second finger can take a stroke away, and only a finger's.
  claim if old @painter is some(painter) and painter != pointer {
    if painter is :finger(_) and pointer is :finger(_) {
      result == :pinches and @painter is none
    } else {
      result == :ignored and identical(self, old self)
    }
  } else {
    result != :pinches and (@painter == pointer) == (result == :paints)
  }

  // No resting hand keeps a pen from starting one, unless that hand is painting.
  claim if old @painter is none and has_brush and pointer is :pen(_) { result == :paints }

  is_taken = @painter is some(painter) and painter != pointer
  is_pinch = is_taken and @painter is some(:finger(_)) and pointer is :finger(_)
  if is_taken and not is_pinch { return :ignored }

  if has_brush and (pointer is not :finger(_) or @down.is_empty()) {
    self = Hands { painter: pointer, down: [pointer] }
    return :paints
  }

  @painter = none
  @down.push(pointer)
  if is_pinch { :pinches } else { :holds }
}

// Call this when a pointer lifts or is interrupted. Returns whether that ends the stroke.
pub fn Hands.lift(edit self, pointer: Pointer) -> Bool {
  claim result == (old @painter == pointer)
  claim @painter == if result { none } else { old @painter }

  if @painter is some(painter) {
    if painter == pointer { self = Hands() }
    return painter == pointer
  }

  @down.retain(other => other != pointer)
  false
}
