// Where she's pointing on the picture, the vessel that's previewed there, and the rings that show
// it.
import shading { Vec2 }
import extra/gestures { Motion }
import ./hands { Pointer }
import ./inbox
import ./tools
import ./viewport
import ./world { Aim }

// `x` and `y` are in the canvas's pixels, and it `is_keyed` if the keyboard put it there. While a
// vessel is being previewed, `previewer` is the pointer whose reach that goes by.
data Cursor { x: F64, y: F64, is_keyed: Bool, previewer: Pointer? }

var cursor: Cursor? = none
pub live is_keyed = @cursor?.is_keyed == true

pub fn move_to(x: F64, y: F64, by_keys: Bool = false) {
  @cursor = Cursor { x, y, is_keyed: by_keys, previewer: @cursor?.previewer }
}

// Moves the cursor, or at the window's edge the sheet, and returns the place that's then under it.
pub fn nudge(dx: F64, dy: F64) -> Vec2 {
  (width, height) = (F64(viewport.lens.window.x), F64(viewport.lens.window.y))
  (from_x, from_y) = (@cursor?.x else (width / 2.0), @cursor?.y else (height / 2.0))
  (x, y) = ((from_x + dx).clamp(0.0, width), (from_y + dy).clamp(0.0, height))
  viewport.move(Motion { x, y, dx: x - from_x - dx, dy: y - from_y - dy })
  move_to(x, y, by_keys: true)
  viewport.lens.place_under(x, y)
}

pub fn leave() {
  end_preview()
  @cursor = none
}

// A finger is blunter than a mouse, so it can be more pixels from a vessel and still touch it.
pub fn aim(at: Vec2, pointer: Pointer) -> Aim? {
  pixels: F32 = if pointer is :finger(_) { 16 } else { 8 }
  direct = Aim { place: at, slack: pixels * viewport.lens.pixel() }
  if viewport.glass is some(glass) { glass.aim_through(direct) } else { direct }
}

pub fn preview(pointer: Pointer) {
  if edit @cursor is some(here) {
    here.previewer = pointer
    at = viewport.lens.place_under(here.x, here.y)
    inbox.send(:hover(if tools.held is :trace | :label { aim(at, pointer) } else { none }))
  }
}

pub fn refresh_preview() {
  if @cursor?.previewer is some(pointer) { preview(pointer) }
}

pub fn end_preview() {
  if edit @cursor is some(here) { here.previewer = none }
  inbox.send(:hover(none))
}

pub view Rings() {
  Cursor { x, y, is_keyed: by_keys, .. } = @cursor else return

  if by_keys {
    <div class="brush-ring key-pointer" style.left="{x}px" style.top="{y}px"></div>
  }
  if tools.brush is some(brush) {
    diameter = F64(2 * brush.radius / viewport.lens.pixel())
    <div class="brush-ring" style.left="{x}px" style.top="{y}px" style.width="{diameter}px"></div>
  }
}
