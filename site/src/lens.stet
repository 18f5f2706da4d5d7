// Which part of the sheet the canvas shows.
import shading { Camera2d, Vec2, clamp, vec2 }
import extra/gestures { Motion }
import ./mosaic

// `window` is the canvas's size, in the page's pixels. At a `zoom` of 1 it shows the whole sheet.
pub type Lens {
  pub readonly window: Vec2 = vec2(1, 1),
  pub readonly zoom: F32 = 1,
  center: Vec2 = mosaic.size / 2,
}

pub const most_zoom: F32 = 8

// The sheet is shown with this many cells to spare on each side.
const margin: F32 = 6

pub fn Lens.new() -> Lens { Lens {} }

// The width of one of the page's pixels, in cells.
pub fn Lens.pixel(self) -> F32 { @widest_pixel() / @zoom }

pub fn Lens.camera(self) -> Camera2d {
  size = @window * @pixel()
  Camera2d { top_left: @center - size / 2, size }
}

pub fn Lens.place_under(self, x: F64, y: F64) -> Vec2 {
  @camera().top_left + vec2(F32(x), F32(y)) * @pixel()
}

pub fn Lens.pixel_of(self, place: Vec2) -> Vec2 { (place - @camera().top_left) / @pixel() }

// The width of a pixel when the whole sheet is in view.
pub fn Lens.widest_pixel(self) -> F32 {
  fit = (mosaic.size + 2 * margin) / @window
  max(fit.x, fit.y)
}

pub fn Lens.resize(edit self, width: Int, height: Int) {
  @window = vec2(F32(max(width, 1)), F32(max(height, 1)))
  @stay_on_the_sheet()
}

// What was under the pointer stays under it, until an edge stops it.
pub fn Lens.follow(edit self, motion: Motion) {
  held = @place_under(motion.x - motion.dx, motion.y - motion.dy)
  @zoom = clamp(@zoom * F32(motion.scale), 1, most_zoom)
  @center += held - @place_under(motion.x, motion.y)
  @stay_on_the_sheet()
}

pub fn Lens.zoom_about_middle(edit self, scale: F64) {
  @follow(Motion { x: F64(@window.x / 2), y: F64(@window.y / 2), scale })
}

fn Lens.stay_on_the_sheet(edit self) {
  middle = mosaic.size / 2
  slack = (middle + margin - @camera().size / 2).max(Vec2.zero())
  @center = @center.max(middle - slack).min(middle + slack)
}

test "zooming keeps a place under the pointer, and zooming out shows the whole sheet again" {
  var lens = Lens()
  lens.resize(900, 708)
  (whole, before) = (lens.camera(), lens.place_under(300.0, 200.0))
  lens.follow(Motion { x: 300.0, y: 200.0, scale: 4.0 })
  expect (lens.place_under(300.0, 200.0) - before).length() < 0.001 and lens.zoom == 4

  lens.follow(Motion { x: 400.0, y: 200.0, dx: 100_000.0 })
  expect (lens.camera().top_left.x + margin).abs() < 0.001
  lens.zoom_about_middle(0.0)
  expect (lens.camera().top_left - whole.top_left).length() < 0.001
}
