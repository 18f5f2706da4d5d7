// Which part of the sheet the canvas shows.
import shading { Camera2d, Vec2, vec2 }
import ./mosaic

// `window` is the canvas's size, in the page's pixels.
pub data Lens { window: Vec2 = vec2(1, 1) }

// The whole sheet is shown with this many cells to spare on each side.
const margin: F32 = 6

// The width of one of the page's pixels, in cells.
pub fn Lens.pixel(self) -> F32 {
  fit = (mosaic.size + 2 * margin) / @window
  max(fit.x, fit.y)
}

pub fn Lens.camera(self) -> Camera2d {
  size = @window * @pixel()
  Camera2d { top_left: (mosaic.size - size) / 2, size }
}

pub fn Lens.place_under(self, x: F64, y: F64) -> Vec2 {
  @camera().top_left + vec2(F32(x), F32(y)) * @pixel()
}
