// How the canvas shows the sheet: the part that's in view, and any magnifying glass over it.
import browser
import graphics
import extra/gestures { Motion }
import ./lens { Lens }
import ./picture/magnifier { Magnifier }

pub var lens = Lens()
pub var glass: Magnifier? = none

pub fn move(motion: Motion) { @lens.follow(motion) }

pub fn zoom(scale: F64) { @lens.zoom_about_middle(scale) }

pub fn fit_to(canvas: HTMLCanvasElement) {
  graphics.resize_to_display(canvas)
  @lens.resize(canvas.client_width, canvas.client_height)
}

pub fn note_glass(drawn: Magnifier?) { @glass = drawn }
