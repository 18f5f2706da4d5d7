// The face that names are written in.
import browser

// These have the same widths, and nearly every machine that opens the SVG has one of them.
pub const family: Literal = "'Times New Roman', 'Liberation Serif', Times, serif"

// How many ems wide a name is. Only the browser knows that for every script.
pub fn width_of(name: Str) -> F32 {
  pen = OffscreenCanvas(1, 1).get_context("2d") else panic("a new canvas has a pen")
  pen.font = "1000px {family}"
  F32(pen.measure_text(name).width / 1000.0)
}
