// What page tests use to look at the picture. Places are in cells, as they are on the sheet.
import colors
import shading { Vec2 }
import test_tabs { BrowserTab, TestColor, css, open_blank_tab, wait }

// The GPU is drawn in software, so frames are few, and are only drawn when a test looks.
pub fn open_page() -> BrowserTab {
  tab = open_blank_tab()
  tab.add_gpu()
  tab.resize(1200, 768)
  tab.set_frame_rate(10)
  tab.visit("/")
  tab.set_gpu_drawing(false)
  wait(200ms)
  tab
}

pub fn reload(tab: BrowserTab) {
  tab.reload()
  tab.set_gpu_drawing(false)
  wait(300ms)
}

pub fn look(tab: BrowserTab) {
  tab.set_gpu_drawing(true)
  wait(200ms)
  tab.set_gpu_drawing(false)
}

// In this window the sheet is drawn three pixels to a cell, with six cells of margin.
pub fn pixel(place: Vec2) -> (F64, F64) { (F64(place.x + 6) * 3.0, F64(place.y + 6) * 3.0) }

pub fn point(tab: BrowserTab, place: Vec2) {
  (x, y) = pixel(place)
  tab.point_at(css("canvas"), x, y)
}

pub fn tap(tab: BrowserTab, place: Vec2) {
  point(tab, place)
  tab.pointer_down()
  tab.pointer_up()
}

// Picks a tool and drags it, and then takes the pointer off the picture.
pub fn stroke(tab: BrowserTab, tool: Str, from: Vec2, to: Vec2) {
  tab.click(tool)
  point(tab, from)
  tab.pointer_down()
  point(tab, to)
  tab.pointer_up()
  tab.hover(css("h1"))
}

pub fn caption(tab: BrowserTab) -> Text { tab.texts(css("figcaption")).join("") }

// How much is fed, the branches, the flow and the blood that's held.
pub fn figures(tab: BrowserTab) -> List<Text> { tab.texts(css(".figures dd")) }

pub fn drawing(tab: BrowserTab) -> Text {
  tab.click("Save as SVG")
  wait(100ms)
  tab.downloads().last()?.text() else panic("nothing was saved")
}

// Each label's name, flow and share.
pub fn listed(tab: BrowserTab) -> List<Text> {
  (flows, shares) = (tab.texts(css(".legend .flow-rate")), tab.texts(css(".legend .share")))
  List.filled_by(
    flows.size,
    k => "{tab.value(css(".legend li:nth-child({k + 1}) input"))}, {flows[k]}, {shares[k]}",
  )
}

// The color at a place, in Oklab.
pub fn seen_at(tab: BrowserTab, place: Vec2) -> (F64, F64, F64) {
  (x, y) = pixel(place)
  color = tab.color_at(css("canvas"), x, y)
  colors.rgb(u8(color.r), u8(color.g), u8(color.b)).to_oklab()
}

pub type Paint = paper | starved | amber | blush | artery | hollow | dye | stain | green | other

pub fn paint_at(tab: BrowserTab, place: Vec2) -> Paint {
  (x, y) = pixel(place)
  paint_of(tab.color_at(css("canvas"), x, y))
}

fn paint_of(color: TestColor) -> Paint {
  TestColor { r, g, b, .. } = color
  if r < 135 and g < 20 and b < 25 { return :hollow }
  if r > 110 and r > 2 * g and r > 2 * b { return :artery }
  if g > r + 30 and g > b + 15 { return :green }
  if b > 2 * r { return :dye }
  if b - r > 25 { return :stain }
  if r < 190 { return :other }
  if r - g < 12 and 10 <= g - b < 24 and r > 235 { return :paper }
  if r - g < 18 and (g - b).abs() < 8 { return :starved }
  if g - b >= 24 { return :amber }
  if r - g >= 25 { return :blush }
  :other
}

// How many of 25 places, a cell apart round `center`, have this paint.
pub fn count_near(tab: BrowserTab, center: Vec2, paint: Paint) -> Int {
  List
    .filled_by(25, k => center + shading.vec2(F32(k % 5 - 2), F32(k / 5 - 2)))
    .count(place => paint_at(tab, place) == paint)
}
