// What tests do on the page, and read from it. Places are in cells, as they are on the sheet.
import colors
import shading { Vec2 }
import test_tabs { BrowserTab, TestColor, css, open_blank_tab, wait }
import ../archive
import ../brush { Level }
import ../world { World }
import ./geometry { covered_by }

// The GPU is drawn in software, so frames are few, and are only drawn when a test looks.
pub fn open_page(width: Int = 1200, height: Int = 768, is_phone: Bool = false) -> BrowserTab {
  tab = open_blank_tab()
  tab.add_gpu()
  if is_phone { tab.add_touch_screen() }
  tab.resize(width, height)
  tab.set_frame_rate(10)
  tab.visit("/")
  tab.set_gpu_drawing(false)
  wait(200ms)
  tab
}

pub fn reload(tab: BrowserTab) {
  tab.reload()
  tab.set_gpu_drawing(false)
  wait(300ms)
}

pub fn look(tab: BrowserTab) {
  tab.set_gpu_drawing(true)
  wait(200ms)
  tab.set_gpu_drawing(false)
}

// In the usual window the sheet is drawn three pixels to a cell, with six cells of margin.
pub fn pixel(place: Vec2) -> (F64, F64) { (F64(place.x + 6) * 3.0, F64(place.y + 6) * 3.0) }

pub fn point(tab: BrowserTab, place: Vec2) {
  (x, y) = pixel(place)
  tab.point_at(css("canvas"), x, y)
}

pub fn tap(tab: BrowserTab, place: Vec2) {
  point(tab, place)
  tab.pointer_down()
  tab.pointer_up()
}

// Presses once with a brush, which is a tool's title or one of Hunger's levels.
pub fn dab(tab: BrowserTab, brush: Str, size: Int, place: Vec2) {
  if Level.all.any(level => level.title == brush) { tab.click("Hunger") }
  tab.click(brush)
  tab.type("Brush size", "{size}")
  tap(tab, place)
}

// Picks a tool and drags it, and then takes the pointer off the picture.
pub fn stroke(tab: BrowserTab, tool: Str, from: Vec2, to: Vec2) {
  tab.click(tool)
  point(tab, from)
  tab.pointer_down()
  point(tab, to)
  tab.pointer_up()
  tab.hover(css("h1"))
}

pub fn land(tab: BrowserTab, place: Vec2, finger: Int = 1) {
  (x, y) = pixel(place)
  tab.finger_down(css("canvas"), x, y, finger: finger)
}

pub fn slide(tab: BrowserTab, place: Vec2, finger: Int = 1) {
  (x, y) = pixel(place)
  tab.finger_move(css("canvas"), x, y, finger: finger)
}

// Waits until all the tissue is fed.
pub fn finish(tab: BrowserTab, within_seconds: Int = 60) {
  for _ in 0..within_seconds {
    if figures(tab)[0] == "100%" { return }
    wait(1s)
  }

  panic("it didn't finish")
}

// Presses Grow, and waits until the tree has finished, appeared and been kept.
pub fn grow_on(tab: BrowserTab) {
  tab.click("Grow")
  wait(300ms)
  finish(tab)
  wait(3s)
}

// The tool, any level and the pace that are chosen.
pub fn chosen(tab: BrowserTab) -> List<Text> { tab.texts(css("[aria-pressed=true]")) }

pub fn caption(tab: BrowserTab) -> Text { tab.texts(css("figcaption")).join("") }

// How much is fed, the branches, the flow and the blood that's held.
pub fn figures(tab: BrowserTab) -> List<Text> { tab.texts(css(".figures dd")) }

pub fn branches(tab: BrowserTab) -> Int {
  figures(tab)[1].replace(",", "").to_int() else panic("it's a number")
}

// This waits for the figures to catch up.
pub fn flow(tab: BrowserTab) -> Text {
  wait(300ms)
  figures(tab)[2]
}

pub fn drawing(tab: BrowserTab) -> Text {
  tab.click("Save as SVG")
  wait(100ms)
  tab.downloads().last()?.text() else panic("nothing was saved")
}

// Which cells the SVG's shape for a level of hunger covers, if it has one.
pub fn hunger_shape(tab: BrowserTab, hunger: Int) -> List<Bool>? {
  rest = try drawing(tab).cut_text("<path id=\"hunger-{hunger}\"").1
  covered_by((try rest.cut_text(` d="`).1).cut('"').0)
}

// Each label's name, flow and share.
pub fn listed(tab: BrowserTab) -> List<Text> {
  (flows, shares) = (tab.texts(css(".legend .flow-rate")), tab.texts(css(".legend .share")))
  List.filled_by(
    flows.size,
    k => "{tab.value(css(".legend li:nth-child({k + 1}) input"))}, {flows[k]}, {shares[k]}",
  )
}

// The page's organ, as it would come back now.
pub fn kept_world(tab: BrowserTab) -> World {
  archive.restore(tab.stored_file("organ")?.body else []) else panic("nothing sound is kept")
}

// The color at a place, in Oklab.
pub fn seen_at(tab: BrowserTab, place: Vec2) -> (F64, F64, F64) {
  (x, y) = pixel(place)
  color = tab.color_at(css("canvas"), x, y)
  colors.rgb(u8(color.r), u8(color.g), u8(color.b)).to_oklab()
}

pub type Paint = paper | starved | amber | blush | artery | hollow | dye | stain | green | other

pub fn paint_at(tab: BrowserTab, place: Vec2) -> Paint {
  (x, y) = pixel(place)
  paint_of(tab.color_at(css("canvas"), x, y))
}

fn paint_of(color: TestColor) -> Paint {
  TestColor { r, g, b, .. } = color
  if r < 135 and g < 20 and b < 25 { return :hollow }
  if r > 110 and r > 2 * g and r > 2 * b { return :artery }
  if g > r + 30 and g > b + 15 { return :green }
  if b > 2 * r { return :dye }
  if b - r > 25 { return :stain }
  if r < 190 { return :other }
  if r - g < 12 and 10 <= g - b < 24 and r > 235 { return :paper }
  if r - g < 18 and (g - b).abs() < 8 { return :starved }
  if g - b >= 24 { return :amber }
  if r - g >= 25 { return :blush }
  :other
}

// How many of 25 places, a cell apart round `center`, have this paint.
pub fn count_near(tab: BrowserTab, center: Vec2, paint: Paint) -> Int {
  List
    .filled_by(25, k => center + shading.vec2(F32(k % 5 - 2), F32(k / 5 - 2)))
    .count(place => paint_at(tab, place) == paint)
}
