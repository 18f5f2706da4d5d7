// The offer of a new tree, and the strokes that come after it.
import shading { Vec2, vec2 }
import test_tabs { BrowserTab, css, wait }
import ./disc { feed, flow, make_disc, press }
import ./pair { left_disc }
import ./viewer { drawing, open_page, stroke, tap }

with test_tabs

const tone_down = "Tone down and regrow"
const erase = "Erase and regrow"

fn offers(tab: BrowserTab) -> List<Text> {
  wait(500ms)
  tab.texts(css(".toast button")).filter(words => words.contains("egrow"))
}

fn open_fed_disc(level: Str) -> BrowserTab {
  tab = open_page()
  make_disc(tab)
  press(tab, level, 32, left_disc)
  _ = feed(tab)
  tab
}

// Returns the flow once the new tree has grown.
fn accept(tab: BrowserTab, offer: Str) -> Text {
  expect offers(tab) == [offer]
  tab.click(offer)
  expect offers(tab) == []
  pair.grow_on(tab)
  flow(tab)
}

fn dab(tab: BrowserTab, tool: Str, size: Int, place: Vec2) {
  tab.click(tool)
  tab.type("Brush size", "{size}")
  tap(tab, place)
}

test "a stroke of another level withdraws the offer, and stays" {
  set_time_limit(5m)
  tab = open_fed_disc("Double")
  press(tab, "Plain", 32, left_disc)
  expect offers(tab) == [tone_down]
  press(tab, "Fourfold", 14, left_disc)
  expect offers(tab) == [] and drawing(tab).contains(`id="hunger-4"`)
}

test "only the last level is offered, and strokes of one level are one offer and one step" {
  set_time_limit(5m)
  tab = open_fed_disc("Fourfold")
  for level in ["Double", "Plain"] { press(tab, level, 32, left_disc) }
  expect accept(tab, tone_down) == "32.2 mL/min"
  tab.click("Undo")

  tab.type("Brush size", "14")
  for y in [F32(90), 112, 134] { stroke(tab, "Hunger", vec2(35, y), vec2(105, y)) }
  expect accept(tab, tone_down) == "32.2 mL/min"
  tab.click("Undo")
  expect flow(tab) == "128.8 mL/min"
}

test "more erasing adds to the offer and starts its time again, and taking it leaves none" {
  set_time_limit(5m)
  tab = open_fed_disc("Plain")
  dab(tab, "Erase", 8, vec2(70, 98))
  wait(8s)
  tap(tab, vec2(70, 126))
  wait(5s)
  expect accept(tab, erase) == "28.1 mL/min"
  tab.click("Undo")

  for _ in 0..2 { dab(tab, "Erase", 14, left_disc) }
  expect accept(tab, erase) == "26.1 mL/min"
  dab(tab, "Tissue", 14, left_disc)
  pair.grow_on(tab)
  expect flow(tab) == "32.2 mL/min" and offers(tab) == []
}
