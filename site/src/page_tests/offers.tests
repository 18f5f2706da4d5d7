// The offer of a new tree, and the strokes that come after it.
import random
import shading { Vec2, vec2 }
import test_tabs { BrowserTab, css, wait }
import ../mosaic
import ../testing/disc { fed_figures, feed, make_disc }
import ../testing/kidney { stalk_end }
import ../testing/pair { left_disc, left_inlet }
import ../testing/viewer {
  caption, dab, drawing, figures, flow, grow_on, hunger_shape, kept_world, listed, open_page, point,
  stroke, tap,
}

with test_tabs

const tone_down = "Tone down and regrow"
const erase = "Erase and regrow"
const bare_paper = vec2(200, 190)

fn offers(tab: BrowserTab) -> List<Text> {
  wait(500ms)
  tab.texts(css(".toast button")).filter(words => words.contains("egrow"))
}

fn open_fed_disc(level: Str) -> BrowserTab {
  tab = open_page()
  make_disc(tab)
  dab(tab, level, 32, left_disc)
  _ = feed(tab)
  tab
}

// Returns the flow once the new tree has grown.
fn accept(tab: BrowserTab, offer: Str) -> Text {
  expect offers(tab) == [offer]
  tab.click(offer)
  expect offers(tab) == []
  grow_on(tab)
  flow(tab)
}

fn pinch(tab: BrowserTab) {
  tab.click("Tissue")
  for finger in 1..=2 {
    tab.finger_down(css("canvas"), 200.0 * F64(finger), 600.0, finger: finger)
  }

  for finger in 1..=2 { tab.finger_up(finger: finger) }
}

test "a stroke of another level withdraws the offer, and stays" {
  set_time_limit(5m)
  tab = open_fed_disc("Double")
  dab(tab, "Plain", 32, left_disc)
  expect offers(tab) == [tone_down]
  dab(tab, "Fourfold", 14, left_disc)
  expect offers(tab) == [] and drawing(tab).contains(`id="hunger-4"`)
}

test "only the last level is offered, and strokes of one level are one offer and one step" {
  set_time_limit(5m)
  tab = open_fed_disc("Fourfold")
  for level in ["Double", "Plain"] { dab(tab, level, 32, left_disc) }
  expect accept(tab, tone_down) == "32.2 mL/min"
  tab.click("Undo")

  tab.type("Brush size", "14")
  for y in [F32(90), 112, 134] { stroke(tab, "Hunger", vec2(35, y), vec2(105, y)) }
  expect accept(tab, tone_down) == "32.2 mL/min"
  tab.click("Undo")
  expect flow(tab) == "128.8 mL/min"
}

test "more erasing adds to the offer and starts its time again, and taking it leaves none" {
  set_time_limit(5m)
  tab = open_fed_disc("Plain")
  dab(tab, "Erase", 8, vec2(70, 98))
  wait(8s)
  tap(tab, vec2(70, 126))
  wait(5s)
  expect accept(tab, erase) == "28.1 mL/min"
  tab.click("Undo")

  for _ in 0..2 { dab(tab, "Erase", 14, left_disc) }
  expect accept(tab, erase) == "26.1 mL/min"
  dab(tab, "Tissue", 14, left_disc)
  grow_on(tab)
  expect flow(tab) == "32.2 mL/min" and offers(tab) == []
}

test "an offer outlasts a pinch and a long stroke like its own, but no other stroke or offer" {
  set_time_limit(5m)
  tab = open_fed_disc("Plain")
  dab(tab, "Erase", 8, vec2(70, 98))
  pinch(tab)
  expect offers(tab) == [erase]

  tab.click("Erase")
  point(tab, vec2(70, 126))
  tab.pointer_down()
  wait(12s)
  tab.pointer_up()
  wait(8s)
  tap(tab, bare_paper)
  wait(8s)
  expect accept(tab, erase) == "28.1 mL/min"

  dab(tab, "Erase", 8, left_disc)
  expect offers(tab) == [erase]
  dab(tab, "Tissue", 4, left_disc)
  expect offers(tab) == []
  dab(tab, "Erase", 8, left_disc)
  tab.click("Inlet")
  tap(tab, left_inlet)
  expect offers(tab) == ["Regrow without it"]
}

test "an offer that has lapsed or been dismissed isn't added to" {
  set_time_limit(5m)
  tab = open_fed_disc("Plain")
  for is_dismissed in [false, true] {
    dab(tab, "Erase", 8, vec2(70, 98))
    expect offers(tab) == [erase]
    if is_dismissed { tab.click("Dismiss") } else { wait(10s) }
    expect offers(tab) == []
    tap(tab, vec2(70, 126))
    expect accept(tab, erase) == "30.1 mL/min"
    tab.click("Undo")
  }
}

// Each brush, and the demand that it asks of tissue.
table Wish | tool: Str | level: Str? | hunger: Int {
  bare     | "Erase"   | none        | 0
  tissue   | "Tissue"  | none        | 1
  plain    | "Hunger"  | "Plain"     | 1
  double   | "Hunger"  | "Double"    | 2
  fourfold | "Hunger"  | "Fourfold"  | 4
}

fn hungers(tab: BrowserTab) -> List<Int> {
  wait(1s)
  kept_world(tab).organ().cells.map(cell => Int(cell.hunger))
}

// `places` are those that she has pressed since she last changed her brush.
test "after drawn strokes, an offer does all that her last brush asked, and nothing else" {
  set_time_limit(10m)
  tab = open_fed_disc("Fourfold")
  tab.click("Tissue")
  tab.type("Brush size", "8")
  var rng = random.new(1), wish = Wish.tissue, places = List<Vec2>(), taken = 0
  for _ in 0..10 {
    for _ in 0..4 {
      if rng.below(2) == 0 {
        next = Wish.all[rng.below(Wish.all.size)]
        if next != wish { (wish, places) = (next, []) }
      }

      place = left_disc + vec2(F32(rng.below(3) - 1), F32(rng.below(3) - 1)) * 12
      tab.click(wish.tool)
      if wish.level is some(level) { tab.click(level) }
      tap(tab, place)
      places.push(place)
    }

    before = hungers(tab)
    expect offers(tab).size <= 1
    if offers(tab) is [offer] {
      tab.click(offer)
      taken += 1
    }

    // A fed patch is taken whole, so Hunger can reach a patch's width beyond the brush.
    reach: F32 = if wish.level is none { 8.1 } else { 25 }
    for id, now in hungers(tab) {
      if now == 0 and before[id] == 0 { continue }
      away =
        places.map(place => (mosaic.nucleus(id) - place).length()).min() else panic("she pressed")
      if now != before[id] {
        expect now == wish.hunger and away < reach and wish != :tissue
      }

      if away < 7.9 and wish != :tissue { expect now == wish.hunger }
    }

    places = []
    wait(2s)
  }

  expect taken >= 4
}

const asks_for_inlet = "Now choose the Inlet tool, and press where the blood should come in."

fn open_with_offer() -> BrowserTab {
  tab = open_page()
  make_disc(tab)
  _ = feed(tab)
  expect figures(tab) == fed_figures
  dab(tab, "Erase", 8, vec2(70, 98))
  expect offers(tab) == [erase]
  tab
}

test "an offer outlasts a label and a pause, and Undo brings back all that it took but itself" {
  set_time_limit(5m)
  tab = open_with_offer()
  tab.click("Label")
  tap(tab, vec2(34, 112))
  for _ in 0..2 { tab.press("p") }
  expect offers(tab) == [erase]
  tab.click(erase)
  expect listed(tab) == []
  expect tab.is_visible("The labels went with the old tree. Undo brings them back.")
  grow_on(tab)
  expect flow(tab) == "30.2 mL/min"

  tab.click("Undo")
  expect offers(tab) == [] and figures(tab) == fed_figures
  expect listed(tab) == ["Territory 1, 32.20 mL/min, 100.0%"]
}

test "Undo during a stroke takes back just that stroke, and leaves no offer" {
  set_time_limit(5m)
  tab = open_with_offer()
  tab.click("Tissue")
  point(tab, vec2(100, 112))
  tab.pointer_down()
  point(tab, vec2(130, 112))
  wait(300ms)
  expect figures(tab)[0] == "85%"
  tab.press("ctrl+z")
  point(tab, vec2(160, 112))
  tab.pointer_up()
  expect offers(tab) == [] and figures(tab) == fed_figures

  tab.click("Undo")
  wait(300ms)
  expect caption(tab) == asks_for_inlet
}

test "R cuts a stroke short, and leaves no offer" {
  set_time_limit(5m)
  tab = open_with_offer()
  point(tab, vec2(70, 126))
  tab.pointer_down()
  tab.press("r")
  point(tab, vec2(70, 140))
  tab.pointer_up()
  expect offers(tab) == []
  grow_on(tab)
  expect figures(tab)[..3] == ["100%", "389", "32.2 mL/min"]
}

test "erasing all the tissue near an inlet drops it with no message, and Undo brings it back" {
  set_time_limit(5m)
  tab = open_fed_disc("Plain")
  dab(tab, "Erase", 32, left_inlet)
  tab.click(erase)
  expect offers(tab) == [] and tab.count(css(".toast")) == 0
  expect figures(tab) == ["0%", "0", "0.0 mL/min", "0.0 µL"] and caption(tab) == asks_for_inlet
  tab.click("Undo")
  wait(300ms)
  expect figures(tab) == fed_figures
}

test "an offer's time starts again with a pinch or the same press, and not with other commands" {
  set_time_limit(5m)
  tab = open_fed_disc("Plain")
  for deed in ["same press", "pinch", "refused inlet", "regrow"] {
    tab.click("Inlet")
    tap(tab, left_inlet)
    wait(6s)
    match deed {
      "same press" => tap(tab, left_inlet)
      "pinch" => pinch(tab)
      "refused inlet" => tap(tab, bare_paper)
      else => tab.click("Regrow")
    }

    expect offers(tab) == ["Regrow without it"]
    wait(6s)
    expect offers(tab).is_empty() == (deed is "refused inlet" | "regrow")
  }
}

test "fed tissue keeps its vessels when it's toned down, until she takes the offer of a new tree" {
  set_time_limit(5m)
  tab = open_page()
  make_disc(tab)
  dab(tab, "Double", 32, left_disc)
  expect feed(tab) == "64.4 mL/min"
  before = figures(tab)
  dab(tab, "Plain", 32, left_disc)
  expect flow(tab) == "64.4 mL/min" and figures(tab) == before

  tab.click(tone_down)
  grow_on(tab)
  expect flow(tab) == "32.2 mL/min" and hunger_shape(tab, 2) is none
  tab.click("Undo")
  expect flow(tab) == "64.4 mL/min" and figures(tab) == before
}

test "the offer to erase some of a kidney isn't made of the hand that replaces it" {
  set_time_limit(3m)
  tab = open_page()
  tab.click("Pause")
  stroke(tab, "Erase", stalk_end, stalk_end + 1)
  wait(300ms)
  expect tab.is_visible(erase)
  tab.click("Hand")
  wait(1s)
  expect not tab.is_visible(erase)
}

test "every offer lasts while its organ is regrown, and goes when that's replaced" {
  set_time_limit(3m)
  tab = open_page()
  tab.click("Blank sheet")
  stroke(tab, "Tissue", vec2(60, 160), vec2(61, 160))
  tab.click("Inlet")
  tap(tab, vec2(30, 160))
  wait(3s)
  replacement = each("Lungs", "Undo")
  for (tool, place) in [
    ("Inlet", vec2(90, 160)), ("Inlet", vec2(30, 160)), ("Erase", vec2(60, 140)),
  ] {
    tab.click(tool)
    tap(tab, place)
    tab.click("Regrow")
    wait(500ms)
    expect offers(tab).size == 1

    tab.click(replacement)
    expect offers(tab) == []
    if replacement == "Lungs" {
      for _ in 0..2 { tab.click("Undo") }
    }
  }
}

test "erasing that takes nothing is offered a new tree, and leaves Undo disabled" {
  set_time_limit(5m)
  tab = open_page()
  wait(40s)
  kidney = figures(tab)
  tab.click("Blank sheet")
  tab.click("Erase")
  for _ in 0..20 { tap(tab, vec2(144, 100)) }
  tab.click("Hunger")
  tap(tab, vec2(144, 100))
  tab.click("Undo")
  tab.click("Erase")
  tap(tab, vec2(144, 100))
  wait(300ms)
  expect figures(tab) == kidney and kidney[0] == "100%"
  expect tab.is_visible(erase) and tab.is_disabled("Undo")
}
