// Touching vessels while the magnifying glass shows.
import random
import shading { Vec2, vec2 }
import test_tabs { BrowserTab, css, wait }
import ../mosaic
import ../testing/viewer {
  caption, dab, kept_world, land, look, open_page, paint_at, point, seen_at, tap,
}

with test_tabs

// The first glass is round `middle`, and `thickest` is on its thickest vessel.
const middle = vec2(73, 142)
const thickest = vec2(44, 177)

fn open_glass() -> BrowserTab {
  tab = open_page()
  wait(12s)
  tab.click("One by one")
  wait(1s)
  tab
}

test "Trace and Label mean the vessel that's seen in the glass" {
  set_time_limit(5m)
  tab = open_glass()
  point(tab, thickest)
  wait(300ms)
  expect caption(tab).contains("carries 1.28 mL a minute to 16 patches")
  look(tab)
  expect paint_at(tab, thickest) == :dye

  tab.press("6")
  tap(tab, thickest)
  expect tab.texts(css(".legend .flow-rate")) == ["1.28 mL/min"]
}

// Presses with Label, and takes the label off again. Returns its flow, if there was one.
fn flow_labeled(tab: BrowserTab, press: fn()) -> Text? {
  press()
  flow = try tab.texts(css(".legend .flow-rate")).first()
  tab.click("Remove label 1")
  flow
}

test "a finger and the keys reach into the glass too, but a brush doesn't" {
  set_time_limit(5m)
  tab = open_glass()
  tab.press("6")
  by_finger = flow_labeled(tab, () => {
    land(tab, thickest)
    tab.finger_up()
  })

  by_keys = flow_labeled(tab, () => {
    point(tab, thickest + vec2(4, 0))
    for key in ["left", "enter"] { tab.press_in(css("canvas"), key) }
  })

  expect by_finger == "1.28 mL/min" and by_keys == by_finger

  // The glass shows the second of these places over the first.
  (under, shown) = (vec2(50, 160), vec2(69.5, 145))
  dab(tab, "Fourfold", 4, under)
  wait(1s)
  cells = kept_world(tab).organ().cells
  expect [under, shown].map(place => cells[mosaic.cells_near(place, 1)[0]].hunger) == [4, 1]
}

// Whether nothing as dark as a twig is drawn within ten pixels. One can be just two pixels wide.
fn is_clear(tab: BrowserTab, place: Vec2) -> Bool {
  List
    .filled_by(121, k => place + vec2(F32(k % 11 - 5), F32(k / 11 - 5)) / 1.5)
    .all(near => seen_at(tab, near).0 > 0.72)
}

// It looks once the branch that's being studied has appeared, and before the glass fades.
test "at drawn places in and round the glass, Label finds a vessel just where one is seen" {
  set_time_limit(10m)
  tab = open_glass()
  tab.press("6")
  wait(1400ms)
  look(tab)
  var rng = random.new(1), seen = List<Vec2>(), clear = List<Vec2>()
  for _ in 0..600 {
    place = middle + vec2(F32(rng.below(140) - 70), F32(rng.below(140) - 70))
    if paint_at(tab, place) == :artery {
      seen.push(place)
    } else if clear.size < 12 and (place - middle).length() < 44 and is_clear(tab, place) {
      clear.push(place)
    }
  }

  expect seen.size > 15 and clear.size > 5
  for place in seen + clear {
    expect (flow_labeled(tab, () => tap(tab, place)) is not none) == seen.has(place)
  }
}

test "what's shaded follows what's under a pointer that stays still, as the glass goes" {
  set_time_limit(5m)
  tab = open_glass()
  point(tab, thickest)
  wait(300ms)
  expect caption(tab).contains("carries 1.28 mL")
  tab.press("p")
  wait(500ms)
  expect caption(tab).contains("carries 0.08 mL")
}
