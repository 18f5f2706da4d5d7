// Watching a patch choose its route, and touching vessels while the magnifying glass shows.
import random
import shading { Vec2, vec2 }
import test_tabs { BrowserTab, css, wait }
import ../mosaic
import ../report
import ../testing/viewer {
  caption, dab, figures, kept_world, land, look, open_page, paint_at, point, seen_at, stroke, tap,
}
import ../world { World }

with test_tabs

// The first glass is round `middle`, and `thickest` is on its thickest vessel.
const middle = vec2(73, 142)
const thickest = vec2(44, 177)

fn open_glass() -> BrowserTab {
  tab = open_page()
  wait(12s)
  tab.click("One by one")
  wait(1s)
  tab
}

test "Trace and Label mean the vessel that's seen in the glass" {
  set_time_limit(5m)
  tab = open_glass()
  point(tab, thickest)
  wait(300ms)
  expect caption(tab).contains("carries 1.28 mL a minute to 16 patches")
  look(tab)
  expect paint_at(tab, thickest) == :dye

  tab.press("6")
  tap(tab, thickest)
  expect tab.texts(css(".legend .flow-rate")) == ["1.28 mL/min"]
}

// Presses with Label, and takes the label off again. Returns its flow, if there was one.
fn flow_labeled(tab: BrowserTab, press: fn()) -> Text? {
  press()
  flow = try tab.texts(css(".legend .flow-rate")).first()
  tab.click("Remove label 1")
  flow
}

test "a finger and the keys reach into the glass too, but a brush doesn't" {
  set_time_limit(5m)
  tab = open_glass()
  tab.press("6")
  by_finger = flow_labeled(tab, () => {
    land(tab, thickest)
    tab.finger_up()
  })

  by_keys = flow_labeled(tab, () => {
    point(tab, thickest + vec2(4, 0))
    for key in ["left", "enter"] { tab.press_in(css("canvas"), key) }
  })

  expect by_finger == "1.28 mL/min" and by_keys == by_finger

  // The glass shows the second of these places over the first.
  (under, shown) = (vec2(50, 160), vec2(69.5, 145))
  dab(tab, "Fourfold", 4, under)
  wait(1s)
  cells = kept_world(tab).organ().cells
  expect [under, shown].map(place => cells[mosaic.cells_near(place, 1)[0]].hunger) == [4, 1]
}

// Whether nothing as dark as a twig is drawn within ten pixels. One can be just two pixels wide.
fn is_clear(tab: BrowserTab, place: Vec2) -> Bool {
  List
    .filled_by(121, k => place + vec2(F32(k % 11 - 5), F32(k / 11 - 5)) / 1.5)
    .all(near => seen_at(tab, near).0 > 0.72)
}

// It looks once the branch that's being studied has appeared, and before the glass fades.
test "at drawn places in and round the glass, Label finds a vessel just where one is seen" {
  set_time_limit(10m)
  tab = open_glass()
  tab.press("6")
  wait(1400ms)
  look(tab)
  var rng = random.new(1), seen = List<Vec2>(), clear = List<Vec2>()
  for _ in 0..600 {
    place = middle + vec2(F32(rng.below(140) - 70), F32(rng.below(140) - 70))
    if paint_at(tab, place) == :artery {
      seen.push(place)
    } else if clear.size < 12 and (place - middle).length() < 44 and is_clear(tab, place) {
      clear.push(place)
    }
  }

  expect seen.size > 15 and clear.size > 5
  for place in seen + clear {
    expect (flow_labeled(tab, () => tap(tab, place)) is not none) == seen.has(place)
  }
}

test "what's shaded follows what's under a pointer that stays still, as the glass goes" {
  set_time_limit(5m)
  tab = open_glass()
  point(tab, thickest)
  wait(300ms)
  expect caption(tab).contains("carries 1.28 mL")
  tab.press("p")
  wait(500ms)
  expect caption(tab).contains("carries 0.08 mL")
}

// The test grows a world of its own in step with the page's, to know where the trial will be.
test "a studied patch sketches its routes, and the green one grows" {
  set_time_limit(3m)
  var twin = World(:kidney, 1)
  twin.obey(:set_pace(:study))
  twin.obey(:load(:retina))
  twin.step(0.1)
  trial = twin.growth.showings[0].trial
  midway = mosaic.place_of(trial.built().lines[trial.built().lines.size / 2].to)

  tab = open_page()
  tab.click("One by one")
  tab.click("Retina")
  wait(1100ms)
  look(tab)
  expect caption(tab) == report.caption(twin) and caption(tab).starts_with("This patch tried")
  expect paint_at(tab, midway) == :green

  tab.click("Pause")
  wait(5s)
  look(tab)
  expect paint_at(tab, midway) is not :green | :starved | :amber and figures(tab)[1] == "3"
}

// The blob is 9 cells in radius, so it only reaches 24 cells from its center if it's magnified.
test "a small trial is seen through a magnifying glass" {
  set_time_limit(3m)
  tab = open_page()
  tab.click("Pause")
  tab.click("Blank sheet")
  tab.type("Brush size", "9")
  stroke(tab, "Tissue", vec2(144, 112), vec2(145, 112))
  tab.click("Inlet")
  tap(tab, vec2(130, 112))
  across = List.filled_by(16, k => vec2(144, 112) + shading.direction(F32(k) * 0.39) * 24)
  look(tab)
  expect across.all(place => paint_at(tab, place) == :paper)

  tab.click("One by one")
  wait(1s)
  look(tab)
  expect across.count(place => paint_at(tab, place) != :paper) > 4
  expect paint_at(tab, vec2(20, 112)) == :paper
}
