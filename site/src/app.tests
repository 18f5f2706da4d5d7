import shading { Vec2, vec2 }
import test_tabs { BrowserTab, css, open_tab, wait }
import ./mosaic
import ./report
import ./rules/caliber
import ./rules/labels { Labels }
import ./rules/network { SegmentId }
import ./rules/organ { Organ }
import ./rules/sheet
import ./specimens { Specimen }
import ./svg
import ./testing/audit
import ./testing/disc
import ./testing/pair
import ./testing/viewer {
  caption, chosen, count_near, dab, drawing, figures, grow_on, land, listed, look, open_page,
  paint_at, point, stroke, tap,
}
import ./touch
import ./world { World }

with test_tabs

// These are places on the first screen's kidney.
const margin = vec2(20, 20)
const core = vec2(110, 100)
const rim = vec2(224, 57)
const stalk = vec2(140.5, 180)

test "the page opens on a pale kidney with a hungry rim, and a young tree" {
  set_time_limit(3m)
  tab = open_page()
  look(tab)
  expect paint_at(tab, margin) == :paper
  expect count_near(tab, core, :starved) > 20 and count_near(tab, rim, :amber) > 20
  expect 0 < count_near(tab, stalk, :artery) < 12
  expect figures(tab)[0] == "2%"
}

// A seed always grows the same tree, so the test grows its own and expects to see that.
test "the grown tree is drawn where it is, and a touch shades just what a branch supplies" {
  set_time_limit(10m)
  var kidney = Specimen.kidney.draft(1).organ
  audit.grow_fully(edit kidney, 1)
  tab = open_page()
  wait(40s)
  look(tab)
  expect figures(tab)[..2] == ["100%", report.totals(kidney).branches.with_commas()]
  expect count_near(tab, core, :blush) > 12 and count_near(tab, stalk, :artery) > 15
  for id in trunks(kidney) { expect paint_at(tab, shaded_side(kidney, id)) == :artery }

  place = shaded_side(
    kidney,
    trunks(kidney).first_where(id => kidney.flows[id] < 15_000) else panic("no limb"),
  )
  limb = touch.vessel_at(kidney, place, 1) else panic("no limb")
  tap(tab, place)
  wait(2s)
  look(tab)
  expect caption(tab) == report.describe_vessel(kidney, limb)
  expect_territory(tab, kidney, limb)
}

// Some of the segments that are several pixels wide.
fn trunks(organ: Organ) -> List<SegmentId> {
  List
    .filled_by(organ.flows.size / 23, k => SegmentId(k * 23 + 10))
    .filter(id => organ.flows[id] > 3000)
}

// Halfway out to a segment's wall, on the side that's away from the light and its highlight.
fn shaded_side(organ: Organ, id: SegmentId) -> Vec2 {
  line = organ.network.segments[id].line
  (from, to) = (mosaic.place_of(line.from), mosaic.place_of(line.to))
  sideways = (to - from).perpendicular().normalize_or_zero()
  radius = F32(caliber.radius(organ.flows[id])) / F32(sheet.cell_size)
  from.mix(to, 0.5) + sideways * (shading.sign(sideways.dot(vec2(3, 4))) * radius / 2)
}

fn expect_territory(tab: BrowserTab, organ: Organ, vessel: SegmentId) {
  var inside = 0, outside = 0
  for id in 0..sheet.cell_count by 37 {
    place = mosaic.nucleus(id)
    is_hidden = touch.vessel_at(organ, place, 0.7) is not none
    if is_hidden or mosaic.cells_near(place, 3).any(near => organ.cells[near].hunger == 0) {
      continue
    }

    is_supplied = audit.passes_through(organ, organ.cells[id].tip, vessel)
    expect (paint_at(tab, place) is :stain | :dye) == is_supplied
    if is_supplied { inside += 1 } else { outside += 1 }
  }

  expect inside > 20 and outside > 100
  for id in trunks(organ) {
    if audit.passes_through(organ, id, vessel) and id > vessel {
      expect paint_at(tab, shaded_side(organ, id)) == :dye
    }
  }

  // A gold thread leads back down the stalk.
  expect paint_at(tab, mosaic.place_of(organ.network.segments[12].line.to)) == :amber
}

test "the picture comes back after the GPU is lost" {
  set_time_limit(3m)
  tab = open_page()
  tab.lose_gpu(missing_for: 1s)
  wait(3s)
  look(tab)
  expect paint_at(tab, margin) == :paper and count_near(tab, rim, :amber) > 15
}

test "a browser that has no GPU is told so" {
  expect open_tab("/").is_visible("This page needs WebGPU.")
}

test "a specimen replaces the kidney, and regrowing starts its tree again" {
  set_time_limit(3m)
  tab = open_page()
  tab.click("Lungs")
  wait(10s)
  look(tab)
  expect paint_at(tab, vec2(144, 28)) == :paper and count_near(tab, vec2(80, 100), :starved) > 5
  expect figures(tab)[0] != "0%"

  tab.click("Regrow")
  wait(300ms)
  expect figures(tab)[0] == "0%"
}

test "the brushes paint tissue, mark hunger and erase, where they're dragged" {
  set_time_limit(3m)
  tab = open_page()
  tab.click("Blank sheet")
  stroke(tab, "Tissue", vec2(60, 60), vec2(200, 60))
  stroke(tab, "Hunger", vec2(100, 60), vec2(100, 70))
  tab.type("Brush size", "6")
  stroke(tab, "Erase", vec2(160, 20), vec2(160, 100))
  look(tab)
  across = [40, 70, 100, 130, 160, 175, 220].map(x => paint_at(tab, vec2(F32(x), 60)))
  expect across == [:paper, :starved, :amber, :starved, :paper, :starved, :paper]
  expect paint_at(tab, vec2(70, 90)) == :paper
}

test "a person is led from a blank sheet to a fed organ, and can change its inlets" {
  set_time_limit(3m)
  tab = open_page()
  tab.click("Blank sheet")
  wait(300ms)
  expect caption(tab) == "Paint the shape of an organ with the Tissue brush."
  stroke(tab, "Tissue", vec2(60, 60), vec2(100, 60))
  stroke(tab, "Tissue", vec2(200, 160), vec2(201, 160))
  wait(300ms)
  expect caption(tab) == "Now choose the Inlet tool, and press where the blood should come in."

  tab.click("Inlet")
  tap(tab, vec2(250, 30))
  wait(300ms)
  expect tab.is_visible("An inlet has to be on the sheet, and near some tissue.")
  tap(tab, vec2(30, 60))
  wait(8s)
  look(tab)
  expect paint_at(tab, vec2(30, 60)) == :hollow and count_near(tab, vec2(40, 60), :artery) > 4
  expect count_near(tab, vec2(80, 52), :blush) > 8 and paint_at(tab, vec2(200, 160)) == :starved
  expect caption(tab).starts_with("No vessel can reach the pale tissue.")

  tap(tab, vec2(130, 60))
  wait(300ms)
  tab.click("Regrow with this inlet")
  tap(tab, vec2(30, 60))
  wait(300ms)
  tab.click("Regrow without it")
  wait(1s)
  look(tab)
  expect paint_at(tab, vec2(30, 60)) == :paper and paint_at(tab, vec2(130, 60)) == :hollow
}

// The test grows a world of its own in step with the page's, to know where the trial will be.
test "a studied patch sketches its routes, and the green one grows" {
  set_time_limit(3m)
  var twin = World(:kidney, 1)
  twin.obey(:set_pace(:study))
  twin.obey(:load(:retina))
  twin.step(0.1)
  trial = twin.growth.showings[0].trial
  midway = mosaic.place_of(trial.built().lines[trial.built().lines.size / 2].to)

  tab = open_page()
  tab.click("One by one")
  tab.click("Retina")
  wait(1100ms)
  look(tab)
  expect caption(tab) == report.caption(twin) and caption(tab).starts_with("This patch tried")
  expect paint_at(tab, midway) == :green

  tab.click("Pause")
  wait(5s)
  look(tab)
  expect paint_at(tab, midway) is not :green | :starved | :amber and figures(tab)[1] == "3"
}

test "the sheet can be zoomed and dragged, and a brush still paints under the pointer" {
  set_time_limit(3m)
  tab = open_page()
  tab.click("Blank sheet")
  stroke(tab, "Tissue", vec2(144, 112), vec2(145, 112))
  tab.click("Zoom in")
  tab.click("Zoom in")

  // These places are where they'd be without the zoom. Nuclei show now, so one pixel won't do.
  stroke(tab, "Trace", vec2(144, 112), vec2(84, 112))
  stroke(tab, "Tissue", vec2(220, 60), vec2(221, 60))
  look(tab)
  across = [15, 50, 90, 155].map(x => count_near(tab, vec2(F32(x), 112), :starved) > 15)
  expect across == [false, true, true, false] and count_near(tab, vec2(220, 50), :starved) > 15
}

// The blob is 9 cells in radius, so it only reaches 24 cells from its center if it's magnified.
test "a small trial is seen through a magnifying glass" {
  set_time_limit(3m)
  tab = open_page()
  tab.click("Pause")
  tab.click("Blank sheet")
  tab.type("Brush size", "9")
  stroke(tab, "Tissue", vec2(144, 112), vec2(145, 112))
  tab.click("Inlet")
  tap(tab, vec2(130, 112))
  across = List.filled_by(16, k => vec2(144, 112) + shading.direction(F32(k) * 0.39) * 24)
  look(tab)
  expect across.all(place => paint_at(tab, place) == :paper)

  tab.click("One by one")
  wait(1s)
  look(tab)
  expect across.count(place => paint_at(tab, place) != :paper) > 4
  expect paint_at(tab, vec2(20, 112)) == :paper
}

test "the keys pick tools and undo, and a pinch leaves no paint" {
  set_time_limit(3m)
  tab = open_page()
  expect tab.is_disabled("Undo")
  tab.press("p")
  tab.press("2")
  expect chosen(tab) == ["Tissue", "Pause"]
  tap(tab, margin)
  look(tab)
  expect paint_at(tab, margin) == :starved
  tab.press("ctrl+z")
  look(tab)
  expect paint_at(tab, margin) == :paper

  land(tab, margin)
  land(tab, margin + vec2(33, 0), finger: 2)
  tab.finger_up(finger: 2)
  tab.finger_up()
  look(tab)
  expect paint_at(tab, margin) == :paper and tab.is_disabled("Undo")
}

test "a pinch takes back only its own mark, and not the step before it" {
  set_time_limit(3m)
  tab = open_page()
  tab.click("Pause")
  tab.click("Lungs")
  tab.click("Tissue")
  land(tab, margin)
  tab.press("ctrl+z")
  land(tab, margin + vec2(33, 0), finger: 2)
  wait(300ms)

  // The lungs are still there, with their two stalks.
  expect figures(tab)[1] == "2" and not tab.is_disabled("Undo")
}

test "the organ can be saved as a drawing" {
  set_time_limit(3m)
  tab = open_page()
  tab.click("Pause")
  tab.click("Hand")
  tab.click("Save as SVG")
  wait(300ms)
  expect tab.downloads().map(file => (file.name, file.text()))
    == [("arteries.svg", svg.of(Specimen.hand.draft(2).organ, Labels(), _ => 0))]
}

test "pointing at the stalk shades all that's fed, until another tool is held" {
  set_time_limit(3m)
  tab = open_page()
  tab.click("Pause")
  point(tab, stalk)
  wait(300ms)
  expect caption(tab).contains("to {figures(tab)[1]} patches")
  tab.press("2")
  point(tab, stalk + 0.5)
  wait(300ms)
  expect caption(tab) == "Touch any branch to shade the territory that it supplies."
}

test "the caption asks for a narrow neck to be widened, and then it's fed" {
  set_time_limit(5m)
  tab = open_page()
  tab.click("Blank sheet")
  (left, right) = (vec2(60, 112), vec2(200, 112))
  tab.type("Brush size", "32")
  for lobe in [left, right] { tap(tab, lobe) }
  tab.type("Brush size", "4")
  stroke(tab, "Tissue", left, right)
  tab.type("Brush size", "10")
  for y in [F32(101), 123] { stroke(tab, "Erase", vec2(105, y), vec2(155, y)) }
  tab.click("Inlet")
  tap(tab, vec2(20, 112))
  wait(12s)
  expect caption(tab) == "Some tissue is too narrow for a branch. Widen it with the Tissue brush."

  tab.click("Tissue")
  tab.type("Brush size", "4")
  stroke(tab, "Tissue", vec2(95, 112), vec2(165, 112))
  wait(5s)
  expect figures(tab)[0] == "100%" and caption(tab).starts_with("Touch any branch")
}

test "the zoom buttons are clear of the picture and its caption, in any window" {
  set_time_limit(3m)
  tab = open_page()
  for (width, height) in [(1200, 768), (1920, 1080), (900, 700), (390, 800)] {
    tab.resize(width, height)
    for button in ["Zoom in", "Zoom out", "Show all"].map(name => tab.bounding_box(name)) {
      expect ["canvas", "figcaption"].all(part => not button.overlaps(tab.bounding_box(css(part))))
      expect button.x + button.width < F64(width) and button.y + button.height < F64(height)
    }
  }
}

// This is the example in README.md.
test "a disc with a hungry middle is fed, labeled and saved" {
  set_time_limit(5m)
  tab = open_page()
  disc.make_disc(tab)
  dab(tab, "Fourfold", 14, pair.left_disc)
  _ = disc.feed(tab)
  expect figures(tab) == ["100%", "518", "50.6 mL/min", "66.5 µL"]

  tab.click("Label")
  tap(tab, vec2(34, 112))
  tab.type("Name of label 1", "Hilar")
  tab.press("enter")
  expect listed(tab) == ["Hilar, 50.56 mL/min, 100.0%"]
  saved = drawing(tab)
  expect saved.contains(">Hilar</text>")
  expect saved.contains(`id="hunger-4"`) and not saved.contains(`id="hunger-2"`)
}

test "each specimen grows its own tree, to the last cell" {
  set_time_limit(10m)
  tab = open_page()
  grow_on(tab)
  var grown = [figures(tab)].list()
  for specimen in ["Lungs", "Retina", "Hand", "Invented"] {
    tab.click(specimen)
    grow_on(tab)
    grown.push(figures(tab))
  }

  expect grown.map(shown => "{shown[0]}, {shown[1]}, {shown[3]}") == [
    "100%, 5,175, 1127.7 µL",
    "100%, 3,724, 687.5 µL",
    "100%, 4,360, 726.1 µL",
    "100%, 3,193, 826.7 µL",
    "100%, 3,162, 657.8 µL",
  ]
}
