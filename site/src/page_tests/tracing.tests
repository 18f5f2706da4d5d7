// Compares the shading that a person sees with the territories of several vessels.
import shading { Vec2, vec2 }
import test_tabs { BrowserTab, wait }
import ../mosaic
import ../report
import ../rules/caliber
import ../rules/network { SegmentId }
import ../rules/organ { Organ }
import ../rules/sheet
import ../specimens { Specimen }
import ../testing/audit
import ../testing/kidney { core, stalk }
import ../testing/viewer {
  caption, count_near, figures, look, open_page, paint_at, point, stroke, tap,
}
import ../testing/worlds { midpoint }
import ../touch
import ../world { World }

with test_tabs

const middle = vec2(144, 112)
const left = vec2(122, 112)
const right = vec2(166, 112)

// Where a place would have to be without the zoom, to be at the pixel where it is with it.
fn zoomed(place: Vec2) -> Vec2 { middle + (place - middle) * 4 }

// Paints a small organ with two inlets, both on the page and in a twin of its world.
fn set_up(tab: BrowserTab) -> World {
  tab.click("Pause")
  tab.click("Blank sheet")
  stroke(tab, "Tissue", middle - vec2(3, 0), middle + vec2(3, 0))
  tab.click("Inlet")
  for mouth in [left, right] { tap(tab, mouth) }
  tab.click("Trace")
  for _ in 0..2 { tab.click("Zoom in") }

  var twin = World(:kidney, 1)
  twin.obey(:load(:blank))
  worlds.stroke(edit twin, :tissue, 14, [middle - vec2(3, 0), middle + vec2(3, 0)])
  for mouth in [left, right] { worlds.add_inlet(edit twin, mouth) }
  twin
}

// Lets the page's tree grow for a while, and the twin's until it has caught up.
fn grow(tab: BrowserTab, edit twin: World, time: Duration) {
  tab.click("Grow")
  wait(time)
  tab.click("Pause")
  wait(2s)
  while twin.is_growing() and shown_figures(twin.organ()) != figures(tab)[1..3] { twin.step(0.1) }
  expect shown_figures(twin.organ()) == figures(tab)[1..3]
}

fn shown_figures(organ: Organ) -> List<Text> {
  totals = report.totals(organ)
  ["{totals.branches}", "{totals.flow.to_fixed(1)} mL/min"]
}

// The first segment whose flow is in this range, and that no other vessel hides.
fn vessel_carrying(organ: Organ, least: Int, most: Int) -> SegmentId {
  for id, flow in organ.flows {
    if least <= flow <= most and touch.vessel_at(organ, midpoint(organ, id), 0) == id { return id }
  }

  panic("no such vessel")
}

// Looks at every cell that isn't at the rim or under a vessel, and returns how many are shaded.
fn expect_shading(tab: BrowserTab, organ: Organ, vessel: SegmentId?) -> Int {
  look(tab)
  if vessel is some(id) { expect caption(tab) == report.describe_vessel(organ, id) }
  var seen = 0, shaded = 0
  for id in mosaic.cells_near(middle, 13) {
    place = mosaic.nucleus(id)
    if touch.vessel_at(organ, place, 0.25) is not none { continue }
    is_supplied =
      vessel is some(touched) and audit.passes_through(organ, organ.cells[id].tip, touched)
    expect (paint_at(tab, zoomed(place)) is :stain | :dye) == is_supplied
    seen += 1
    if is_supplied { shaded += 1 }
  }

  expect seen > 200
  shaded
}

test "pointing at either inlet, a limb or a twig shades just its territory" {
  set_time_limit(10m)
  tab = open_page()
  var twin = set_up(tab)
  grow(tab, edit twin, 4s)
  organ = twin.organ()
  expect audit.waiting_count(organ) == 0

  second_inlet = organ.network.segments.find_last_where(segment => segment.parent is none)
  (limb, twig) = (vessel_carrying(organ, 60, 150), vessel_carrying(organ, 8, 8))
  for vessel in [SegmentId(0), second_inlet else 0, limb, twig] {
    point(tab, zoomed(midpoint(organ, vessel)))
    wait(300ms)
    expect expect_shading(tab, organ, vessel) > 0
  }

  point(tab, vec2(10, 10))
  expect expect_shading(tab, organ, none) == 0
}

test "dye leaves out waiting tissue, spreads as the tree grows, and outlasts the GPU" {
  set_time_limit(10m)
  tab = open_page()
  var twin = set_up(tab)
  grow(tab, edit twin, 500ms)
  expect audit.waiting_count(twin.organ()) > 200

  tap(tab, zoomed(midpoint(twin.organ(), 0)))
  wait(1s)
  early = expect_shading(tab, twin.organ(), 0)

  grow(tab, edit twin, 4s)
  tab.lose_gpu(missing_for: 1s)
  wait(3s)
  expect expect_shading(tab, twin.organ(), 0) > early > 10
}

// A seed always grows the same tree, so the test grows its own and expects to see that.
test "the grown tree is drawn where it is, and a touch shades just what a branch supplies" {
  set_time_limit(10m)
  var kidney = Specimen.kidney.draft(1).organ
  audit.grow_fully(edit kidney, 1)
  tab = open_page()
  wait(40s)
  look(tab)
  expect figures(tab)[..2] == ["100%", report.totals(kidney).branches.with_commas()]
  expect count_near(tab, core, :blush) > 12 and count_near(tab, stalk, :artery) > 15
  for id in trunks(kidney) { expect paint_at(tab, shaded_side(kidney, id)) == :artery }

  place = shaded_side(
    kidney,
    trunks(kidney).first_where(id => kidney.flows[id] < 15_000) else panic("no limb"),
  )
  limb = touch.vessel_at(kidney, place, 1) else panic("no limb")
  tap(tab, place)
  wait(2s)
  look(tab)
  expect caption(tab) == report.describe_vessel(kidney, limb)
  expect_territory(tab, kidney, limb)
}

// Some of the segments that are several pixels wide.
fn trunks(organ: Organ) -> List<SegmentId> {
  List
    .filled_by(organ.flows.size / 23, k => SegmentId(k * 23 + 10))
    .filter(id => organ.flows[id] > 3000)
}

// Halfway out to a segment's wall, on the side that's away from the light and its highlight.
fn shaded_side(organ: Organ, id: SegmentId) -> Vec2 {
  line = organ.network.segments[id].line
  (from, to) = (mosaic.place_of(line.from), mosaic.place_of(line.to))
  sideways = (to - from).perpendicular().normalize_or_zero()
  radius = F32(caliber.radius(organ.flows[id])) / F32(sheet.cell_size)
  from.mix(to, 0.5) + sideways * (shading.sign(sideways.dot(vec2(3, 4))) * radius / 2)
}

fn expect_territory(tab: BrowserTab, organ: Organ, vessel: SegmentId) {
  var inside = 0, outside = 0
  for id in 0..sheet.cell_count by 37 {
    place = mosaic.nucleus(id)
    is_hidden = touch.vessel_at(organ, place, 0.7) is not none
    if is_hidden or mosaic.cells_near(place, 3).any(near => organ.cells[near].hunger == 0) {
      continue
    }

    is_supplied = audit.passes_through(organ, organ.cells[id].tip, vessel)
    expect (paint_at(tab, place) is :stain | :dye) == is_supplied
    if is_supplied { inside += 1 } else { outside += 1 }
  }

  expect inside > 20 and outside > 100
  for id in trunks(organ) {
    if audit.passes_through(organ, id, vessel) and id > vessel {
      expect paint_at(tab, shaded_side(organ, id)) == :dye
    }
  }

  // A gold thread leads back down the stalk.
  expect paint_at(tab, mosaic.place_of(organ.network.segments[12].line.to)) == :amber
}

test "pointing at the stalk shades all that's fed, until another tool is held" {
  set_time_limit(3m)
  tab = open_page()
  tab.click("Pause")
  point(tab, stalk)
  wait(300ms)
  expect caption(tab).contains("to {figures(tab)[1]} patches")
  tab.press("2")
  point(tab, stalk + 0.5)
  wait(300ms)
  expect caption(tab) == "Touch any branch to shade the territory that it supplies."
}
