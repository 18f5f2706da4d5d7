// Compares the shading that a person sees with the territories of several vessels, from close up.
import shading { Vec2, vec2 }
import test_tabs { BrowserTab, wait }
import ../mosaic
import ../report
import ../rules/network { SegmentId }
import ../rules/organ { Organ }
import ../testing/audit
import ../testing/viewer { caption, figures, look, open_page, paint_at, point, stroke, tap }
import ../testing/worlds { midpoint }
import ../touch
import ../world { World }

with test_tabs

const middle = vec2(144, 112)
const left = vec2(122, 112)
const right = vec2(166, 112)

// Where a place would have to be without the zoom, to be at the pixel where it is with it.
fn zoomed(place: Vec2) -> Vec2 { middle + (place - middle) * 4 }

// Paints a small organ with two inlets, both on the page and in a twin of its world.
fn set_up(tab: BrowserTab) -> World {
  tab.click("Pause")
  tab.click("Blank sheet")
  stroke(tab, "Tissue", middle - vec2(3, 0), middle + vec2(3, 0))
  tab.click("Inlet")
  for mouth in [left, right] { tap(tab, mouth) }
  tab.click("Trace")
  for _ in 0..2 { tab.click("Zoom in") }

  var twin = World(:kidney, 1)
  twin.obey(:load(:blank))
  worlds.stroke(edit twin, :tissue, 14, [middle - vec2(3, 0), middle + vec2(3, 0)])
  for mouth in [left, right] { worlds.add_inlet(edit twin, mouth) }
  twin
}

// Lets the page's tree grow for a while, and the twin's until it has caught up.
fn grow(tab: BrowserTab, edit twin: World, time: Duration) {
  tab.click("Grow")
  wait(time)
  tab.click("Pause")
  wait(2s)
  while twin.is_growing() and shown_figures(twin.organ()) != figures(tab)[1..3] { twin.step(0.1) }
  expect shown_figures(twin.organ()) == figures(tab)[1..3]
}

fn shown_figures(organ: Organ) -> List<Text> {
  totals = report.totals(organ)
  ["{totals.branches}", "{totals.flow.to_fixed(1)} mL/min"]
}

// The first segment whose flow is in this range, and that no other vessel hides.
fn vessel_carrying(organ: Organ, least: Int, most: Int) -> SegmentId {
  for id, flow in organ.flows {
    if least <= flow <= most and touch.vessel_at(organ, midpoint(organ, id), 0) == id { return id }
  }

  panic("no such vessel")
}

// Looks at every cell that isn't at the rim or under a vessel, and returns how many are shaded.
fn expect_shading(tab: BrowserTab, organ: Organ, vessel: SegmentId?) -> Int {
  look(tab)
  if vessel is some(id) { expect caption(tab) == report.describe_vessel(organ, id) }
  var seen = 0, shaded = 0
  for id in mosaic.cells_near(middle, 13) {
    place = mosaic.nucleus(id)
    if touch.vessel_at(organ, place, 0.25) is not none { continue }
    is_supplied =
      vessel is some(touched) and audit.passes_through(organ, organ.cells[id].tip, touched)
    expect (paint_at(tab, zoomed(place)) is :stain | :dye) == is_supplied
    seen += 1
    if is_supplied { shaded += 1 }
  }

  expect seen > 200
  shaded
}

test "pointing at either inlet, a limb or a twig shades just its territory" {
  set_time_limit(10m)
  tab = open_page()
  var twin = set_up(tab)
  grow(tab, edit twin, 4s)
  organ = twin.organ()
  expect audit.waiting_count(organ) == 0

  second_inlet = organ.network.segments.find_last_where(segment => segment.parent is none)
  (limb, twig) = (vessel_carrying(organ, 60, 150), vessel_carrying(organ, 8, 8))
  for vessel in [SegmentId(0), second_inlet else 0, limb, twig] {
    point(tab, zoomed(midpoint(organ, vessel)))
    wait(300ms)
    expect expect_shading(tab, organ, vessel) > 0
  }

  point(tab, vec2(10, 10))
  expect expect_shading(tab, organ, none) == 0
}

test "dye leaves out waiting tissue, spreads as the tree grows, and outlasts the GPU" {
  set_time_limit(10m)
  tab = open_page()
  var twin = set_up(tab)
  grow(tab, edit twin, 500ms)
  expect audit.waiting_count(twin.organ()) > 200

  tap(tab, zoomed(midpoint(twin.organ(), 0)))
  wait(1s)
  early = expect_shading(tab, twin.organ(), 0)

  grow(tab, edit twin, 4s)
  tab.lose_gpu(missing_for: 1s)
  wait(3s)
  expect expect_shading(tab, twin.organ(), 0) > early > 10
}
