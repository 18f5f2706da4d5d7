// Compares the colors that a person sees with the labels' territories.
import shading { Vec2, vec2 }
import test_tabs { BrowserTab, wait }
import ../mosaic
import ../rules/labels { Number }
import ../testing/audit
import ../testing/pair { left_disc, right_disc, right_inlet }
import ../testing/viewer { count_near, grow_on, listed, look, open_page, paint_at, seen_at, tap }
import ../testing/worlds { midpoint }
import ../tints
import ../touch

with test_tabs

// The label whose hue is seen at a place, however it's shaded.
fn tint_at(tab: BrowserTab, place: Vec2) -> Number? {
  (_, a, b) = seen_at(tab, place)
  [Number(1), 2, 3, 4].first_where(number => {
    (_, tint_a, tint_b) = tints.of(number).to_oklab()
    (b.atan2(a) - tint_b.atan2(tint_a)).abs() < 0.25
  })
}

test "each territory has its own color and a line round it, and dye shows on top" {
  set_time_limit(10m)
  var twin = pair.nested()
  tab = open_page()
  pair.paint_on(tab)
  grow_on(tab)
  for label in twin.labels.all { tap(tab, midpoint(twin.organ(), label.vessel)) }
  look(tab)
  expect count_near(tab, right_disc + 6, :blush) > 12
  expect paint_at(tab, midpoint(twin.organ(), 4) + vec2(0, 0.5)) == :artery

  tap(tab, right_inlet)
  worlds.label(edit twin, right_inlet)
  look(tab)
  organ = twin.organ()
  owner = List.filled_by(
    organ.cells.size,
    id => audit.last_label(organ, twin.labels, organ.cells[id].tip),
  )
  var seen = [0; 5], borders = 0, inked = 0
  for id in mosaic.cells_near(left_disc, 29) + mosaic.cells_near(right_disc, 17) {
    place = mosaic.nucleus(id)
    if touch.vessel_at(organ, place, 0.6) is not none { continue }
    if mosaic.block_around(id).all(other => owner[other] == owner[id]) {
      expect tint_at(tab, place) == owner[id]
      seen[owner[id] else 0] += 1
    } else if owner[id + 1] != owner[id] {
      borders += 1
      if any step in 0..=4 {
        seen_at(tab, place.mix(mosaic.nucleus(id + 1), F32(step) / 4)).0 < 0.62
      } {
        inked += 1
      }
    }
  }

  expect seen[1..].all(count => count > 10) and inked > borders * 3 / 4 > 10

  tab.click("Trace")
  tap(tab, right_inlet)
  wait(2s)
  look(tab)
  expect count_near(tab, right_disc + 6, :stain) > 12
}

// The middle one of 25 places, a cell apart, so that a twig or two makes no difference.
fn lightness_near(tab: BrowserTab, center: Vec2) -> F64 {
  var seen = List.filled_by(25, k => seen_at(tab, center + vec2(F32(k % 5 - 2), F32(k / 5 - 2))).0)
  seen.sort_with((a, b) => a < b)
  seen[12]
}

test "a labeled kidney's three levels are far apart with Hunger in hand, and only then" {
  set_time_limit(10m)
  (middle, rim, marked) = (vec2(110, 115), vec2(224, 57), vec2(190, 90))
  tab = open_page()
  tab.click("Hunger")
  tab.click("Fourfold")
  tap(tab, marked)
  grow_on(tab)
  tab.click("Label")
  tap(tab, vec2(139, 186))
  look(tab)
  expect listed(tab)[0].ends_with("100.0%")
  expect lightness_near(tab, middle) - lightness_near(tab, rim) < 0.08

  tab.click("Hunger")
  look(tab)
  [plain, double, fourfold] =
    [middle, rim, marked].map(place => lightness_near(tab, place)) else panic("there are three")
  expect plain - double > 0.12 and double - fourfold > 0.12
}
