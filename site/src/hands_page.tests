// Several pointers on the picture at once. A test has no pen, and the page treats one as a mouse.
import shading { Vec2, vec2 }
import test_tabs { BrowserTab, css, wait }
import ./disc { flow }
import ./keeper { kept_world }
import ./mosaic
import ./pair
import ./viewer { open_page, pixel, point }

with test_tabs

const rest = vec2(220, 190)

fn land(tab: BrowserTab, place: Vec2, finger: Int = 1) {
  (x, y) = pixel(place)
  tab.finger_down(css("canvas"), x, y, finger: finger)
}

fn slide(tab: BrowserTab, place: Vec2, finger: Int = 1) {
  (x, y) = pixel(place)
  tab.finger_move(css("canvas"), x, y, finger: finger)
}

fn tissue(tab: BrowserTab) -> List<Bool> {
  wait(1s)
  kept_world(tab).organ().cells.map(cell => cell.hunger > 0)
}

test "a mouse that hovers while a finger is down paints nothing" {
  set_time_limit(5m)
  tab = open_page()
  pair.paint_on(tab)
  pair.grow_on(tab)
  var expected = tissue(tab)
  for id in mosaic.cells_near(rest, 14) { expected[id] = true }
  tab.click("Tissue")
  tab.type("Brush size", "14")
  land(tab, rest)
  point(tab, pair.left_disc)
  tab.finger_up()
  wait(5s)
  is_one_dab = tissue(tab) == expected
  expect flow(tab) == "44.8 mL/min" and is_one_dab
}

test "a finger that lands during a mouse's stroke changes nothing" {
  set_time_limit(5m)
  tab = open_page()
  tab.click("Blank sheet")
  var results = List<List<Bool>>()
  for has_finger in [false, true] {
    point(tab, vec2(50, 112))
    tab.pointer_down()
    point(tab, vec2(100, 112))
    if has_finger {
      land(tab, rest)
      slide(tab, rest + 8)
      tab.finger_up()
    }

    point(tab, vec2(150, 112))
    tab.pointer_up()
    results.push(tissue(tab))
    expect tab.is_disabled("Zoom out")
    tab.click("Undo")
    expect not tissue(tab).has(true)
  }

  is_same = results[0] == results[1]
  expect is_same and results[0].count(is_tissue => is_tissue) > 3000
}
