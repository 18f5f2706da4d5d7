// Several pointers on the picture at once. A test has no pen, and the page treats one as a mouse.
import random
import shading { Vec2, vec2 }
import test_tabs { BrowserTab, css, wait }
import ../mosaic
import ../testing/geometry { distance_from_stroke }
import ../testing/pair
import ../testing/viewer { flow, grow_on, kept_world, land, open_page, point, slide, tap }

with test_tabs

const rest = vec2(220, 190)

fn tissue(tab: BrowserTab) -> List<Bool> {
  wait(1s)
  kept_world(tab).organ().cells.map(cell => cell.hunger > 0)
}

test "a mouse that hovers while a finger is down paints nothing" {
  set_time_limit(5m)
  tab = open_page()
  pair.paint_on(tab)
  grow_on(tab)
  var expected = tissue(tab)
  for id in mosaic.cells_near(rest, 14) { expected[id] = true }
  tab.click("Tissue")
  tab.type("Brush size", "14")
  land(tab, rest)
  point(tab, pair.left_disc)
  tab.finger_up()
  wait(5s)
  is_one_dab = tissue(tab) == expected
  expect flow(tab) == "44.8 mL/min" and is_one_dab
}

test "a finger that lands during a mouse's stroke changes nothing" {
  set_time_limit(5m)
  tab = open_page()
  tab.click("Blank sheet")
  var results = List<List<Bool>>()
  for has_finger in [false, true] {
    point(tab, vec2(50, 112))
    tab.pointer_down()
    point(tab, vec2(100, 112))
    if has_finger {
      land(tab, rest)
      slide(tab, rest + 8)
      tab.finger_up()
    }

    point(tab, vec2(150, 112))
    tab.pointer_up()
    results.push(tissue(tab))
    expect tab.is_disabled("Zoom out")
    tab.click("Undo")
    expect not tissue(tab).has(true)
  }

  is_same = results[0] == results[1]
  expect is_same and results[0].count(is_tissue => is_tissue) > 3000
}

test "a stroke of the keys goes on whatever the mouse does, and a mouse's whatever a finger taps" {
  set_time_limit(5m)
  tab = open_page()
  tab.click("Blank sheet")
  tab.focus(css("canvas"))
  tab.key_down("space")
  point(tab, rest)
  tab.hover(css("h1"))
  for _ in 0..8 { tab.press("left") }
  tab.key_up("space")

  point(tab, vec2(50, 50))
  tab.pointer_down()
  for button in ["Undo", "Zoom in"] {
    (box, page) = (tab.bounding_box(button), css("main"))
    tab.finger_down(page, box.x + 10.0, box.y + 10.0)
    tab.finger_up()
  }

  point(tab, vec2(100, 50))
  tab.pointer_up()
  expect_painted(tab, [(vec2(144, 112), vec2(112, 112)), (vec2(50, 50), vec2(100, 50))], 14)
}

// Expects tissue all along these lines, and nowhere else.
fn expect_painted(tab: BrowserTab, lines: [(Vec2, Vec2)], radius: F32) {
  for id, is_tissue in tissue(tab) {
    away = lines.map(((from, to)) => distance_from_stroke(id, from, to)).min() else 1000
    expect if is_tissue { away < radius + 0.01 } else { away > radius - 0.3 }
  }
}

const mouse = 0

// The mouse and two fingers, by README.md's rules. `heeded` are those that are down and aren't
// being ignored. `lines` are all that should have been painted, of which `settled` are for good.
type Model {
  places: List<Vec2> = List.filled(3, Vec2.zero()),
  down: Set<Int> = Set(),
  heeded: Set<Int> = Set(),
  painter: Int? = none,
  lines: List<(Vec2, Vec2)> = [],
  settled: Int = 0,
}

fn Model.press(edit self, tab: BrowserTab, pointer: Int, place: Vec2) {
  if pointer == mouse {
    point(tab, place)
    tab.pointer_down()
  } else {
    land(tab, place, finger: pointer)
  }

  @places[pointer] = place
  @down.add(pointer)
  if @painter is some(painter) {
    if painter == mouse or pointer == mouse { return }
    @lines.truncate(@settled)
    @painter = none
  } else if pointer == mouse or @heeded.is_empty() {
    (@painter, @settled, @heeded) = (pointer, @lines.size, Set())
    @lines.push((place, place))
  }

  @heeded.add(pointer)
}

fn Model.move(edit self, tab: BrowserTab, pointer: Int, place: Vec2) {
  if pointer == mouse { point(tab, place) } else { slide(tab, place, finger: pointer) }
  if @painter == pointer { @lines.push((@places[pointer], place)) }
  @places[pointer] = place
}

fn Model.lift(edit self, tab: BrowserTab, pointer: Int) {
  if pointer == mouse { tab.pointer_up() } else { tab.finger_up(finger: pointer) }
  @down.swap_remove(pointer)
  @heeded.swap_remove(pointer)
  if @painter == pointer { @painter = none }
}

test "in drawn turns of a mouse and two fingers, each stroke follows only its own pointer" {
  set_time_limit(10m)
  tab = open_page()
  var rng = random.new(1)
  for _ in 0..12 {
    tab.click("Blank sheet")
    tab.type("Brush size", "4")
    var model = Model {}
    for _ in 0..16 {
      (pointer, place) = (rng.below(3), vec2(F32(rng.below(288)), F32(rng.below(224))))
      is_down = model.down.has(pointer)
      if rng.below(2) == 0 {
        if is_down { model.lift(tab, pointer) } else { model.press(tab, pointer, place) }
      } else if pointer == mouse or (is_down and model.heeded.size < 2) {
        // A pinch is held still, so that nothing should ever zoom.
        model.move(tab, pointer, place)
      }
    }

    for pointer in model.down.keys() { model.lift(tab, pointer) }
    expect tab.is_disabled("Zoom out")
    expect_painted(tab, model.lines, 4)
  }
}

test "two fingers still zoom, and an interrupted finger keeps its mark and frees the brush" {
  set_time_limit(5m)
  tab = open_page()
  tab.click("Blank sheet")
  land(tab, rest)
  tab.cancel_touch()
  tap(tab, pair.left_disc)

  land(tab, vec2(140, 50))
  land(tab, vec2(160, 50), finger: 2)
  slide(tab, vec2(200, 50), finger: 2)
  for finger in 1..=2 { tab.finger_up(finger: finger) }
  expect tab.is_enabled("Zoom out")
  expect_painted(tab, [(rest, rest), (pair.left_disc, pair.left_disc)], 14)
}

test "a finger that lands first keeps its stroke, and a mouse is ignored until it lifts itself" {
  set_time_limit(5m)
  tab = open_page()
  tab.click("Blank sheet")
  land(tab, rest)
  point(tab, vec2(50, 112))
  tab.pointer_down()
  point(tab, vec2(100, 112))
  tab.finger_up()
  point(tab, vec2(150, 112))
  tab.pointer_up()
  expect_painted(tab, [(rest, rest)], 14)

  tab.click("Inlet")
  tap(tab, pair.left_inlet)
  expect tab.is_visible("An inlet has to be on the sheet, and near some tissue.")
  tap(tab, vec2(200, 190))
  grow_on(tab)
  expect flow(tab) == "6.2 mL/min"
}
