// Where the labels' names go on the picture and in the panel.
import shading { Vec2, vec2 }
import test_tabs { BoundingBox, BrowserTab, css, wait }
import ../testing/geometry { do_cross }
import ../testing/pair
import ../testing/viewer { drawing, grow_on, listed, look, open_page, reload, stroke, tap }
import ../testing/worlds
import ../tints
import ../tools { Tool }
import ../world { World }

with test_tabs

fn leaders(tab: BrowserTab) -> List<(F64, F64, F64, F64)> {
  List.filled_by(tab.count(css(".names line")), k => {
    line = css(".names g:nth-of-type({k + 1}) line")
    ends = ["x1", "y1", "x2", "y2"].map(
      name => tab.attribute(line, name)?.to_float() else panic("no end")
    )
    (ends[0], ends[1], ends[2], ends[3])
  })
}

fn is_inside(inner: BoundingBox, outer: BoundingBox) -> Bool {
  outer.x <= inner.x <= outer.x + outer.width - inner.width
    and outer.y <= inner.y <= outer.y + outer.height - inner.height
}

fn expect_clear(tab: BrowserTab) {
  (names, lines) = (tab.bounding_boxes(css(".names text")), leaders(tab))
  marks = tab.bounding_boxes(css(".names rect"))
  expect names.size == 12 and marks.size == 12 and lines.size == 12
  (boxes, canvas) = (names + marks, tab.bounding_box(css("canvas")))
  for k, box in boxes {
    expect is_inside(box, canvas) and boxes[..k].all(other => not box.overlaps(other))
  }

  for k, mark in marks {
    expect lines[..k].all(other => not do_cross(lines[k], other))
    expect tab.attribute(css(".names g:nth-of-type({k + 1}) rect"), "fill") == "{tints.of(k + 1)}ff"
    expect mark.x < names[k].x < mark.x + 2.0 * mark.width
      and names[k].y < mark.y < names[k].y + names[k].height
  }
}

// Places on thirteen different branches in the upper half of the first screen's kidney.
fn upper_branches() -> List<Vec2> {
  var twin = World(:kidney, 1), places = List<Vec2>()
  worlds.finish(edit twin)
  for id, flow in twin.organ().flows {
    place = worlds.midpoint(twin.organ(), id)
    if 300 < flow < 5000 and place.y < 100 and places.all(other => (other - place).length() > 16) {
      places.push(place)
    }
  }

  places[..13].list()
}

test "twelve long names keep clear of each other in any window, and come back after a reload" {
  set_time_limit(10m)
  tab = open_page()
  grow_on(tab)
  tab.click("Label")
  for place in upper_branches() { tap(tab, place) }
  expect listed(tab).size == 12 and tab.is_visible("A plate can have twelve labels.")

  names =
    ["a", "W", "i", "腎", "m", "﷽", "S", "n", "e", "ô", "x", "R"].map(letter => letter.repeat(40))
  for k, name in names {
    tab.type("Name of label {k + 1}", name)
    tab.press("enter")
  }

  wait(2s)
  expect tab.texts(css(".names text")) == names
  expect_clear(tab)
  before = (listed(tab), leaders(tab), drawing(tab))
  reload(tab)
  expect (listed(tab), leaders(tab), drawing(tab)) == before

  // A click has to get to its control, which the panel scrolls to.
  for control in ["Save as SVG", "Trace", "Remove label 12", "Undo", "Zoom in", "Show all"] {
    tab.click(control)
  }

  for (width, height) in [(1920, 1080), (800, 400), (390, 800)] {
    tab.resize(width, height)
    wait(500ms)
    expect_clear(tab)
    expect not tab.overflows_horizontally(css("html"))
  }
}

test "a name follows its label, and its leader stays on the vessel at any zoom" {
  set_time_limit(5m)
  tab = open_page()
  pair.paint_on(tab)
  grow_on(tab)

  // This is on the stalk, clear of the pale ring at its mouth.
  tap(tab, pair.left_inlet + vec2(4, 0))
  tab.type("Name of label 1", `R2 <upper> & "pôle" 1p`)
  tab.press("enter")
  wait(500ms)
  expect tab.texts(css(".names text")) == [`R2 <upper> & "pôle" 1p`]
  expect drawing(tab).contains(">R2 &lt;upper&gt; &amp; &quot;pôle&quot; 1p</text>")
  (size, mark) = (tab.bounding_box(css(".names text")), tab.bounding_box(css(".names rect")))

  for _ in 0..4 {
    look(tab)
    (from_x, from_y, _, _) = leaders(tab)[0]
    color = tab.color_at(css("canvas"), from_x, from_y)
    expect color.r > 2 * color.g
      and (tab.bounding_box(css(".names text")).width - size.width).abs() < 1.0
    (name, moved) = (tab.bounding_box(css(".names text")), tab.bounding_box(css(".names rect")))
    expect (name.x - moved.x - (size.x - mark.x)).abs() < 1.0
      and (moved.width - mark.width).abs() < 1.0

    // The sheet is dragged too, to keep the inlet in view.
    if tab.is_enabled("Zoom in") { tab.click("Zoom in") }
    stroke(tab, "Label", vec2(50, 20), vec2(183, 25))
    wait(300ms)
    expect leaders(tab)[0].0 != from_x
  }

  tab.click("Remove label 1")
  wait(300ms)
  expect tab.count(css(".names text, .names rect")) == 0
}

fn expect_results_in_view(tab: BrowserTab) {
  window = BoundingBox { x: 0.0, y: 0.0, width: 1200.0, height: 768.0 }
  results = tab.bounding_boxes(css(".figures div")) + [tab.bounding_box("Save as SVG")]
  controls = tab.bounding_box(css(".controls"))
  expect results.size == 5
    and results.all(box => is_inside(box, window) and not box.overlaps(controls))
}

test "with twelve ordinary names, the figures and Save stay in view, and each row can be reached" {
  set_time_limit(10m)
  tab = open_page()
  grow_on(tab)
  tab.click("Label")
  for place in [vec2(139, 186)] + upper_branches()[..11].list() { tap(tab, place) }
  for tool in Tool.all {
    tab.press(tool.shortcut)
    expect tab.attribute(tool.title, "aria-pressed") == "true"
    expect_results_in_view(tab)
  }

  tab.press("3")
  for number in 1..=12 {
    tab.click("Name of label {number}")
    row = tab.bounding_box(css(".legend li:nth-child({number})"))
    expect is_inside(row, tab.bounding_box(css(".controls")))
    tab.type("Name of label {number}", "Anterior superior segmental artery no {number.zero_pad(2)}")
    tab.press("enter")
    expect_results_in_view(tab)
  }

  wait(2s)
  expect tab.texts(css(".names text")).all(name => name.size == 40)
  expect_clear(tab)
}
