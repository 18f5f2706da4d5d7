// Choosing the level that Hunger paints.
import shading { Vec2, vec2 }
import test_tabs { BrowserTab, css, wait }
import ../mosaic
import ../rules/sheet
import ../testing/disc { feed, make_disc }
import ../testing/pair { left_disc, left_inlet, right_disc, right_inlet }
import ../testing/viewer {
  branches, dab, drawing, figures, flow, grow_on, hunger_shape, listed, open_page, reload, tap,
}

with test_tabs

fn level_chosen(tab: BrowserTab) -> List<Text> {
  tab.texts(css(`[aria-label="Level of hunger"] [aria-pressed=true]`))
}

fn is_within(id: Int, radius: F32, center: Vec2) -> Bool {
  (mosaic.nucleus(id) - center).length() <= radius
}

fn open_pair() -> BrowserTab {
  tab = open_page()
  pair.paint_on(tab)
  grow_on(tab)
  tab
}

test "Double is chosen at first, and strokes that overlap leave no fourfold stripe" {
  set_time_limit(5m)
  tab = open_page()
  make_disc(tab)
  expect level_chosen(tab) == ["Double"]
  tab.type("Brush size", "14")
  for x in [F32(62), 78] { tap(tab, vec2(x, 112)) }
  expect feed(tab) == "42.6 mL/min"
  expect hunger_shape(tab, 2) is not none and hunger_shape(tab, 4) is none
}

test "Plain cuts a hole in fourfold tissue" {
  set_time_limit(5m)
  tab = open_page()
  make_disc(tab)
  dab(tab, "Fourfold", 32, left_disc)
  dab(tab, "Plain", 14, left_disc)
  expect feed(tab) == "110.4 mL/min"
  is_ring = hunger_shape(tab, 4) == List.filled_by(
    sheet.cell_count,
    id => is_within(id, 32, left_disc) and not is_within(id, 14, left_disc),
  )
  expect is_ring and hunger_shape(tab, 2) is none
}

test "Double tones fourfold tissue down, and Undo takes back the stroke but not the choice" {
  set_time_limit(5m)
  tab = open_page()
  for (is_undone, fed) in [(false, "64.4 mL/min"), (true, "128.8 mL/min")] {
    make_disc(tab)
    for level in ["Fourfold", "Double"] { dab(tab, level, 32, left_disc) }
    wait(300ms)
    if is_undone { tab.click("Undo") }
    expect feed(tab) == fed
    tab.click("Hunger")
    expect level_chosen(tab) == ["Double"]
  }
}

test "a fed disc that's made fourfold grows more twigs and is kept, but the choice isn't" {
  set_time_limit(5m)
  tab = open_pair()
  for place in [left_inlet, right_inlet] { tap(tab, place) }
  before = branches(tab)
  dab(tab, "Fourfold", 32, right_disc)
  grow_on(tab)
  list: List<Text> = ["Territory 1, 32.20 mL/min, 39.0%", "Territory 2, 50.36 mL/min, 61.0%"]
  expect figures(tab)[0] == "100%" and branches(tab) > before and listed(tab) == list

  wait(2s)
  reload(tab)
  tab.click("Hunger")
  expect listed(tab) == list and level_chosen(tab) == ["Double"]
}

test "a stroke at the level that's there, or on bare paper, changes nothing and is no step" {
  set_time_limit(5m)
  tab = open_pair()
  dab(tab, "Double", 32, right_disc)
  grow_on(tab)
  expect flow(tab) == "57.4 mL/min"
  before = (figures(tab), drawing(tab))
  dab(tab, "Double", 32, right_disc)
  dab(tab, "Plain", 32, left_disc)
  dab(tab, "Fourfold", 14, vec2(140, 30))
  wait(1s)
  is_same = (figures(tab), drawing(tab)) == before
  expect is_same and tab.count(css(".toast")) == 0
  tab.click("Undo")
  expect flow(tab) == "44.8 mL/min"
}

test "a level is chosen by keyboard, outlasts other tools, and is no change to the organ" {
  set_time_limit(5m)
  tab = open_page()
  tab.press("p")
  wait(300ms)
  before = figures(tab)
  tab.press("3")
  for _ in 0..9 { tab.press("tab") }
  expect tab.is_focused("Fourfold")
  tab.press("space")
  tab.press("1")
  expect level_chosen(tab) == [] and not tab.is_visible("Fourfold")
  tab.press("3")
  wait(300ms)
  expect level_chosen(tab) == ["Fourfold"] and tab.is_disabled("Undo") and figures(tab) == before
}
