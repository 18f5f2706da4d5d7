// The page while the browser has no GPU to give it.
import shading { vec2 }
import test_tabs { BrowserTab, css, open_tab, wait }
import ../archive { Record }
import ../testing/kidney { margin, rim }
import ../testing/pair
import ../testing/viewer {
  count_near, drawing, figures, grow_on, listed, look, open_page, paint_at, point, reload, stroke,
  tap,
}
import ../testing/worlds
import ../tools { Tool }

with test_tabs

const needs_gpu = "This page needs WebGPU."

fn click_if_enabled(tab: BrowserTab, button: Str) {
  if tab.is_enabled(button) { tab.click(button) }
}

test "with no GPU, the pair's figures are given, and it's still there when one comes" {
  set_time_limit(5m)
  tab = open_page()
  pair.paint_on(tab)
  grow_on(tab)
  before = figures(tab)
  expect (before[0], before[2]) == ("100%", "44.8 mL/min")

  tab.lose_gpu(missing_for: 10s)
  reload(tab)
  expect tab.is_visible(needs_gpu)
  unseen = figures(tab)
  for button in ["Kidney", "Regrow"] { click_if_enabled(tab, button) }
  for key in ["r", "p", "ctrl+z"] { tab.press(key) }
  stroke(tab, "Tissue", vec2(100, 112), vec2(170, 112))
  wait(12s)

  reload(tab)
  expect not tab.is_visible(needs_gpu) and figures(tab) == before and unseen == before
  expect tab.attribute("Grow", "aria-pressed") == "true"
}

// All that's shown of the organ, its labels and its pace, and all that's kept.
fn work(tab: BrowserTab) -> (List<Text>, Text, List<u8>?) {
  pace = ["Pause", "One by one", "Grow"].map(title => tab.attribute(title, "aria-pressed") else "")
  (figures(tab) + listed(tab) + pace, drawing(tab), tab.stored_file("organ")?.body)
}

test "with no GPU, no control, key or press changes a labeled organ, or what's kept" {
  set_time_limit(5m)
  world = pair.nested()
  tab = open_tab("/")
  tab.resize(1200, 768)
  tab.set_frame_rate(10)
  tab.store_file("organ", Record.of(world).write())
  tab.reload()
  wait(300ms)
  before = work(tab)
  expect listed(tab) == worlds.listed(world)

  // Only these are left, and none of them is about the organ.
  expect tab.texts(css(".panel button:enabled"))
    == Tool.all.map(tool => Text(tool.title)) + ["Save as SVG"]
  expect tab.count(css(".legend input:enabled")) == 0

  for tool in Tool.all {
    stroke(tab, tool.title, pair.left_disc, pair.right_disc)
    for place in [pair.left_inlet, pair.right_disc] { tap(tab, place) }
    for key in ["left", "space", "enter", "r", "p", "ctrl+z"] { tab.press_in(css("canvas"), key) }
  }

  for _ in 0..4 {
    wait(4s)
    is_same = work(tab) == before
    expect is_same and tab.count(css(".toast")) == 0 and tab.browser_messages().is_empty()
    tab.run_random_steps(25)
  }
}

// Takes the GPU away for ten seconds, and waits until the page says so.
fn lose_gpu(tab: BrowserTab) {
  tab.lose_gpu(missing_for: 10s)
  wait(3s)
  expect tab.is_visible(needs_gpu)
}

fn await_gpu(tab: BrowserTab) {
  wait(10s)
  expect not tab.is_visible(needs_gpu)
}

fn open_stalks() -> BrowserTab {
  tab = open_page()
  pair.paint_on(tab)
  tap(tab, pair.left_inlet)
  wait(2s)
  tab
}

test "an offer or a half-typed name goes with the GPU, and all works again when that's back" {
  set_time_limit(5m)
  tab = open_stalks()
  before = work(tab)
  tab.click("Inlet")
  tap(tab, pair.left_inlet)
  tab.type("Name of label 1", "Hilar")
  expect tab.is_visible("Regrow without it")
  lose_gpu(tab)
  tab.press("enter")
  expect tab.count(css(".toast")) == 0 and tab.is_disabled("Undo")
  await_gpu(tab)
  is_same = work(tab) == before
  expect is_same and tab.count(css(".panel :is(button, .legend input):disabled")) == 0

  tab.click("Undo")
  expect listed(tab) == []
}

test "a stroke ends where it was when the GPU went, and is kept" {
  set_time_limit(5m)
  tab = open_stalks()
  stroke(tab, "Tissue", vec2(100, 30), vec2(120, 30))
  painted = drawing(tab)
  tab.click("Undo")
  point(tab, vec2(100, 30))
  tab.pointer_down()
  point(tab, vec2(120, 30))
  lose_gpu(tab)
  point(tab, vec2(200, 30))
  await_gpu(tab)
  point(tab, vec2(200, 60))
  reload(tab)
  tab.pointer_up()
  is_same = drawing(tab) == painted
  expect is_same and tab.browser_messages().is_empty()
}

test "what she does before the page knows if there's a GPU only counts if there is one" {
  set_time_limit(5m)
  tab = open_stalks()
  before = work(tab)
  is_back_soon = each(false, true)
  tab.lose_gpu(missing_for: if is_back_soon { 1s } else { 10s })
  wait(300ms)
  for button in ["Kidney", "One by one"] { tab.click(button) }
  await_gpu(tab)
  wait(3s)
  is_same = work(tab) == before
  expect is_same == not is_back_soon and listed(tab).is_empty() == is_back_soon
}

test "a browser that has no GPU is told so" { expect open_tab("/").is_visible(needs_gpu) }

test "the picture comes back after the GPU is lost" {
  set_time_limit(3m)
  tab = open_page()
  tab.lose_gpu(missing_for: 1s)
  wait(3s)
  look(tab)
  expect paint_at(tab, margin) == :paper and count_near(tab, rim, :amber) > 15
}
