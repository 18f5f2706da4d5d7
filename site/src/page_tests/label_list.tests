// Adding labels, and naming them in the list.
import shading { vec2 }
import test_tabs { BrowserTab, css, wait }
import ../testing/pair { left_inlet, right_inlet }
import ../testing/viewer {
  caption, chosen, figures, grow_on, land, listed, look, open_page, paint_at, point, tap,
}

with test_tabs

const first_name = "Name of label 1"
const dropped = "The labels went with the old tree. Undo brings them back."

fn name_after(tab: BrowserTab, typed: Str, key: Str) -> Text {
  tab.type(first_name, typed)
  tab.press(key)
  tab.value(first_name)
}

fn labeled_pair() -> BrowserTab {
  tab = open_page()
  pair.paint_on(tab)
  tap(tab, left_inlet)
  tab
}

test "Label previews a vessel, lists it, and finds its name when it's pressed again" {
  set_time_limit(5m)
  tab = open_page()
  pair.paint_on(tab)
  grow_on(tab)
  before = figures(tab)
  point(tab, left_inlet)
  wait(300ms)
  expect caption(tab).ends_with("71.9% of the organ's demand.") and listed(tab) == []

  for place in [left_inlet, right_inlet, vec2(140, 30)] { tap(tab, place) }
  expect not tab.is_focused(first_name)
  tap(tab, vec2(33, 112))
  wait(300ms)
  expect listed(tab) == ["Territory 1, 32.20 mL/min, 71.9%", "Territory 2, 12.59 mL/min, 28.1%"]
  expect tab.is_focused(first_name) and figures(tab) == before

  land(tab, right_inlet)
  tab.finger_up()
  wait(300ms)
  expect tab.is_focused("Name of label 2")

  tab.click("Hunger")
  tab.type("Brush size", "32")
  tap(tab, pair.right_disc)
  grow_on(tab)
  expect listed(tab) == ["Territory 1, 32.20 mL/min, 56.1%", "Territory 2, 25.18 mL/min, 43.9%"]
}

test "Undo takes back a name and a label but no growth, and brings back those that Regrow drops" {
  set_time_limit(5m)
  tab = labeled_pair()
  grow_on(tab)
  tree = figures(tab)
  expect name_after(tab, "Hilar", "enter") == "Hilar"
  tab.press("ctrl+z")
  expect listed(tab) == ["Territory 1, 32.20 mL/min, 71.9%"]
  tab.click("Undo")
  wait(300ms)
  expect listed(tab) == [] and figures(tab) == tree

  tab.click("Regrow")
  tab.click("Undo")
  tap(tab, left_inlet)
  expect not tab.is_visible(dropped)
  tab.click(each("Regrow", "Lungs"))
  expect listed(tab) == [] and tab.is_visible(dropped)
  tab.click("Undo")
  expect listed(tab) == ["Territory 1, 32.20 mL/min, 71.9%"] and figures(tab) == tree
}

test "a name is set by Enter or by leaving it, and its keys aren't shortcuts" {
  set_time_limit(5m)
  tab = labeled_pair()
  odd = `R2 <upper> & "pôle" 1p`
  tab.focus(first_name)
  for key in ["r", "2", "p"] { tab.press(key) }
  expect name_after(tab, "  {odd} ", "enter") == odd
  expect chosen(tab) == ["Label", "Pause"] and not tab.is_visible(dropped)

  expect name_after(tab, "", "enter") == odd and name_after(tab, "Polar", "escape") == odd
  expect name_after(tab, "abcde".repeat(9), "tab") == "abcde".repeat(8)
  expect tab.is_focused("Remove label 1")
  tab.press("enter")
  expect listed(tab) == []
  for name in ["abcde".repeat(8), odd, "Territory 1"] {
    tab.press("ctrl+z")
    expect tab.value(first_name) == name
  }
}

test "growth doesn't wipe what's being typed, and a stroke that leaves the field is whole" {
  set_time_limit(5m)
  tab = labeled_pair()
  tab.click("Tissue")
  tab.click("Grow")
  tab.type(first_name, "Hilar ")
  early = listed(tab)
  wait(2s)
  expect listed(tab) != early and tab.value(first_name) == "Hilar "

  point(tab, vec2(140, 30))
  tab.pointer_down()
  point(tab, vec2(240, 30))
  tab.pointer_up()
  look(tab)
  expect tab.value(first_name) == "Hilar" and paint_at(tab, vec2(240, 30)) == :starved
}

test "a label is added without a mouse" {
  set_time_limit(5m)
  tab = open_page()
  pair.paint_on(tab)
  tab.hover(css("h1"))
  tab.focus(css("canvas"))

  // The pointer starts at (144, 112), and an arrow moves it four cells.
  for _ in 0..21 { tab.press("right") }
  tab.press("enter")
  expect tab.value(first_name) == "Territory 1" and not tab.is_focused(first_name)
  tab.press("space")
  expect tab.is_focused(first_name) and tab.value(first_name) == "Territory 1"
}

test "injected dye and its caption stay while Label points at another vessel, and labels it" {
  set_time_limit(5m)
  tab = open_page()
  pair.paint_on(tab)
  grow_on(tab)
  tab.click("Trace")
  tap(tab, vec2(34, 112))
  wait(300ms)
  dyed = caption(tab)
  expect dyed.contains("carries 32.20 mL a minute to 377 patches")

  tab.click("Label")
  point(tab, vec2(228, 112))
  wait(300ms)
  expect caption(tab) == dyed
  tap(tab, vec2(228, 112))
  wait(300ms)
  expect listed(tab) == ["Territory 1, 12.59 mL/min, 28.1%"] and caption(tab) == dyed
}
