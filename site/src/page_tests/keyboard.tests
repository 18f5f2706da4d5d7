// All that a mouse can do on the picture, done with the keyboard alone. Its pointer starts at
// (144, 112), and in this window an arrow moves it four cells, or one with Shift.
import shading { vec2 }
import test_tabs { BrowserTab, css, wait }
import ../testing/viewer { caption, count_near, figures, look, open_page, paint_at }

with test_tabs

fn press(tab: BrowserTab, key: Str, times: Int) {
  for _ in 0..times { tab.press(key) }
}

fn open_blank_sheet() -> BrowserTab {
  tab = open_page()
  tab.press_in("Blank sheet", "enter")
  tab.press_in("Save as SVG", "tab")
  expect tab.is_focused(css("canvas"))
  tab
}

test "an organ can be painted, given an inlet and traced without a mouse" {
  set_time_limit(5m)
  tab = open_blank_sheet()
  tab.key_down("space")
  press(tab, "left", 8)
  tab.key_up("space")
  press(tab, "left", 6)
  press(tab, "shift+up", 3)
  tab.press("4")
  tab.press("enter")
  wait(6s)
  look(tab)
  expect paint_at(tab, vec2(88, 109)) == :hollow and figures(tab)[0] == "100%"
  expect count_near(tab, vec2(128, 121), :blush) > 8 and paint_at(tab, vec2(88, 120)) == :paper

  tab.press("1")
  tab.press("right")
  wait(300ms)
  expect caption(tab).ends_with("100.0% of the organ's demand.")
  press(tab, "down", 5)
  wait(300ms)
  expect caption(tab).starts_with("Touch any branch")

  press(tab, "up", 5)
  tab.press("space")
  press(tab, "down", 5)
  wait(300ms)
  expect caption(tab).ends_with("100.0% of the organ's demand.")
}

test "the arrows push the sheet along at the window's edge, and Tab lifts the brush" {
  set_time_limit(5m)
  tab = open_blank_sheet()
  for _ in 0..2 { tab.press_in("Zoom in", "enter") }
  tab.focus(css("canvas"))

  // Each step is now one cell, and the window only reaches 29 above the middle.
  press(tab, "up", 60)
  tab.key_down("space")
  tab.press("tab")
  tab.key_up("space")
  tab.press_in("Show all", "enter")
  tab.press_in(css("canvas"), "down")
  look(tab)
  expect [34, 42, 52, 70, 112].map(y => paint_at(tab, vec2(144, F32(y))))
    == [:paper, :starved, :starved, :paper, :paper]
}
