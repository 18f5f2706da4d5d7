// The page while the browser has no GPU to give it.
import shading { vec2 }
import test_tabs { BrowserTab, wait }
import ./pair
import ./viewer { figures, open_page, reload, stroke }

with test_tabs

const needs_gpu = "This page needs WebGPU."

fn click_if_enabled(tab: BrowserTab, button: Str) {
  if tab.is_enabled(button) { tab.click(button) }
}

test "with no GPU, the pair's figures are given, and it's still there when one comes" {
  set_time_limit(5m)
  tab = open_page()
  pair.paint_on(tab)
  pair.grow_on(tab)
  before = figures(tab)
  expect (before[0], before[2]) == ("100%", "44.8 mL/min")

  tab.lose_gpu(missing_for: 10s)
  reload(tab)
  expect tab.is_visible(needs_gpu)
  unseen = figures(tab)
  for button in ["Kidney", "Regrow"] { click_if_enabled(tab, button) }
  for key in ["r", "p", "ctrl+z"] { tab.press(key) }
  stroke(tab, "Tissue", vec2(100, 112), vec2(170, 112))
  wait(12s)

  reload(tab)
  expect not tab.is_visible(needs_gpu) and figures(tab) == before and unseen == before
  expect tab.attribute("Grow", "aria-pressed") == "true"
}
