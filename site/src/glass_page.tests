// Touching vessels while the magnifying glass shows.
import shading { vec2 }
import test_tabs { BrowserTab, css, wait }
import ./viewer { caption, look, open_page, paint_at, point, tap }

with test_tabs

// In the first glass, this is on the thickest vessel.
const thickest = vec2(44, 177)

fn open_glass() -> BrowserTab {
  tab = open_page()
  wait(12s)
  tab.click("One by one")
  wait(1s)
  tab
}

test "Trace and Label mean the vessel that's seen in the glass" {
  set_time_limit(5m)
  tab = open_glass()
  point(tab, thickest)
  wait(300ms)
  expect caption(tab).contains("carries 1.28 mL a minute to 16 patches")
  look(tab)
  expect paint_at(tab, thickest) == :dye

  tab.press("6")
  tap(tab, thickest)
  expect tab.texts(css(".legend .flow-rate")) == ["1.28 mL/min"]
}
