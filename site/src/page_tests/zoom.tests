// Zooming, and dragging the sheet.
import shading { vec2 }
import test_tabs
import ../testing/viewer { count_near, look, open_page, stroke }

with test_tabs

test "the sheet can be zoomed and dragged, and a brush still paints under the pointer" {
  set_time_limit(3m)
  tab = open_page()
  tab.click("Blank sheet")
  stroke(tab, "Tissue", vec2(144, 112), vec2(145, 112))
  tab.click("Zoom in")
  tab.click("Zoom in")

  // These places are where they'd be without the zoom. Nuclei show now, so one pixel won't do.
  stroke(tab, "Trace", vec2(144, 112), vec2(84, 112))
  stroke(tab, "Tissue", vec2(220, 60), vec2(221, 60))
  look(tab)
  across = [15, 50, 90, 155].map(x => count_near(tab, vec2(F32(x), 112), :starved) > 15)
  expect across == [false, true, true, false] and count_near(tab, vec2(220, 50), :starved) > 15
}
