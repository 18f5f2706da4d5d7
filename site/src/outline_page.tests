// The outline is smoothed, but has to show whatever decides where vessels can go.
import shading { Vec2, vec2 }
import test_tabs { BrowserTab, css }
import ./viewer { look, open_page, stroke }

with test_tabs

// Whether there's ink within two cells above or below a place. Tissue and paper are much lighter.
fn is_inked_near(tab: BrowserTab, place: Vec2) -> Bool {
  (x, y) = viewer.pixel(place)
  any down in -6..=6 { tab.color_at(css("canvas"), x, y + F64(down)).r < 180 }
}

test "a sliver that the eraser leaves can be seen" {
  set_time_limit(3m)
  tab = open_page()
  tab.click("Blank sheet")
  stroke(tab, "Tissue", vec2(60, 60), vec2(100, 60))
  stroke(tab, "Erase", vec2(30, 46), vec2(130, 46))
  stroke(tab, "Erase", vec2(30, 75), vec2(130, 75))
  look(tab)
  expect is_inked_near(tab, vec2(80.5, 60.5)) and not is_inked_near(tab, vec2(80.5, 65.5))
}
