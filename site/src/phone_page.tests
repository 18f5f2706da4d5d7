// The page on small touch screens.
import test_tabs { BoundingBox, BrowserTab, css, open_blank_tab, wait }

with test_tabs

fn open_phone(width: Int, height: Int) -> BrowserTab {
  tab = open_blank_tab()
  tab.add_gpu()
  tab.add_touch_screen()
  tab.resize(width, height)
  tab.set_frame_rate(10)
  tab.visit("/")
  tab.set_gpu_drawing(false)
  wait(200ms)
  tab
}

fn is_on_screen(box: BoundingBox, width: Int, height: Int) -> Bool {
  box.x >= 0.0
    and box.x + box.width <= F64(width)
    and box.y >= -0.5
    and box.y + box.height <= F64(height) + 0.5
}

// Swipes up from the screen's bottom left corner until the target shows, and returns if it does.
fn swipe_to(tab: BrowserTab, target: Str, width: Int, height: Int) -> Bool {
  for _ in 0..40 {
    if is_on_screen(tab.bounding_box(target), width, height) { return true }
    y = F64(height - 12) - tab.bounding_box(css("main")).y
    tab.finger_down(css("main"), 8.0, y)
    tab.finger_move(css("main"), 8.0, y - 120.0)
    tab.finger_up()
  }

  false
}

test "a small phone held sideways shows the whole sheet, and swipes reach the controls" {
  set_time_limit(5m)
  (width, height) = each((667, 375), (640, 360), (720, 360))
  tab = open_phone(width, height)
  tab.press("2")
  expect is_on_screen(tab.bounding_box(css("canvas")), width, height)
  for target in [css("figcaption"), "Trace", "Label", "Undo", "Save as SVG"] {
    expect swipe_to(tab, target, width, height)
  }

  wait(300ms)
  expect tab.is_disabled("Undo") and tab.attribute("Tissue", "aria-pressed") == "true"
}
