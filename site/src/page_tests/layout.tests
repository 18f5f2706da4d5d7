// How the page fits windows of every size, and small touch screens.
import test_tabs { BoundingBox, BrowserTab, css, open_tab, wait }
import ../testing/viewer { open_page }

with test_tabs

fn is_on_screen(box: BoundingBox, width: Int, height: Int) -> Bool {
  box.x >= 0.0
    and box.x + box.width <= F64(width)
    and box.y >= -0.5
    and box.y + box.height <= F64(height) + 0.5
}

// Swipes up from the screen's bottom left corner until the target shows, and returns if it does.
fn swipe_to(tab: BrowserTab, target: Str, width: Int, height: Int) -> Bool {
  for _ in 0..40 {
    if is_on_screen(tab.bounding_box(target), width, height) { return true }
    y = F64(height - 12) - tab.bounding_box(css("main")).y
    tab.finger_down(css("main"), 8.0, y)
    tab.finger_move(css("main"), 8.0, y - 120.0)
    tab.finger_up()
  }

  false
}

test "a small phone held sideways shows the whole sheet, and swipes reach the controls" {
  set_time_limit(5m)
  (width, height) = each((667, 375), (640, 360), (720, 360))
  tab = open_page(width: width, height: height, is_phone: true)
  tab.press("2")
  expect is_on_screen(tab.bounding_box(css("canvas")), width, height)
  for target in [css("figcaption"), "Trace", "Label", "Undo", "Save as SVG"] {
    expect swipe_to(tab, target, width, height)
  }

  wait(300ms)
  expect tab.is_disabled("Undo") and tab.attribute("Tissue", "aria-pressed") == "true"
}

test "in any window, the picture and its caption fit, and a finger has room to reach the panel" {
  set_time_limit(5m)
  tab = open_tab("/")
  for width in [320, 375, 480, 568, 667, 720, 721, 844, 1060, 1061, 1400] {
    for height in [280, 320, 375, 480, 600, 667, 900] {
      tab.resize(width, height)
      (picture, caption) = (tab.bounding_box(css("canvas")), tab.bounding_box(css("figcaption")))
      expect is_on_screen(picture, width, height) and is_on_screen(caption, width, height)
      expect picture.height >= F64(min(width, height)) / 2.0 and caption.height >= 44.0
      expect tab.bounding_box(css(".controls")).height >= 100.0
      expect not tab.overflows_horizontally(css("html"))
    }
  }
}

test "an upright phone and a desk have the picture where it always was" {
  set_time_limit(3m)
  tab = open_tab("/")
  tab.resize(375, 667)
  expect tab.bounding_box(css("canvas"))
    == BoundingBox { x: 0.0, y: 0.0, width: 375.0, height: 330.0 }
  tab.resize(1200, 768)
  expect tab.bounding_box(css("canvas"))
    == BoundingBox { x: 300.0, y: 0.0, width: 900.0, height: 708.0 }
}

test "the zoom buttons are clear of the picture and its caption, in any window" {
  set_time_limit(3m)
  tab = open_page()
  for (width, height) in [(1200, 768), (1920, 1080), (900, 700), (390, 800)] {
    tab.resize(width, height)
    for button in ["Zoom in", "Zoom out", "Show all"].map(name => tab.bounding_box(name)) {
      expect ["canvas", "figcaption"].all(part => not button.overlaps(tab.bounding_box(css(part))))
      expect button.x + button.width < F64(width) and button.y + button.height < F64(height)
    }
  }
}
