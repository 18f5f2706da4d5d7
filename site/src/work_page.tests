// The ways that a person's work could be lost or spoiled on the page.
import shading { vec2 }
import test_tabs { BrowserTab, wait }
import ./viewer { open_page, stroke, tap }

with test_tabs

// These are places on the first screen's kidney.
const stalk_end = vec2(144, 146)

test "the offer to erase some of a kidney isn't made of the hand that replaces it" {
  set_time_limit(3m)
  tab = open_page()
  tab.click("Pause")
  stroke(tab, "Erase", stalk_end, stalk_end + 1)
  wait(300ms)
  expect tab.is_visible("Erase and regrow")
  tab.click("Hand")
  wait(1s)
  expect not tab.is_visible("Erase and regrow")
}
