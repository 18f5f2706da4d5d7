// Choosing the pace, by its buttons and by P.
import test_tabs { BrowserTab, css, open_tab }

with test_tabs

fn pace_shown(tab: BrowserTab) -> Text { tab.texts(css(".choices [aria-pressed=true]")).join(", ") }

test "P goes back to One by one or to Grow, however the pause was made" {
  tab = open_tab("/")
  tab.click("One by one")
  for _ in 0..2 { tab.press("p") }
  expect pace_shown(tab) == "One by one"
  tab.click("Pause")
  tab.press("p")
  expect pace_shown(tab) == "One by one"
  tab.click("Grow")
  for _ in 0..2 { tab.press("p") }
  expect pace_shown(tab) == "Grow"
}
