// Choosing the pace, by its buttons and by P.
import test_tabs { BrowserTab, css, open_tab }
import ./growth/growth { Pace }

with test_tabs

fn pace_shown(tab: BrowserTab) -> Text { tab.texts(css(".choices [aria-pressed=true]")).join(", ") }

test "P goes back to One by one or to Grow, however the pause was made" {
  tab = open_tab("/")
  tab.click("One by one")
  for _ in 0..2 { tab.press("p") }
  expect pace_shown(tab) == "One by one"
  tab.click("Pause")
  tab.press("p")
  expect pace_shown(tab) == "One by one"
  tab.click("Grow")
  for _ in 0..2 { tab.press("p") }
  expect pace_shown(tab) == "Grow"
}

// Each is a pace's button, or else P.
type Presses = List<Pace?> where it.size <= 8

test "after any presses, P pauses or goes back to the last pace that ran" (presses: Presses) {
  set_time_limit(3m)
  tab = open_tab("/")
  var paces: List<Pace> = [:flowing]
  for press in presses {
    if press is some(pace) { tab.click(pace.title) } else { tab.press("p") }
    by_key = if paces.last() == :paused {
      paces.last_where(pace => pace != :paused)
    } else {
      :paused
    }

    paces.push(press else by_key else panic("it began by growing"))
    expect pace_shown(tab) == paces.last()?.title
  }
}
