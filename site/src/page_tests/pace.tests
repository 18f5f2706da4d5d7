// Choosing the pace, by its buttons and by P.
import random
import test_tabs { BrowserTab, css, wait }
import ../growth/growth { Pace }
import ../testing/viewer { open_page }

with test_tabs

fn pace_shown(tab: BrowserTab) -> Text { tab.texts(css(".choices [aria-pressed=true]")).join(", ") }

test "P goes back to One by one or to Grow, however the pause was made" {
  set_time_limit(3m)
  tab = open_page()
  tab.click("One by one")
  for _ in 0..2 { tab.press("p") }
  expect pace_shown(tab) == "One by one"
  tab.click("Pause")
  tab.press("p")
  expect pace_shown(tab) == "One by one"
  tab.click("Grow")
  for _ in 0..2 { tab.press("p") }
  expect pace_shown(tab) == "Grow"
}

// A tab with a GPU is slow to open, so all the presses are made in one.
test "after any presses, P pauses or goes back to the last pace that ran" {
  set_time_limit(20m)
  tab = open_page()
  var paces: List<Pace> = [:flowing], rng = random.new(1)
  for _ in 0..400 {
    // It's a pace's button, or else P.
    press = Pace.all.get(rng.below(5))
    if press is some(pace) { tab.click(pace.title) } else { tab.press("p") }
    by_key = if paces.last() == :paused {
      paces.last_where(pace => pace != :paused)
    } else {
      :paused
    }

    paces.push(press else by_key else panic("it began by growing"))
    expect pace_shown(tab) == paces.last()?.title
  }
}

test "a pace shows as it's chosen while a GPU is looked for, and goes back if none is found" {
  set_time_limit(3m)
  tab = open_page()
  for (missing_for, expected) in [(10s, "Grow"), (1s, "One by one")] {
    tab.lose_gpu(missing_for: missing_for)
    wait(300ms)
    tab.click("One by one")
    for shown in ["Pause", "One by one"] {
      tab.press("p")
      expect pace_shown(tab) == shown
    }

    wait(13s)
    expect pace_shown(tab) == expected
  }
}

test "holding P down pauses once" {
  set_time_limit(3m)
  tab = open_page()
  tab.key_down("p")
  tab.key_repeat("p")
  expect tab.attribute("Pause", "aria-pressed") == "true"
}
