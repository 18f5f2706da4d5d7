// The ways that a person's work could be lost or spoiled on the page.
import shading { vec2 }
import test_tabs { BrowserTab, wait }
import ./testing/viewer { figures, open_page, reload, stroke, tap }

with test_tabs

// These are places on the first screen's kidney.
const stalk_end = vec2(144, 146)

test "the offer to erase some of a kidney isn't made of the hand that replaces it" {
  set_time_limit(3m)
  tab = open_page()
  tab.click("Pause")
  stroke(tab, "Erase", stalk_end, stalk_end + 1)
  wait(300ms)
  expect tab.is_visible("Erase and regrow")
  tab.click("Hand")
  wait(1s)
  expect not tab.is_visible("Erase and regrow")
}

fn offer_count(tab: BrowserTab) -> Int {
  wait(1s)
  ["Regrow with this inlet", "Regrow without it", "Erase and regrow"].count(
    offer => tab.is_visible(offer)
  )
}

test "every offer lasts while its organ is regrown, and goes when that's replaced" {
  set_time_limit(3m)
  tab = open_page()
  tab.click("Blank sheet")
  stroke(tab, "Tissue", vec2(60, 160), vec2(61, 160))
  tab.click("Inlet")
  tap(tab, vec2(30, 160))
  wait(3s)
  replacement = each("Lungs", "Undo")
  for (tool, place) in [
    ("Inlet", vec2(90, 160)), ("Inlet", vec2(30, 160)), ("Erase", vec2(60, 140)),
  ] {
    tab.click(tool)
    tap(tab, place)
    tab.click("Regrow")
    expect offer_count(tab) == 1

    tab.click(replacement)
    expect offer_count(tab) == 0
    if replacement == "Lungs" {
      for _ in 0..2 { tab.click("Undo") }
    }
  }
}

test "holding R down regrows once, and so doesn't use up Undo" {
  set_time_limit(3m)
  tab = open_page()
  tab.click("Pause")
  wait(300ms)
  tree = figures(tab)
  tab.key_down("r")
  for _ in 0..20 { tab.key_repeat("r") }
  tab.key_up("r")
  wait(300ms)
  expect figures(tab) != tree
  tab.click("Undo")
  wait(300ms)
  expect figures(tab) == tree
}

test "holding P down pauses once" {
  set_time_limit(3m)
  tab = open_page()
  tab.key_down("p")
  tab.key_repeat("p")
  expect tab.attribute("Pause", "aria-pressed") == "true"
}

test "the browser asks before the page is left, only while a change isn't kept yet" {
  set_time_limit(5m)
  tab = open_page()
  var questions = 0
  for pause in [0s, 2s] {
    for deed in ["Trace", "Erase", "Tissue", "Inlet", "Regrow", "One by one"] {
      tab.click("Grow")
      tab.click("Lungs")
      wait(2s)
      tab.click(deed)
      tap(tab, if deed == "Inlet" { vec2(15, 140) } else { vec2(4, 4) })
      wait(pause)
      reload(tab)

      // There's nothing to erase in the corner, and growth isn't a change of hers.
      if pause == 0s and deed is not "Trace" | "Erase" { questions += 1 }
      expect tab.browser_messages() == List.filled(questions, "Leave site?")
    }
  }
}

test "erasing that takes nothing is offered a new tree, and leaves Undo disabled" {
  set_time_limit(5m)
  tab = open_page()
  wait(40s)
  kidney = figures(tab)
  tab.click("Blank sheet")
  tab.click("Erase")
  for _ in 0..20 { tap(tab, vec2(144, 100)) }
  tab.click("Hunger")
  tap(tab, vec2(144, 100))
  tab.click("Undo")
  tab.click("Erase")
  tap(tab, vec2(144, 100))
  wait(300ms)
  expect figures(tab) == kidney and kidney[0] == "100%"
  expect tab.is_visible("Erase and regrow") and tab.is_disabled("Undo")
}
