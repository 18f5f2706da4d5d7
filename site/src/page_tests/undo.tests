// What Undo and a pinch take back, and what they leave.
import shading { vec2 }
import test_tabs { wait }
import ../testing/kidney { margin }
import ../testing/viewer { chosen, figures, land, look, open_page, paint_at, tap }

with test_tabs

test "the keys pick tools and undo, and a pinch leaves no paint" {
  set_time_limit(3m)
  tab = open_page()
  expect tab.is_disabled("Undo")
  tab.press("p")
  tab.press("2")
  expect chosen(tab) == ["Tissue", "Pause"]
  tap(tab, margin)
  look(tab)
  expect paint_at(tab, margin) == :starved
  tab.press("ctrl+z")
  look(tab)
  expect paint_at(tab, margin) == :paper

  land(tab, margin)
  land(tab, margin + vec2(33, 0), finger: 2)
  tab.finger_up(finger: 2)
  tab.finger_up()
  look(tab)
  expect paint_at(tab, margin) == :paper and tab.is_disabled("Undo")
}

test "a pinch takes back only its own mark, and not the step before it" {
  set_time_limit(3m)
  tab = open_page()
  tab.click("Pause")
  tab.click("Lungs")
  tab.click("Tissue")
  land(tab, margin)
  tab.press("ctrl+z")
  land(tab, margin + vec2(33, 0), finger: 2)
  wait(300ms)

  // The lungs are still there, with their two stalks.
  expect figures(tab)[1] == "2" and not tab.is_disabled("Undo")
}

test "holding R down regrows once, and so doesn't use up Undo" {
  set_time_limit(3m)
  tab = open_page()
  tab.click("Pause")
  wait(300ms)
  tree = figures(tab)
  tab.key_down("r")
  for _ in 0..20 { tab.key_repeat("r") }
  tab.key_up("r")
  wait(300ms)
  expect figures(tab) != tree
  tab.click("Undo")
  wait(300ms)
  expect figures(tab) == tree
}
