// Two tabs, which share the one organ that the browser keeps.
import shading { vec2 }
import test_tabs { BrowserTab, wait }
import ../testing/viewer { figures, open_page, reload, stroke, tap }

with test_tabs

// Starts an organ that takes about ten seconds to grow.
fn start_organ(tab: BrowserTab) {
  tab.click("Blank sheet")
  tab.type("Brush size", "32")
  stroke(tab, "Tissue", vec2(60, 100), vec2(230, 100))
  tab.click("Inlet")
  tap(tab, vec2(20, 100))
}

fn figures_kept() -> List<Text> {
  tab = open_page()
  shown = figures(tab)
  tab.close()
  shown
}

test "the tab that she changed last is kept, though the other goes on growing" {
  set_time_limit(10m)
  (first, second) = (open_page(), open_page())
  start_organ(first)
  wait(each(0s, 1s))
  second.click("Pause")
  second.click("Retina")
  wait(20s)
  (organ, retina) = (figures(first), figures(second))
  expect organ[0] == "100%" and retina[1] == "2" and figures_kept() == retina

  // None of these is a change.
  first.click("Grow")
  stroke(first, "Erase", vec2(20, 200), vec2(40, 200))
  first.click("Trace")
  tap(first, vec2(22, 100))
  wait(5s)
  expect figures_kept() == retina

  stroke(first, "Tissue", vec2(20, 200), vec2(40, 200))
  wait(2s)
  expect figures_kept() == figures(first) and figures(first) != organ and figures(second) == retina
  reload(second)
  expect figures(second) == figures(first) and second.browser_messages().is_empty()
}

// The second tab starts from the first's young tree, and grows it in another way.
test "a tab that's only opened doesn't replace the tree of the one that she changed" {
  set_time_limit(10m)
  first = open_page()
  start_organ(first)
  wait(1s)
  if each(false, true) { reload(first) }
  wait(4s)
  second = open_page()

  // Either may get ahead, while the other is hidden.
  behind = each(first, second)
  behind.hide()
  wait(5s)
  behind.show()
  wait(20s)
  expect figures(first)[0] == "100%" and figures(second)[0] == "100%"
  expect figures_kept() == figures(first) and figures(first) != figures(second)
}

test "a tree that's half grown when its tab closes is kept as it grows in the next" {
  set_time_limit(10m)
  first = open_page()
  start_organ(first)
  wait(2s)
  first.close()
  second = open_page()
  expect figures(second)[0] != "100%"
  wait(20s)
  expect figures_kept() == figures(second) and figures(second)[0] == "100%"
}
