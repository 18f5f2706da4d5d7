// What the brushes paint, and what the caption says of it.
import shading { vec2 }
import test_tabs { wait }
import ../testing/viewer { caption, figures, look, open_page, paint_at, stroke, tap }

with test_tabs

test "the brushes paint tissue, mark hunger and erase, where they're dragged" {
  set_time_limit(3m)
  tab = open_page()
  tab.click("Blank sheet")
  stroke(tab, "Tissue", vec2(60, 60), vec2(200, 60))
  stroke(tab, "Hunger", vec2(100, 60), vec2(100, 70))
  tab.type("Brush size", "6")
  stroke(tab, "Erase", vec2(160, 20), vec2(160, 100))
  look(tab)
  across = [40, 70, 100, 130, 160, 175, 220].map(x => paint_at(tab, vec2(F32(x), 60)))
  expect across == [:paper, :starved, :amber, :starved, :paper, :starved, :paper]
  expect paint_at(tab, vec2(70, 90)) == :paper
}

test "the caption asks for a narrow neck to be widened, and then it's fed" {
  set_time_limit(5m)
  tab = open_page()
  tab.click("Blank sheet")
  (left, right) = (vec2(60, 112), vec2(200, 112))
  tab.type("Brush size", "32")
  for lobe in [left, right] { tap(tab, lobe) }
  tab.type("Brush size", "4")
  stroke(tab, "Tissue", left, right)
  tab.type("Brush size", "10")
  for y in [F32(101), 123] { stroke(tab, "Erase", vec2(105, y), vec2(155, y)) }
  tab.click("Inlet")
  tap(tab, vec2(20, 112))
  wait(12s)
  expect caption(tab) == "Some tissue is too narrow for a branch. Widen it with the Tissue brush."

  tab.click("Tissue")
  tab.type("Brush size", "4")
  stroke(tab, "Tissue", vec2(95, 112), vec2(165, 112))
  wait(5s)
  expect figures(tab)[0] == "100%" and caption(tab).starts_with("Touch any branch")
}
