// The organs that she can start from.
import shading { vec2 }
import test_tabs { wait }
import ../testing/kidney { core, margin, rim, stalk }
import ../testing/viewer { count_near, figures, grow_on, look, open_page, paint_at }

with test_tabs

test "the page opens on a pale kidney with a hungry rim, and a young tree" {
  set_time_limit(3m)
  tab = open_page()
  look(tab)
  expect paint_at(tab, margin) == :paper
  expect count_near(tab, core, :starved) > 20 and count_near(tab, rim, :amber) > 20
  expect 0 < count_near(tab, stalk, :artery) < 12
  expect figures(tab)[0] == "2%"
}

test "a specimen replaces the kidney, and regrowing starts its tree again" {
  set_time_limit(3m)
  tab = open_page()
  tab.click("Lungs")
  wait(10s)
  look(tab)
  expect paint_at(tab, vec2(144, 28)) == :paper and count_near(tab, vec2(80, 100), :starved) > 5
  expect figures(tab)[0] != "0%"

  tab.click("Regrow")
  wait(300ms)
  expect figures(tab)[0] == "0%"
}

test "each specimen grows its own tree, to the last cell" {
  set_time_limit(10m)
  tab = open_page()
  grow_on(tab)
  var grown = [figures(tab)].list()
  for specimen in ["Lungs", "Retina", "Hand", "Invented"] {
    tab.click(specimen)
    grow_on(tab)
    grown.push(figures(tab))
  }

  expect grown.map(shown => "{shown[0]}, {shown[1]}, {shown[3]}") == [
    "100%, 5,175, 1127.7 µL",
    "100%, 3,724, 687.5 µL",
    "100%, 4,360, 726.1 µL",
    "100%, 3,193, 826.7 µL",
    "100%, 3,162, 657.8 µL",
  ]
}
