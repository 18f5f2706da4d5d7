import shading { vec2 }
import test_tabs { open_tab, wait }
import ./viewer { count_near, look, open_page, paint_at }

with test_tabs

// These are places on the first screen's kidney.
const margin = vec2(20, 20)
const core = vec2(110, 100)
const rim = vec2(144, 28)
const stalk = vec2(140.5, 180)

test "the page opens on a pale kidney with a hungry rim, which blushes as the tree grows" {
  set_time_limit(3m)
  tab = open_page()
  look(tab)
  expect paint_at(tab, margin) == :paper
  expect count_near(tab, core, :starved) > 20 and count_near(tab, rim, :amber) > 20
  expect count_near(tab, stalk, :artery) < 10

  wait(45s)
  look(tab)
  expect count_near(tab, core, :blush) > 12 and count_near(tab, core, :starved) == 0
  expect count_near(tab, stalk, :artery) > 15
}

test "the picture comes back after the GPU is lost" {
  tab = open_page()
  tab.lose_gpu(missing_for: 1s)
  wait(3s)
  look(tab)
  expect paint_at(tab, margin) == :paper and count_near(tab, rim, :amber) > 15
}

test "a browser that has no GPU is told so" {
  expect open_tab("/").is_visible("This page needs WebGPU.")
}
