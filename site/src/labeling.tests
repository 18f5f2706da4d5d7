// Labels in a world, as it's painted, grown and undone.
import shading { vec2 }
import ./brush { Brush }
import ./mosaic
import ./report
import ./testing/pair { left_inlet, right_disc, right_inlet }
import ./testing/worlds { finish, label, listed, midpoint, stroke }
import ./world { Command, Refusal, World }

fn names(world: World) -> List<Text> { world.labels.all.map(label => label.name) }

test "the pair's inlets are labeled, and their territories follow hunger and a new lobe" {
  set_time_limit(2m)
  var world = pair.grown()
  before = copy world.draft
  for place in [left_inlet, right_inlet, vec2(140, 30)] { label(edit world, place) }
  expect label(edit world, vec2(33, 112)) fails Refusal.already_labeled(1)
  expect listed(world) == ["Territory 1, 32.20 mL/min, 71.9%", "Territory 2, 12.59 mL/min, 28.1%"]
  expect world.draft == before

  stroke(edit world, :hunger(:double), 32, [right_disc])
  finish(edit world)
  expect listed(world) == ["Territory 1, 32.20 mL/min, 56.1%", "Territory 2, 25.18 mL/min, 43.9%"]

  stroke(edit world, :tissue, 10, [vec2(70, 85), vec2(70, 60)])
  lobe = mosaic.cells_near(vec2(70, 65), 9)
  while world.is_growing() {
    world.step(0.1)
    atlas = world.atlas()
    for cell in lobe.map(id => world.organ().cells[id]) {
      expect atlas.owner_of(cell) == if cell.is_waiting() { none } else { 1 }
    }
  }

  expect world.atlas().flows(world.organ())[1] == world.organ().flows[0] > 3600
}

test "nested labels carve each other up, and a removed one gives its cells and number back" {
  set_time_limit(2m)
  var world = pair.nested()
  [_, branch, twig] =
    world.labels.all.map(label => world.organ().flows[label.vessel]) else panic("three")
  expect 0 < twig < branch < 3220
  expect world.atlas().flows(world.organ())[..4] == [1259, 3220 - branch, branch - twig, twig]

  third = report.legend(world)[2]
  world.obey(:unlabel(2))
  expect world.atlas().flows(world.organ())[..4] == [1259, 3220 - twig, 0, twig]
  expect report.legend(world)[1] == third
  label(edit world, right_inlet)
  expect listed(world)[1] == "Territory 2, 12.59 mL/min, 28.1%"
}

test "undoing a label's steps takes back no growth" {
  set_time_limit(2m)
  var world = pair.young()
  label(edit world, left_inlet)
  finish(edit world)
  tree = copy world.draft
  world.obey(:rename(1, "Hilar"))
  expect listed(world) == ["Hilar, 32.20 mL/min, 71.9%"]

  // None of these changes anything.
  for command in [Command.rename(1, " Hilar"), :rename(1, " "), :rename(2, "Polar"), :unlabel(2)] {
    world.obey(command)
  }

  world.obey(:unlabel(1))
  for expected in ["Hilar", "Territory 1", ""] {
    world.obey(:undo)
    expect names(world).join(", ") == expected and world.draft == tree
  }
}

test "a new tree drops the labels, and Undo brings them back with the old one" {
  set_time_limit(2m)
  var world = pair.nested()
  before = (copy world.draft, copy world.labels)
  world.obey(:open_inlet(right_inlet))
  expect world.offer is some(:remove_inlet(_))
  expect world.obey(:regrow(:add_inlet(vec2(3, 3)))) fails Refusal.not_on_offer
  world.obey(each(Command.regrow(none), :load(:hand), :regrow(:remove_inlet(before.0.stalks[1]))))
  expect listed(world) == []
  world.obey(:undo)
  expect (world.draft, world.labels) == before
}

test "a thirteenth label is refused, but a labeled vessel still finds its own" {
  var world = World.opening()
  for id in 0..world.organ().flows.size {
    if world.labels.all.size < 12 {
      _ = label(edit world, midpoint(world.organ(), id)) catch _ {}
    }
  }

  newest = midpoint(world.organ(), world.organ().flows.size - 1)
  expect label(edit world, newest) fails Refusal.too_many_labels
  expect label(edit world, midpoint(world.organ(), 2)) fails Refusal.already_labeled(1)
}

test "a name that's set as a stroke begins doesn't cut it short, or go with a pinch" {
  var world = pair.young()
  label(edit world, left_inlet)
  before = copy world.draft
  world.obey(:start_stroke(Brush { paint: :tissue, radius: 4 }, vec2(140, 30)))
  world.obey(:rename(1, "Hilar"))
  world.obey(:extend_stroke(vec2(180, 30)))
  expect mosaic.cells_near(vec2(180, 30), 3).all(id => world.organ().cells[id].hunger == 1)
  if each(false, true) {
    world.obey(:cancel_stroke)
  } else {
    for command in [Command.end_stroke, :undo] { world.obey(command) }
  }

  expect world.draft == before and names(world) == ["Hilar"]
  world.obey(:undo)
  expect world.draft == before and names(world) == ["Territory 1"]
}
