import shading { vec2 }
import ./draft { InletRefusal }
import ./mosaic
import ./report
import ./testing/worlds { add_inlet, finish, offer_after, stroke }

fn run_for(edit world: World, seconds: Int) {
  for _ in 0..seconds * 10 { world.step(0.1) }
}

// The end of one of the kidney's segments. The first forty are its stalk.
fn at_segment(world: World, id: SegmentId) -> Aim {
  Aim { place: mosaic.place_of(world.organ().network.segments[id].line.to), slack: 2 }
}

const bare_paper = Aim { place: vec2(5, 5), slack: 2 }

test "hovering shades a vessel until the pointer leaves it" {
  var world = World(:kidney, 1)
  world.obey(:hover(at_segment(world, 5)))
  expect world.touched?.vessel is some(5 | 6)
  world.obey(:hover(bare_paper))
  expect world.touched is none
}

test "injected dye stays until something else is pressed" {
  var world = World(:kidney, 1)
  world.obey(:inject(at_segment(world, 5)))
  world.obey(:hover(at_segment(world, 20)))
  world.obey(:hover(none))
  expect world.touched?.vessel is some(5 | 6)
  world.obey(:inject(bare_paper))
  expect world.touched is none
}

test "no segment is shown growing before its parent has finished" {
  var world = World(:kidney, 1)
  run_for(edit world, 8)
  moments = world.growth.timeline.segments
  expect moments.size == world.organ().flows.size > 500
  for id, segment in world.organ().network.segments {
    if segment.parent is some(parent) { expect moments[id].starts >= moments[parent].ends }
  }
}

test "regrowing keeps the tissue and the inlets, and grows a different tree" {
  var world = World(:lungs, 1)
  start = copy world.organ()
  run_for(edit world, 3)
  first = copy world.organ().network.segments
  world.obey(:inject(at_segment(world, first.size - 1)))
  world.obey(:regrow(none))
  expect world.organ() == start and world.touched is none
  run_for(edit world, 3)
  expect world.organ().network.segments[start.flows.size] != first[start.flows.size]
}

test "nothing grows while the brush is down, and then new tissue is fed" {
  var world = World(:kidney, 1)
  segments = world.organ().flows.size
  world.obey(:start_stroke(Brush { paint: :tissue, radius: 8 }, vec2(144, 30)))
  world.obey(:extend_stroke(vec2(144, 8)))
  run_for(edit world, 2)
  expect world.organ().flows.size == segments

  world.obey(:end_stroke)
  expect world.offer is none
  run_for(edit world, 20)
  expect mosaic.cells_near(vec2(144, 8), 6).any(id => world.organ().cells[id].tip is not none)
}

test "an inlet is refused far from tissue, off the sheet, or on top of another" {
  var world = World(:kidney, 1)
  first = copy world.draft.stalks[0]
  expect world.obey(:open_inlet(vec2(3, 3))) fails InletRefusal.no_tissue
  expect world.obey(:open_inlet(vec2(144, -1))) fails InletRefusal.no_tissue
  world.obey(:open_inlet(first.mouth + 1))
  expect world.offer == :remove_inlet(first) and world.draft.stalks == [first]
  world.obey(:open_inlet(vec2(144, 100)))
  expect world.draft.stalks.size == 2
    and world.growth.timeline.segments.size == world.organ().flows.size
}

test "tissue that has vessels is only erased by growing a new tree" {
  var world = World(:kidney, 1)
  end = world.draft.stalks[0].end
  offered = offer_after(edit world, :eraser, 6, [end])
  expect mosaic.cells_near(end, 6).any(id => world.organ().cells[id].hunger > 0)
  world.obey(:regrow(offered))
  expect mosaic.cells_near(end, 6).all(id => world.organ().cells[id].hunger == 0)
}

test "an inlet that can't be had even by regrowing leaves the tree alone" {
  var world = World(:kidney, 1)
  run_for(edit world, 1)
  before = copy world.organ()
  expect world.draft.cleared(:add_inlet(vec2(3, 3))) fails InletRefusal.no_tissue
  expect world.obey(:regrow(:add_inlet(vec2(3, 3)))) fails Refusal.not_on_offer
  expect world.organ() == before
}

test "a paused tree doesn't grow, and a studied one gains a branch every few seconds" {
  var world = World(:kidney, 1)
  world.obey(:set_pace(:paused))
  run_for(edit world, 2)
  expect report.totals(world.organ()).branches == 1
  world.obey(:set_pace(:study))
  run_for(edit world, 9)
  expect report.totals(world.organ()).branches == 4 and world.growth.showings.size == 1
}

test "undo brings back the tree as it was before each change, fully drawn" {
  var world = World(:kidney, 1)
  run_for(edit world, 2)
  expect not world.can_undo()
  first = copy world.draft
  stroke(edit world, :hunger(:double), 30, [vec2(144, 100)])
  run_for(edit world, 1)
  second = copy world.draft
  world.obey(:load(:hand))
  world.obey(:inject(at_segment(world, 5)))

  world.obey(:undo)
  expect world.draft == second and world.touched is none
  world.obey(:undo)
  expect world.draft == first and not world.can_undo()
  expect world.growth.timeline.segments.all(moments => F64(moments.ends) < world.time)
}

// The first finger makes a mark, which the second takes back.
fn pinch(edit world: World) {
  world.obey(:start_stroke(Brush { paint: :tissue, radius: 8 }, vec2(20, 20)))
  world.obey(:cancel_stroke)
}

test "a pinch with a brush in hand leaves the dye" {
  var world = World(:kidney, 1)
  world.obey(:inject(at_segment(world, 5)))
  pinch(edit world)
  expect world.touched?.vessel is some(5 | 6)
}

test "a pinch costs none of Undo's twenty steps" {
  var world = World(:kidney, 1)
  for _ in 0..20 { world.obey(:load(:blank)) }
  pinch(edit world)
  for _ in 0..20 { world.obey(:undo) }
  expect world.draft.stalks == World(:kidney, 1).draft.stalks
}

test "a stroke that's cut short by another change is a step of its own" {
  (brush, place) = (Brush { paint: :tissue, radius: 8 }, vec2(20, 20))
  var world = World(:kidney, 1)
  first = copy world.draft
  world.obey(:start_stroke(brush, place))
  marked = copy world.draft
  world.obey(
    each(Command.regrow(none), :load(:hand), :open_inlet(place), :start_stroke(brush, place + 5))
  )
  world.obey(:undo)
  expect world.draft == marked and marked != first
  world.obey(:undo)
  expect world.draft == first and not world.can_undo()
}

test "strokes that change nothing don't use up Undo, and erasing is still offered" {
  set_time_limit(2m)
  var world = World(:kidney, 1)
  finish(edit world)
  kidney = copy world.draft
  world.obey(:load(:blank))
  for _ in 0..20 { stroke(edit world, :eraser, 14, [vec2(144, 100)]) }
  stroke(edit world, :hunger(:double), 14, [vec2(144, 100)])
  world.obey(:undo)
  is_back = world.draft == kidney
  expect is_back

  expect offer_after(edit world, :eraser, 14, [vec2(144, 100)]) is some(:erase(_))
  expect not world.can_undo()
}

test "an offer to tone tissue down doesn't bring back any that has been erased since" {
  var world = World(:blank, 1)
  for paint in [brush.Paint.tissue, :hunger(:fourfold)] {
    stroke(edit world, paint, 14, [vec2(60, 60)])
  }

  add_inlet(edit world, vec2(40, 60))
  finish(edit world)
  offer = offer_after(edit world, :hunger(:plain), 14, [vec2(60, 60)])
  world.obey(:regrow(offer_after(edit world, :eraser, 14, [vec2(80, 60)])))
  expect world.obey(:regrow(offer)) fails Refusal.not_on_offer

  // Nor would it if it could still be taken.
  left = world.organ().cells.map(cell => min(cell.hunger, 1))
  is_plain = world.draft.cleared(offer).organ.cells.map(cell => cell.hunger) == left
  expect is_plain and 0 < left.count(hunger => hunger > 0) < 550
}
