import random
import shading { vec2 }
import ./mosaic
import ./rules/sheet { CellId }
import ./testing/routes { route }
import ./testing/worlds { add_inlet, finish, stroke }

// An inlet 16 mm long feeds two patches, at its middle and its end. Each has 125 of the hungriest
// cells. 125 more cells that are half as hungry aren't fed.
fn sample() -> Organ {
  var organ = Organ(List.filled_by(sheet.cell_count, id => if id < 125 { 2 } else { 0 }))
  expect organ.add_inlet(route(none, List.filled_by(17, k => (128 * k, 2000))))
  for tip in [SegmentId(7), 15] {
    for id in mosaic.cells_near(mosaic.place_of(organ.network.segments[tip].line.to), 7)[..125] {
      organ.paint(id, 4)
      expect organ.feed(id, tip)
    }
  }

  organ
}

// The radii are 50 and 39.69 units, or 0.3906 and 0.3100 mm.
test "the totals agree with sums done by hand" {
  Totals { branches, percent_fed, flow, microliters } = totals(sample())
  expect (branches, percent_fed, flow, microliters.to_fixed(2)) == (2, 80, 10.0, "6.25")
}

test "a vessel is described by what lies beyond it" {
  expect describe_vessel(sample(), 0)
    == "This vessel is 0.78 mm wide and carries 10.00 mL a minute to 2 patches, which is 80.0% of the organ's demand."
  expect describe_vessel(sample(), 8)
    == "This vessel is 0.62 mm wide and carries 5.00 mL a minute to 1 patch, which is 40.0% of the organ's demand."
}

test "an empty sheet has nothing to count" {
  expect totals(Organ(List.filled(sheet.cell_count, 0))) == Totals {}
}

test "a choice is described by its valid routes" {
  microliter = 64 * 128 * 128 * 128
  verdicts: List<organ.Verdict> = [
    :valid(3 * microliter),
    :crosses,
    :valid(microliter / 2),
    :cramped,
  ]
  expect describe_choice(Choice { verdicts, chosen: 2 })
    == "This patch tried 4 junctions, of which 2 had a clear route."
      + " The one in green adds 0.500 µL of blood, where the worst would add 3.000."
  expect describe_choice(Choice { verdicts: [:valid(microliter)], chosen: 0 })
    == "This patch tried 1 junction, of which 1 had a clear route."
      + " The one in green adds 1.000 µL of blood."
}

const too_narrow = "Some tissue is too narrow for a branch. Widen it with the Tissue brush."

const out_of_reach =
  "No vessel can reach the pale tissue. Paint a bridge to it, or give it an inlet."

test "a neck that's too narrow isn't said to be out of reach, and an island is" {
  var world = World(:blank, 1)
  (left, right) = (vec2(60, 112), vec2(200, 112))
  for lobe in [left, right] { stroke(edit world, :tissue, 32, [lobe]) }
  stroke(edit world, :tissue, 4, [left, right])
  for y in [F32(101), 123] {
    stroke(edit world, :eraser, 10, [vec2(105, y), vec2(155, y)])
  }

  add_inlet(edit world, vec2(20, 112))
  finish(edit world)
  expect caption(world) == too_narrow

  stroke(edit world, :tissue, 4, [vec2(95, 112), vec2(165, 112)])
  finish(edit world)
  expect totals(world.organ()).percent_fed == 100

  stroke(edit world, :tissue, 14, [vec2(130, 30)])
  finish(edit world)
  expect caption(world) == out_of_reach
}

// What the caption should say once growth has ended, found by spreading out from the fed cells.
fn expected_caption(organ: Organ) -> Str {
  var joined = Set<CellId>(), done = 0
  for id, cell in organ.cells {
    if cell.tip is not none { joined.add(id) }
  }

  while done < joined.size {
    joined.extend(mosaic.neighbors(joined.key_at(done)).filter(id => organ.cells[id].hunger > 0))
    done += 1
  }

  if joined.keys().any(id => organ.cells[id].tip is none) { return too_narrow }
  if organ.cells.any(cell => cell.is_waiting()) { return out_of_reach }
  "Touch any branch to shade the territory that it supplies."
}

// A fine brush makes threads that are one or two cells wide, and specks that meet at a corner.
test "the caption gives the true reason for pale tissue, whatever the shape" (seed: u16) {
  set_time_limit(2m)
  var rng = random.new(seed), world = World(:blank, 1)
  hub = vec2(30, 30)
  stroke(edit world, :tissue, 6, [hub])
  for _ in 0..2 {
    way = shading.direction(F32(rng.float()) * 6.3)
    (from, to) = (hub + way * F32(4 + rng.below(6)), hub + way * F32(10 + rng.below(20)))
    stroke(edit world, :tissue, 0.6 + F32(rng.float()) * 2, [from, to])
  }

  add_inlet(edit world, hub)
  expect caption(world).starts_with("Touch any branch")
  finish(edit world)
  expect caption(world) == expected_caption(world.organ())
}
