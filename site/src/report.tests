import ./mosaic
import ./rules/drafts { route }

// An inlet 16 mm long feeds two patches, at its middle and its end. Each has 125 of the hungriest
// cells. 125 more cells that are half as hungry aren't fed.
fn sample() -> Organ {
  var organ = Organ(List.filled_by(sheet.cell_count, id => if id < 125 { 2 } else { 0 }))
  expect organ.add_inlet(route(none, List.filled_by(17, k => (128 * k, 2000))))
  for tip in [SegmentId(7), 15] {
    for id in mosaic.cells_near(mosaic.place_of(organ.network.segments[tip].line.to), 7)[..125] {
      organ.paint(id, 4)
      expect organ.feed(id, tip)
    }
  }

  organ
}

// The radii are 50 and 39.69 units, or 0.3906 and 0.3100 mm.
test "the totals agree with sums done by hand" {
  Totals { branches, percent_fed, flow, microliters } = totals(sample())
  expect (branches, percent_fed, flow, microliters.to_fixed(2)) == (2, 80, 10.0, "6.25")
}

test "a vessel is described by what lies beyond it" {
  expect describe_vessel(sample(), 0)
    == "This vessel is 0.78 mm wide and carries 10.00 mL a minute to 2 patches, which is 80.0% of the organ's demand."
  expect describe_vessel(sample(), 8)
    == "This vessel is 0.62 mm wide and carries 5.00 mL a minute to 1 patch, which is 40.0% of the organ's demand."
}

test "an empty sheet has nothing to count" {
  expect totals(Organ(List.filled(sheet.cell_count, 0))) == Totals {}
}

test "a choice is described by its valid routes" {
  microliter = 64 * 128 * 128 * 128
  verdicts: List<organ.Verdict> = [
    :valid(3 * microliter),
    :crosses,
    :valid(microliter / 2),
    :cramped,
  ]
  expect describe_choice(Choice { verdicts, chosen: 2 })
    == "This patch tried 4 junctions, of which 2 had a clear route."
      + " The one in green adds 0.500 µL of blood, where the worst would add 3.000."
  expect describe_choice(Choice { verdicts: [:valid(microliter)], chosen: 0 })
    == "This patch tried 1 junction, of which 1 had a clear route."
      + " The one in green adds 1.000 µL of blood."
}
