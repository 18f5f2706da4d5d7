import ./rules/drafts { route }

// An inlet 2 mm long feeds two patches of 4,000 cells, at its middle and its end. 1,000 more cells
// that are twice as hungry aren't fed.
fn sample() -> Organ {
  var organ = Organ(List.filled_by(sheet.cell_count, id => if id < 8000 {
    1
  } else if id < 9000 {
    2
  } else {
    0
  }))

  expect organ.add_inlet(route(none, [(0, 0), (128, 0), (256, 0)]))
  for id in 0..8000 { organ.feed(id, id / 4000) }
  organ
}

// The radii are 100 and 79.37 units, or 0.7813 and 0.6201 mm.
test "the totals agree with sums done by hand" {
  Totals { branches, percent_fed, flow, microliters } = totals(sample())
  expect (branches, percent_fed, flow, microliters.to_fixed(2)) == (2, 80, 80.0, "3.13")
}

test "a vessel is described by what lies beyond it" {
  expect describe_vessel(sample(), 0)
    == "This vessel is 1.56 mm wide and carries 80.00 mL a minute to 2 patches, which is 80.0% of the organ's demand."
  expect describe_vessel(sample(), 1)
    == "This vessel is 1.24 mm wide and carries 40.00 mL a minute to 1 patch, which is 40.0% of the organ's demand."
}

test "an empty sheet has nothing to count" {
  expect totals(Organ(List.filled(sheet.cell_count, 0))) == Totals {}
}

test "a choice is described by its valid routes" {
  microliter = 64 * 128 * 128 * 128
  verdicts: List<organ.Verdict> = [
    :valid(3 * microliter),
    :crosses,
    :valid(microliter / 2),
    :cramped,
  ]
  expect describe_choice(Choice { verdicts, chosen: 2 })
    == "This patch tried 4 junctions, of which 2 had a clear route."
      + " The one in green adds 0.500 µL of blood, where the worst would add 3.000."
  expect describe_choice(Choice { verdicts: [:valid(microliter)], chosen: 0 })
    == "This patch tried 1 junction, of which 1 had a clear route."
      + " The one in green adds 1.000 µL of blood."
}
