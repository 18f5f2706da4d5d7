import ./rules/drafts { route }

// An inlet 2 mm long feeds two patches of 4,000 cells, at its middle and its end. 1,000 more cells
// that are twice as hungry aren't fed.
fn sample() -> Organ {
  var organ = Organ(List.filled_by(sheet.cell_count, id => if id < 8000 {
    1
  } else if id < 9000 {
    2
  } else {
    0
  }))

  expect organ.add_inlet(route(none, [(0, 0), (128, 0), (256, 0)]))
  for id in 0..8000 { organ.feed(id, id / 4000) }
  organ
}

// The radii are 100 and 79.37 units, or 0.7813 and 0.6201 mm.
test "the totals agree with sums done by hand" {
  Totals { branches, percent_fed, flow, microliters } = totals(sample())
  expect (branches, percent_fed, flow, microliters.to_fixed(2)) == (2, 80, 80.0, "3.13")
}

test "a vessel is described by what lies beyond it" {
  expect describe_vessel(sample(), 0)
    == "This vessel is 1.56 mm wide and carries 80.00 mL a minute to 2 patches, which is 80.0% of the organ's demand."
  expect describe_vessel(sample(), 1)
    == "This vessel is 1.24 mm wide and carries 40.00 mL a minute to 1 patch, which is 40.0% of the organ's demand."
}

test "an empty sheet has nothing to count" {
  expect totals(Organ(List.filled(sheet.cell_count, 0))) == Totals {}
}
