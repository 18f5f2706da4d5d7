import ./audit

test "every specimen is fed to the last cell, and keeps its flows" {
  set_time_limit(2m)
  specimen = each(Specimen.kidney, :lungs, :retina, :hand, :invented)
  var draft = specimen.draft(2)
  expect draft.stalks.size == specimen.stalks().size
  audit.grow_fully(edit draft.organ)
  expect audit.waiting_count(draft.organ) == 0
  expect draft.organ.flows == audit.flows_from_cells(draft.organ)
  expect draft.organ.flows.all(flow => flow > 0)
  expect audit.strays(draft.organ) == []

  // The rules allow 8 cells, but nine cells in ten are far nearer to their tips than that.
  distances = audit.distances_to_tips(draft.organ)
  expect distances[distances.size * 9 / 10] < 2.5 and distances[distances.size - 1] < 8
}

test "an invented organ is all one piece, which is joined to its inlet" {
  set_time_limit(2m)
  organ = Specimen.invented.draft(each(3..15)).organ
  expect audit.reachable_count(organ) == organ.cells.count(cell => cell.hunger > 0) > 10_000
}
