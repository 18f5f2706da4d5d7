import ../rules/sheet
import ../testing/routes { route }

// The vessel ends in the corner of the strip's first cell that's farthest from the rest.
test "a patch that's strung out along a thin strip is all within its tip's reach" {
  var organ = Organ(List.filled_by(sheet.cell_count, id => if 2 <= id < 20 { 1 } else { 0 }))
  expect organ.add_inlet(route(none, [(0, 0), (128, 0)]))
  patch = gather(organ, 2)
  for id in patch { expect organ.feed(id, 0) }
  expect patch == [2, 3, 4, 5, 6, 7, 8, 9] and cells_of(organ, 0) == patch
  expect not join_neighbor(edit organ, 10) and organ.cells[10].is_waiting()
}
