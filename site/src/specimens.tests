import ./rules/organ { Cell }
import ./testing/audit

test "every specimen is fed to the last cell, and keeps its flows" {
  set_time_limit(2m)
  specimen = each(Specimen.kidney, :lungs, :retina, :hand, :invented)
  var draft = specimen.draft(2)
  expect draft.stalks.size == specimen.stalks().size
  audit.grow_fully(edit draft.organ)
  expect audit.waiting_count(draft.organ) == 0
  expect draft.organ.flows == audit.flows_from_cells(draft.organ)
  expect draft.organ.flows.all(flow => flow > 0)
  expect audit.strays(draft.organ) == []

  // The rules allow 8 cells, but nine cells in ten are far nearer to their tips than that.
  distances = audit.distances_to_tips(draft.organ)
  expect distances[distances.size * 9 / 10] < 2.5 and distances[distances.size - 1] < 8
}

test "an invented organ is all one piece, which is joined to its inlet" {
  set_time_limit(2m)
  organ = Specimen.invented.draft(each(3..15)).organ
  expect audit.reachable_count(organ) == organ.cells.count(cell => cell.hunger > 0) > 10_000
}

// Whether a cell is inside the picture's outline, which is where the blurred tissue is half there.
fn is_in_outline(cells: [Cell], id: sheet.CellId) -> Bool {
  var sum: F32 = 0
  for other in mosaic.cells_near(mosaic.square_center(id), 6) {
    away = (mosaic.square_center(other) - mosaic.square_center(id)).length() / 1.5
    if cells[other].hunger > 0 { sum += shading.exp(-0.5 * away * away) }
  }

  sum / (2 * 3.1416 * 1.5 * 1.5) > 0.5
}

// A cell that's farther than this from the outline would be drawn as a speck of its own.
test "every cell of the lungs is in their outline, or touches one that is" {
  set_time_limit(5m)
  cells = Specimen.lungs.draft(each(1..60)).organ.cells
  for id, cell in cells {
    if cell.hunger == 0 or mosaic.block_around(id).all(other => cells[other].hunger > 0) {
      continue
    }

    expect (mosaic.neighbors(id) + [id]).any(near => is_in_outline(cells, near))
  }
}
