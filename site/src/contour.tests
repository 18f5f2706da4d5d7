import random
import ./mosaic
import ./testing/geometry { covered_by, flattened }

fn marked(cells: [CellId]) -> List<Bool> {
  var is_marked = List.filled(sheet.cell_count, false)
  for id in cells { is_marked[id] = true }
  is_marked
}

test "a path covers just its own cells, however they're scattered" (seed: u16, density: u8) {
  set_time_limit(3m)
  var rng = random.new(seed)
  center = [vec2(0, 0), vec2(288, 224), vec2(100, 100)][seed % 3]
  is_marked = marked(mosaic.cells_near(center, 12).filter(_ => rng.below(255) < density))
  expect covered_by(path(is_marked)) == is_marked
}

test "a path covers no cells, all of them, a checkerboard and single rows" {
  set_time_limit(3m)
  pattern = each(0..4)
  is_marked = List.filled_by(sheet.cell_count, id => {
    (column, row) = (id % sheet.columns, id / sheet.columns)
    [false, true, row < 20 and (column + row) % 2 == 0, row % 2 == 0][pattern]
  })

  expect covered_by(path(is_marked)) == is_marked
}

// A staircase turns by 90 degrees, and by 45 even with its corners cut.
test "a disc's outline is round, with no steps" {
  center = vec2(70, 112)
  is_marked =
    List.filled_by(sheet.cell_count, id => (mosaic.square_center(id) - center).length() < 32)
  [ring] = flattened(path(is_marked)) else panic("a disc has one outline")
  for k, (x, y) in ring {
    (to_x, to_y) = ring[(k + 1) % ring.size]
    (out, way) = (vec2(F32(x), F32(y)) - center, vec2(F32(to_x - x), F32(to_y - y)))
    expect (out.length() - 32).abs() < 0.4
    expect out.normalize_or_zero().dot(way.normalize_or_zero()).abs() < 0.25
  }
}
