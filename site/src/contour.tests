import random
import ./mosaic

// The rings of a path, as many short lines.
fn flattened(path: Str) -> List<List<(F64, F64)>> {
  path.split('Z').list().filter(ring => not ring.is_empty()).map(ring => {
    numbers = ring[1..].replace("Q", " ")
      .words()
      .list()
      .map(word => word.to_float() else panic("not a number"))
    var points = List<(F64, F64)>()
    for at in 0..numbers.size - 2 by 4 {
      [x, y, by_x, by_y, to_x, to_y] = numbers[at..at + 6] else panic("not a curve")
      for step in 0..8 {
        t = F64(step) / 8.0
        (a, b, c) = ((1.0 - t) * (1.0 - t), 2.0 * t * (1.0 - t), t * t)
        points.push(((a * x + b * by_x + c * to_x) / 64.0, (a * y + b * by_y + c * to_y) / 64.0))
      }
    }

    points
  })
}

// Says of each cell whether a path winds round its center, by counting crossings along its row.
pub fn covered_by(path: Str) -> List<Bool> {
  var windings = List.filled(sheet.cell_count, 0)
  for ring in flattened(path) {
    for k, (x, y) in ring {
      (to_x, to_y) = ring[(k + 1) % ring.size]
      center = (max(y, to_y) - 0.5).ceil() - 0.5
      if not min(y, to_y) <= center < max(y, to_y) { continue }
      first =
        (x + (to_x - x) * (center - y) / (to_y - y) - 0.5).ceil().to_int_clamped(0, sheet.columns)
      row = center.to_int() else panic("not a row")
      for column in first..sheet.columns {
        windings[row * sheet.columns + column] += if to_y < y { 1 } else { -1 }
      }
    }
  }

  // So it's the same shape by either of SVG's fill rules.
  expect windings.all(count => count is 0 | 1)
  windings.map(count => count == 1)
}

fn marked(cells: [CellId]) -> List<Bool> {
  var is_marked = List.filled(sheet.cell_count, false)
  for id in cells { is_marked[id] = true }
  is_marked
}

test "a path covers just its own cells, however they're scattered" (seed: u16, density: u8) {
  set_time_limit(3m)
  var rng = random.new(seed)
  center = [vec2(0, 0), vec2(288, 224), vec2(100, 100)][seed % 3]
  is_marked = marked(mosaic.cells_near(center, 12).filter(_ => rng.below(255) < density))
  expect covered_by(path(is_marked)) == is_marked
}

test "a path covers no cells, all of them, a checkerboard and single rows" {
  set_time_limit(3m)
  pattern = each(0..4)
  is_marked = List.filled_by(sheet.cell_count, id => {
    (column, row) = (id % sheet.columns, id / sheet.columns)
    [false, true, row < 20 and (column + row) % 2 == 0, row % 2 == 0][pattern]
  })

  expect covered_by(path(is_marked)) == is_marked
}

// A staircase turns by 90 degrees, and by 45 even with its corners cut.
test "a disc's outline is round, with no steps" {
  center = vec2(70, 112)
  is_marked =
    List.filled_by(sheet.cell_count, id => (mosaic.square_center(id) - center).length() < 32)
  [ring] = flattened(path(is_marked)) else panic("a disc has one outline")
  for k, (x, y) in ring {
    (to_x, to_y) = ring[(k + 1) % ring.size]
    (out, way) = (vec2(F32(x), F32(y)) - center, vec2(F32(to_x - x), F32(to_y - y)))
    expect (out.length() - 32).abs() < 0.4
    expect out.normalize_or_zero().dot(way.normalize_or_zero()).abs() < 0.25
  }
}
