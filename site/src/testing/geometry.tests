// Slow, plain geometry for tests, which shares nothing with the code that it checks.
import shading { Vec2 }
import ../mosaic
import ../naming/footprints { Leader }
import ../rules/sheet { CellId }

pub fn distance_from_stroke(id: CellId, from: Vec2, to: Vec2) -> F32 {
  (at, way) = (mosaic.nucleus(id) - from, to - from)
  (at - way * shading.saturate(at.dot(way) / max(way.length_squared(), 0.001))).length()
}

// Whether two lines have any place in common, by solving for where they meet.
pub fn do_cross(a: (F64, F64, F64, F64), b: (F64, F64, F64, F64)) -> Bool {
  (ax, ay, bx, by) = (a.2 - a.0, a.3 - a.1, b.2 - b.0, b.3 - b.1)
  (x, y, determinant) = (b.0 - a.0, b.1 - a.1, ax * by - ay * bx)
  if determinant == 0.0 {
    (start, end) = (x * ax + y * ay, (x + bx) * ax + (y + by) * ay)
    return x * ay == y * ax and max(start, end) >= 0.0 and min(start, end) <= ax * ax + ay * ay
  }

  0.0 <= (x * by - y * bx) / determinant <= 1.0 and 0.0 <= (x * ay - y * ax) / determinant <= 1.0
}

pub fn ends_of(leader: Leader) -> (F64, F64, F64, F64) {
  (F64(leader.from.x), F64(leader.from.y), F64(leader.to.x), F64(leader.to.y))
}

// The rings of a path, as many short lines.
pub fn flattened(path: Str) -> List<List<(F64, F64)>> {
  path.split('Z').list().filter(ring => not ring.is_empty()).map(ring => {
    numbers = ring[1..].replace("Q", " ")
      .words()
      .list()
      .map(word => word.to_float() else panic("not a number"))
    var points = List<(F64, F64)>()
    for at in 0..numbers.size - 2 by 4 {
      [x, y, by_x, by_y, to_x, to_y] = numbers[at..at + 6] else panic("not a curve")
      for step in 0..8 {
        t = F64(step) / 8.0
        (a, b, c) = ((1.0 - t) * (1.0 - t), 2.0 * t * (1.0 - t), t * t)
        points.push(((a * x + b * by_x + c * to_x) / 64.0, (a * y + b * by_y + c * to_y) / 64.0))
      }
    }

    points
  })
}

// Says of each cell whether a path winds round its center, by counting crossings along its row.
pub fn covered_by(path: Str) -> List<Bool> {
  var windings = List.filled(sheet.cell_count, 0)
  for ring in flattened(path) {
    for k, (x, y) in ring {
      (to_x, to_y) = ring[(k + 1) % ring.size]
      center = (max(y, to_y) - 0.5).ceil() - 0.5
      if not min(y, to_y) <= center < max(y, to_y) { continue }
      first =
        (x + (to_x - x) * (center - y) / (to_y - y) - 0.5).ceil().to_int_clamped(0, sheet.columns)
      row = center.to_int() else panic("not a row")
      for column in first..sheet.columns {
        windings[row * sheet.columns + column] += if to_y < y { 1 } else { -1 }
      }
    }
  }

  // So it's the same shape by either of SVG's fill rules.
  expect windings.all(count => count is 0 | 1)
  windings.map(count => count == 1)
}
