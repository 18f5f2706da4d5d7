// Draws a smooth line round some cells, as an SVG path.
import shading { Vec2, clamp, vec2 }
import ./rules/sheet { CellId }

// A side of a cell. `out` is the step across it, to a cell that's not one of the shape's.
data Side { column: Int, row: Int, out: (Int, Int) }

const steps: [(Int, Int); 4] = [(0, -1), (1, 0), (0, 1), (-1, 0)]

// The path encloses the centers of the cells that are marked, and no others. It's in the sheet's
// units.
pub fn path(is_marked: [Bool]) -> Text {
  var written = "", traced = Set<Side>()
  for id in 0..sheet.cell_count {
    if not is_marked[id] { continue }
    for out in steps {
      var side = Side { column: id % sheet.columns, row: id / sheet.columns, out }
      var ring = List<Side>()
      if has(is_marked, side.column + out.0, side.row + out.1) { continue }
      while traced.add(side) {
        ring.push(side)
        side = side.next(is_marked)
      }

      if not ring.is_empty() { add_curve(edit written, relaxed(ring)) }
    }
  }

  written
}

fn has(is_marked: [Bool], column: Int, row: Int) -> Bool {
  sheet.cell_at(column, row) is some(id) and is_marked[id]
}

// Goes on clockwise round the shape.
fn Side.next(self, is_marked: [Bool]) -> Side {
  (out_x, out_y) = @out
  (column, row) = (@column - out_y, @row + out_x)
  if not has(is_marked, column, row) { return Side { ..self, out: (-out_y, out_x) } }
  if not has(is_marked, column + out_x, row + out_y) { return Side { column, row, out: @out } }
  Side { column: column + out_x, row: row + out_y, out: (out_y, -out_x) }
}

// A corner stays this much of a cell away from the centers on each side of it.
const clearance: F32 = 0.15

// Each side gives a corner, which can slide between its cell's center and the next one's, but never
// past either. They slide until each bulges about as much as its neighbors do.
fn relaxed(ring: [Side]) -> List<Vec2> {
  count = ring.size
  var depths = List.filled(count, F32(0.5))
  for _ in 0..40 {
    corners = List.filled_by(count, k => ring[k].corner(depths[k]))
    bulges = List.filled_by(
      count,
      k => depths[k]
        - ring[k].depth_between(corners[(k + count - 1) % count], corners[(k + 1) % count]),
    )
    for k, bulge in bulges {
      wanted = (bulges[(k + count - 1) % count] + bulges[(k + 1) % count]) / 2
      depths[k] = clamp(depths[k] + (wanted - bulge) * 0.35, clearance, 1 - clearance)
    }
  }

  List.filled_by(count, k => ring[k].corner(depths[k]))
}

fn Side.normal(self) -> Vec2 { vec2(F32(@out.0), F32(@out.1)) }

// `depth` is measured outward from the cell's center.
fn Side.corner(self, depth: F32) -> Vec2 { vec2(F32(@column), F32(@row)) + 0.5 + @normal() * depth }

// The depth at which its corner would be in line with those before and after it.
fn Side.depth_between(self, before: Vec2, after: Vec2) -> F32 {
  (center, along) = (@corner(0), @normal().perpendicular())
  (before.mix(after, (center - before).dot(along) / (after - before).dot(along)) - center).dot(
    @normal()
  )
}

// Each corner is rounded off between the middles of its two edges, where no cell's center can be.
fn add_curve(edit written: Text, corners: [Vec2]) {
  written.add("M{units(corners[corners.size - 1].mix(corners[0], 0.5))}")
  for k, corner in corners {
    written.add("Q{units(corner)} {units(corner.mix(corners[(k + 1) % corners.size], 0.5))}")
  }

  written.add("Z")
}

fn units(place: Vec2) -> Text {
  scaled = place * F32(sheet.cell_size)
  "{F64(scaled.x).to_fixed(1)} {F64(scaled.y).to_fixed(1)}"
}
