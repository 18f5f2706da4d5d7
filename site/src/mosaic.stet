// The sheet as a mosaic of irregular cells. Outside the rules, a place is a Vec2 that's measured in
// cells from the top left corner.
import shading { Vec2, random, vec2 }
import ./rules/sheet { CellId, Point }

pub const size: Vec2 = vec2(F32(sheet.columns), F32(sheet.rows))

pub fn place_of(point: Point) -> Vec2 { vec2(F32(point.x), F32(point.y)) / F32(sheet.cell_size) }

// This is none for a place that's off the sheet.
pub fn point_at(place: Vec2) -> Point? {
  scaled = place * F32(sheet.cell_size)
  sheet.point_at(try scaled.x.round().to_int(), try scaled.y.round().to_int())
}

pub fn cell_at(place: Vec2) -> CellId? { (try point_at(place)).cell() }

pub fn square_center(id: CellId) -> Vec2 {
  vec2(F32(id % sheet.columns), F32(id / sheet.columns)) + 0.5
}

// Each cell's nucleus is somewhere in its square, and the cell is drawn round that.
pub fn nucleus_at(column: i32, row: i32) -> Vec2 {
  seed = (row *% sheet.columns +% column) *% 2
  vec2(F32(column) + 0.15 + random(seed) * 0.7, F32(row) + 0.15 + random(seed +% 1) * 0.7)
}

pub fn nucleus(id: CellId) -> Vec2 { nucleus_at(i32(id % sheet.columns), i32(id / sheet.columns)) }

// The cells that share a side with this one.
pub fn neighbors(id: CellId) -> List<CellId> {
  (column, row) = (id % sheet.columns, id / sheet.columns)
  [(1, 0), (0, 1), (-1, 0), (0, -1)].filter_map(((dx, dy)) => sheet.cell_at(column + dx, row + dy))
}

// A cell, and those that share a side or a corner with it.
pub fn block_around(id: CellId) -> List<CellId> {
  (column, row) = (id % sheet.columns, id / sheet.columns)
  [-1, 0, 1].flat_map(dy => [-1, 0, 1].filter_map(dx => sheet.cell_at(column + dx, row + dy)))
}

// The cells whose nuclei are within `radius` of a place.
pub fn cells_near(place: Vec2, radius: F32) -> List<CellId> {
  (low, high) = (place - radius, place + radius + 1)
  var found = List<CellId>()
  for row in low.y.to_int_clamped(0, sheet.rows)..high.y.to_int_clamped(0, sheet.rows) {
    for column in low.x.to_int_clamped(0, sheet.columns)..high.x.to_int_clamped(0, sheet.columns) {
      id = row * sheet.columns + column
      if (nucleus(id) - place).length() <= radius { found.push(id) }
    }
  }

  found
}

test "a cell's nucleus is inside it" (id: CellId) { expect cell_at(nucleus(id)) == id }

test "the sheet doesn't wrap round at its edges" {
  expect neighbors(sheet.columns - 1) == [2 * sheet.columns - 1, sheet.columns - 2]
  expect cells_near(vec2(0, 1.5), 0.99) == [sheet.columns, 2 * sheet.columns]
  expect cells_near(vec2(-50, 900), 10).is_empty()
}
