// The sheet that an organ is painted on. It's a grid of cells, and places on it are whole numbers,
// so that whether two vessels cross never depends on rounding.

pub const columns = 288
pub const rows = 224
pub const cell_count = columns * rows

// A cell is half a millimeter across.
pub const cell_size = 64
pub const units_per_mm = 128

pub const width = columns * cell_size
pub const height = rows * cell_size

pub type X = Int where 0 <= it < width
pub type Y = Int where 0 <= it < height
pub data Point { x: X, y: Y }

// Cells are numbered in rows from the top.
pub type CellId = Int where 0 <= it < cell_count

// This is none for a place that's off the sheet.
pub fn point_at(x: Int, y: Int) -> Point? { Point { x: try X.of(x), y: try Y.of(y) } }

pub fn cell_at(column: Int, row: Int) -> CellId? {
  if 0 <= column < columns and 0 <= row < rows { row * columns + column } else { none }
}

pub fn Point.cell(self) -> CellId { @y / cell_size * columns + @x / cell_size }

pub fn center_of(id: CellId) -> Point {
  claim result.cell() == id

  Point { x: id % columns * cell_size + cell_size / 2, y: id / columns * cell_size + cell_size / 2 }
}

pub fn Point.distance_squared(self, other: Point) -> Int {
  (dx, dy) = (@x - other.x, @y - other.y)
  dx * dx + dy * dy
}

pub fn Point.distance(self, other: Point) -> F64 { F64(@distance_squared(other)).sqrt() }

expect Point { x: 130, y: 64 }.cell() == cell_at(2, 1)
expect center_of(columns + 2) == Point { x: 160, y: 96 }
expect point_at(width, 0) is none and cell_at(columns, 0) is none and cell_at(0, -1) is none
