// Where the paper isn't bare. Growth doesn't change that, so names stay put while a tree grows.
import ../mosaic
import ../rules/organ { Organ }
import ../rules/sheet { columns, rows }
import ./footprints { Rect }

// Has, for each corner of a cell, how many cells above it and to its left aren't bare.
pub type Cover { counts: List<i32> }

// A stalk is given this many cells on each side to thicken into.
const stalk_room: F32 = 4

pub fn Cover.of(organ: Organ) -> Cover {
  var is_covered = organ.cells.map(cell => cell.hunger > 0)
  for segment in organ.network.segments {
    if not segment.is_stalk { continue }
    for id in mosaic.cells_near(mosaic.place_of(segment.line.from), stalk_room) {
      is_covered[id] = true
    }
  }

  var counts = List.filled(corner(columns, rows) + 1, i32(0))
  for row in 0..rows {
    var in_row: i32 = 0
    for column in 0..columns {
      if is_covered[row * columns + column] { in_row += 1 }
      counts[corner(column + 1, row + 1)] = counts[corner(column + 1, row)] + in_row
    }
  }

  Cover { counts }
}

fn corner(column: Int, row: Int) -> Int { row * (columns + 1) + column }

// How many of the cells under a rectangle aren't bare. Beyond the sheet, all is bare.
pub fn Cover.under(self, rect: Rect) -> Int {
  (left, right) =
    (rect.low.x.to_int_clamped(0, columns), rect.high.x.ceil().to_int_clamped(0, columns))
  (top, bottom) = (rect.low.y.to_int_clamped(0, rows), rect.high.y.ceil().to_int_clamped(0, rows))
  @counts[corner(right, bottom)]
    - @counts[corner(left, bottom)]
    - @counts[corner(right, top)]
    + @counts[corner(left, top)]
}
