// The short straight lines that vessels are made of, what it means for two of them to cross, and
// which cells one runs through.
import ./sheet { CellId, Point, cell_size }

part proofs/lines

// No line reaches farther than this across or down, so only its neighbors can cross it.
pub const max_step = 128

pub data Line { from: Point, to: Point }
  where from != to and (to.x - from.x).abs() <= max_step and (to.y - from.y).abs() <= max_step

// This is none if the points are the same, or too far apart.
pub fn between(from: Point, to: Point) -> Line? {
  if from == to or (to.x - from.x).abs() > max_step or (to.y - from.y).abs() > max_step {
    return none
  }

  Line { from, to }
}

// The length, to the nearest whole unit.
pub fn Line.length(self) -> u8 { u8(@from.distance(@to).round().to_int_clamped(0, 255)) }

// How far a point is from the nearest part of the line.
pub fn Line.distance_to(self, point: Point) -> F64 {
  (across, down) = (F64(@to.x - @from.x), F64(@to.y - @from.y))
  (x, y) = (F64(point.x - @from.x), F64(point.y - @from.y))
  along = ((x * across + y * down) / (across * across + down * down)).clamp(0.0, 1.0)
  ((x - along * across).powi(2) + (y - along * down).powi(2)).sqrt()
}

// How near two lines that don't cross come to each other.
pub fn Line.gap_to(self, other: Line) -> F64 {
  min(
    min(@distance_to(other.from), @distance_to(other.to)),
    min(other.distance_to(@from), other.distance_to(@to)),
  )
}

// Even a touch counts as crossing. The one exception is that a later line may start at either end
// of an earlier one, so long as it doesn't run along it.
pub fn cross(earlier: Line, later: Line) -> Bool {
  claim if result { (earlier.from.x - later.from.x).abs() <= 2 * max_step }
  claim if result { (earlier.from.y - later.from.y).abs() <= 2 * max_step }

  if not boxes_overlap(earlier, later) { return false }
  if later.from == earlier.to { return head_the_same_way(later.from, earlier.from, later.to) }
  if later.from == earlier.from { return head_the_same_way(later.from, earlier.to, later.to) }
  straddles(earlier, later) and straddles(later, earlier)
}

fn boxes_overlap(a: Line, b: Line) -> Bool {
  min(a.from.x, a.to.x) <= max(b.from.x, b.to.x)
    and min(b.from.x, b.to.x) <= max(a.from.x, a.to.x)
    and min(a.from.y, a.to.y) <= max(b.from.y, b.to.y)
    and min(b.from.y, b.to.y) <= max(a.from.y, a.to.y)
}

// Whether `line` has an end on each side of `other`, or one that's in line with it.
fn straddles(line: Line, other: Line) -> Bool {
  (first, second) = (turn(other.from, other.to, line.from), turn(other.from, other.to, line.to))
  min(first, second) <= 0 <= max(first, second)
}

fn head_the_same_way(start: Point, a: Point, b: Point) -> Bool {
  turn(start, a, b) == 0
    and (a.x - start.x) * (b.x - start.x) + (a.y - start.y) * (b.y - start.y) > 0
}

// The sign says which side of the way from `start` to `a` the point `b` is on.
fn turn(start: Point, a: Point, b: Point) -> Int {
  (a.x - start.x) * (b.y - start.y) - (a.y - start.y) * (b.x - start.x)
}

// Whether the place that's s/n of the way along `a` is the one that's t/n of the way along `b`.
spec fn meet_at(a: Line, b: Line, s: Int, t: Int, n: Int) -> Bool {
  n > 0
    and 0 <= s <= n
    and 0 <= t <= n
    and a.from.x * n + (a.to.x - a.from.x) * s == b.from.x * n + (b.to.x - b.from.x) * t
    and a.from.y * n + (a.to.y - a.from.y) * s == b.from.y * n + (b.to.y - b.from.y) * t
}

// This is what `cross` is for, said without its formulas: lines that it lets through have no place
// in common, except where the later one starts from an end of the earlier.
pub proof fn only_meet_at_a_joint(earlier: Line, later: Line, s: Int, t: Int, n: Int) {
  require not cross(earlier, later) and meet_at(earlier, later, s, t, n)
  claim t == 0 and (later.from == earlier.from or later.from == earlier.to)

  meeting_boxes_overlap(earlier, later, s, t, n)
  meeting_lines_straddle(earlier, later, s, t, n)
  meeting_lines_straddle(later, earlier, t, s, n)
  if t > 0 and later.from == earlier.to {
    meeting_rays_agree(later.from, earlier.from, later.to, n - s, t)
  } else if t > 0 and later.from == earlier.from {
    meeting_rays_agree(later.from, earlier.to, later.to, s, t)
  }
}

// Whether any part of the line is in a cell. Going exactly through its corner may count too, so a
// vessel can't slip between two cells that meet only there.
pub fn Line.touches(self, id: CellId) -> Bool {
  (left, top) = (id % sheet.columns * cell_size, id / sheet.columns * cell_size)
  (right, bottom) = (left + cell_size, top + cell_size)
  if max(@from.x, @to.x) < left or min(@from.x, @to.x) >= right { return false }
  if max(@from.y, @to.y) < top or min(@from.y, @to.y) >= bottom { return false }

  // It passes the cell by if all four corners are on one side of it.
  (a, b) = (@side_of(left, top), @side_of(right, top))
  (c, d) = (@side_of(left, bottom), @side_of(right, bottom))
  min(min(a, b), min(c, d)) <= 0 <= max(max(a, b), max(c, d))
}

// This is like `turn`, for a corner that may be just off the sheet.
fn Line.side_of(self, x: Int, y: Int) -> Int {
  require 0 <= x <= sheet.width and 0 <= y <= sheet.height

  (@to.x - @from.x) * (y - @from.y) - (@to.y - @from.y) * (x - @from.x)
}

// Whether the place that's s/n of the way along a line is in a cell.
pub spec fn is_in_cell_at(line: Line, id: CellId, s: Int, n: Int) -> Bool {
  (left, top) = (id % sheet.columns * cell_size, id / sheet.columns * cell_size)
  n > 0
    and 0 <= s <= n
    and left * n <= line.from.x * n + (line.to.x - line.from.x) * s < (left + cell_size) * n
    and top * n <= line.from.y * n + (line.to.y - line.from.y) * s < (top + cell_size) * n
}

// This is what `touches` is for, said without its formulas: it misses no part of a line.
pub proof fn touches_all_along(line: Line, id: CellId, s: Int, n: Int) {
  require is_in_cell_at(line, id, s, n)
  claim line.touches(id)

  corners_straddle(line, id % sheet.columns * cell_size, id / sheet.columns * cell_size, s, n)
}
