fn line(x1: sheet.X, y1: sheet.Y, x2: sheet.X, y2: sheet.Y) -> Line {
  Line { from: Point { x: x1, y: y1 }, to: Point { x: x2, y: y2 } }
}

test "lines cross if they pass through each other, or only touch" {
  across = line(10, 50, 90, 50)
  expect cross(across, line(50, 10, 50, 90))
  expect cross(across, line(50, 10, 50, 50))
  expect cross(across, line(50, 50, 50, 90))
  expect cross(across, line(90, 10, 90, 50))
  expect cross(across, line(80, 50, 120, 50))
}

test "a near miss isn't a crossing" {
  expect not cross(line(10, 50, 90, 50), line(50, 10, 50, 49))
  expect not cross(line(10, 50, 90, 50), line(91, 50, 120, 50))
  expect not cross(line(0, 0, 100, 100), line(1, 0, 101, 100))
  expect not cross(line(0, 0, 100, 100), line(60, 0, 51, 50))
}

test "a line may carry on or fork from another, but not run along it" {
  across = line(10, 50, 90, 50)
  expect not cross(across, line(90, 50, 150, 50))
  expect not cross(across, line(90, 50, 20, 51))
  expect not cross(across, line(10, 50, 90, 51))
  expect cross(across, line(90, 50, 70, 50))
  expect cross(across, line(10, 50, 30, 50))
}

test "a line is short, but has some length" {
  start = Point { x: 0, y: 0 }
  expect between(start, Point { x: 128, y: 128 }) == line(0, 0, 128, 128)
  expect between(start, Point { x: 129, y: 0 }) is none and between(start, start) is none
}

fn cells_touched(by: Line) -> List<(Int, Int)> {
  List
    .filled_by(16, k => (k % 4, k / 4))
    .filter(((column, row)) => by.touches(row * sheet.columns + column))
}

test "a line touches the cells that it runs through, however briefly, and no others" {
  expect cells_touched(line(70, 70, 80, 80)) == [(1, 1)]
  expect cells_touched(line(63, 10, 191, 10)) == [(0, 0), (1, 0), (2, 0)]
  expect cells_touched(line(0, 64, 63, 64)) == [(0, 1)]
  expect cells_touched(line(32, 31, 96, 95)) == [(0, 0), (1, 0), (1, 1)]
  expect cells_touched(line(96, 97, 32, 33)) == [(0, 0), (0, 1), (1, 1)]
  expect cells_touched(line(10, 138, 138, 10)) == [(1, 0), (2, 0), (0, 1), (1, 1), (0, 2)]
}

test "a line that goes exactly through a corner touches all four cells there" {
  expect cells_touched(line(32, 32, 96, 96)) == [(0, 0), (1, 0), (0, 1), (1, 1)]
}

test "distances are to the nearest part of a line, which may be an end" {
  slope = line(100, 100, 160, 180)
  expect slope.distance_to(Point { x: 170, y: 110 }) == 50.0
  expect slope.distance_to(Point { x: 95, y: 88 }) == 13.0
  expect slope.distance_to(Point { x: 160, y: 200 }) == 20.0
  for other in [line(170, 110, 250, 50), line(250, 50, 170, 110)] {
    expect slope.gap_to(other) == 50.0 and other.gap_to(slope) == 50.0
  }
}

test "a line's length is rounded to the nearest unit, and even the longest fits" {
  expect line(0, 0, 60, 80).length() == 100 and line(5, 5, 5, 4).length() == 1
  expect line(0, 0, 1, 1).length() == 1 and line(0, 0, 2, 2).length() == 3
  expect line(0, 128, 128, 0).length() == 181
}

// Whether the lines share a place, other than a joint that the later one starts from. On a grid of
// three by three, any such place is a whole number of n-ths along both, for some n up to 8.
fn plainly_cross(a: Line, b: Line) -> Bool {
  is_joined = b.from == a.from or b.from == a.to
  for n in 1..=8 {
    for s in 0..=n {
      for t in (if is_joined { 1 } else { 0 })..=n {
        if place_along(a, s, n) == place_along(b, t, n) { return true }
      }
    }
  }

  false
}

fn place_along(along: Line, s: Int, n: Int) -> (Int, Int) {
  Line { from, to } = along
  (from.x * (n - s) + to.x * s, from.y * (n - s) + to.y * s)
}

// That no crossing is missed is proved. If one were made up, a cheaper route could be passed over.
test "on a small grid, lines are said to cross only if they really do" {
  points = List.filled_by(9, k => Point { x: k % 3, y: k / 3 })
  all = points.flat_map(from => points.filter_map(to => between(from, to)))
  for a in all {
    for b in all { expect cross(a, b) == plainly_cross(a, b) }
  }
}
