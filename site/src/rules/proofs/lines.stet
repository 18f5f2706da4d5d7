// The algebra behind `only_meet_at_a_joint` and `touches_all_along`.
part of lines

proof fn stays_between(from: Int, to: Int, s: Int, n: Int) {
  require 0 <= s <= n
  claim min(from, to) * n <= from * n + (to - from) * s <= max(from, to) * n
}

proof fn meeting_boxes_overlap(a: Line, b: Line, s: Int, t: Int, n: Int) {
  require meet_at(a, b, s, t, n)
  claim boxes_overlap(a, b)

  // The meeting place is inside the first line's box, across,
  stays_between(a.from.x, a.to.x, s, n)

  // and down.
  stays_between(a.from.y, a.to.y, s, n)

  // The same goes for the other line.
  stays_between(b.from.x, b.to.x, t, n)

  // And for its height.
  stays_between(b.from.y, b.to.y, t, n)
}

// The meeting place is in line with `b`, and its turn is a weighted mean of those of `a`'s ends.
proof fn meeting_lines_straddle(a: Line, b: Line, s: Int, t: Int, n: Int) {
  require meet_at(a, b, s, t, n)
  claim straddles(a, b)

  (first, second) = (turn(b.from, b.to, a.from), turn(b.from, b.to, a.to))
  prove first * n + (second - first) * s == 0
  stays_between(first, second, s, n)
}

proof fn meeting_rays_agree(start: Point, a: Point, b: Point, s: Int, t: Int) {
  require s >= 0 and t > 0 and b != start
  require (a.x - start.x) * s == (b.x - start.x) * t and (a.y - start.y) * s == (b.y - start.y) * t
  claim head_the_same_way(start, a, b)

  prove (a.x - start.x) * (b.x - start.x) >= 0 and (a.y - start.y) * (b.y - start.y) >= 0
}

// The place is on the line, and its side is a weighted mean of those of the cell's corners.
proof fn corners_straddle(line: Line, left: Int, top: Int, s: Int, n: Int) {
  require 0 <= left <= sheet.width - cell_size and 0 <= top <= sheet.height - cell_size

  spec across = line.to.x - line.from.x
  spec down = line.to.y - line.from.y
  spec u = line.from.x * n + across * s - left * n
  spec v = line.from.y * n + down * s - top * n

  require n > 0 and 0 <= u <= cell_size * n and 0 <= v <= cell_size * n

  spec a = line.side_of(left, top)
  spec b = line.side_of(left + cell_size, top)
  spec c = line.side_of(left, top + cell_size)
  spec d = line.side_of(left + cell_size, top + cell_size)
  claim min(min(a, b), min(c, d)) <= 0 <= max(max(a, b), max(c, d))

  // The place is (u/n, v/n) from the top left corner, and going that far takes the side to 0.
  prove a * n == down * u - across * v
}
