// The algebra behind `only_meet_at_a_joint`.
part of lines

proof fn stays_between(from: Int, to: Int, s: Int, n: Int) {
  require 0 <= s <= n
  claim min(from, to) * n <= from * n + (to - from) * s <= max(from, to) * n
}

proof fn meeting_boxes_overlap(a: Line, b: Line, s: Int, t: Int, n: Int) {
  require meet_at(a, b, s, t, n)
  claim boxes_overlap(a, b)

  // The meeting place is inside both boxes, across and down.
  stays_between(a.from.x, a.to.x, s, n)
  stays_between(a.from.y, a.to.y, s, n)
  stays_between(b.from.x, b.to.x, t, n)
  stays_between(b.from.y, b.to.y, t, n)
}

// The meeting place is in line with `b`, and its turn is a weighted mean of those of `a`'s ends.
proof fn meeting_lines_straddle(a: Line, b: Line, s: Int, t: Int, n: Int) {
  require meet_at(a, b, s, t, n)
  claim straddles(a, b)

  (first, second) = (turn(b.from, b.to, a.from), turn(b.from, b.to, a.to))
  prove first * n + (second - first) * s == 0
  stays_between(first, second, s, n)
}

proof fn meeting_rays_agree(start: Point, a: Point, b: Point, s: Int, t: Int) {
  require s >= 0 and t > 0 and b != start
  require (a.x - start.x) * s == (b.x - start.x) * t and (a.y - start.y) * s == (b.y - start.y) * t
  claim head_the_same_way(start, a, b)

  prove (a.x - start.x) * (b.x - start.x) >= 0 and (a.y - start.y) * (b.y - start.y) >= 0
}
