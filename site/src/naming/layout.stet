// Moves boxes about a page until each is near its vessel, on bare paper, and in no other's way.
import random
import shading { Vec2, vec2 }
import ./cover { Cover }
import ./footprints { Leader, Rect }

// The room that a name takes up.
pub data Spot { box: Rect, leader: Leader }

pub fn Spot.new(vessel: Vec2, size: Vec2) -> Spot {
  Spot {
    box: Rect { low: vessel, high: vessel + size },
    leader: Leader { from: vessel, to: vessel },
  }
}

// No boxes overlap or leave the page, and no leaders cross, provided that they'd fit in a column.
// Taking each in turn won't do, since the first leaders fence the last names off from the paper.
pub fn arrange(spots: [Spot], page: Rect, cover: Cover) -> List<Spot> {
  column = in_a_column(spots, page)
  var layout = Layout { spots: column, page, cover }
  layout.shake()
  layout.settle()
  if layout.has_clashes() { column } else { layout.spots }
}

// A leader goes to the nearer end of its name, unless it comes from straight above or below.
fn Spot.moved_to(self, low: Vec2) -> Spot {
  (high, from) = (low + @box.size(), @leader.from)
  nearest = from.max(low).min(high)
  to = if nearest.x == from.x { nearest } else { vec2(nearest.x, (low.y + high.y) / 2) }
  Spot { box: Rect { low, high }, leader: Leader { from, to } }
}

// Leaders keep a cell apart, unless their vessels are nearer than that.
fn Spot.clashes_with(self, other: Spot) -> Bool {
  @box.grown(0.25).overlaps(other.box)
    or @leader.enters(other.box.grown(0.5))
    or other.leader.enters(@box.grown(0.5))
    or @leader.meets(other.leader, min((@leader.from - other.leader.from).length() / 2, 1))
}

type Layout { spots: List<Spot>, page: Rect, cover: Cover }

// Costs are in cells of leader. Writing on the organ is worse than a leader of any length, and a
// clash is worse still.
const least_leader: F32 = 10
const off_paper: F32 = 400
const clash: F32 = 700

fn Layout.own_cost(self, spot: Spot) -> F32 {
  (length, around) = (spot.leader.length(), spot.box.grown(1.5))
  hidden = F32(@cover.under(around)) / (around.size().x * around.size().y)
  length
    + 20 * max(least_leader - length, 0)
    + if hidden == 0 { 0 } else { off_paper * (1 + hidden / 2) }
}

// How many of the others the kth would clash with, if it were here. Hiding its own vessel counts.
fn Layout.clashes(self, k: Int, spot: Spot) -> Int {
  var count = if spot.leader.length() < 2 { 1 } else { 0 }
  for j, other in @spots {
    if j != k and spot.clashes_with(other) { count += 1 }
  }

  count
}

fn Layout.has_clashes(self) -> Bool {
  any k, spot in @spots { @clashes(k, spot) > 0 }
}

fn Layout.cost(self, k: Int) -> F32 { @own_cost(@spots[k]) + clash * F32(@clashes(k, @spots[k])) }

// Puts the middle of the kth as near to a place as the page allows, and returns what that costs.
fn Layout.move(edit self, k: Int, middle: Vec2) -> F32 {
  (before, size) = (@cost(k), @spots[k].box.size())
  @spots[k] = @spots[k].moved_to((middle - size / 2).min(@page.high - size).max(@page.low))
  @cost(k) - before
}

const tries_for_each = 4000

// Simulated annealing. It tries jumps, nudges and swaps, and at first it keeps even bad ones. The
// seed is fixed, so the same labels always get the same places.
fn Layout.shake(edit self) {
  var rng = random.new(1)
  tries = tries_for_each * @spots.size
  for tried in 0..tries {
    (k, j) = (rng.below(@spots.size), rng.below(@spots.size))
    (first, second) = (copy @spots[k], copy @spots[j])
    drawn = vec2(F32(rng.float()), F32(rng.float()))
    rise = match rng.below(4) {
      0 => @move(k, @page.low + @page.size() * drawn)
      1 => @move(k, second.box.middle()) + @move(j, first.box.middle())
      2 => @move(k, first.box.middle() + (drawn - 0.5) * 40)
      else => @move(k, first.box.middle() + (drawn - 0.5) * 6)
    }

    heat = 250.0 * (-4.0 * F64(tried) / F64(tries)).exp()
    if rng.float() >= (F64(-rise) / heat).exp() { (@spots[k], @spots[j]) = (first, second) }
  }
}

// Gives each its best place while the rest stay still, so that one with room to spare doesn't move
// when another label is added.
fn Layout.settle(edit self) {
  for _ in 0..3 {
    for k in 0..@spots.size { @spots[k] = @best_place(k) }
  }
}

fn Layout.best_place(self, k: Int) -> Spot {
  // A place on the grid is the same next time, so it's worth a little more leader.
  var best = @spots[k], least = @cost(k) + 3
  room = @page.size() - best.box.size()
  for y in 0..=room.y.to_int_clamped(0, 1000) by 2 {
    for x in 0..=room.x.to_int_clamped(0, 1000) by 2 {
      tried = @spots[k].moved_to(@page.low + vec2(F32(x), F32(y)))
      if tried.leader.length() >= least { continue }
      cost = @own_cost(tried)
      if cost < least and @clashes(k, tried) == 0 { (best, least) = (tried, cost) }
    }
  }

  best
}

// There's always room for this, if for nothing better. Swapping the rows of two leaders that cross
// makes them shorter, so none cross once no swap would.
fn in_a_column(spots: [Spot], page: Rect) -> List<Spot> {
  // No leader starts on this line, so no two can run along it.
  edge = (page.low.x + (spots.map(spot => spot.box.size().x).max() else 0)).ceil() + 1.0 / 256
  var ends = List.filled_by(
    spots.size,
    row => vec2(edge, page.low.y + page.size().y * (F32(row) + 0.5) / F32(spots.size)),
  )
  var has_swapped = true
  while replace(edit has_swapped, false) {
    for k, spot in spots {
      for j, other in spots[..k] {
        (a, b) = (spot.leader.from, other.leader.from)
        if distance(a, ends[j]) + distance(b, ends[k])
            < distance(a, ends[k]) + distance(b, ends[j]) - 1e-9 {
          ends.swap(j, k)
          has_swapped = true
        }
      }
    }
  }

  List.filled_by(spots.size, k => {
    (spot, size) = (spots[k], spots[k].box.size())
    low = ends[k] - size * vec2(1, 0.5)
    Spot {
      box: Rect { low, high: low + size },
      leader: Leader { from: spot.leader.from, to: ends[k] },
    }
  })
}

// An F32 is too coarse for leaders that only just cross.
fn distance(a: Vec2, b: Vec2) -> F64 {
  ((F64(a.x) - F64(b.x)).powi(2) + (F64(a.y) - F64(b.y)).powi(2)).sqrt()
}
