// Decides where each label's name is written. Places are in cells.
import shading { Vec2, vec2 }
import ../mosaic { place_of }
import ../rules/labels { Label }
import ../rules/organ { Organ }
import ./cover { Cover }
import ./figures { Leader, Rect }

// A name is written in the middle of `box`, in letters whose size is `em`.
pub data Callout { label: Label, em: F32, box: Rect, leader: Leader }

// The size of the letters on a plate, which is 2.5 mm.
pub const usual_em: F32 = 5

// On the screen, names keep inside the sheet's border.
pub const whole_sheet = Rect { low: vec2(2, 2), high: mosaic.size - 2 }

// A box is this many ems high, and wider than its name by `padding`.
const line_height: F32 = 1.25
const padding: F32 = 0.6

// Where the middle of the name's baseline is.
pub fn Callout.baseline(self) -> Vec2 { @box.low.mix(@box.high, 0.5) + vec2(0, 0.33 * @em) }

// Finds every name a place on the page, where it overlaps no other and its leader crosses none.
// `width_of` measures a name in ems. Letters are made smaller only if they couldn't fit.
pub fn arrange(
  organ: Organ,
  labels: [Label],
  page: Rect,
  em: F32,
  width_of: fn(Str) -> F32,
) -> List<Callout> {
  if labels.is_empty() { return [] }
  row_height = page.size().y / F32(labels.size)
  var waiting = labels.map(label => {
    ems = vec2(width_of(label.name) + padding, line_height)
    size = min(em, min(0.9 * page.size().x / ems.x, 0.9 * row_height / ems.y))
    line = organ.network.segments[label.vessel].line
    anchor = place_of(line.from).mix(place_of(line.to), 0.5)
    Callout {
      label,
      em: size,
      box: Rect { low: anchor, high: anchor + ems * size },
      leader: Leader { from: anchor, to: anchor },
    }
  })

  cover = Cover.of(organ)
  var best = in_a_column(waiting, page), least = F32.max_value()

  // Those that go first have the most choice, so one that finds no bare paper goes first next time.
  waiting.sort_by(callout => -callout.box.size().x)
  for _ in 0..attempts {
    placed = one_by_one(waiting, page, cover)
    total = placed.sum(callout => callout.cost(cover))
    if placed.size == waiting.size and total < least { (best, least) = (placed, total) }
    unlucky = placed.find_last_where(callout => callout.cost(cover) >= off_paper) else placed.size
    if unlucky == 0 or unlucky == waiting.size { break }
    waiting.insert(0, waiting.remove(unlucky))
  }

  best.sorted_by(callout => callout.label.number)
}

const attempts = 8

// Writing on the organ is worse than a leader of any length, and the more that's hidden the worse.
const off_paper: F32 = 1000

fn Callout.cost(self, cover: Cover) -> F32 {
  hidden = cover.under(@box.grown(1.5))
  @leader.length() + if hidden == 0 { 0 } else { off_paper + F32(hidden) * 0.3 }
}

// A leader goes to the nearer end of its name, unless it comes from straight above or below.
fn Callout.moved_to(self, low: Vec2) -> Callout {
  (high, from) = (low + @box.size(), @leader.from)
  nearest = from.max(low).min(high)
  to = if nearest.x == from.x { nearest } else { vec2(nearest.x, (low.y + high.y) / 2) }
  Callout { ..self, box: Rect { low, high }, leader: Leader { from, to } }
}

// Places each in turn, and stops at one that has nowhere to go.
fn one_by_one(waiting: [Callout], page: Rect, cover: Cover) -> List<Callout> {
  var placed = List<Callout>()
  for k, callout in waiting {
    placed.push(cheapest_place(callout, placed, waiting[k + 1..], page, cover) else break)
  }

  placed
}

// Places are tried this many cells apart.
const grid: F32 = 2

fn cheapest_place(
  callout: Callout,
  placed: [Callout],
  to_come: [Callout],
  page: Rect,
  cover: Cover,
) -> Callout? {
  steps = (page.size() - callout.box.size()) / grid
  var best: Callout? = none, least = F32.max_value()
  for row in 0..=steps.y.to_int_clamped(0, 1000) {
    for column in 0..=steps.x.to_int_clamped(0, 1000) {
      tried = callout.moved_to(page.low + vec2(F32(column), F32(row)) * grid)
      if not 2 * tried.em < tried.leader.length() < least { continue }
      cost = tried.cost(cover)
      if cost < least
          and placed.all(
            other => tried.spares(other.leader)
              and not tried.box.grown(0.5).overlaps(other.box)
              and not tried.leader.enters(other.box.grown(0.5))
          )
          and to_come.all(other => tried.spares(other.leader)) {
        (best, least) = (tried, cost)
      }
    }
  }

  best
}

// Leaders keep a cell apart, unless their vessels are nearer than that.
fn Callout.spares(self, other: Leader) -> Bool {
  not other.enters(@box.grown(0.5))
    and not @leader.meets(other, min((@leader.from - other.from).length() / 2, 1))
}

// There's always room for this, if for nothing better. Swapping the rows of two leaders that cross
// makes them shorter, so none cross once no swap would.
fn in_a_column(waiting: [Callout], page: Rect) -> List<Callout> {
  // No leader starts on this line, so no two can run along it.
  edge =
    (page.low.x + (waiting.map(callout => callout.box.size().x).max() else 0)).ceil() + 1.0 / 256
  var ends = List.filled_by(
    waiting.size,
    row => vec2(edge, page.low.y + page.size().y * (F32(row) + 0.5) / F32(waiting.size)),
  )
  var has_swapped = true
  while replace(edit has_swapped, false) {
    for k, callout in waiting {
      for j, other in waiting[..k] {
        (a, b) = (callout.leader.from, other.leader.from)
        if distance(a, ends[j]) + distance(b, ends[k])
            < distance(a, ends[k]) + distance(b, ends[j]) - 1e-9 {
          ends.swap(j, k)
          has_swapped = true
        }
      }
    }
  }

  List.filled_by(waiting.size, k => {
    (callout, size) = (waiting[k], waiting[k].box.size())
    low = ends[k] - size * vec2(1, 0.5)
    Callout {
      ..callout,
      box: Rect { low, high: low + size },
      leader: Leader { from: callout.leader.from, to: ends[k] },
    }
  })
}

// An F32 is too coarse for leaders that only just cross.
fn distance(a: Vec2, b: Vec2) -> F64 {
  ((F64(a.x) - F64(b.x)).powi(2) + (F64(a.y) - F64(b.y)).powi(2)).sqrt()
}
