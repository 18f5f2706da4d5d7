// The rectangles and straight lines that names and their leaders take up. Places are in cells.
import shading { Vec2, saturate, vec2 }

pub data Rect { low: Vec2, high: Vec2 }

pub fn Rect.size(self) -> Vec2 { @high - @low }

pub fn Rect.middle(self) -> Vec2 { @low.mix(@high, 0.5) }

pub fn Rect.grown(self, margin: F32) -> Rect { Rect { low: @low - margin, high: @high + margin } }

pub fn Rect.joined(self, other: Rect) -> Rect {
  Rect { low: @low.min(other.low), high: @high.max(other.high) }
}

pub fn Rect.overlaps(self, other: Rect) -> Bool {
  @low.x <= other.high.x
    and other.low.x <= @high.x
    and @low.y <= other.high.y
    and other.low.y <= @high.y
}

// It runs from a vessel to a name, and may have no length.
pub data Leader { from: Vec2, to: Vec2 }

pub fn Leader.length(self) -> F32 { (@to - @from).length() }

fn Leader.bounds(self) -> Rect { Rect { low: @from.min(@to), high: @from.max(@to) } }

// The sign says which side of the leader a place is on.
fn Leader.side_of(self, place: Vec2) -> F32 { (place - @from).dot((@to - @from).perpendicular()) }

pub fn Leader.enters(self, rect: Rect) -> Bool {
  if not @bounds().overlaps(rect) { return false }
  (across, half) = ((@to - @from).perpendicular(), rect.size() / 2)
  @side_of(rect.low + half).abs() <= across.x.abs() * half.x + across.y.abs() * half.y
}

fn Leader.distance_to(self, place: Vec2) -> F32 {
  way = @to - @from
  (
    place - @from - way * saturate((place - @from).dot(way) / max(way.length_squared(), 1e-9))
  ).length()
}

// Whether two leaders cross, or come within `gap` of each other.
pub fn Leader.meets(self, other: Leader, gap: F32) -> Bool {
  if not @bounds().grown(gap).overlaps(other.bounds()) { return false }
  (@side_of(other.from) * @side_of(other.to) < 0 and other.side_of(@from) * other.side_of(@to) < 0)
    or min(@distance_to(other.from), @distance_to(other.to)) <= gap
    or min(other.distance_to(@from), other.distance_to(@to)) <= gap
}

fn leader(x: F32, y: F32, to_x: F32, to_y: F32) -> Leader {
  Leader { from: vec2(x, y), to: vec2(to_x, to_y) }
}

test "a leader enters a rectangle only if some of it is inside" {
  rect = Rect { low: vec2(10, 10), high: vec2(20, 14) }
  expect leader(0, 12, 30, 12).enters(rect) and leader(15, 12, 15, 12).enters(rect)
  expect leader(5, 16, 16, 5).enters(rect) and not leader(4, 15, 15, 4).enters(rect)
  expect not leader(0, 12, 9, 12).enters(rect)
}

test "leaders meet if they cross, touch or run along each other" {
  slope = leader(0, 0, 10, 10)
  expect [leader(0, 10, 10, 0), leader(5, 5, 9, 0), leader(8, 8, 20, 20)].all(
    it => slope.meets(it, 0.1)
  )
  expect not slope.meets(leader(6, 4, 9, 0), 1) and slope.meets(leader(6, 4, 9, 0), 2)
}
