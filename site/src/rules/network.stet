// Where the vessels run. A network only ever gains segments, and none of them crosses another.
import ./lines { Line, cross }
import ./sheet { CellId, Point }

// A segment's position in its network's list.
pub type SegmentId = Size

// Blood comes into a segment from its parent. One that has no parent is an inlet, and the vessel
// that it starts is a stalk. Every other vessel is a branch.
pub data Segment { line: Line, parent: SegmentId?, is_stalk: Bool = false }

// A vessel that might be built, from the end of the segment `junction`, or else as a new inlet.
pub data Route { junction: SegmentId?, lines: List<Line> }

// Segments are filed in square buckets, by where they start.
const bucket_size = 2 * lines.max_step
const bucket_columns = sheet.width / bucket_size
const bucket_rows = sheet.height / bucket_size

pub type Network { pub readonly segments: List<Segment>, buckets: List<List<SegmentId>> }
  where buckets.size == bucket_columns * bucket_rows
  // No vessel crosses another, or itself.
  claim every later in 0..@segments.size {
    every earlier in 0..later { not cross(@segments[earlier].line, @segments[later].line) }
  }

  // Each segment starts where its parent ends. The parent is older, so there are no loops.
  claim every id, segment in @segments {
    if segment.parent is some(parent) {
      parent < id and @segments[parent].line.to == segment.line.from
    }
  }

  // A stalk is one run of segments from an inlet, so no branch can pass for one.
  claim every id, segment in @segments { is_rightly_named(segment, id, @segments) }

  // The buckets leave nothing out, and make nothing up.
  claim every id, segment in @segments { @buckets[bucket_of(segment.line.from)].has(id) }
  claim every bucket in @buckets {
    every id in bucket { id < @segments.size }
  }

fn is_rightly_named(segment: Segment, id: SegmentId, segments: [Segment]) -> Bool {
  parent = segment.parent else return segment.is_stalk
  not segment.is_stalk or (parent == id - 1 and segments.get(parent)?.is_stalk == true)
}

fn bucket_of(point: Point) -> Size {
  point.y / bucket_size * bucket_columns + point.x / bucket_size
}

pub fn Network.new() -> Network {
  claim result.segments.is_empty()

  Network { segments: [], buckets: List.filled(bucket_columns * bucket_rows, []) }
}

// Whether these segments obey the rules for a network.
pub spec fn is_network(segments: [Segment]) -> Bool {
  every id, segment in segments {
    (every earlier in 0..id { not cross(segments[earlier].line, segment.line) })
      and (if segment.parent is some(parent) {
        parent < id and segments[parent].line.to == segment.line.from
      })
      and is_rightly_named(segment, id, segments)
  }
}

// The network that has just these segments, which is none if they break a rule.
pub fn Network.of(segments: [Segment]) -> Network? {
  claim (result is not none) == is_network(segments)
  claim if result is some(network) { network.segments == segments }

  var network = Network()
  for id, segment in segments {
    invariant network.segments == segments[..id]

    if segment.parent is some(parent)
        and (parent >= id or segments[parent].line.to != segment.line.from) {
      return none
    }

    if not is_rightly_named(segment, id, segments) or network.blocks(segment.line) { return none }
    network.add(segment)
  }

  network
}

// Every segment that starts within `reach` of a point, both across and down, and some that don't.
pub fn Network.near(self, point: Point, reach: Size) -> List<SegmentId> {
  claim every id in result { id < @segments.size }
  claim every id, segment in @segments {
    if is_within(segment.line.from, point, reach) { result.has(id) }
  }

  left = max(point.x - reach, 0) / bucket_size
  right = min(point.x + reach, sheet.width - 1) / bucket_size
  top = max(point.y - reach, 0) / bucket_size
  bottom = min(point.y + reach, sheet.height - 1) / bucket_size
  var found = List<SegmentId>()
  for row in top..bottom + 1 {
    for column in left..right + 1 {
      invariant every id, segment in @segments {
        from = segment.line.from
        is_done = (from.y / bucket_size, from.x / bucket_size) < (row, column)
        if is_within(from, point, reach) and is_done { found.has(id) }
      }

      found.extend(@buckets[row * bucket_columns + column])
    }
  }

  found
}

spec fn is_within(a: Point, b: Point, reach: Int) -> Bool {
  (a.x - b.x).abs() <= reach and (a.y - b.y).abs() <= reach
}

pub fn Network.runs_through(self, cell: CellId) -> Bool {
  claim result == any segment in @segments { segment.line.touches(cell) }

  @near(sheet.center_of(cell), lines.max_step + sheet.cell_size)
    .any(id => @segments[id].line.touches(cell))
}

// How many segments carry on from this one.
pub fn Network.child_count(self, id: SegmentId) -> Int {
  @buckets[bucket_of(@segments[id].line.to)].count(other => @segments[other].parent == id)
}

// Whether a route is one unbroken vessel that starts at its junction, and crosses neither itself
// nor any of these segments.
pub spec fn can_join(segments: [Segment], route: Route) -> Bool {
  route.lines.size > 0
    and (if route.junction is some(id) {
      id < segments.size and segments[id].line.to == route.lines[0].from
    })
    and (every k in 1..route.lines.size { route.lines[k - 1].to == route.lines[k].from })
    and (every k, line in route.lines {
      every j in 0..k { not cross(route.lines[j], line) }
    })
    and (every line in route.lines {
      every segment in segments { not cross(segment.line, line) }
    })
}

pub fn Network.fits(self, route: Route) -> Bool {
  claim result == can_join(@segments, route)

  first = route.lines.first() else return false
  if route.junction is some(id) and (id >= @segments.size or @segments[id].line.to != first.from) {
    return false
  }

  for k, line in route.lines {
    if k > 0 and route.lines[k - 1].to != line.from { return false }
    if route.lines[..k].any(earlier => cross(earlier, line)) or @blocks(line) { return false }
  }

  true
}

fn Network.blocks(self, line: Line) -> Bool {
  claim result == any segment in @segments { cross(segment.line, line) }

  @near(line.from, 2 * lines.max_step).any(id => cross(@segments[id].line, line))
}

// Whether `after` is `before`, untouched, and then a segment for each of the route's lines.
pub spec fn is_laid(before: [Segment], route: Route, after: [Segment]) -> Bool {
  after.size == before.size + route.lines.size
    and after[..before.size] == before
    and every k, line in route.lines {
      after[before.size + k].line == line
        and after[before.size + k].is_stalk == (route.junction is none)
        and after[before.size + k].parent
          == if k == 0 { route.junction } else { some(before.size + k - 1) }
    }
}

pub fn Network.lay(edit self, route: Route) {
  proved require can_join(@segments, route)
  claim is_laid(old @segments, route, @segments)

  var parent = route.junction
  for k, line in route.lines {
    invariant parent == if k == 0 { route.junction } else { some(@segments.size - 1) }

    id = @segments.size
    @add(Segment { line, parent, is_stalk: route.junction is none })
    parent = id
  }
}

fn Network.add(edit self, segment: Segment) {
  proved require every other in @segments { not cross(other.line, segment.line) }
  proved require if segment.parent is some(id) {
    id < @segments.size and @segments[id].line.to == segment.line.from
  }

  proved require is_rightly_named(segment, @segments.size, @segments)
  claim @segments == old @segments + [segment]

  @buckets[bucket_of(segment.line.from)].push(@segments.size)
  @segments.push(segment)
}
