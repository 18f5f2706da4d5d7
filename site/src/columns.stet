// An organ as lists of small numbers, which are far quicker to copy and write than its records.
import ./rules/lines { Line }
import ./rules/network { Segment, SegmentId }
import ./rules/organ { Cell, Hunger, Organ }
import ./rules/sheet

pub data Columns { vessels: Vessels, tissue: Tissue }

// A parent or a tip is one more than its segment's number, or else 0.
pub data Vessels {
  from_xs: List<u16>,
  from_ys: List<u16>,
  to_xs: List<u16>,
  to_ys: List<u16>,
  parents: List<u32>,
  stalk_flags: List<u8>,
}

pub data Tissue { hungers: List<u8>, tips: List<u32> }

pub fn Columns.of(organ: Organ) -> Columns {
  claim result.holds(organ)

  Columns { vessels: Vessels.of(organ.network.segments), tissue: Tissue.of(organ.cells) }
}

pub spec fn Columns.holds(self, organ: Organ) -> Bool {
  @vessels.holds(organ.network.segments) and @tissue.holds(organ.cells)
}

// This is none if a list is too short, or if the organ would break a rule.
pub fn Columns.organ(self) -> Organ? {
  claim if result is some(organ) { @holds(organ) }

  // The organ that comes back is the one that was kept, and no vessel has moved.
  claim every kept: Organ {
    if @holds(kept) {
      result is some(same)
        and same.network.segments == kept.network.segments
        and same.cells == kept.cells
        and same.flows == kept.flows
    }
  }

  Organ.of(try @vessels.segments(), try @tissue.cells())
}

fn Vessels.of(segments: [Segment]) -> Vessels {
  claim result.holds(segments)

  count = segments.size
  var from_xs = List.filled(count, u16(0)), from_ys = List.filled(count, u16(0))
  var to_xs = List.filled(count, u16(0)), to_ys = List.filled(count, u16(0))
  var parents = List.filled(count, u32(0)), stalk_flags = List.filled(count, u8(0))
  for id, segment in segments {
    Line { from, to } = segment.line
    (from_xs[id], from_ys[id]) = (u16(from.x), u16(from.y))
    (to_xs[id], to_ys[id]) = (u16(to.x), u16(to.y))
    parents[id] = number_of(segment.parent)
    stalk_flags[id] = if segment.is_stalk { 1 } else { 0 }
  }

  Vessels { from_xs, from_ys, to_xs, to_ys, parents, stalk_flags }
}

spec fn Vessels.holds(self, segments: [Segment]) -> Bool {
  @parents.size == segments.size and every id, segment in segments { @segment(id) == segment }
}

fn Vessels.segments(self) -> List<Segment>? {
  claim if result is some(segments) {
    @holds(segments)
  } else {
    any id in 0..@parents.size { @segment(id) is none }
  }

  var segments = List<Segment>()
  for id in 0..@parents.size { segments.push(try @segment(id)) }
  segments
}

fn Vessels.segment(self, id: Size) -> Segment? {
  from = try sheet.point_at(try @from_xs.get(id), try @from_ys.get(id))
  to = try sheet.point_at(try @to_xs.get(id), try @to_ys.get(id))
  Segment {
    line: try lines.between(from, to),
    parent: segment_of(try @parents.get(id)),
    is_stalk: (try @stalk_flags.get(id)) == 1,
  }
}

fn Tissue.of(cells: [Cell]) -> Tissue {
  claim result.holds(cells)

  var hungers = List.filled(cells.size, u8(0)), tips = List.filled(cells.size, u32(0))
  for id, cell in cells {
    (hungers[id], tips[id]) = (u8(cell.hunger), number_of(cell.tip))
  }

  Tissue { hungers, tips }
}

spec fn Tissue.holds(self, cells: [Cell]) -> Bool {
  @tips.size == cells.size and every id, cell in cells { @cell(id) == cell }
}

fn Tissue.cells(self) -> List<Cell>? {
  claim if result is some(cells) {
    @holds(cells)
  } else {
    any id in 0..@tips.size { @cell(id) is none }
  }

  var cells = List<Cell>()
  for id in 0..@tips.size { cells.push(try @cell(id)) }
  cells
}

fn Tissue.cell(self, id: Size) -> Cell? {
  Cell { hunger: try Hunger.of(try @hungers.get(id)), tip: segment_of(try @tips.get(id)) }
}

fn number_of(segment: SegmentId?) -> u32 {
  if segment is some(id) { u32(id + 1) } else { 0 }
}

fn segment_of(number: u32) -> SegmentId? {
  if number == 0 { none } else { SegmentId(number - 1) }
}
