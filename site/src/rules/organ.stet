// An organ is its tissue, its vessels, and the blood that flows through them. Other modules can
// only change one through these methods, so the rules here hold whatever they do.
import ./caliber { exact_volume }
import ./lines { Line }
import ./network { Network, Route, Segment, SegmentId, can_join, is_laid, is_network }
import ./sheet { CellId, Point, cell_size }

part clearance
part junctions
part proofs/organ
part proofs/junctions

// How much blood a cell takes. Bare paper takes none, and plain tissue takes 1.
pub const max_hunger = 4
pub type Hunger = Int where 0 <= it <= max_hunger

// `tip` is the segment that feeds the cell. The cells that share a tip are a patch.
pub data Cell { hunger: Hunger, tip: SegmentId? = none }

pub fn Cell.is_waiting(self) -> Bool { @hunger > 0 and @tip is none }

// A vessel only feeds cells whose centers are within this many cells of its end, which is 4 mm.
pub const max_reach = 8

fn is_in_reach(id: CellId, end: Point) -> Bool {
  reach = max_reach * cell_size
  sheet.center_of(id).distance_squared(end) <= reach * reach
}

pub type Organ {
  pub readonly network: Network,
  pub readonly cells: List<Cell>,
  pub readonly flows: List<Int>,
} where cells.size == sheet.cell_count
  claim @flows.size == @network.segments.size

  // Bare paper is never fed.
  claim every cell in @cells {
    if cell.tip is some(tip) { tip < @flows.size and cell.hunger > 0 }
  }

  // A cell is close to the end of the vessel that feeds it.
  claim every id, cell in @cells {
    if cell.tip is some(tip) { is_in_reach(id, @network.segments[tip].line.to) }
  }

  // Only an inlet's stalk runs over bare paper.
  claim every segment in @network.segments {
    segment.is_stalk or is_in_tissue(@cells, segment.line)
  }

  // The flow through every vessel equals the total demand of the tissue beyond it.
  claim every id in 0..@flows.size { @flows[id] == demand_beyond(@network.segments, @cells, id) }

  // Vessels may thicken, but they never move. This covers any method that's added later too.
  claim every pub method { has_only_grown(old self, self) }

spec fn is_in_tissue(cells: [Cell], line: Line) -> Bool {
  every id in 0..min(cells.size, sheet.cell_count) {
    if line.touches(id) { cells[id].hunger > 0 }
  }
}

pub spec fn demand_beyond(segments: [Segment], cells: [Cell], vessel: Int) -> Int {
  cells.sum(cell => drawn_through(segments, cell, vessel))
}

pub spec fn drawn_through(segments: [Segment], cell: Cell, vessel: Int) -> Int {
  if cell.tip is some(tip) and is_beyond(segments, tip, vessel) { cell.hunger } else { 0 }
}

// Whether blood has to pass through `vessel` to reach the end of the segment `id`.
pub spec fn is_beyond(segments: [Segment], id: Int, vessel: Int) -> Bool {
  decreases id
  claim if result { vessel <= id }

  if not 0 <= id < segments.size { return false }
  id == vessel
    or (segments[id].parent is some(parent) and parent < id and is_beyond(segments, parent, vessel))
}

spec fn is_upstream(segments: [Segment], vessel: Int, start: SegmentId?) -> Bool {
  start is some(id) and is_beyond(segments, id, vessel)
}

// Every vessel that `before` had is where it was, and carries at least as much blood.
pub spec fn has_only_grown(before: Organ, after: Organ) -> Bool {
  before.flows.size <= after.flows.size and every id in 0..before.flows.size {
    after.network.segments[id] == before.network.segments[id]
      and after.flows[id] >= before.flows[id]
  }
}

// The same, with no cell painted, and none that was fed moved to another vessel.
pub spec fn has_only_been_fed(before: Organ, after: Organ) -> Bool {
  has_only_grown(before, after) and every id, was in before.cells {
    after.cells[id].hunger == was.hunger and (was.tip is none or after.cells[id].tip == was.tip)
  }
}

pub fn Organ.new(hungers: [Hunger]) -> Organ {
  require hungers.size == sheet.cell_count
  claim result.network.segments.is_empty()
  claim every id, cell in result.cells { cell == Cell { hunger: hungers[id], tip: none } }

  Organ { network: Network(), cells: hungers.map(hunger => Cell { hunger }), flows: [] }
}

// The organ that has just these vessels and cells, which is none if they'd break a rule. Its flows
// are worked out afresh.
pub fn Organ.of(segments: [Segment], cells: [Cell]) -> Organ? {
  claim if result is some(organ) { organ.network.segments == segments and organ.cells == cells }

  // No real organ is refused.
  claim every organ: Organ {
    if organ.network.segments == segments and organ.cells == cells {
      result is some(same) and same.flows == organ.flows
    }
  }

  if cells.size != sheet.cell_count { return none }
  network = try Network.of(segments)
  bare = Organ(cells.map(cell => cell.hunger))
  if not segments.all(segment => segment.is_stalk or bare.has_tissue_under(segment.line)) {
    return none
  }

  var organ = Organ { network, cells: bare.cells, flows: List.filled(segments.size, 0) }
  for id, cell in cells {
    invariant organ.network.segments == segments
    invariant every other, made in organ.cells {
      made == if other < id { cells[other] } else { Cell { hunger: cells[other].hunger } }
    }

    if cell.tip is some(tip) and (tip >= segments.size or not organ.feed(id, tip)) { return none }
  }

  organ
}

// Paints, marks or erases a cell that isn't fed yet. One that's fed is left as it is, and so is
// one that can't be erased because a vessel runs through it.
pub fn Organ.paint(edit self, id: CellId, hunger: Hunger) {
  claim @network.segments == old @network.segments and @flows == old @flows
  spec has_vessel = any segment in old @network.segments { segment.line.touches(id) }
  claim if (old @cells[id]).tip is none and not (hunger == 0 and has_vessel) {
    @cells == (old @cells).with_item_at(id, Cell { hunger })
  } else {
    @cells == old @cells
  }

  if hunger == 0 and @network.runs_through(id) { return }
  if @cells[id].tip is none { @set_cell(id, Cell { hunger }) }
}

// Has a segment feed a cell that's waiting, and widens every vessel upstream to match. Returns
// false, and does nothing, if the cell isn't waiting or is out of the segment's reach.
pub fn Organ.feed(edit self, id: CellId, tip: SegmentId) -> ignorable Bool {
  require tip < @flows.size
  claim @network.segments == old @network.segments
  claim result
    == ((old @cells[id]).is_waiting() and is_in_reach(id, @network.segments[tip].line.to))
  claim if result {
    @cells == (old @cells).with_item_at(id, Cell { ..old @cells[id], tip })
      and every vessel in 0..@flows.size {
        @flows[vessel]
          == (old @flows)[vessel] + drawn_through(@network.segments, @cells[id], vessel)
      }
  } else {
    identical(self, old self)
  }

  if not @cells[id].is_waiting() or not is_in_reach(id, @network.segments[tip].line.to) {
    return false
  }

  @set_cell(id, Cell { hunger: @cells[id].hunger, tip })
  true
}

// Gives this hunger to some cells that a tip feeds. The tip keeps the first `kept` of them, and the
// rest wait for branches of their own. Nothing is done if that would leave it needing less blood.
pub fn Organ.mark_patch(edit self, tip: SegmentId, patch: [CellId], hunger: Hunger, kept: Size) {
  require hunger > 0 and kept <= patch.size and share_tip(@cells, patch, tip)
  claim @network.segments == old @network.segments
  claim if kept * hunger < demand_of(old @cells, patch) {
    identical(self, old self)
  } else {
    (every k, id in patch {
      @cells[id] == Cell { hunger, tip: if k < kept { tip } else { none } }
    }) and every id, was in old @cells { patch.has(id) or @cells[id] == was }
  }

  if kept * hunger < patch.sum(id => Int(@cells[id].hunger)) { return }
  for k, id in patch {
    invariant every j in 0..k {
      @cells[patch[j]] == Cell { hunger, tip: if j < kept { tip } else { none } }
    }

    invariant every other, was in old @cells { patch[..k].has(other) or @cells[other] == was }
    invariant every vessel in 0..@flows.size {
      gain = min(k, kept) * hunger - demand_of(old @cells, patch[..k])
      @flows[vessel]
        == (old @flows)[vessel] + (if is_beyond(@network.segments, tip, vessel) { gain } else { 0 })
    }

    @set_cell(id, Cell { hunger, tip: if k < kept { tip } else { none } })
  }
}

// Whether these cells are all fed by this tip, and none is listed twice.
fn share_tip(cells: [Cell], patch: [CellId], tip: SegmentId) -> Bool {
  require cells.size == sheet.cell_count

  every k, id in patch { cells[id].tip == tip and not patch[..k].has(id) }
}

// Starts a new tree. Returns false, and does nothing, if its stalk would cross or crowd a vessel.
pub fn Organ.add_inlet(edit self, stalk: Route) -> Bool {
  claim result
    == (stalk.junction is none
      and can_join(old @network.segments, stalk)
      and (old self).has_room_for_stalk(stalk))
  claim if result {
    is_laid(old @network.segments, stalk, @network.segments) and @cells == old @cells
  } else {
    identical(self, old self)
  }

  if stalk.junction is not none or not @network.fits(stalk) or not @has_room_for_stalk(stalk) {
    return false
  }

  @lay(stalk)
  true
}

// A new vessel has no tissue beyond it yet, so it carries nothing.
fn Organ.lay(edit self, route: Route) {
  proved require can_join(@network.segments, route)
  proved require route.junction is none or every line in route.lines { is_in_tissue(@cells, line) }
  claim is_laid(old @network.segments, route, @network.segments)
  claim has_only_grown(old self, self) and @cells == old @cells
  claim every id, flow in @flows { flow == ((old @flows).get(id) else 0) }

  spec before = @network.segments
  @network.lay(route)
  @flows.grow_by(route.lines.size, 0)
  prove every id in 0..@flows.size {
    @flows[id] == demand_beyond(@network.segments, @cells, id)
  } by {
    new_segments_change_no_demand(before, @network.segments, @cells, id)
  }
}

fn Organ.set_cell(edit self, id: CellId, cell: Cell) {
  proved require if cell.tip is some(tip) {
    tip < @flows.size and cell.hunger > 0 and is_in_reach(id, @network.segments[tip].line.to)
  }

  proved require if cell.hunger == 0 and @cells[id].hunger > 0 {
    every segment in @network.segments { not segment.line.touches(id) }
  }

  claim @cells == (old @cells).with_item_at(id, cell) and identical(@network, old @network)
  claim every vessel in 0..@flows.size {
    lost = drawn_through(@network.segments, old @cells[id], vessel)
    @flows[vessel] == (old @flows)[vessel] - lost + drawn_through(@network.segments, cell, vessel)
  }

  replaced = replace(edit @cells[id], cell)
  add_upstream(edit @flows, @network, replaced.tip, -replaced.hunger)
  add_upstream(edit @flows, @network, cell.tip, cell.hunger)
}

fn add_upstream(edit flows: [Int], network: Network, start: SegmentId?, amount: Int) {
  proved require flows.size == network.segments.size and (if start is some(id) { id < flows.size })
  claim every vessel in 0..flows.size {
    flows[vessel]
      == (old flows)[vessel]
        + (if is_upstream(network.segments, vessel, start) { amount } else { 0 })
  }

  var next = start
  while next is some(id) {
    invariant every vessel in 0..flows.size {
      is_due = is_upstream(network.segments, vessel, start)
      is_to_come = is_upstream(network.segments, vessel, next)
      flows[vessel] + (if is_to_come { amount } else { 0 })
        == (old flows)[vessel] + (if is_due { amount } else { 0 })
    }

    flows[id] += amount
    next = network.segments[id].parent
  }
}
