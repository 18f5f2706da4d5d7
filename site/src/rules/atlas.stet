// How labels divide an organ into territories.
import ./labels { Label, Labels, Number, max_labels }
import ./network { Segment, SegmentId, is_network }
import ./organ { Cell, Organ, is_beyond }
import ./territory { Territory }

// Has, for each segment, the last label at or above it.
pub type Atlas { pub readonly owners: List<Number?> }

// Whether the blood in a segment has passed this label, and no other since.
pub spec fn is_last_passed(segments: [Segment], labels: Labels, label: Label, id: Int) -> Bool {
  is_beyond(segments, id, label.vessel) and every other in labels.all {
    if is_beyond(segments, id, other.vessel) { is_beyond(segments, label.vessel, other.vessel) }
  }
}

pub spec fn is_owner(segments: [Segment], labels: Labels, id: Int, owner: Number?) -> Bool {
  (every label in labels.all {
    (owner == label.number) == is_last_passed(segments, labels, label, id)
  })
    and (owner is none) == (every label in labels.all { not is_beyond(segments, id, label.vessel) })
}

// Whether `owner` is the label that's on this very segment, or is none if there's no such label.
spec fn is_pinned(labels: [Label], id: Int, owner: Number?) -> Bool {
  if owner is some(number) {
    any label in labels { label.vessel == id and label.number == number }
  } else {
    every label in labels { label.vessel != id }
  }
}

pub fn Atlas.of(organ: Organ, labels: Labels) -> Atlas {
  require labels.are_within(organ.flows.size)
  claim result.owners.size == organ.flows.size

  // A segment belongs to the last label that its blood passed, and to no other.
  claim every id, owner in result.owners { is_owner(organ.network.segments, labels, id, owner) }

  var owners = List<Number?>.filled(organ.flows.size, none)
  for k, label in labels.all {
    invariant every id, owner in owners { is_pinned(labels.all[..k], id, owner) }

    owners[label.vessel] = label.number
  }

  for id, segment in organ.network.segments {
    // A parent is older than its children, so it has always been settled first.
    invariant every done in 0..id { is_owner(organ.network.segments, labels, done, owners[done]) }
    invariant every later in id..owners.size { is_pinned(labels.all, later, owners[later]) }

    if owners[id] is none and segment.parent is some(parent) { owners[id] = owners[parent] }
  }

  Atlas { owners }
}

// A cell belongs to the same label as the segment that feeds it.
pub fn Atlas.owner_of(self, cell: Cell) -> Number? {
  claim if cell.tip is none { result is none }
  claim every id, owner in @owners {
    if cell.tip == id { result == owner }
  }

  try @owners.get(try cell.tip)
}

// The flow to each territory, by its number. First comes the flow that passes no label.
pub fn Atlas.flows(self, organ: Organ) -> List<Int> {
  claim result.size == max_labels + 1
  claim every number in 1..=max_labels {
    result[number]
      == organ.cells.sum(cell => if @owner_of(cell) == number { Int(cell.hunger) } else { 0 })
  }

  // No blood is left out, and none is counted twice.
  claim result.sum() == fed_demand(organ.cells)

  var flows = List.filled(max_labels + 1, 0)
  for cell in organ.cells {
    if cell.tip is not none { flows[@owner_of(cell) else 0] += cell.hunger }
  }

  flows
}

spec fn fed_demand(cells: [Cell]) -> Int {
  cells.sum(cell => if cell.tip is none { 0 } else { Int(cell.hunger) })
}

// The organ's flow, which is what comes in by its inlets.
pub fn inflow(organ: Organ) -> Int {
  claim result == fed_demand(organ.cells)

  var flow = 0
  for id, segment in organ.network.segments {
    invariant flow
      == organ.cells.sum(
        cell => if cell.tip is some(tip) and inlet_of(organ.network.segments, tip) < id {
          Int(cell.hunger)
        } else {
          0
        }
      )

    if segment.parent is none { flow += organ.flows[id] }
  }

  flow
}

// Where a segment's blood came in.
spec fn inlet_of(segments: [Segment], id: Int) -> Int {
  decreases id
  claim if 0 <= id < segments.size { 0 <= result <= id }
  claim if 0 <= id < segments.size and is_network(segments) {
    segments[result].parent is none and every inlet, segment in segments {
      if segment.parent is none { is_beyond(segments, id, inlet) == (inlet == result) }
    }
  }

  if 0 <= id < segments.size and segments[id].parent is some(parent) and parent < id {
    inlet_of(segments, parent)
  } else {
    id
  }
}

pub spec fn supply_the_same(organ: Organ, a: SegmentId, b: SegmentId) -> Bool {
  every cell in organ.cells {
    if cell.tip is some(tip) {
      is_beyond(organ.network.segments, tip, a) == is_beyond(organ.network.segments, tip, b)
    }
  }
}

// A label whose vessel supplies the very same cells as this one.
pub fn label_like(organ: Organ, labels: Labels, vessel: SegmentId) -> Label? {
  require vessel < organ.flows.size and labels.are_within(organ.flows.size)
  claim if result is some(label) {
    labels.all.has(label) and supply_the_same(organ, label.vessel, vessel)
  } else {
    every label in labels.all { not supply_the_same(organ, label.vessel, vessel) }
  }

  pressed = Territory.of(organ, vessel)
  for label in labels.all {
    if organ.flows[label.vessel] != organ.flows[vessel] { continue }
    labeled = Territory.of(organ, label.vessel)
    if organ.cells.all(cell => labeled.has(cell) == pressed.has(cell)) { return label }
  }

  none
}
