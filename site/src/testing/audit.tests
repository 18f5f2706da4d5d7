// Small organs for tests, and slow, plain checks of a whole organ.
import shading { Vec2 }
import ../growth/grower { Grower }
import ../growth/inlets
import ../mosaic
import ../rules/labels { Labels, Number }
import ../rules/lines { Line }
import ../rules/network { Segment, SegmentId }
import ../rules/organ { Organ }
import ../rules/sheet { Point }

// An organ that's made of discs, each with a center, a radius and a hunger.
pub fn discs(all: [(Vec2, F32, organ.Hunger)]) -> Organ {
  var made = Organ(List.filled(sheet.cell_count, 0))
  for (center, radius, hunger) in all {
    for id in mosaic.cells_near(center, radius) { made.paint(id, hunger) }
  }

  made
}

pub fn open_inlet(edit subject: Organ, mouth: Vec2) -> Bool {
  inlets.open(edit subject, inlets.propose(subject, mouth) else return false)
}

pub fn grow_fully(edit subject: Organ, seed: Int = 1) {
  var growth = Grower(subject, seed)
  while not growth.is_done() { _ = growth.step(edit subject) }
}

pub fn waiting_count(subject: Organ) -> Int { subject.cells.count(cell => cell.is_waiting()) }

// How many cells of tissue are joined to the end of the newest segment.
pub fn reachable_count(subject: Organ) -> Int {
  newest = subject.network.segments.last() else return 0
  var found = Set.of([newest.line.to.cell()]), done = 0
  while done < found.size {
    found.extend(mosaic.neighbors(found.key_at(done)).filter(id => subject.cells[id].hunger > 0))
    done += 1
  }

  found.size
}

// Works out every flow afresh from the cells, by passing each segment's total to its parent.
pub fn flows_from_cells(subject: Organ) -> List<Int> {
  var flows = List.filled(subject.flows.size, 0)
  for cell in subject.cells {
    if cell.tip is some(tip) { flows[tip] += cell.hunger }
  }

  for id, segment in reverse subject.network.segments {
    if segment.parent is some(parent) { flows[parent] += flows[id] }
  }

  flows
}

// Whether a segment is downstream of `vessel`, found by walking back from it toward its inlet.
pub fn passes_through(subject: Organ, segment: SegmentId?, vessel: SegmentId) -> Bool {
  var next = segment
  while next is some(id) and id != vessel { next = subject.network.segments[id].parent }
  next == vessel
}

// The first label that's met on the way back from a segment to its inlet.
pub fn last_label(subject: Organ, labels: Labels, segment: SegmentId?) -> Number? {
  var next = segment
  while next is some(id) {
    if labels.all.first_where(label => label.vessel == id) is some(label) { return label.number }
    next = subject.network.segments[id].parent
  }

  none
}

// How many cells each fed cell's nucleus is from the end of the vessel that feeds it, in order.
pub fn distances_to_tips(subject: Organ) -> List<F32> {
  var distances = List<F32>()
  for id, cell in subject.cells {
    tip = cell.tip else continue
    end = mosaic.place_of(subject.network.segments[tip].line.to)
    distances.push((mosaic.nucleus(id) - end).length())
  }

  distances.sort_with((a, b) => a < b)
  distances
}

// The segments of branches that run over bare paper, found by taking small steps along each one.
pub fn strays(subject: Organ) -> List<Segment> {
  subject.network.segments.filter(segment => {
    Line { from, to } = segment.line
    not segment.is_stalk and any k in 0..=64 {
      step = Point {
        x: (from.x * (64 - k) + to.x * k) / 64,
        y: (from.y * (64 - k) + to.y * k) / 64,
      }

      subject.cells[step.cell()].hunger == 0
    }
  })
}

// The most segments that carry on from any one.
pub fn most_children(subject: Organ) -> Int {
  var counts = List.filled(subject.flows.size, 0)
  for segment in subject.network.segments {
    if segment.parent is some(parent) { counts[parent] += 1 }
  }

  counts.max() else 0
}
