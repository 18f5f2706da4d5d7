// Where blood comes into an organ.
import shading { Vec2, vec2 }
import ../mosaic
import ../rules/network { Network, Route, SegmentId }
import ../rules/organ { Organ, has_only_been_fed }
import ../rules/sheet { CellId, Point }
import ./patches
import ./routes

// An inlet can be this many cells from the tissue that it feeds.
const reach: F32 = 22

// Its stalk goes on for this many once it's inside.
const depth: F32 = 6

// A stalk is longer than this many cells, if there's room.
const least_length: F32 = 2

// An inlet's first stretch of vessel.
pub data Stalk { mouth: Vec2, end: Vec2 }

// Returns false if a vessel is in the way, or if there's no waiting tissue where the stalk ends.
pub fn open(edit organ: Organ, stalk: Stalk) -> Bool {
  claim has_only_been_fed(old organ, organ)
  claim result or identical(organ, old organ)

  tip = lay(edit organ, stalk) else return false
  feed_patch(edit organ, tip)
  true
}

// Opens stalks that have been together before, and returns those that still fit. They're all laid
// before any is fed, so that none loses its place to another's patch or width.
pub fn open_together(edit organ: Organ, stalks: [Stalk]) -> List<Stalk> {
  claim has_only_been_fed(old organ, organ)

  var opened = List<Stalk>(), tips = List<SegmentId>()
  for stalk in stalks {
    tips.push(lay(edit organ, stalk) else continue)
    opened.push(stalk)
  }

  for tip in tips { organ.feed(end_cell(organ, tip), tip) }
  for tip in tips { feed_patch(edit organ, tip) }
  opened
}

// Returns the stalk's last segment, which feeds nothing yet.
fn lay(edit organ: Organ, stalk: Stalk) -> SegmentId? {
  (from, to) = (try mosaic.point_at(stalk.mouth), try mosaic.point_at(stalk.end))

  // A stalk that would wind off the sheet goes straight instead.
  lines = routes.meander(from, to, 0) else try routes.meander(from, to, 0, winding: 0)
  is_needed = organ.cells[to.cell()].is_waiting()
  if not is_needed or not organ.add_inlet(Route { junction: none, lines }) { return none }
  organ.flows.size - 1
}

// A stalk feeds the patch where it ends, or branches would pass it by and leave it dry.
fn feed_patch(edit organ: Organ, tip: SegmentId) {
  claim has_only_been_fed(old organ, organ)

  for id in patches.gather(organ, end_cell(organ, tip)) { organ.feed(id, tip) }
}

fn end_cell(organ: Organ, tip: SegmentId) -> CellId { organ.network.segments[tip].line.to.cell() }

// Whether a network's stalks run from just these mouths to these ends.
pub fn are_laid(network: Network, stalks: [Stalk]) -> Bool {
  var mouths = List<Point?>(), ends = List<Point?>()
  for segment in network.segments {
    if segment.parent is none {
      mouths.push(segment.line.from)
      ends.push(segment.line.to)
    } else if segment.is_stalk {
      ends[ends.size - 1] = segment.line.to
    }
  }

  mouths == stalks.map(stalk => mosaic.point_at(stalk.mouth))
    and ends == stalks.map(stalk => mosaic.point_at(stalk.end))
}

// Every stalk that an inlet could make do with: the one that's proposed, and then the shortest.
pub fn alternatives(organ: Organ, mouth: Vec2) -> List<Stalk> {
  proposed = propose(organ, mouth) else return []
  ends = tissue_near(organ, mouth)
    .map(mosaic.nucleus)
    .filter(end => (end - mouth).length() > least_length)
  [proposed] + ends.sorted_by(end => (end - mouth).length()).map(end => Stalk { mouth, end })
}

fn tissue_near(organ: Organ, mouth: Vec2) -> List<CellId> {
  mosaic.cells_near(mouth, reach).filter(id => organ.cells[id].hunger > 0)
}

// A stalk from `mouth` into the nearest piece of tissue, if there's any within reach.
pub fn propose(organ: Organ, mouth: Vec2) -> Stalk? {
  if mosaic.point_at(mouth) is none { return none }
  nearby = tissue_near(organ, mouth)
  entry = try nearby.min_by(id => (mosaic.nucleus(id) - mouth).length())
  aim(mouth, mosaic.nucleus(entry), joined_to(entry, nearby)) else stub(mouth, entry)
}

// A speck has no room for a proper stalk, so this one only goes to the far corner of a cell.
fn stub(mouth: Vec2, cell: CellId) -> Stalk {
  center = mosaic.square_center(cell)
  Stalk { mouth, end: center + (center - mouth).map(way => if way < 0 { -0.4 } else { 0.4 }) }
}

// Those of these cells that look like one piece with `start`, as they do even if they only meet at
// a corner.
fn joined_to(start: CellId, cells: [CellId]) -> List<CellId> {
  allowed = Set.of(cells)
  var piece = Set.of([start]), done = 0
  while done < piece.size {
    piece.extend(mosaic.block_around(piece.key_at(done)).filter(id => allowed.has(id)))
    done += 1
  }

  cells.filter(id => piece.has(id))
}

// A stalk that heads for the bulk of these cells, from where it enters them.
fn aim(mouth: Vec2, entry: Vec2, cells: [CellId]) -> Stalk? {
  tissue = cells.map(mosaic.nucleus)
  var pull = Vec2.zero()
  for place in tissue {
    if (place - entry).length() < 2 * depth { pull += place - entry }
  }

  // In the middle of the tissue no way is better than another, but the stalk has to go somewhere.
  goal = entry + (pull.normalize() else vec2(0, -1)) * depth
  Stalk {
    mouth,
    end: try tissue
      .filter(place => (place - mouth).length() > least_length)
      .min_by(place => (place - goal).length()),
  }
}
