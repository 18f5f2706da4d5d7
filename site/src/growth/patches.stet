// Divides the tissue into patches, each of which gets a branch.
import shading { Vec2 }
import ../mosaic { nucleus, place_of }
import ../rules/network { SegmentId }
import ../rules/organ { Organ, has_only_been_fed, max_reach }
import ../rules/sheet { CellId }

// Every full patch needs about this much blood, so they're smaller where the tissue is hungry.
pub const full_demand = 8

// A crumb of tissue that can't have its own branch may share a tip that's this many cells away.
pub const tip_reach: F32 = 7

// A round clump of waiting cells, starting from `center`. It's smaller if fed cells hem it in.
pub fn gather(organ: Organ, center: CellId) -> List<CellId> {
  var patch = List<CellId>(), edge: List<CellId> = [center]
  while demand(organ, patch) < full_demand {
    next = edge.min_by(id => (nucleus(id) - nucleus(center)).length()) else break
    patch.push(next)
    edge.extend(mosaic.neighbors(next).filter(id => organ.cells[id].is_waiting()))
    edge.retain(id => not patch.has(id))
  }

  patch
}

// The cells that a tip feeds, with the nearest first. A nucleus is less than a cell from its
// center.
pub fn cells_of(organ: Organ, tip: SegmentId) -> List<CellId> {
  place = tip_place(organ, tip)
  mosaic.cells_near(place, F32(max_reach + 1))
    .filter(id => organ.cells[id].tip == tip)
    .sorted_by(id => (nucleus(id) - place).length())
}

pub fn demand(organ: Organ, patch: [CellId]) -> Int { patch.sum(id => Int(organ.cells[id].hunger)) }

pub fn tip_place(organ: Organ, tip: SegmentId) -> Vec2 {
  place_of(organ.network.segments[tip].line.to)
}

// Adds a cell to whichever patch beside it has the nearest tip, if that's within reach.
pub fn join_neighbor(edit organ: Organ, id: CellId) -> Bool {
  claim has_only_been_fed(old organ, organ)

  tips = mosaic.neighbors(id).filter_map(other => organ.cells[other].tip)
  tip = tips.min_by(tip => (tip_place(organ, tip) - nucleus(id)).length()) else return false
  if (tip_place(organ, tip) - nucleus(id)).length() > tip_reach { return false }
  organ.feed(id, tip)
}
