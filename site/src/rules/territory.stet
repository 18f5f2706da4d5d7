// What a vessel supplies.
import ./network { SegmentId }
import ./organ { Cell, Organ, is_beyond }

// Says of each segment whether its blood has come through the vessel that was asked about.
pub type Territory { pub readonly is_downstream: List<Bool> }

pub fn Territory.of(organ: Organ, vessel: SegmentId) -> Territory {
  require vessel < organ.flows.size
  claim result.is_downstream.size == organ.flows.size
  claim every id, is_downstream in result.is_downstream {
    is_downstream == is_beyond(organ.network.segments, id, vessel)
  }

  // The tissue that's shaded accounts for all of the vessel's flow, and no more.
  claim organ.cells.sum(cell => if result.has(cell) { Int(cell.hunger) } else { 0 })
    == organ.flows[vessel]

  var is_downstream = List<Bool>()
  for id, segment in organ.network.segments {
    // A parent is older than its children, so it has always been settled first.
    invariant every done in 0..id {
      is_downstream[done] == is_beyond(organ.network.segments, done, vessel)
    }

    is_downstream.push(id == vessel or (segment.parent is some(parent) and is_downstream[parent]))
  }

  Territory { is_downstream }
}

pub fn Territory.has(self, cell: Cell) -> Bool {
  cell.tip is some(tip) and @is_downstream.get(tip) == true
}
