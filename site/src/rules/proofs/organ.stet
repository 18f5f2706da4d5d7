part of organ

// Blood reaches an old segment through old segments alone.
proof fn new_segments_change_no_path(before: [Segment], after: [Segment], id: Int, vessel: Int) {
  require before.size <= after.size and after[..before.size] == before and 0 <= id < before.size
  decreases id
  claim is_beyond(after, id, vessel) == is_beyond(before, id, vessel)

  if before[id].parent is some(parent) and parent < id {
    new_segments_change_no_path(before, after, parent, vessel)
  }
}

proof fn new_segments_change_no_demand(
  before: [Segment],
  after: [Segment],
  cells: [Cell],
  vessel: Int,
) {
  require before.size <= after.size and after[..before.size] == before
  require every cell in cells {
    if cell.tip is some(tip) { tip < before.size }
  }

  claim demand_beyond(after, cells, vessel) == demand_beyond(before, cells, vessel)
  claim if vessel >= before.size { demand_beyond(after, cells, vessel) == 0 }

  prove every id in 0..before.size {
    is_beyond(after, id, vessel) == is_beyond(before, id, vessel)
  } by {
    new_segments_change_no_path(before, after, id, vessel)
  }
}
