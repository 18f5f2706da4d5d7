// Why laying a vessel leaves every flow right.
part of organ

proof fn new_segments_change_no_demand(
  before: [Segment],
  after: [Segment],
  cells: [Cell],
  vessel: Int,
) {
  require before.size <= after.size and after[..before.size] == before
  require every cell in cells {
    if cell.tip is some(tip) { tip < before.size }
  }

  claim demand_beyond(after, cells, vessel) == demand_beyond(before, cells, vessel)
  claim if vessel >= before.size { demand_beyond(after, cells, vessel) == 0 }

  // Blood reaches an old segment through old segments alone.
  prove every id in 0..before.size {
    is_beyond(after, id, vessel) == is_beyond(before, id, vessel)
  }
}
