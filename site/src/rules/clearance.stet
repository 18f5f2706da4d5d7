// How far a new vessel keeps from the walls of those that are already there.
part of organ

const clearance = 36.0

// A branch can't keep that far close to its junction. There it only has to draw away from the other
// vessels, by this much for each unit that it goes.
const parting = 0.42

// Even a vessel that feeds the whole sheet leaves room this far from its center line.
const always_clear = caliber.radius(max_hunger * sheet.cell_count) + clearance

// A branch is judged at its joints. Its tip has to be clear, however close its junction is.
fn Organ.has_room_for(self, route: Route) -> Bool {
  for k, line in route.lines {
    is_tip = k == route.lines.size - 1
    enough = if is_tip {
      always_clear
    } else {
      min(route.lines[0].from.distance(line.to) * parting, always_clear)
    }

    for id in @segments_around(line.to, enough) {
      distance = @network.segments[id].line.distance_to(line.to)
      if distance < enough and @crowds(id, distance) { return false }
    }
  }

  true
}

// A stalk has no junction, so it has to be clear all the way along.
fn Organ.has_room_for_stalk(self, stalk: Route) -> Bool {
  for line in stalk.lines {
    for id in @segments_around(line.from, always_clear + F64(lines.max_step)) {
      if @crowds(id, @network.segments[id].line.gap_to(line)) { return false }
    }
  }

  true
}

// Whether a place that's this far from a segment's center line is too near its wall.
fn Organ.crowds(self, id: SegmentId, distance: F64) -> Bool {
  caliber.is_wider_than(@flows[id], distance - clearance)
}

// Every segment that comes within `distance` of a point, both across and down, and some that don't.
fn Organ.segments_around(self, point: Point, distance: F64) -> List<SegmentId> {
  @network.near(point, distance.ceil().to_int_clamped(0, sheet.width) + lines.max_step)
}
