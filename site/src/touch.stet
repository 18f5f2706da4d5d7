// Finds the vessel that a person means to touch.
import shading { Vec2 }
import ./mosaic
import ./rules/caliber
import ./rules/lines
import ./rules/network { SegmentId }
import ./rules/organ { Organ }
import ./rules/sheet

// No vessel's radius is more than this many cells.
const widest: F32 = 5

// The vessel whose wall is nearest to a place, if that's within `slack` cells. A twig that starts
// under a trunk's wall is hidden there, and this gives the trunk.
pub fn vessel_at(organ: Organ, place: Vec2, slack: F32) -> SegmentId? {
  point = try mosaic.point_at(place)
  reach = ((slack + widest) * F32(sheet.cell_size)).to_int_clamped(0, sheet.width) + lines.max_step
  nearest = try organ.network.near(point, reach).min_by(id => distance_to_wall(organ, id, point))
  if distance_to_wall(organ, nearest, point) <= F64(slack) * F64(sheet.cell_size) {
    nearest
  } else {
    none
  }
}

fn distance_to_wall(organ: Organ, id: SegmentId, point: sheet.Point) -> F64 {
  organ.network.segments[id].line.distance_to(point) - caliber.radius(organ.flows[id])
}
