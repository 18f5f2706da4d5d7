// What tests do to a world that has no page. Places are in cells.
import shading { Vec2 }
import ../brush { Brush, Paint }
import ../draft { Change }
import ../mosaic
import ../report
import ../rules/network { SegmentId }
import ../rules/organ { Organ }
import ../world { Aim, World }

pub fn finish(edit world: World) {
  while world.is_growing() { world.step(0.1) }
}

// Presses at a path's first place and drags through the others. Returns what's then on offer.
pub fn offer_after(edit world: World, paint: Paint, radius: F32, path: [Vec2]) -> Change? {
  world.obey(:start_stroke(Brush { paint, radius }, path[0]))
  for place in path[1..] { world.obey(:extend_stroke(place)) }
  world.obey(:end_stroke)
  copy world.offer
}

// Makes a stroke that no vessel is in the way of.
pub fn stroke(edit world: World, paint: Paint, radius: F32, path: [Vec2]) {
  expect offer_after(edit world, paint, radius, path) is none
}

pub fn add_inlet(edit world: World, mouth: Vec2) {
  inlets = world.draft.stalks.size
  world.obey(:open_inlet(mouth))
  expect world.draft.stalks.size == inlets + 1
}

pub fn label(edit world: World, place: Vec2) { world.obey(:label(Aim { place, slack: 8.0 / 3 })) }

// Each label's name, flow and share, as `viewer.listed` reads them from a page.
pub fn listed(world: World) -> List<Text> {
  report.legend(world).map(entry => "{entry.label.name}, {entry.flow}, {entry.share}")
}

pub fn midpoint(organ: Organ, id: SegmentId) -> Vec2 {
  line = organ.network.segments[id].line
  mosaic.place_of(line.from).mix(mosaic.place_of(line.to), 0.5)
}
