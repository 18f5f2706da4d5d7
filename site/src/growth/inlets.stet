// Where blood comes into an organ.
import shading { Vec2, vec2 }
import ../mosaic
import ../rules/network { Route }
import ../rules/organ { Organ, has_only_been_fed }
import ./patches
import ./routes

// An inlet can be this many cells from the tissue that it feeds.
const reach: F32 = 22

// Its stalk goes on for this many once it's inside.
const depth: F32 = 6

// An inlet's first stretch of vessel.
pub data Stalk { mouth: Vec2, end: Vec2 }

// Returns false if a vessel is in the way, or if there's no waiting tissue where the stalk ends.
pub fn open(edit organ: Organ, stalk: Stalk) -> Bool {
  claim has_only_been_fed(old organ, organ)
  claim result or identical(organ, old organ)

  from = mosaic.point_at(stalk.mouth) else return false
  to = mosaic.point_at(stalk.end) else return false

  // A stalk that would wind off the sheet goes straight instead.
  lines = routes.meander(from, to, 0) else routes.meander(from, to, 0, winding: 0) else return false
  is_needed = organ.cells[to.cell()].is_waiting()
  if not is_needed or not organ.add_inlet(Route { junction: none, lines }) { return false }

  // The stalk feeds the patch where it ends, or branches would pass it by and leave it dry.
  for id in patches.gather(organ, to.cell()) { organ.feed(id, organ.flows.size - 1) }
  true
}

// A stalk from `mouth` that heads for the bulk of the tissue nearby, if there's any.
pub fn propose(organ: Organ, mouth: Vec2) -> Stalk? {
  if mosaic.point_at(mouth) is none { return none }
  tissue =
    mosaic.cells_near(mouth, reach).filter(id => organ.cells[id].hunger > 0).map(mosaic.nucleus)
  entry = try tissue.min_by(place => (place - mouth).length())
  var pull = Vec2.zero()
  for place in tissue {
    if (place - entry).length() < 2 * depth { pull += place - entry }
  }

  // In the middle of the tissue no way is better than another, but the stalk has to go somewhere.
  goal = entry + (pull.normalize() else vec2(0, -1)) * depth
  Stalk {
    mouth,
    end: try tissue
      .filter(place => (place - mouth).length() > 2)
      .min_by(place => (place - goal).length()),
  }
}
