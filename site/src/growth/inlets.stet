// Where blood comes into an organ.
import shading { Vec2 }
import ../mosaic
import ../rules/network { Route }
import ../rules/organ { Organ }
import ./routes

// An inlet can be this many cells from the tissue that it feeds.
const reach: F32 = 22

// Its stalk goes on for this many once it's inside.
const depth: F32 = 6

// Opens an inlet at `mouth`, with a stalk that runs into the tissue nearby. Returns false if
// there's none, or if a vessel is in the way.
pub fn open(edit organ: Organ, mouth: Vec2) -> Bool {
  end = stalk_end(organ, mouth) else return false
  open_between(edit organ, mouth, end)
}

pub fn open_between(edit organ: Organ, mouth: Vec2, end: Vec2) -> Bool {
  (some(from), some(to)) = (mosaic.point_at(mouth), mosaic.point_at(end)) else return false
  lines = routes.meander(from, to, 0) else return false
  organ.add_inlet(Route { junction: none, lines })
}

// A stalk heads for the bulk of the tissue round where it enters.
fn stalk_end(organ: Organ, mouth: Vec2) -> Vec2? {
  tissue =
    mosaic.cells_near(mouth, reach).filter(id => organ.cells[id].hunger > 0).map(mosaic.nucleus)
  entry = try tissue.min_by(place => (place - mouth).length())
  var pull = Vec2.zero()
  for place in tissue {
    if (place - entry).length() < 2 * depth { pull += place - entry }
  }

  goal = entry + pull.normalize_or_zero() * depth
  tissue.min_by(place => (place - goal).length())
}
