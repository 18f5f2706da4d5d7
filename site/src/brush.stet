// Painting on an organ, which may already have vessels.
import shading { Vec2 }
import ./growth/patches
import ./mosaic { nucleus }
import ./rules/network { SegmentId }
import ./rules/organ { Organ, has_only_grown }
import ./rules/sheet { CellId }
import ./touch

pub type Paint = tissue | hunger | eraser

// `radius` is in cells.
pub data Brush { paint: Paint, radius: F32 }

// A stroke changes each cell only once, however often it passes over it.
pub type Stroke { brush: Brush, last: Vec2, covered: Set<CellId> = Set() }

pub fn Stroke.start(edit organ: Organ, brush: Brush, place: Vec2) -> Stroke {
  claim has_only_grown(old organ, organ)

  var stroke = Stroke { brush, last: place }
  stroke.dab(edit organ, place)
  stroke
}

// The pointer may have jumped a long way, so this dabs all along the line to it.
pub fn Stroke.extend(edit self, edit organ: Organ, place: Vec2) {
  claim has_only_grown(old organ, organ)

  dabs = ((place - @last).length() * 3 / @brush.radius).ceil().to_int_clamped(1, 1000)
  for k in 1..=dabs { @dab(edit organ, @last.mix(place, F32(k) / F32(dabs))) }
  @last = place
}

// The tissue that the eraser passed over, but couldn't take because of its vessels.
pub fn Stroke.spared(self, organ: Organ) -> List<CellId> {
  if @brush.paint != :eraser { return [] }
  @covered.keys().filter(id => organ.cells[id].hunger > 0)
}

fn Stroke.dab(edit self, edit organ: Organ, place: Vec2) {
  claim has_only_grown(old organ, organ)

  for id in mosaic.cells_near(place, @brush.radius) {
    if not @covered.add(id) { continue }
    cell = organ.cells[id]
    match @brush.paint {
      :tissue => if cell.hunger == 0 { organ.paint(id, 1) }
      :eraser => if cell.is_waiting() and not holds_a_vessel(organ, id) { organ.paint(id, 0) }
      :hunger => if cell.tip is some(tip) {
        @whet_patch(edit organ, tip)
      } else {
        organ.double_hunger(id)
      }
    }
  }
}

fn holds_a_vessel(organ: Organ, id: CellId) -> Bool {
  touch.vessel_at(organ, nucleus(id), 1.5) is not none
}

// A patch that's fed gets hungrier all at once. It keeps the cells nearest to its tip, and lets the
// farthest go, so that new branches grow to them.
fn Stroke.whet_patch(edit self, edit organ: Organ, tip: SegmentId) {
  claim has_only_grown(old organ, organ)

  var patch = patches.cells_of(organ, tip), next = 0
  @covered.extend(patch)
  while next < patch.size {
    has_spare = next < patch.size - 1 and patches.demand(organ, patch) >= patches.full_demand
    spare = if has_spare { patch.last() } else { none }
    organ.double_hunger(patch[next], spare)
    next += 1
    if spare is some(id) and organ.cells[id].is_waiting() {
      organ.double_hunger(id)
      patch.truncate(patch.size - 1)
    }
  }
}
