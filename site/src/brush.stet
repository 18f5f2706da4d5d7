// Painting on an organ, which may already have vessels.
import shading { Vec2 }
import ./draft { Change }
import ./growth/patches
import ./mosaic { nucleus }
import ./rules/network { SegmentId }
import ./rules/organ { Hunger, Organ, has_only_grown }
import ./rules/sheet { CellId }
import ./touch

pub table Level | title: Str | hunger: Hunger {
  plain         | "Plain"    | 1
  double        | "Double"   | 2
  fourfold      | "Fourfold" | 4
}

pub type Paint = tissue | hunger(Level) | eraser

// `radius` is in cells.
pub data Brush { paint: Paint, radius: F32 }

// A stroke changes each cell only once, however often it passes over it.
pub type Stroke { pub readonly brush: Brush, last: Vec2, covered: Set<CellId> = Set() }

// Whether each cell's demand is as it was or else at the brush's level, if the brush is Hunger, and
// the tissue is just where it was.
pub spec fn keeps_to_level(before: Organ, paint: Paint, after: Organ) -> Bool {
  if paint is :hunger(level) {
    every id, was in before.cells {
      now = after.cells[id].hunger
      (now == was.hunger or now == level.hunger) and (now > 0) == (was.hunger > 0)
    }
  }
}

pub fn Stroke.start(edit organ: Organ, brush: Brush, place: Vec2) -> Stroke {
  claim has_only_grown(old organ, organ)
  claim result.brush.paint == brush.paint and keeps_to_level(old organ, brush.paint, organ)

  var stroke = Stroke { brush, last: place }
  stroke.dab(edit organ, place)
  stroke
}

// The pointer may have jumped a long way, so this dabs all along the line to it.
pub fn Stroke.extend(edit self, edit organ: Organ, place: Vec2) {
  claim has_only_grown(old organ, organ)
  claim @brush.paint == old @brush.paint and keeps_to_level(old organ, @brush.paint, organ)

  dabs = ((place - @last).length() * 3 / @brush.radius).ceil().to_int_clamped(1, 1000)
  for k in 1..=dabs { @dab(edit organ, @last.mix(place, F32(k) / F32(dabs))) }
  @last = place
}

// The cells that a change is for, if it's what this paint asks of them.
fn cells_asked(change: Change?, paint: Paint) -> [CellId] {
  match change {
    some(:erase(cells)) if paint == :eraser => cells
    some(:tone_down(cells, level)) if paint == :hunger(level) => cells
    else => []
  }
}

// Whether an offer only asks for what the stroke did, and only where that went or where the
// `earlier` offer asked for the same.
pub spec fn Stroke.stands_behind(self, earlier: Change?, offer: Change?) -> Bool {
  match offer {
    some(:erase(cells)) => @brush.paint == :eraser and every id in cells {
      @covered.has(id) or (earlier is some(:erase(before)) and before.has(id))
    }
    some(:tone_down(cells, level)) => @brush.paint == :hunger(level) and every id in cells {
      @covered.has(id)
        or (earlier is some(:tone_down(before, was)) and was == level and before.has(id))
    }
    some(_) => false
    none => true
  }
}

// What the stroke passed over but couldn't do, because of the vessels there. An `earlier` offer is
// added to that, if it was for the same paint.
pub fn Stroke.left_to_do(self, organ: Organ, earlier: Change?) -> Change? {
  claim @stands_behind(earlier, result)

  // No cell is left out that isn't yet as it was asked to be.
  claim every id in cells_asked(earlier, @brush.paint) {
    cells_asked(result, @brush.paint).has(id)
      or organ.cells[id].hunger == 0
      or (@brush.paint is :hunger(level) and organ.cells[id].hunger == level.hunger)
  }

  asked = @covered.keys() + cells_asked(earlier, @brush.paint).filter(id => not @covered.has(id))
  tissue = asked.filter(id => organ.cells[id].hunger > 0)
  match @brush.paint {
    :tissue => none
    :eraser => if tissue.is_empty() { none } else { Change.erase(tissue) }
    :hunger(level) => {
      spared = tissue.filter(id => organ.cells[id].hunger != level.hunger)
      if spared.is_empty() { none } else { Change.tone_down(spared, level) }
    }
  }
}

fn Stroke.dab(edit self, edit organ: Organ, place: Vec2) {
  claim has_only_grown(old organ, organ)
  claim @brush.paint == old @brush.paint and keeps_to_level(old organ, @brush.paint, organ)

  for id in mosaic.cells_near(place, @brush.radius) {
    if not @covered.add(id) { continue }
    cell = organ.cells[id]
    match @brush.paint {
      :tissue => if cell.hunger == 0 { organ.paint(id, 1) }
      :eraser => if cell.is_waiting() and not holds_a_vessel(organ, id) { organ.paint(id, 0) }
      :hunger(level) => if cell.tip is some(tip) {
        @mark_patch(edit organ, tip, level)
      } else if cell.is_waiting() {
        organ.paint(id, level.hunger)
      }
    }
  }
}

fn holds_a_vessel(organ: Organ, id: CellId) -> Bool {
  touch.vessel_at(organ, nucleus(id), 1.5) is not none
}

// A patch that's fed is marked all at once, unless that would thin its vessel. It keeps just enough
// of the cells nearest to its tip, and lets the farthest go, so that new branches grow to them.
fn Stroke.mark_patch(edit self, edit organ: Organ, tip: SegmentId, level: Level) {
  claim has_only_grown(old organ, organ) and keeps_to_level(old organ, :hunger(level), organ)

  patch = patches.cells_of(organ, tip)
  @covered.extend(patch)
  enough = max(patches.demand(organ, patch), patches.full_demand).ceil_div(level.hunger)
  organ.mark_patch(tip, patch, level.hunger, min(enough, patch.size))
}
