// A person's work: the organ, and the inlets that they chose for it.
import shading { Vec2 }
import ./brush { Level }
import ./growth/inlets { Stalk }
import ./rules/organ { Hunger, Organ, has_only_been_fed }
import ./rules/sheet { CellId }

pub type Draft { pub organ: Organ, pub readonly stalks: List<Stalk> }

// Vessels never move or get thinner, so these can only be had by growing new ones.
pub type Change =
  | add_inlet(Vec2)
  | remove_inlet(Stalk)
  | erase(List<CellId>)
  | tone_down(List<CellId>, Level)

pub type InletRefusal = no_tissue | in_the_way

// A stalk whose tissue has gone looks for some more, and is left out if it can't get to any.
pub fn Draft.new(hungers: [Hunger], stalks: [Stalk]) -> Draft {
  claim every id, cell in result.organ.cells { cell.hunger == hungers[id] }

  var draft = Draft { organ: Organ(hungers), stalks: [] }
  draft.stalks = inlets.open_together(edit draft.organ, stalks)
  for stalk in stalks {
    if draft.stalks.has(stalk) { continue }
    for other in inlets.alternatives(draft.organ, stalk.mouth) {
      if draft.open(other) { break }
    }
  }

  draft
}

// This is none unless these are the stalks that the organ has, in order.
pub fn Draft.of(take organ: Organ, take stalks: List<Stalk>) -> Draft? {
  claim if result is some(draft) {
    identical(draft.organ, organ) and identical(draft.stalks, stalks)
  }

  if inlets.are_laid(organ.network, stalks) { Draft { organ, stalks } } else { none }
}

// Whether every cell is as hungry as it was, except the tissue that the change erases or tones
// down.
pub spec fn keeps_tissue(before: Organ, change: Change?, after: Organ) -> Bool {
  every id, was in before.cells {
    after.cells[id].hunger == match change {
      some(:erase(cells)) if cells.has(id) => 0
      some(:tone_down(cells, level)) if cells.has(id) and was.hunger > 0 => level.hunger
      else => was.hunger
    }
  }
}

// The same work with nothing grown, and with one change if that's given.
pub fn Draft.cleared(self, change: Change? = none) -> Draft {
  claim if succeeds { keeps_tissue(@organ, change, result.organ) }

  var hungers = @organ.cells.map(cell => cell.hunger)
  if change is some(:erase(cells)) {
    for k, id in cells {
      invariant every other, was in @organ.cells {
        hungers[other] == if cells[..k].has(other) { 0 } else { was.hunger }
      }

      hungers[id] = 0
    }
  }

  if change is some(:tone_down(cells, level)) {
    for k, id in cells {
      invariant every other, was in @organ.cells {
        hungers[other]
          == if cells[..k].has(other) and was.hunger > 0 { level.hunger } else { was.hunger }
      }

      if hungers[id] > 0 { hungers[id] = level.hunger }
    }
  }

  var draft = Draft(hungers, @stalks.filter(stalk => change != :remove_inlet(stalk)))
  if change is some(:add_inlet(mouth)) {
    stalk = inlets.propose(draft.organ, mouth) else fail InletRefusal.no_tissue
    if not draft.open(stalk) { fail InletRefusal.in_the_way }
  }

  draft
}

// No two inlets are nearer than this many cells.
const inlet_spacing: F32 = 5

fn Draft.inlet_at(self, place: Vec2) -> Stalk? {
  nearest = try @stalks.min_by(stalk => (stalk.mouth - place).length())
  if (nearest.mouth - place).length() < inlet_spacing { nearest } else { none }
}

// Opens an inlet, or else returns the change by which a new tree would do what she asks.
pub fn Draft.open_inlet(edit self, mouth: Vec2) -> Change? {
  claim has_only_been_fed(old @organ, @organ)
  claim if fails or result is not none { identical(self, old self) }
  claim if succeeds { result is not some(:erase(_) | :tone_down(_, _)) }

  if @inlet_at(mouth) is some(stalk) { return Change.remove_inlet(stalk) }
  stalk = inlets.propose(@organ, mouth) else fail InletRefusal.no_tissue
  if @open(stalk) { return none }

  // This fails with the real reason, if a new tree wouldn't help.
  _ = @cleared(:add_inlet(mouth))
  Change.add_inlet(mouth)
}

fn Draft.open(edit self, stalk: Stalk) -> Bool {
  if @inlet_at(stalk.mouth) is not none or not inlets.open(edit @organ, stalk) { return false }
  @stalks.push(stalk)
  true
}
