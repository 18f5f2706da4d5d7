// A person's work: the organ, and the inlets that they chose for it.
import ./growth/inlets { Stalk }
import ./rules/organ { Hunger, Organ }

pub type Draft { pub organ: Organ, pub readonly stalks: List<Stalk> }

pub fn Draft.new(hungers: [Hunger], stalks: [Stalk]) -> Draft {
  var draft = Draft { organ: Organ(hungers), stalks: [] }
  for stalk in stalks { _ = draft.open(stalk) }
  draft
}

// Returns false if a vessel is in the way.
pub fn Draft.open(edit self, stalk: Stalk) -> Bool {
  if not inlets.open(edit @organ, stalk) { return false }
  @stalks.push(stalk)
  true
}

// The same tissue and inlets, with nothing grown.
pub fn Draft.cleared(self) -> Draft { Draft(@organ.cells.map(cell => cell.hunger), @stalks) }
