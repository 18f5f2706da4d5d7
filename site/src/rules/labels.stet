// The names that a person has pinned to an organ's vessels.
import unicode
import ./network { SegmentId }

pub const max_labels = 12
pub type Number = Int where 1 <= it <= max_labels

// A character is what a reader would call one, so an accent is never cut off its letter.
const longest_name = 40
pub type Name = Text where 1 <= unicode.grapheme_count(it) <= longest_name

// The name that she means by what she typed, which is none if that's blank.
pub fn name_from(typed: Str) -> Name? {
  var line = ""
  for c in typed.chars {
    line.push_char(if unicode.category(c) == :control { ' ' } else { c })
  }

  Name.of(unicode.trim(unicode.first_graphemes(unicode.trim(line), longest_name)))
}

pub data Label { number: Number, vessel: SegmentId, name: Name }

pub type Labels { pub readonly all: List<Label> = [] }
  // They're in order of number, and no two share a number or a vessel.
  claim are_distinct(@all)

  // A label never moves to another vessel. This covers any method that's added later too.
  claim every pub method { none_has_moved(old self, self) }

fn are_distinct(labels: [Label]) -> Bool {
  every k, later in labels {
    labels[..k].all(earlier => earlier.number < later.number and earlier.vessel != later.vessel)
  }
}

pub spec fn none_has_moved(before: Labels, after: Labels) -> Bool {
  every was in before.all {
    every label in after.all { label.number != was.number or label.vessel == was.vessel }
  }
}

pub fn Labels.new() -> Labels { Labels {} }

// This is none if they're out of order, or if two share a number or a vessel.
pub fn Labels.of(take all: List<Label>) -> Labels? {
  claim if result is some(labels) { labels.all == all }
  claim every labels: Labels {
    if labels.all == all { result is not none }
  }

  if are_distinct(all) { Labels { all } } else { none }
}

// Whether each is on one of an organ's first `count` segments.
pub fn Labels.are_within(self, count: Size) -> Bool { @all.all(label => label.vessel < count) }

fn Labels.is_taken(self, number: Int) -> Bool { @all.any(label => label.number == number) }

// Returns false, and does nothing, if every number is taken or this vessel has a label.
pub fn Labels.add(edit self, vessel: SegmentId) -> Bool {
  spec has_room = any number in 1..=max_labels { not (old self).is_taken(number) }
  claim result == (has_room and every label in old @all { label.vessel != vessel })
  claim if not result { identical(self, old self) }

  // The others stay as they are, and the new one has the lowest number that was free.
  claim every label in old @all { @all.has(label) }
  claim if result {
    @all.size == old @all.size + 1 and @all.any(label => label.vessel == vessel)
  }

  claim every label in @all {
    (old @all).has(label)
      or (label.vessel == vessel and every lower in 1..label.number { (old self).is_taken(lower) })
  }

  if @all.any(label => label.vessel == vessel) { return false }
  for number in 1..=max_labels {
    if @is_taken(number) { continue }
    place = @all.find_where(label => label.number > number) else @all.size
    @all.insert(place, Label { number, vessel, name: "Territory {number}" })
    return true
  }

  false
}

pub fn Labels.rename(edit self, number: Number, name: Name) {
  claim @all
    == (old @all).map(label => if label.number == number { Label { ..label, name } } else { label })

  if @all.find_where(label => label.number == number) is some(k) { @all[k].name = name }
}

pub fn Labels.remove(edit self, number: Number) {
  claim @all == (old @all).filter(label => label.number != number)

  @all.retain(label => label.number != number)
}
