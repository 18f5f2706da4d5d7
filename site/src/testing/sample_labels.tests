// Labels for tests to place, and the widths of their names.
import random
import shading { Vec2 }
import ../mosaic { place_of }
import ../rules/labels { Labels }
import ../rules/organ { Organ }

// About what a serif face's letters take.
pub fn guess_width(name: Str) -> F32 { F32(name.char_count()) * 0.48 }

// Twelve labels on vessels within `spread` cells of a place, or on as many as there are.
pub fn scattered(organ: Organ, center: Vec2, spread: F32, letters: Int, seed: Int) -> Labels {
  var rng = random.new(seed), labels = Labels()
  var near = List
    .filled_by(organ.flows.size, id => id)
    .filter(id => (place_of(organ.network.segments[id].line.to) - center).length() < spread)
  rng.shuffle(edit near)
  for id in near[..min(near.size, 12)] { expect labels.add(id) }
  for number in 1..=12 { labels.rename(number, "n".repeat(letters)) }
  labels
}
