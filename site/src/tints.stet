// The color that goes with each label's number. Any two may be neighbors, so all are far apart, and
// none is near the red of the vessels or the pale blue of the dye.
import colors { Color }
import ./rules/labels { Number, max_labels }

// Green, violet, yellow, teal, pink, olive, mint, indigo, orange, plum, slate and brown.
pub const all: [u32; max_labels] = [
  0x7fbf63, 0xa787dd, 0xf3e04a, 0x35b0a6, 0xee85c6, 0xa39530,
  0x9df0b8, 0x5a7bd0, 0xee8e2b, 0xa6609c, 0x7b878f, 0x9c6b48,
]

pub fn of(number: Number) -> Color {
  hex = all[number - 1]
  colors.rgb(u8.wrap(hex >> 16), u8.wrap(hex >> 8), u8.wrap(hex))
}

expect "{of(1)}" == "#7fbf63"

// In Oklab, two colors that are 0.02 apart can just be told apart.
test "any two colors are easy to tell apart" {
  for number in 1..=max_labels {
    for other in 1..number {
      (a, b) = (of(number).to_oklab(), of(other).to_oklab())
      expect (a.0 - b.0).powi(2) + (a.1 - b.1).powi(2) + (a.2 - b.2).powi(2) > 0.1 * 0.1
    }
  }
}
