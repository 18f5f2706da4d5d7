// The color that goes with each label's number. Any two may be neighbors, so all are far apart, and
// none is near the red of the vessels or the pale blue of the dye.
import colors { Color }
import ./rules/labels { Number, max_labels }

// Green, violet, yellow, teal, pink, olive, mint, indigo, orange, plum, slate and brown.
pub const all: [u32; max_labels] = [
  0x80ca72, 0xb89ff9, 0xf1ec71, 0x3ebdb1, 0xf69bd1, 0xa5a231,
  0xa4f2bc, 0x689cea, 0xe89a33, 0xca7db9, 0x9fa9bc, 0xc58b7a,
]

pub fn of(number: Number) -> Color {
  hex = all[number - 1]
  colors.rgb(u8.wrap(hex >> 16), u8.wrap(hex >> 8), u8.wrap(hex))
}

expect "{of(1)}" == "#80ca72"

// In Oklab, two colors that are 0.02 apart can just be told apart.
test "any two colors are easy to tell apart" {
  for number in 1..=max_labels {
    for other in 1..number {
      (a, b) = (of(number).to_oklab(), of(other).to_oklab())
      expect (a.0 - b.0).powi(2) + (a.1 - b.1).powi(2) + (a.2 - b.2).powi(2) > 0.1 * 0.1
    }
  }
}
