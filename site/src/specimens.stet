// Ready-made organs to start from. Each is a shape, some hungry regions and the places of its
// inlets.
import shading { Vec2, noise, saturate, smoothstep, vec2 }
import ./growth/inlets
import ./mosaic
import ./rules/organ { Hunger, Organ }
import ./rules/sheet

pub table Specimen | title: Str {
  kidney           | "Kidney"
}

// The seed varies the outline a little.
pub fn Specimen.prepare(self, seed: Int) -> Organ {
  shift = vec2(F32(seed % 1000), 0)
  var organ = Organ(List.filled_by(sheet.cell_count, id => {
    at = mosaic.square_center(id) - mosaic.size / 2
    @hunger_at(at + vec2(noise(at / 34 + shift), noise(at / 34 - shift + 50)) * 7 - 3.5)
  }))

  for (mouth, end) in @stalks() {
    _ = inlets.open_between(edit organ, mouth + mosaic.size / 2, end + mosaic.size / 2)
  }

  organ
}

// Here and below, places are measured from the middle of the sheet.
fn Specimen.hunger_at(self, at: Vec2) -> Hunger {
  match self {
    :kidney => kidney(at)
  }
}

// Each inlet's stalk runs from the first place to the second.
fn Specimen.stalks(self) -> List<(Vec2, Vec2)> {
  match self {
    :kidney => [(vec2(-6, 78), vec2(0, 34))]
  }
}

// A bean, whose outer rim does most of the work.
fn kidney(at: Vec2) -> Hunger {
  poles = min(oval(at, vec2(-68, 14), 58, 66), oval(at, vec2(66, 12), 60, 68))
  body = blend(poles, oval(at, vec2(0, -22), 104, 72), 26)
  if carve(body, oval(at, vec2(-2, 80), 30, 34), 20) > 0 { return 0 }
  rim = smoothstep(-38, -6, body) * smoothstep(48, 92, (at - vec2(0, 52)).length())
  hunger_of(rim * 0.6, at)
}

// From plain tissue at 0 to the hungriest at 1. The steps between are mottled, so they don't show.
fn hunger_of(appetite: F32, at: Vec2) -> Hunger {
  steps = appetite * 2 + (noise(at * 0.45) - 0.5) * 0.8
  if steps < 0.5 { 1 } else if steps < 1.5 { 2 } else { 4 }
}

// ## Shapes
// Each gives roughly how far a place is outside it, which is negative inside.

fn oval(at: Vec2, center: Vec2, across: F32, down: F32) -> F32 {
  (((at - center) / vec2(across, down)).length() - 1) * min(across, down)
}

// Joins two shapes, and rounds the corners between them.
fn blend(a: F32, b: F32, rounding: F32) -> F32 {
  min(a, b) - saturate(1 - (a - b).abs() / rounding).powi(2) * rounding / 4
}

fn carve(shape: F32, hole: F32, rounding: F32) -> F32 { -blend(-shape, hole, rounding) }
