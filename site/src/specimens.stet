// Ready-made organs to start from. Places here are measured from the middle of the sheet.
import shading { Vec2, direction, noise, random, smoothstep, vec2 }
import ./draft { Draft }
import ./growth/inlets { Stalk }
import ./mosaic
import ./rules/organ { Hunger }
import ./rules/sheet
import ./shapes { blend, carve, lobe, oval }

pub table Specimen | title: Str {
  kidney           | "Kidney"
  lungs            | "Lungs"
  retina           | "Retina"
  hand             | "Hand"
  invented         | "Invented"
  blank            | "Blank sheet"
}

// The seed warps the outline a little, and decides the whole shape of an invented organ.
pub fn Specimen.draft(self, seed: Int) -> Draft {
  (middle, shift) = (mosaic.size / 2, vec2(F32(seed % 1000), 0))
  hungers = List.filled_by(sheet.cell_count, id => {
    at = mosaic.square_center(id) - middle
    @hunger_at(at + vec2(noise(at / 34 + shift), noise(at / 34 - shift + 50)) * 7 - 3.5, seed)
  })

  Draft(hungers, @stalks()
    .map(((mouth, end)) => Stalk { mouth: mouth + middle, end: end + middle }))
}

fn Specimen.hunger_at(self, at: Vec2, seed: Int) -> Hunger {
  match self {
    :kidney => kidney(at)
    :lungs => lungs(at)
    :retina => retina(at)
    :hand => hand(at)
    :invented => invented(at, seed)
    :blank => 0
  }
}

fn Specimen.stalks(self) -> List<(Vec2, Vec2)> {
  match self {
    :kidney => [(vec2(-6, 78), vec2(0, 34))]
    :lungs => [(vec2(-7, -44), vec2(-42, -18)), (vec2(7, -44), vec2(44, -22))]
    :retina => [(vec2(-44, -4), vec2(-38, -16)), (vec2(-44, 4), vec2(-38, 16))]
    :hand => [(vec2(-134, -2), vec2(-44, -10)), (vec2(-134, 20), vec2(-44, 28))]
    :invented => [(vec2(4, 102), vec2(0, 68))]
    :blank => []
  }
}

// A bean, whose outer rim does most of the work.
fn kidney(at: Vec2) -> Hunger {
  poles = min(oval(at, vec2(-68, 14), 58, 66), oval(at, vec2(66, 12), 60, 68))
  body = blend(poles, oval(at, vec2(0, -22), 104, 72), 26)
  if carve(body, oval(at, vec2(-2, 80), 30, 34), 20) > 0 { return 0 }
  rim = smoothstep(-38, -6, body) * smoothstep(48, 92, (at - vec2(0, 52)).length())
  hunger_of(rim * 0.6, at)
}

// Two lungs, with a notch for the heart. Their bases get the most blood.
fn lungs(at: Vec2) -> Hunger {
  mirrored = vec2(at.x.abs(), at.y)
  cone = blend(
    lobe(mirrored, vec2(42, -72), vec2(62, 20), 26, 46),
    oval(mirrored, vec2(76, 36), 48, 98),
    18,
  )
  lung = max(cone, at.y - 96)

  // The corner between the hollows is rounded, or its tip would be too thin for the outline.
  hollows = blend(oval(mirrored, vec2(48, 116), 72, 52), oval(at, vec2(14, 36), 36, 42), 10)
  if carve(lung, hollows, 14) > 0 { 0 } else { hunger_of(smoothstep(-10, 90, at.y) * 0.6, at) }
}

// The back of an eye. The spot that sees most sharply has no vessels, and a hungry ring round it.
fn retina(at: Vec2) -> Hunger {
  from_fovea = (at - vec2(22, 0)).length()
  if at.length() > 102 or from_fovea < 9 {
    0
  } else {
    hunger_of(smoothstep(52, 12, from_fovea), at)
  }
}

const fingers: [(Vec2, Vec2); 5] = [
  (vec2(-52, -20), vec2(8, -88)),
  (vec2(14, -25), vec2(106, -54)),
  (vec2(20, 1), vec2(124, -7)),
  (vec2(16, 26), vec2(112, 39)),
  (vec2(4, 48), vec2(76, 80)),
]

// A hand, with two arteries at the wrist and hungry fingertips.
fn hand(at: Vec2) -> Hunger {
  var body =
    blend(lobe(at, vec2(-92, 9), vec2(-50, 10), 30, 34), oval(at, vec2(-16, 10), 54, 52), 14)
  body = blend(body, oval(at, vec2(-42, -22), 30, 28), 12)
  var to_tip: F32 = 99
  for (base, tip) in fingers {
    body = blend(body, lobe(at, base, tip, 15, 10.5), 4)
    to_tip = min(to_tip, (at - tip).length())
  }

  if body > 0 { 0 } else { hunger_of(smoothstep(36, 2, to_tip), at) }
}

// A fan of lobes on a stem, with some hungry blotches.
fn invented(at: Vec2, seed: Int) -> Hunger {
  (hub, count) = (vec2(0, 22), 4 + seed % 4)
  var body = lobe(at, vec2(0, 70), hub, 14, 28)
  for k in 0..count {
    (turn, length, girth) = (random(seed * 31 + k), random(seed * 37 + k), random(seed * 41 + k))
    angle = -3.6 + (F32(k) + 0.25 + turn * 0.5) / F32(count) * 4.05
    end = hub + direction(angle) * vec2(1.08, 0.95) * (68 + length * 30)
    body = blend(body, lobe(at, hub, end, 10, (20 + girth * 15) * min(5.5 / F32(count), 1)), 14)
  }

  blotches = noise(at / 38 + F32(seed % 100) * 7.3)
  if body > 0 { 0 } else { hunger_of(smoothstep(0.5, 0.9, blotches), at) }
}

// From plain tissue at 0 to the hungriest at 1. The steps between are mottled, so they don't show.
fn hunger_of(appetite: F32, at: Vec2) -> Hunger {
  steps = appetite * 2 + (noise(at * 0.45) - 0.5) * 0.8
  if steps < 0.5 { 1 } else if steps < 1.5 { 2 } else { 4 }
}
