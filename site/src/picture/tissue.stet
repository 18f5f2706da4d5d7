// Tissue is drawn as a wash of watercolor, which blushes as each patch is fed.
import gpu
import graphics { Frame, Texture }
import shading { Rgb, Rgba, Vec2, exp, noise, random, rgb, rgba, smoothstep, vec2 }
import ../mosaic
import ../rules/organ { Organ }
import ../rules/sheet
import ../tints
import ./scene { Scene }
import ./vessels { Tube }

// A cell, as the GPU sees it. The low three bits are its hunger, and the rest are its patch. That's
// 0 if it isn't fed, and otherwise one more than the number of its tip.
pub fn pack(organ: Organ) -> List<u32> {
  claim result.size == sheet.cell_count and every id, cell in organ.cells {
    result[id] % 8 == cell.hunger
      and result[id] / 8 == if cell.tip is some(tip) { tip + 1 } else { 0 }
  }

  var packed = List.filled(sheet.cell_count, u32(0))
  for id, cell in organ.cells {
    packed[id] = u32(cell.hunger + (if cell.tip is some(tip) { (tip + 1) * 8 } else { 0 }))
  }

  packed
}

fn packed_at(cells: gpu.Buffer<u32>, column: i32, row: i32) -> u32 {
  if not (0 <= column < sheet.columns and 0 <= row < sheet.rows) { return 0 }
  cells.items().get(row * sheet.columns + column) else 0
}

fn square_at(at: Vec2) -> (i32, i32) {
  (i32(at.x.floor().to_int_clamped(-9, 999)), i32(at.y.floor().to_int_clamped(-9, 999)))
}

// ## The wash

const blur_reach: i32 = 14

// A blurred picture of the cells. Its red is how much tissue is close by, which gives a smooth
// outline. Green is the hunger there, and blue is the tissue for some way round, which gives depth.
pub fn wash(edit frame: Frame, cells: gpu.Buffer<u32>) -> Texture {
  across = frame.render_to_texture(
    sheet.columns,
    sheet.rows,
    shading.transparent,
    (edit pass) => pass.fill(pixel => {
      var sum = shading.black
      for step in -blur_reach..=blur_reach {
        hunger = F32(packed_at(cells, i32.wrap(pixel.column()) +% step, i32.wrap(pixel.row())) & 7)
        sum += rgb(min(hunger, 1), hunger, min(hunger, 1)) * blur_weights(F32(step))
      }

      sum
    }),
  )

  frame.render_to_texture(
    sheet.columns,
    sheet.rows,
    shading.transparent,
    (edit pass) => pass.fill(pixel => {
      var sum = shading.black
      for step in -blur_reach..=blur_reach {
        sum += across.load(pixel.column(), pixel.row() + step).rgb() * blur_weights(F32(step))
      }

      sum
    }),
  )
}

fn blur_weights(offset: F32) -> Rgb { rgb(bell(offset, 1.5), bell(offset, 1.5), bell(offset, 5.5)) }

fn bell(offset: F32, spread: F32) -> F32 {
  exp(-0.5 * (offset / spread).powi(2)) / (spread * 2.5066)
}

// How many cells a place is outside the tissue's outline, which is negative inside. The wash
// smooths away specks and slits, which still matter to the vessels, so each of their cells is a
// dot.
pub fn distance_outside(at: Vec2, cells: gpu.Buffer<u32>, wash: Texture) -> F32 {
  (column, row) = square_at(at)
  center = vec2(F32(column), F32(row)) + 0.5
  is_tissue = packed_at(cells, column, row) != 0
  smooth = outside_wash(at, wash)
  for offset in close_by {
    if (outside_wash(center + offset, wash) < 0) == is_tissue { return smooth }
  }

  dot = (at - center).length() - 0.35
  if is_tissue { min(smooth, dot) } else { max(smooth, -dot) }
}

// A cell needs no dot if the smooth outline shows its like at one of these places.
const close_by: [Vec2; 5] = [vec2(0, 0), vec2(1.5, 0), vec2(-1.5, 0), vec2(0, 1.5), vec2(0, -1.5)]

// The wash falls by about 0.26 for each cell, where it crosses the outline.
fn outside_wash(at: Vec2, wash: Texture) -> F32 { (0.5 - wash.sample(at / mosaic.size).r) / 0.26 }

// ## The cells

// The cell that a place is in, and the one across the nearest membrane, which is `margin` away.
pub data Spot { patch: u32, other_patch: u32, to_nucleus: F32, margin: F32 }

pub fn spot_at(cells: gpu.Buffer<u32>, at: Vec2) -> Spot {
  (column, row) = square_at(at)
  var nearest: F32 = 9, second: F32 = 9, patch: u32 = 0, other_patch: u32 = 0
  for y in row - 1..=row + 1 {
    for x in column - 1..=column + 1 {
      packed = packed_at(cells, x, y)
      distance = if packed == 0 { 9 } else { (mosaic.nucleus_at(x, y) - at).length() }
      if distance < nearest {
        (second, other_patch) = (nearest, patch)
        (nearest, patch) = (distance, packed >> 3)
      } else if distance < second {
        (second, other_patch) = (distance, packed >> 3)
      }
    }
  }

  Spot { patch, other_patch, to_nucleus: nearest, margin: (second - nearest) / 2 }
}

// ## Color

const starved: Rgb = rgb(0.73, 0.66, 0.66)
const starved_and_hungry: Rgb = rgb(0.86, 0.6, 0.24)
const fed: Rgb = rgb(0.95, 0.63, 0.52)
const fed_and_hungry: Rgb = rgb(0.97, 0.5, 0.16)

const dyed: Rgb = rgb(0.42, 0.68, 0.9)
const dyed_and_hungry: Rgb = rgb(0.25, 0.62, 0.72)

const tinted: List<Rgb> = tints.all.map(shading.srgb)

// A labeled patch has its territory's color, which is deeper where it's hungry.
fn fed_color(owner: u32, appetite: F32, flush: F32, scene: Scene) -> Rgb {
  if owner > 0 and tinted.get(owner - 1) is some(tint) {
    if scene.stresses_hunger { return graded(tint, appetite) * (1 - flush * 0.4) }
    return tint * (1 - appetite * 0.14 - flush * 0.4)
  }

  fed.mix(fed_and_hungry, appetite).mix(rgb(0.86, 0.17, 0.15), flush)
}

// Each level of hunger has one lightness, in every territory, so only the hue says whose it is.
fn graded(tint: Rgb, appetite: F32) -> Rgb {
  lightness = tint.r * 0.2126 + tint.g * 0.7152 + tint.b * 0.0722
  wanted = shading.mix(0.92, 0.52, appetite).powi(3)
  if wanted < lightness {
    tint * (wanted / lightness)
  } else {
    tint.mix(shading.white, (wanted - lightness) / (1 - lightness))
  }
}

// The number of the territory that a patch is shown in, which is 0 until its branch has reached it.
fn owner_of(patch: u32, tubes: gpu.Buffer<Tube>, scene: Scene) -> u32 {
  if patch == 0 { return 0 }
  tip = tubes.items().get(patch - 1) else return 0
  if scene.time > tip.moments.ends { tip.owner } else { 0 }
}

// The color of a patch, and as its alpha, how much of that is dye. A patch blushes once its branch
// has reached it, and flushes a little at each heartbeat.
fn patch_color(patch: u32, hunger: F32, tubes: gpu.Buffer<Tube>, scene: Scene) -> Rgba {
  appetite = shading.saturate(shading.log2(max(hunger, 1)) / 2)
  waiting = starved.mix(starved_and_hungry, appetite)
  if patch == 0 { return waiting.with_alpha(0) }
  tip = tubes.items().get(patch - 1) else return waiting.with_alpha(0)

  age = scene.time - tip.moments.ends
  flush = random(patch) * 0.14
    + scene.pulse(tip.moments.distance + 25) * 0.07
    + exp(-max(age, 0) * 0.8) * 0.65
  blush = fed_color(tip.owner, appetite, flush, scene)
  stain = dyed.mix(dyed_and_hungry, appetite) * (1 - flush * 0.6)
  waiting.mix(blush, smoothstep(0, 0.3, age)).mix(stain, tip.dye(scene)).with_alpha(tip.dye(scene))
}

// `blurred` is the wash at this place.
pub fn color_at(at: Vec2, spot: Spot, blurred: Rgba, tubes: gpu.Buffer<Tube>, scene: Scene) -> Rgb {
  hunger = blurred.g / max(blurred.r, 0.01)
  own = patch_color(spot.patch, hunger, tubes, scene)
  other = patch_color(spot.other_patch, hunger, tubes, scene)
  color = other.mix(own, scene.coverage(-spot.margin)).rgb() * (0.94 + noise(at * 0.09) * 0.12)

  // A territory has a line round it, along the very walls of its cells.
  line = scene.coverage(spot.margin - scene.pixel * 0.55)
  is_border = owner_of(spot.patch, tubes, scene) != owner_of(spot.other_patch, tubes, scene)
  under_a_microscope(color, spot, scene)
    .mix(rgb(0.04, 0.02, 0.02), if is_border { line } else { 0 })
    .mix(rgb(0.02, 0.1, 0.4), (own.a - other.a).abs() * line * 0.8)
}

fn under_a_microscope(color: Rgb, spot: Spot, scene: Scene) -> Rgb {
  // Membranes and nuclei only show from close up. The walls between patches always do.
  closeness = smoothstep(0.2, 0.06, scene.pixel)
  membrane = smoothstep(0.04 + scene.pixel * 0.7, 0, spot.margin)
  pale = membrane
    * (if spot.patch == spot.other_patch {
      0.04 + closeness * 0.16
    } else {
      0.18 + closeness * 0.4
    })

  nucleus = scene.coverage(spot.to_nucleus - 0.13) * (0.1 + closeness * 0.3)
  color.mix(rgb(1, 0.92, 0.84), pale).mix(color * rgb(0.55, 0.4, 0.65), nucleus)
}

// The organ is shaded as a low dome, and its paint pools at the rim.
pub fn modelling(at: Vec2, wash: Texture) -> Rgb {
  depth = wash.sample(at / mosaic.size).b
  slope = wash.sample((at + vec2(1.5, 2)) / mosaic.size).b
    - wash.sample((at - vec2(1.5, 2)) / mosaic.size).b
  shading.white.mix(rgb(0.72, 0.55, 0.56), smoothstep(1, 0.35, depth) * 0.7 - slope * 1.5)
}
