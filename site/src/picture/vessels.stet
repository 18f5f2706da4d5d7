// Vessels are drawn as an illustrator would paint them: a dark wall, a lighter body and a streak of
// highlight. Each segment draws those on a layer that keeps the greatest of each, so that segments
// and forks run together without seams.
import shading { Quad, Rgb, Rgba, Vec2, mix, noise, rgb, rgba, saturate, smoothstep, sqrt, vec2 }
import ../mosaic { place_of }
import ../rules/atlas { Atlas }
import ../rules/caliber
import ../rules/organ { Organ }
import ../rules/sheet
import ../growth/timeline { Moments, Timeline }
import ./scene { Scene }

// A segment, as the GPU sees it. `owner` is the number of the last label at or above it, or else 0.
// `dyed_at` is when dye reaches it.
pub data Tube {
  from: Vec2,
  to: Vec2,
  start_radius: F32,
  end_radius: F32,
  moments: Moments,
  owner: u32,
  dyed_at: F32 = never_dyed,
}

const never_dyed: F32 = 1e30

// A vessel narrows over a few segments after a fork, and a side branch flares where it starts.
pub fn tubes(organ: Organ, timeline: Timeline, atlas: Atlas) -> List<Tube> {
  claim result.size == organ.flows.size and every tube in result { tube.dyed_at == never_dyed }
  claim every id, tube in result { tube.owner == (atlas.owners[id] else 0) }

  tapers = tapers_of(organ)
  var made = List<Tube>()
  for id, segment in organ.network.segments {
    radius = F32(caliber.radius(max(organ.flows[id], 4))) / F32(sheet.cell_size) * tapers[id]
    start_radius = if segment.parent is some(parent) {
      min(made[parent].end_radius, radius * 1.5)
    } else {
      radius
    }

    made.push(Tube {
      from: place_of(segment.line.from),
      to: place_of(segment.line.to),
      start_radius,
      end_radius: mix(radius, start_radius, radius / (radius + 0.4)),
      moments: timeline.segments[id],
      owner: u32(atlas.owners[id] else 0),
    })
  }

  made
}

// A twig is drawn out to a fine point, so this has the share of its width that each segment keeps.
fn tapers_of(organ: Organ) -> List<F32> {
  var tapers = List.filled(organ.flows.size, F32(0.5))
  for id, segment in reverse organ.network.segments {
    if segment.parent is some(parent) {
      tapers[parent] = max(tapers[parent], mix(tapers[id], 1, 0.22))
    }
  }

  tapers
}

const toward_light: Vec2 = vec2(-0.6, -0.8)

fn Tube.grown(self, scene: Scene) -> F32 {
  saturate((scene.time - @moments.starts) / max(@moments.ends - @moments.starts, 0.001))
}

pub fn Tube.dye(self, scene: Scene) -> F32 { saturate((scene.time - @dyed_at) * 12) }

// A segment that hasn't started to grow gets an empty quad.
pub fn Tube.quad(self, scene: Scene, margin: F32 = 0) -> Quad {
  if @grown(scene) == 0 { return Quad.square(@from, 0) }
  Quad.stroke(@from, @to, max(@start_radius, @end_radius) * 1.1 + scene.pixel * 1.5 + margin)
}

// How a place lies beside a tube. `across` is measured sideways from its axis, and `away` from the
// nearest part of what has grown.
pub data Bearing { along: F32, across: F32, away: F32, radius: F32, pulse: F32 }

pub fn Tube.bearing(self, at: Vec2, scene: Scene) -> Bearing {
  (forward, length) = ((@to - @from).normalize_or_zero(), (@to - @from).length())
  along = (at - @from).dot(forward)
  nearest = shading.clamp(along, 0, length * @grown(scene))
  pulse = scene.pulse(@moments.distance + nearest)
  Bearing {
    along: @moments.distance + along,
    across: (at - @from).dot(forward.perpendicular()),
    away: (at - @from - forward * nearest).length(),
    radius: mix(@start_radius, @end_radius, nearest / length) * (0.97 + pulse * 0.07),
    pulse,
  }
}

// The layer's red is how light the body is, and its alpha is coverage. Green is that lightness with
// a little added for the highlight, and blue is the lightness of dyed tubes alone. So a twig's
// highlight and dye don't show where it's under a trunk, which is lighter.
pub fn Tube.layer_at(self, at: Vec2, scene: Scene) -> Rgba {
  here = @bearing(at, scene)

  // A vessel that's thinner than a pixel is drawn a pixel wide, and fainter.
  radius = max(here.radius, scene.pixel * 0.5)
  coverage = scene.coverage(here.away - radius) * here.radius / radius

  lit = @bearing(at - toward_light * (radius * 0.22), scene).away / (radius * 0.95)
  roundness = sqrt(saturate(1 - lit * lit)) * smoothstep(1, 0.75, here.away / radius)
  body = roundness * (0.4 + 0.44 * smoothstep(0, 1.6, radius) + here.pulse * 0.2)

  streak = @bearing(at - toward_light * (radius * 0.45), scene).away
  gloss = smoothstep(radius * 0.26 + scene.pixel * 0.4, 0, streak)
    * smoothstep(0.7, 4, radius / scene.pixel) * (0.3 + noise(at * 0.22) * 0.7)
  shine = max(gloss, @corpuscle(here, scene) * roundness * 0.36)
  lightness = body + coverage * 0.05
  rgba(lightness, lightness + shine * gloss_weight, lightness * @dye(scene), coverage)
}

const gloss_weight: F32 = 0.1

// From close up, red cells can be seen streaming along in lanes, fastest in the middle.
fn Tube.corpuscle(self, here: Bearing, scene: Scene) -> F32 {
  if not 0 <= here.along - @moments.distance <= @moments.length { return 0 }
  lane = (here.across / 0.3).round()
  travelled = (here.along - scene.time * (3.4 - lane.abs() * 0.25)) / 0.55 + lane * 0.37
  is_taken = noise(vec2(travelled.floor() * 1.7, lane * 3.1 + 0.5)) > 0.42
  offset = vec2((shading.fract(travelled) - 0.5) * 0.4, here.across - lane * 0.3)
  if is_taken {
    scene.coverage(offset.length() - 0.1) * smoothstep(0.16, 0.07, scene.pixel)
  } else {
    0
  }
}

pub fn color(layer: Rgba) -> Rgb {
  gloss = saturate((layer.g - layer.r) / gloss_weight)
  blood = rgb(0.18, 0.002, 0.012).mix(rgb(0.76, 0.028, 0.026), layer.r)
  dye = rgb(0.003, 0.012, 0.11).mix(rgb(0.02, 0.17, 0.72), layer.r)
  blood
    .mix(dye, smoothstep(0.75, 0.97, layer.b / max(layer.r, 0.0001)))
    .mix(rgb(1, 0.8, 0.76), gloss * gloss * 0.85)
}

// An inlet's first segment is drawn cut open, as a ring of wall round a dark hollow.
fn Tube.mouth_radius(self) -> F32 { max(@start_radius * 1.12, 1.5) }

pub fn Tube.mouth_quad(self) -> Quad {
  forward = (@to - @from).normalize_or_zero() * (@mouth_radius() * 1.25)
  Quad { center: @from - forward * 0.15, across: forward * 0.8, down: forward.perpendicular() }
}

pub fn Tube.mouth_at(self, uv: Vec2, scene: Scene) -> Rgba {
  out = (uv - 0.5).length() * 2.5
  hollow = rgb(0.07, 0, 0.005).mix(rgb(0.4, 0.005, 0.01), uv.x * (0.5 + scene.pulse(0) * 0.5))
  hollow
    .mix(rgb(0.95, 0.42, 0.36), scene.coverage((0.62 - out) * @mouth_radius()))
    .mix(rgb(0.25, 0.005, 0.012), scene.coverage((0.9 - out) * @mouth_radius()))
    .with_alpha(scene.coverage((out - 1) * @mouth_radius()))
}

// A shadow reaches this many cells beyond its vessel, for each cell of radius.
const shadow_reach: F32 = 1.8

pub fn Tube.shadow_quad(self, scene: Scene) -> Quad {
  @quad(scene, margin: @start_radius * shadow_reach + 0.5)
}

pub fn Tube.shadow_at(self, at: Vec2, scene: Scene) -> F32 {
  here = @bearing(at + toward_light * (@start_radius * 0.7), scene)
  smoothstep(here.radius * 2 + 0.5, here.radius * 0.3, here.away)
    * (0.25 + smoothstep(0, 1.5, here.radius) * 0.75)
}
