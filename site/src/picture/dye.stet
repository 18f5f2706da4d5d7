// The blue dye that shows what a touched vessel supplies, and the gold thread that leads back from
// it to the inlet.
import shading { Rgba, Vec2, rgb, smoothstep }
import ../rules/network { SegmentId }
import ../rules/organ { Organ, is_beyond }
import ../rules/territory { Territory }
import ../world { Touched }
import ./scene { Scene }
import ./vessels { Tube }

const cells_a_second: F32 = 240

// Tells each tube in the territory when the dye reaches it. For a hover, it's already there.
pub fn inject(edit tubes: [Tube], organ: Organ, touched: Touched) {
  proved require tubes.size == organ.flows.size and touched.vessel < tubes.size
  claim every id, tube in tubes {
    if is_beyond(organ.network.segments, id, touched.vessel) {
      touched.injected_at is not none or tube.dyed_at == -1
    } else {
      identical(tube, (old tubes)[id])
    }
  }

  start = tubes[touched.vessel].moments.distance
  for id, is_downstream in Territory.of(organ, touched.vessel).is_downstream {
    if not is_downstream { continue }
    delay = (tubes[id].moments.distance - start) / cells_a_second
    tubes[id].dyed_at = if touched.injected_at is some(time) { F32(time) + delay } else { -1 }
  }
}

// The tubes that blood goes through before it reaches a vessel.
pub fn upstream(tubes: [Tube], organ: Organ, vessel: SegmentId) -> List<Tube> {
  var found = List<Tube>(), next = organ.network.segments[vessel].parent
  while next is some(id) {
    found.push(tubes[id])
    next = organ.network.segments[id].parent
  }

  found
}

// Beads of gold run down the middle of an upstream tube.
pub fn thread_at(tube: Tube, at: Vec2, scene: Scene) -> Rgba {
  here = tube.bearing(at, scene)
  bead = smoothstep(-0.6, 0.6, (here.along * 1.4 - scene.time * 12).sin())
  width = max(min(here.radius * 0.17, 0.3), scene.pixel * 0.7)
  rgb(1, 0.5, 0.05).mix(rgb(1, 0.9, 0.45), bead).with_alpha(scene.coverage(here.away - width))
}
