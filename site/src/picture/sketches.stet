// The routes that a patch tries, which are sketched in pencil before one of them grows.
import shading { Quad, Rgb, Rgba, Vec2, mix, rgb, saturate, smoothstep }
import ../growth/growth { Showing }
import ../mosaic { place_of }
import ./scene { Scene }

type Kind = chosen | dearer | refused

// A piece of a route. `share` is how far along the route it is, from 0 at the patch to 1 at the
// junction. A piece with a `ring` is a circle of that many pixels' radius, which marks an end.
pub data Sketch { from: Vec2, to: Vec2, kind: Kind, share: F32, ring: F32, starts: F32, lead: F32 }

// The chosen route is last, so that it's drawn over the others.
pub fn of(showing: Showing) -> List<Sketch> {
  choice = showing.trial.choice
  var sketches = List<Sketch>()
  for k, route in showing.trial.routes {
    kind: Kind = if choice.chosen == k {
      :chosen
    } else if choice.verdicts[k] is :valid(_) {
      :dearer
    } else {
      :refused
    }

    junction = place_of(route.lines[0].from)
    dot = Sketch {
      from: junction,
      to: junction,
      kind,
      share: 1,
      ring: 3.5,
      starts: F32(showing.starts),
      lead: F32(showing.lead),
    }

    for step, line in route.lines {
      share = 1 - F32(step + 1) / F32(route.lines.size)
      sketches.push(Sketch {
        ..dot,
        from: place_of(line.from),
        to: place_of(line.to),
        share,
        ring: 0,
      })
    }

    sketches.push(dot)
    if kind == :chosen {
      patch = place_of(showing.trial.patch_point())
      sketches.push(Sketch { ..dot, from: patch, to: patch, share: 0, ring: 7 })
    }
  }

  sketches.sorted_by(sketch => sketch.kind == :chosen)
}

pub fn Sketch.quad(self, scene: Scene) -> Quad {
  reach = (@ring + 4) * scene.point
  if @ring > 0 { Quad.square(@from, reach) } else { Quad.stroke(@from, @to, reach) }
}

const pencil: Rgb = rgb(0.03, 0.09, 0.2)
const refusal: Rgb = rgb(0.42, 0.38, 0.38)
const winner: Rgb = rgb(0.0, 0.24, 0.1)

// All the routes reach out from the patch together. Then the cheapest stands out, and they fade.
pub fn Sketch.color_at(self, at: Vec2, scene: Scene) -> Rgba {
  progress = (scene.time - @starts) / @lead
  verdict = smoothstep(0.5, 0.65, progress)
  (color, width, fade): (Rgb, F32, F32) = match @kind {
    :chosen => (pencil.mix(winner, verdict), mix(0.5, 1.4, verdict), smoothstep(1.6, 1.1, progress))
    :dearer => (pencil, 0.6, mix(0.9, 0.7, verdict) * smoothstep(1.9, 1, progress))
    :refused =>
      (pencil.mix(refusal, verdict), 0.5, mix(0.9, 0.5, verdict) * smoothstep(1.4, 0.8, progress))
  }

  along = saturate((at - @from).dot(@to - @from) / max((@to - @from).length_squared(), 1e-6))
  outside =
    ((at - @from.mix(@to, along)).length() - @ring * scene.point).abs() - width * scene.point
  color.with_alpha(scene.coverage(outside) * fade * saturate((progress * 2.6 - @share) * 12))
}
