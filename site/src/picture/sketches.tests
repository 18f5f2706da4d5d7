import shading { vec2 }
import ../growth/grower { Grower }
import ../rules/lines { Line }
import ../testing/audit { discs, open_inlet }

test "each route is sketched in its own verdict's color, and the green one is what's built" {
  var organ = discs([(vec2(60, 60), 12, 1)]), kinds_seen = Set<Kind>()
  expect open_inlet(edit organ, vec2(40, 60))
  var grower = Grower(organ, 1)
  while not grower.is_done() {
    first_new = organ.flows.size
    trial = grower.step(edit organ) else continue
    pieces = of(Showing { trial, starts: 0.0, lead: 1.0 }).filter(sketch => sketch.ring == 0)

    var valid = List<Line>(), refused = List<Line>()
    for k, route in trial.routes {
      if trial.choice.verdicts[k] is not :valid(_) {
        refused.extend(route.lines)
      } else if route.junction != organ.network.segments[first_new].parent {
        valid.extend(route.lines)
      }
    }

    built = organ.network.segments[first_new..].map(segment => segment.line)
    for (kind, lines) in [(Kind.chosen, built), (Kind.dearer, valid), (Kind.refused, refused)] {
      expect pieces.filter(sketch => sketch.kind == kind).map(sketch => (sketch.from, sketch.to))
        == lines.map(line => (place_of(line.from), place_of(line.to)))
    }

    kinds_seen.extend(pieces.map(sketch => sketch.kind))
  }

  expect kinds_seen.size == 3
}
