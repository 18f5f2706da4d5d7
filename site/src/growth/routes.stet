// Proposes routes for new vessels. Nothing here has to be right, since the organ judges each one.
import shading { Vec2, clamp, noise, sign, smoothstep, vec2 }
import ../mosaic { place_of }
import ../rules/lines { Line }
import ../rules/network { Network, Route, SegmentId }
import ../rules/sheet { Point }

const most_tries = 14

// Routes to `target` from junctions that are spread along the nearby vessels. The nearest vessel is
// `gap` cells away.
pub fn to_patch(network: Network, target: Point, gap: F32) -> List<Route> {
  var routes = List<Route>()
  for junction in joints_within(network, target, gap * 1.8 + 2.5) {
    start = network.segments[junction].line.to
    is_spread = routes.all(other => other.lines[0].from.distance(start) > F64(gap) * 18.0)
    if is_spread and from_junction(network, junction, target) is some(route) { routes.push(route) }
    if routes.size == most_tries { break }
  }

  routes
}

// The segments that end within `reach` cells of a point, with the nearest first.
pub fn joints_within(network: Network, point: Point, reach: F32) -> List<SegmentId> {
  units = (reach * F32(sheet.cell_size)).to_int_clamped(0, 2 * sheet.width)
  var found = List<(Int, SegmentId)>()
  for id in network.near(point, units + lines.max_step) {
    distance = network.segments[id].line.to.distance_squared(point)
    if distance <= units * units { found.push((distance, id)) }
  }

  found.sort_by(((distance, _)) => distance)
  found.map(((_, id)) => id)
}

// A vessel forks in two, and never in three. A branch peels off its parent at a sharp angle, or
// carries straight on from a tip, and then bends toward its target.
fn from_junction(network: Network, junction: SegmentId, target: Point) -> Route? {
  parent = network.segments[junction].line
  (heading, chord) =
    (place_of(parent.to) - place_of(parent.from), place_of(target) - place_of(parent.to))
  angle = heading.cross(chord).atan2(heading.dot(chord))
  leaving_angle: F32 = match network.child_count(junction) {
    0 if angle.abs() < 0.9 => 0
    1 if 0.3 < angle.abs() < 1.75 => sign(angle) * max(angle.abs() * 0.62, 0.58)
    else => return none
  }

  Route { junction, lines: try meander(parent.to, target, leaving_angle - angle) }
}

// A winding line between two points, which sets off at `angle` to the straight one. All the routes
// to one target wind alike, so that none wins by luck. `winding` scales the wiggles.
pub fn meander(start: Point, end: Point, angle: F32, winding: F32 = 1) -> List<Line>? {
  (origin, chord) = (place_of(start), place_of(end) - place_of(start))
  (length, sideways) = (chord.length(), chord.perpendicular().normalize_or_zero())
  steps = max(length.ceil().to_int_clamped(0, 1000), 3)
  seed = F32(end.cell() % 997)

  var path = List<Line>(), last = start
  for step in 1..steps {
    share = F32(step) / F32(steps)
    offset = bend(share * length, length, angle) + wander(share * length, length, seed) * winding
    next = try mosaic.point_at(origin + chord * share + sideways * offset)
    path.push(try lines.between(last, next))
    last = next
  }

  path.push(try lines.between(last, end))
  path
}

// How far to one side a vessel is after going `gone` cells, because of the way that it set off.
fn bend(gone: F32, length: F32, angle: F32) -> F32 {
  clamp(angle.tan(), -1, 1) * gone * max(1 - gone / min(length, 45), 0).powi(2)
}

// Real vessels wind at every scale. A long one will become a trunk, so it's spared the smallest
// wiggles. This fades to nothing at both ends.
fn wander(gone: F32, length: F32, seed: F32) -> F32 {
  var offset: F32 = 0
  for wavelength in wavelengths {
    ease = smoothstep(0, wavelength, gone) * min((length - gone) / wavelength, 1)
    swing = wavelength * 0.5 * min(wavelength * 4 / length, 1)
    offset += (noise(vec2(gone / wavelength + seed * 0.37, seed)) - 0.5) * swing * ease
  }

  offset
}

const wavelengths: [F32; 3] = [24, 8, 2.4]
