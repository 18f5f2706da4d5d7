// A magnifying glass, which is held over a trial that's too small to study without one.
import shading { Camera2d, Quad, Rgb, Rgba, Vec2, rgb, smoothstep, vec2 }
import ../growth/growth { Showing }
import ../mosaic { place_of }
import ../world { Aim }
import ./scene { Scene }

// The glass covers `radius` cells round `center`, and `inside` is what's seen through it.
pub data Magnifier { center: Vec2, radius: F32, opacity: F32, inside: Scene }

// The rim is this many of the page's pixels wide.
const rim: F32 = 4

pub fn over(showing: Showing, scene: Scene) -> Magnifier? {
  patch = place_of(showing.trial.patch_point())
  extent =
    try showing.trial.routes.map(route => (place_of(route.lines[0].from) - patch).length()).max()
  radius = min(scene.camera.size.x, scene.camera.size.y) * 0.22
  power = min(radius / (extent + 2), 6)
  if power < 1.7 or scene.time > F32(showing.ends()) { return none }

  (top_left, bottom_right) = (scene.camera.top_left, scene.camera.top_left + scene.camera.size)
  field = radius / power
  Magnifier {
    center: patch.max(top_left + radius).min(bottom_right - radius),
    radius,
    opacity: smoothstep(
      0,
      0.25,
      min(scene.time - F32(showing.starts), F32(showing.ends()) - scene.time),
    ),
    inside: Scene {
      camera: Camera2d { top_left: patch - field, size: vec2(field, field) * 2 },
      pixel: scene.pixel / power,
      point: scene.point / power,
      time: scene.time,
      stresses_hunger: scene.stresses_hunger,
    },
  }
}

pub fn Magnifier.quad(self) -> Quad { Quad.square(@center, @radius * 1.2) }

// Where a place under the glass is in the picture that's seen through it.
pub fn Magnifier.uv(self, at: Vec2) -> Vec2 { (at - @center) / (2 * @radius) + 0.5 }

// Where on the sheet she's aiming, given where it looks to be. The slack stops at the rim, since
// beyond that she sees something else. A glass that has mostly faded hides nothing.
pub fn Magnifier.aim_through(self, aim: Aim) -> Aim? {
  if @opacity < 0.5 { return aim }
  outside = (aim.place - @center).length() - @radius
  if outside > 0 { return Aim { ..aim, slack: min(aim.slack, outside) } }

  field = @inside.camera
  power = 2 * @radius / field.size.x
  room = -outside / power - rim * @inside.point
  if room < 0 { return none }
  Aim { place: field.top_left + @uv(aim.place) * field.size, slack: min(aim.slack / power, room) }
}

// The glass has a brass rim, and casts a shadow.
pub fn Magnifier.color_at(self, at: Vec2, seen: Rgb, scene: Scene) -> Rgba {
  outside = (at - @center).length() - @radius
  brass = rgb(0.1, 0.045, 0.015)
    .mix(rgb(0.62, 0.38, 0.1), 0.5 - (at - @center).dot(vec2(0.3, 0.4)) / @radius)
  glass = seen.mix(brass, scene.coverage(-outside - rim * scene.point))
  shadow = smoothstep(1.14, 0.94, (at - @center - @radius * 0.04).length() / @radius) * 0.45
  coverage = scene.coverage(outside)
  rgb(0.08, 0.02, 0.02).mix(glass, coverage).with_alpha(max(coverage, shadow) * @opacity)
}
