import ../lens { Lens }
import ../world { World }

// Each is a glass that the opening kidney is studied under, and the scene that it's held over.
fn glasses(zoom: F64) -> List<(Magnifier, Scene)> {
  var world = World.opening(), lens = Lens(), found = List<(Magnifier, Scene)>()
  lens.resize(900, 708)
  lens.zoom_about_middle(zoom)
  for _ in 0..120 { world.step(0.1) }
  world.obey(:set_pace(:study))
  for _ in 0..8 {
    for _ in 0..33 { world.step(0.1) }
    showing = world.growth.showings.last() else panic("it's being studied")
    (camera, pixel, time) = (lens.camera(), lens.pixel(), F32(showing.starts) + 1)
    scene = Scene { camera, pixel, point: pixel, time, stresses_hunger: false }
    if over(showing, scene) is some(glass) { found.push((glass, scene)) }
  }

  found
}

// The place on the sheet that's drawn at a place in the picture, by the shader's own colors.
fn Magnifier.shown_at(self, at: Vec2, scene: Scene) -> Vec2? {
  (on_white, on_black) = (@color_at(at, shading.white, scene), @color_at(at, shading.black, scene))
  if (on_white.rgb() - on_black.rgb()).r >= 0.5 {
    return @inside.camera.top_left + @uv(at) * @inside.camera.size
  }

  if scene.coverage((at - @center).length() - @radius) < 0.5 { at } else { none }
}

test "an aim is at what's drawn there, and reaches as far as it can without passing the rim" {
  set_time_limit(2m)
  all = glasses(each(1.0, 1.5))
  expect all.size >= 3
  for (glass, scene) in all {
    for k in 0..2000 {
      // None of these is exactly on an edge of the rim, where rounding would decide.
      at = glass.center + shading.direction(F32(k)) * (glass.radius * F32(k) / 1501.25)
      slack = 16 * scene.point
      aim = glass.aim_through(Aim { place: at, slack })
      shown = glass.shown_at(at, scene)
      expect (aim is none) == (shown is none)
      (some(aimed), some(place)) = (aim, shown) else continue
      expect (aimed.place - place).length() < 0.001

      // All that's within reach is drawn round the pointer, at the same scale.
      scale = if (at - glass.center).length() > glass.radius {
        1
      } else {
        scene.point / glass.inside.point
      }

      for turn in 0..8 {
        step = shading.direction(F32(turn) * 0.785) * aimed.slack * 0.98
        near = glass.shown_at(at + step * scale, scene) else panic("it reaches the rim")
        expect (near - (place + step)).length() < 0.01
      }

      is_clear = ((at - glass.center).length() - glass.radius).abs() > 21 * scene.point
      if is_clear { expect (aimed.slack * scale - slack).abs() < 0.001 }
    }
  }
}

test "a glass that has mostly faded is seen through" {
  set_time_limit(2m)
  (glass, _) = glasses(1.0)[0]
  aim = Aim { place: glass.center + 5, slack: 3 }
  expect Magnifier { ..glass, opacity: 0.4 }.aim_through(aim) == aim
  expect Magnifier { ..glass, opacity: 0.6 }.aim_through(aim) != aim
}
