// The paper that an organ is painted on.
import graphics { Texture }
import shading { Rgb, Vec2, noise, rgb, smoothstep, vec2 }
import ../mosaic
import ./scene { Scene }

pub const ink: Rgb = rgb(0.13, 0.05, 0.04)
const ivory: Rgb = rgb(0.92, 0.86, 0.74)
const mount: Rgb = rgb(0.83, 0.76, 0.63)

// How far a place is off the sheet, which is negative on it.
pub fn distance_off(at: Vec2) -> F32 {
  beyond = (at - mosaic.size / 2).abs() - mosaic.size / 2
  max(beyond.x, beyond.y)
}

// The sheet has a ruled border, and the organ casts a soft shadow on it.
pub fn color_at(at: Vec2, wash: Texture, scene: Scene) -> Rgb {
  outside = distance_off(at)
  shadow = smoothstep(0, 1, wash.sample((at - vec2(2, 3)) / mosaic.size).b)
  on_sheet =
    (ivory * (0.985 + noise(at * 0.05) * 0.03)).mix(ivory * rgb(0.55, 0.47, 0.45), shadow * 0.6)
  border =
    scene.coverage(outside.abs() - scene.pixel * 0.5) + scene.coverage((outside - 1.3).abs() - 0.2)
  mount.mix(on_sheet, scene.coverage(outside - 1.3)).mix(ink, shading.saturate(border) * 0.6)
}

// The tooth of the paper, which shows through the paint.
pub fn grain(at: Vec2) -> F32 { 0.975 + noise(at * 2.3) * 0.03 + noise(at * 0.9 + 40) * 0.02 }
