// What every shader knows about the frame that it's drawing.
import graphics { Extent }
import shading { Camera2d, exp, fract, smoothstep }

// `pixel` is the width of one of the screen's pixels, in cells. `point` is that of one of the
// page's, which is more on a sharp screen. It `stresses_hunger` while that's being painted.
pub data Scene { camera: Camera2d, pixel: F32, point: F32, time: F32, stresses_hunger: Bool }

// How many pixels the scene is across and down.
pub fn Scene.resolution(self) -> (Extent, Extent) {
  pixels = @camera.size / @pixel + 0.5
  (pixels.x.to_int_clamped(1, 8192), pixels.y.to_int_clamped(1, 8192))
}

const beats_a_second: F32 = 0.9
const pulse_speed: F32 = 260

// The heartbeat, from 0 to 1, in blood that has come `distance` cells from its inlet.
pub fn Scene.pulse(self, distance: F32) -> F32 {
  phase = fract((@time - distance / pulse_speed) * beats_a_second)
  smoothstep(0, 0.12, phase) * exp(-phase * 3) * smoothstep(1, 0.6, phase) * 1.4
}

// How much of a pixel a shape covers, if its center is this far outside the shape.
pub fn Scene.coverage(self, outside: F32) -> F32 { shading.saturate(0.5 - outside / @pixel) }
