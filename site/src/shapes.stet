// Shapes to make organs from. Each gives roughly how far a place is outside it, which is negative
// inside.
import shading { Vec2, mix, saturate, vec2 }

pub fn oval(at: Vec2, center: Vec2, across: F32, down: F32) -> F32 {
  (((at - center) / vec2(across, down)).length() - 1) * min(across, down)
}

// A line with round ends, whose radius changes evenly along it.
pub fn lobe(at: Vec2, from: Vec2, to: Vec2, start_radius: F32, end_radius: F32) -> F32 {
  along = saturate((at - from).dot(to - from) / (to - from).length_squared())
  (at - from.mix(to, along)).length() - mix(start_radius, end_radius, along)
}

// Joins two shapes, and rounds the corners between them.
pub fn blend(a: F32, b: F32, rounding: F32) -> F32 {
  min(a, b) - saturate(1 - (a - b).abs() / rounding).powi(2) * rounding / 4
}

pub fn carve(shape: F32, hole: F32, rounding: F32) -> F32 { -blend(-shape, hole, rounding) }
