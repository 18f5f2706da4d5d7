// How wide a vessel is. By Murray's law, which real arteries follow, the cube of its radius is in
// proportion to its flow. So one wide vessel holds less blood than two narrow ones that do its
// work.
import math { pi }
import ./lines { Line }
import ./sheet

// The radius of a vessel that feeds one plain cell, in the sheet's units.
const unit_radius = 5.0

// Volumes are whole numbers, so that they add up exactly. This many make one cubic unit.
const volume_scale = 64

pub fn radius(flow: Int) -> F64 { unit_radius * F64(flow).cbrt() }

// This is the same as `radius(flow) > distance`, without the slow root.
pub fn is_wider_than(flow: Int, distance: F64) -> Bool {
  F64(flow) > (distance / unit_radius).powi(3)
}

// The area of a vessel's opening.
pub fn section(flow: Int) -> u32 {
  u32((pi * radius(flow).powi(2) * F64(volume_scale)).to_int_clamped(0, 0xffff_ffff))
}

// The blood that a stretch of vessel holds.
pub fn volume(line: Line, flow: Int) -> Int {
  claim result == exact_volume(line, flow)

  Int(line.length()) * section(flow)
}

// The same for a proof, whose numbers have no limit.
pub spec fn exact_volume(line: Line, flow: Int) -> Int {
  opaque

  if Int.min_value() <= flow <= Int.max_value() { Int(line.length()) * section(flow) } else { 0 }
}

pub fn microliters(volume: Int) -> F64 {
  F64(volume) / F64(volume_scale * sheet.units_per_mm.pow(3))
}

expect (radius(8000) - 100.0).abs() < 1e-9
expect is_wider_than(8000, 99.0) and not is_wider_than(8000, 101.0)
