// The proofs about blood take these formulas as given.

const most_flow = 4 * sheet.cell_count

type Flow = Int where 1 <= it <= most_flow / 2

test "at a fork, the cubes of the radii add up" (left: Flow, right: Flow) {
  cubes = radius(left).powi(3) + radius(right).powi(3)
  expect (radius(left + right).powi(3) / cubes - 1.0).abs() < 1e-9
}

test "one vessel holds less blood than two that share its work" (left: Flow, right: Flow) {
  expect section(left + right) < section(left) + section(right)
}

test "any more flow takes a wider vessel, so widening is never free" {
  expect section(0) == 0 and every flow in 0..most_flow { section(flow) < section(flow + 1) }
}

test "the quick test of a vessel's width agrees with its radius" (flow: Flow) {
  expect is_wider_than(flow, radius(flow) - 0.001) and not is_wider_than(flow, radius(flow) + 0.001)
  expect is_wider_than(flow, -36.0)
}
