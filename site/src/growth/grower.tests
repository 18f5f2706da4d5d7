import math { pi }
import shading { Vec2, vec2 }
import ../rules/caliber
import ../rules/lines { Line }
import ../rules/network { Segment }
import ../testing/audit { discs, flows_from_cells, grow_fully, open_inlet, waiting_count }

fn tips_near(organ: Organ, place: Vec2, radius: F32) -> Int {
  Set.of(mosaic.cells_near(place, radius).filter_map(id => organ.cells[id].tip)).size
}

test "a tree grows until all the tissue is fed, and forks only in two" {
  seed = each(1, 2, 3)
  var organ = discs([(vec2(60, 60), 20, 1)])
  expect open_inlet(edit organ, vec2(30, 60))
  grow_fully(edit organ, seed)
  expect waiting_count(organ) == 0
  expect organ.flows[0] == organ.cells.count(cell => cell.hunger == 1)
  expect organ.flows == flows_from_cells(organ)
  expect every id in 0..organ.flows.size { organ.network.child_count(id) <= 2 }
}

test "most patches try several junctions" {
  var organ = discs([(vec2(60, 60), 20, 1)]), tries = List<Int>()
  expect open_inlet(edit organ, vec2(30, 60))
  var grower = Grower(organ, 1)
  while not grower.is_done() {
    if grower.step(edit organ) is some(trial) { tries.push(trial.routes.size) }
  }

  expect tries.size > 100 and tries.count(count => count >= 4) > tries.size * 9 / 10
}

test "hungry tissue gets more branches" {
  var organ = discs([(vec2(60, 60), 24, 1), (vec2(60, 48), 10, 4)])
  expect open_inlet(edit organ, vec2(30, 60))
  grow_fully(edit organ)
  expect tips_near(organ, vec2(60, 48), 9) > 2 * tips_near(organ, vec2(60, 72), 9)
}

test "vessels find their way round a bend, but not to an island" {
  var organ = discs(
    List.filled_by(40, k => (vec2(80, 80) + shading.direction(F32(k) * 0.13) * 30, F32(5), 1))
  )
  island = mosaic.cells_near(vec2(80, 80), 12)
  for id in island { organ.paint(id, 1) }
  expect open_inlet(edit organ, vec2(111, 70))
  grow_fully(edit organ)
  expect waiting_count(organ) == island.size and island.all(id => organ.cells[id].is_waiting())
}

test "no vessel crosses a slit of bare paper, or feeds across it, though it's one cell wide" {
  var organ = discs([(vec2(60, 60), 20, 1)])
  for row in 0..sheet.rows { organ.paint(row * sheet.columns + 60, 0) }
  expect open_inlet(edit organ, vec2(30, 60))
  grow_fully(edit organ, each(1, 2, 3))
  expect audit.strays(organ) == []
  expect every id, cell in organ.cells {
    (cell.tip is not none) == (cell.hunger > 0 and id % sheet.columns < 60)
  }
}

test "two inlets share the tissue between them" {
  var organ = discs([(vec2(60, 60), 20, 1)])
  expect open_inlet(edit organ, vec2(32, 60))
  second = organ.flows.size
  expect open_inlet(edit organ, vec2(88, 60))
  grow_fully(edit organ)
  total = organ.cells.count(cell => cell.hunger == 1)
  expect organ.flows[0] + organ.flows[second] == total
  expect min(organ.flows[0], organ.flows[second]) > total / 5
}

test "nothing grows without an inlet, and an inlet needs tissue nearby" {
  var organ = discs([(vec2(60, 60), 20, 1)])
  expect not open_inlet(edit organ, vec2(160, 60))
  expect Grower(organ, 1).is_done() and organ.flows.is_empty()
}

test "the largest organ, a whole sheet of the hungriest tissue, is fed to the last cell" {
  set_time_limit(10m)
  var organ = Organ(List.filled(sheet.cell_count, 4))
  expect open_inlet(edit organ, vec2(0.5, 0.5))
  grow_fully(edit organ)
  expect waiting_count(organ) == 0 and organ.flows[0] == 4 * sheet.cell_count
  expect organ.flows == flows_from_cells(organ)
}

// The blood in a tree, in microliters, worked out from Murray's law without the rules' helpers.
fn plain_blood(segments: [Segment], flows: [Int]) -> F64 {
  var cubic_units = 0.0
  for id, segment in segments {
    Line { from, to } = segment.line
    length = F64((to.x - from.x).pow(2) + (to.y - from.y).pow(2)).sqrt().round()
    cubic_units += pi * 25.0 * F64(flows[id]).pow(2.0 / 3.0) * length
  }

  cubic_units / 128.0.powi(3)
}

// What a tree would gain if it fed `demand` more by this route.
fn plain_price(segments: [Segment], flows: [Int], route: Route, demand: Int) -> F64 {
  var widened = flows.list(), next = route.junction
  while next is some(id) {
    widened[id] += demand
    next = segments[id].parent
  }

  branch = route.lines.map(line => Segment { line, parent: none })
  plain_blood(segments, widened)
    - plain_blood(segments, flows)
    + plain_blood(branch, List.filled(branch.size, demand))
}

test "each price in a trial is the blood that its route would add, and the cheapest is built" {
  var organ = discs([(vec2(60, 60), 12, 1), (vec2(60, 54), 5, 4)]), prices_seen = 0
  expect open_inlet(edit organ, vec2(40, 60)) and open_inlet(edit organ, vec2(80, 60))
  var grower = Grower(organ, 1)
  while not grower.is_done() {
    (segments, flows) = (copy organ.network.segments, copy organ.flows)
    trial = grower.step(edit organ) else continue
    expect organ.network.segments[segments.size..].map(segment => segment.line)
      == trial.built().lines

    demand = organ.flows[organ.flows.size - 1]
    least = plain_price(segments, flows, trial.built(), demand)
    for k, route in trial.routes {
      :valid(volume) = trial.choice.verdicts[k] else continue
      price = plain_price(segments, flows, route, demand)

      // The rules round each vessel's opening down, to a 64th of a square unit.
      expect (caliber.microliters(volume) / price - 1.0).abs() < 0.001 and least < price * 1.001
      prices_seen += 1
    }
  }

  expect prices_seen > 200
}
