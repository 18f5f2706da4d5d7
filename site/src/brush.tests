import shading { vec2 }
import ./testing/audit { discs, flows_from_cells, grow_fully, open_inlet, waiting_count }

fn paint_line(edit organ: Organ, paint: Paint, radius: F32, from: Vec2, to: Vec2) {
  var stroke = Stroke.start(edit organ, Brush { paint, radius }, from)
  stroke.extend(edit organ, to)
  stroke.extend(edit organ, from)
}

fn hunger_at(organ: Organ, x: F32, y: F32) -> Int {
  organ.cells[mosaic.cell_at(vec2(x, y)) else panic("off the sheet")].hunger
}

fn grown_disc() -> Organ {
  var organ = discs([(vec2(60, 60), 20, 1)])
  expect open_inlet(edit organ, vec2(30, 60))
  grow_fully(edit organ)
  organ
}

fn branch_count(organ: Organ) -> Int { Set.of(organ.cells.filter_map(cell => cell.tip)).size }

test "a quick stroke leaves no gaps, and may run off the sheet" {
  var organ = discs([])
  paint_line(edit organ, :tissue, 4, vec2(100, 50), vec2(900, 50))
  expect every x in 100..288 {
    hunger_at(organ, F32(x), 52) == 1 and hunger_at(organ, F32(x), 55) == 0
  }

  expect hunger_at(organ, 2, 51) == 0
}

test "a stroke sets waiting tissue to its level, whatever it had, and makes no tissue" {
  var organ = discs([(vec2(60, 60), 10, each(1, 2, 4))])
  (level, hunger) = each((Level.plain, 1), (Level.double, 2), (Level.fourfold, 4))
  beyond = hunger_at(organ, 51, 60)
  for _ in 0..3 {
    paint_line(edit organ, :hunger(level), 8, vec2(60, 60), vec2(90, 60))
    expect hunger_at(organ, 60, 60) == hunger and hunger_at(organ, 51, 60) == beyond
  }

  paint_line(edit organ, :tissue, 8, vec2(60, 60), vec2(60, 61))
  expect hunger_at(organ, 60, 60) == hunger and hunger_at(organ, 85, 60) == 0
}

test "the eraser spares the tissue that a vessel runs through" {
  var organ = discs([(vec2(60, 60), 20, 1)])
  expect open_inlet(edit organ, vec2(30, 60))
  paint_line(edit organ, :eraser, 30, vec2(60, 60), vec2(61, 60))
  expect hunger_at(organ, 60, 60) == 0 and hunger_at(organ, 42, 60) == 1
}

test "marking fed tissue multiplies its flow, and it grows new branches" {
  var organ = grown_disc()
  (flow, branches) = (organ.flows[0], branch_count(organ))
  (level, times, tenths) = each((Level.double, 2, 14), (Level.fourfold, 4, 25))
  paint_line(edit organ, :hunger(level), 30, vec2(60, 60), vec2(61, 60))
  grow_fully(edit organ)
  expect organ.flows[0] == times * flow and branch_count(organ) > branches * tenths / 10

  // No stroke at that level or below it changes a cell now.
  marked = copy organ
  for again in Level.all.filter(other => other.hunger <= times) {
    paint_line(edit organ, :hunger(again), 30, vec2(60, 60), vec2(61, 60))
    expect organ == marked
  }
}

data Scribble { paint: Paint, radius: u8, from: (u8, u8), to: (u8, u8) }

fn near_the_disc(place: (u8, u8)) -> Vec2 { vec2(F32(place.0), F32(place.1)) * 0.25 + 28 }

test "whatever is painted, the vessels only thicken, and carry what their tissue needs" (
  first: Scribble,
  second: Scribble,
) {
  set_time_limit(3m)
  var organ = grown_disc()
  for Scribble { paint, radius, from, to } in [first, second] {
    before = copy organ
    paint_line(edit organ, paint, F32(4 + radius % 8), near_the_disc(from), near_the_disc(to))
    grow_fully(edit organ)
    expect organ.network.segments[..before.flows.size] == before.network.segments
    expect every id, flow in before.flows { organ.flows[id] >= flow }
    expect organ.flows == flows_from_cells(organ)
  }
}

test "a lobe that's painted on a finished organ is fed too" {
  var organ = grown_disc()
  paint_line(edit organ, :tissue, 6, vec2(70, 60), vec2(130, 90))
  expect waiting_count(organ) > 600
  grow_fully(edit organ)
  expect waiting_count(organ) == 0
}
