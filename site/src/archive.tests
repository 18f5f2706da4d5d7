import random
import ./brush { Brush, Paint }
import ./growth/growth { Pace }
import ./report
import ./rules/lines
import ./rules/organ { Organ }
import ./rules/sheet
import ./specimens { Specimen }
import ./testing/audit
import ./testing/pair
import ./testing/worlds { add_inlet, finish, stroke }

fn kept(world: World) -> List<u8> { Record.of(world).write() }

fn reloaded(world: World) -> World { restore(kept(world)) else panic("it wasn't brought back") }

test "a half-grown specimen comes back whole, at its pace, and then grows on" {
  set_time_limit(2m)
  var world = World(each(Specimen.all), 7)
  for _ in 0..40 { world.step(0.1) }
  for pace in [Pace.study, :paused] { world.obey(:set_pace(pace)) }
  var back = reloaded(world)
  back.step(0.1)
  expect back.draft == world.draft and not back.can_undo()
  expect back.pacing == Pacing { running: :study, is_paused: true }
  expect back.growth.timeline.segments.all(moments => moments.ends < 0)

  back.obey(:set_pace(:flowing))
  finish(edit back)
  expect audit.waiting_count(back.organ()) == 0
  expect back.organ().network.segments[..world.organ().flows.size] == world.organ().network.segments
}

test "a whole sheet of the hungriest tissue comes back" {
  set_time_limit(5m)
  var world = World(:blank, 1)
  for paint in [Paint.tissue, :hunger(:fourfold)] {
    stroke(edit world, paint, 200, [vec2(144, 112)])
  }

  add_inlet(edit world, vec2(2, 112))
  finish(edit world)
  back = reloaded(world)
  totals = report.totals(back.organ())
  expect back.draft == world.draft
    and (totals.percent_fed, totals.flow.to_fixed(1)) == (100, "2580.5")
}

// A small organ with two inlets, which is partly grown.
fn small_world() -> World {
  var world = World(:blank, 1)
  stroke(edit world, :tissue, 10, [vec2(20, 20)])
  for mouth in [vec2(5.3, 20), vec2(35, 20.7)] { add_inlet(edit world, mouth) }
  world.step(0.1)
  world
}

test "half a stroke isn't kept" {
  var world = small_world()
  before = kept(world)
  world.obey(
    :start_stroke(
      Brush { paint: each(Paint.tissue, :hunger(:double), :eraser), radius: 12 },
      vec2(20, 24),
    )
  )
  expect world.draft != small_world().draft and kept(world) == before
}

test "a tree that's grown after a reload is a new one" {
  var world = small_world()
  world.obey(:regrow(none))
  finish(edit world)
  var back = reloaded(world)
  back.obey(:regrow(none))
  finish(edit back)
  expect back.draft != world.draft
}

test "a paused organ with pale tissue comes back with the same caption" {
  var world = small_world()
  stroke(edit world, :tissue, 0.7, [vec2(20, 20.5), vec2(20, 60)])
  finish(edit world)
  world.obey(:set_pace(:paused))
  expect report.caption(reloaded(world)).starts_with("Some tissue is too narrow")
}

test "bytes that are cut short or changed anywhere are refused" (place: u32, flip: u8) {
  set_time_limit(2m)
  var written = kept(small_world())
  at = Int(place) % written.size
  expect restore(written[..at]) is none
  written[at] ^= flip
  expect (restore(written) is none) == (flip != 0)
}

test "inlets that aren't the organ's own are refused" {
  var record = Record.of(small_world())
  (first, second) = (record.stalks[0], record.stalks[1])
  nan = F32(0.0) / 0
  record.stalks = each(
    List<(F32, F32, F32, F32)>(),
    [first],
    [second, first],
    [first, second, second],
    [first, (second.0, second.1, second.2 + 1, second.3)],
    [first, (nan, second.1, second.2, second.3)],
  )
  expect restore(record.write()) is none
}

test "labels come back with their numbers, vessels and names" {
  var world = pair.nested()
  world.obey(:unlabel(2))
  world.obey(:rename(3, `R2 <upper> & "pôle" 1p`))
  expect reloaded(world).labels == world.labels and world.labels.all.size == 2
}

// This is Record as it was before there were labels.
data UnlabeledRecord {
  organ: Columns,
  stalks: List<(F32, F32, F32, F32)>,
  pacing: Pacing,
  seed: u32,
  is_finished: Bool,
}

UnlabeledRecord is Bytes

pub fn kept_before_labels(world: World) -> List<u8> {
  Record { organ, stalks, pacing, seed, is_finished, .. } = Record.of(world)
  var written = bytes.encode(UnlabeledRecord { organ, stalks, pacing, seed, is_finished })
  written.put_le32(crc.crc32(0, written))
  written
}

test "an organ that was kept before there were labels comes back with none" {
  world = small_world()
  back = restore(kept_before_labels(world)) else panic("it wasn't brought back")
  expect back.draft == world.draft and back.labels.all.is_empty()
}

test "a label with no vessel, or with another's number or vessel, is refused" {
  var record = Record.of(small_world())
  last = record.organ.vessels.parents.size - 1
  record.labels = [label_on(0, 1), label_on(last, 2)]
  expect restore(record.write()) is not none
  record.labels[1] = each(label_on(last + 1, 2), label_on(last, 1), label_on(0, 2))
  expect restore(record.write()) is none
}

fn label_on(vessel: Size, number: labels.Number) -> Label {
  Label { number, vessel, name: "Hilar" }
}

// Changes a number or two, as someone might who then put the checksum right.
fn forge(edit record: Record, edit rng: random.Rng) {
  edit vessels = record.organ.vessels
  edit tissue = record.organ.tissue
  (id, count) = (rng.below(vessels.parents.size), vessels.parents.size)
  cell = (8 + rng.below(24)) * sheet.columns + 8 + rng.below(24)
  match rng.below(6) {
    0 => vessels.parents[id] = u32(rng.below(count + 2))
    1 => vessels.stalk_flags[id] ^= 1
    2 => tissue.hungers[cell] = u8(rng.below(6))
    3 => tissue.tips[cell] = u32(rng.below(count + 2))
    else => {
      (x, y) = (Int(vessels.to_xs[id]), Int(vessels.to_ys[id]))
      move_joint(edit vessels, id, x + rng.below(129) - 64, y + rng.below(129) - 64)
    }
  }
}

fn move_joint(edit vessels: columns.Vessels, id: Int, x: Int, y: Int) {
  (vessels.to_xs[id], vessels.to_ys[id]) = (u16(x), u16(y))
  for child, parent in vessels.parents {
    if parent == id + 1 {
      (vessels.from_xs[child], vessels.from_ys[child]) = (u16(x), u16(y))
    }
  }
}

// The page's tests use these and `kept_before_labels`, which are here since Record's fields are
// private.
pub type Damage = cut_short | crossing | far_cell | stray_label | shared_number

// All but the first have the right checksum, so only the rules can refuse them.
pub fn damaged(world: World, damage: Damage) -> List<u8> {
  var record = Record.of(world)
  segments = world.organ().network.segments
  match damage {
    :cut_short => return kept(world)[..kept(world).size / 2].list()
    :crossing => {
      (id, to) = crossing_move(world.organ()) else panic("no twig is near another")
      move_joint(edit record.organ.vessels, id, to.x, to.y)
    }
    :far_cell => {
      cell = world.organ().cells.find_where(it => it.tip is not none) else panic("none is fed")
      tip = segments.find_where(
        it => it.line.to.distance(sheet.center_of(cell)).round() >= 20.0 * sheet.units_per_mm
          and it.line.to.distance(sheet.center_of(cell)) < 21.0 * sheet.units_per_mm
      ) else panic("no vessel ends 20 mm away")
      record.organ.tissue.tips[cell] = u32(tip + 1)
    }
    :stray_label => record.labels = [label_on(segments.size, 1)]
    :shared_number => record.labels = [label_on(0, 1), label_on(100, 1)]
  }

  record.write()
}

// A twig's last segment, and a place for its end that's just across another vessel.
fn crossing_move(organ: Organ) -> (Int, sheet.Point)? {
  for id, twig in organ.network.segments {
    if organ.network.child_count(id) > 0 { continue }
    for other in organ.network.near(twig.line.from, 64) {
      wall = organ.network.segments[other].line
      to = sheet.point_at(
        wall.from.x + wall.to.x - twig.line.from.x,
        wall.from.y + wall.to.y - twig.line.from.y,
      ) else continue
      moved = lines.between(twig.line.from, to) else continue
      if other < id and lines.cross(wall, moved) { return (id, to) }
    }
  }

  none
}

fn expect_sound(organ: Organ) {
  expect organ.flows == audit.flows_from_cells(organ) and audit.strays(organ) == []
  expect audit.distances_to_tips(organ).all(distance => distance < 8.5)
  for id, later in organ.network.segments {
    expect organ.network.segments[..id].all(earlier => not lines.cross(earlier.line, later.line))
  }
}

test "a forged organ is refused, or else is sound and stays so as it's worked on" (seed: u16) {
  set_time_limit(3m)
  var rng = random.new(seed), record = Record.of(small_world())
  for _ in 0..=rng.below(2) { forge(edit record, edit rng) }
  var world = restore(record.write()) else return
  expect_sound(world.organ())
  stroke(edit world, :hunger(:double), 6, [vec2(20, 20)])
  finish(edit world)
  expect_sound(world.organ())
  world.obey(:regrow(none))
  expect world.draft.stalks.size > 0
}
