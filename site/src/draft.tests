import random
import shading { vec2 }
import ./mosaic
import ./testing/audit { discs }

const middle = vec2(60, 60)

fn draft_of(all: [(Vec2, F32, Hunger)]) -> Draft { Draft { organ: discs(all), stalks: [] } }

test "an inlet can be opened along the edge of the sheet" {
  var draft = draft_of([(vec2(100, -2), 4, 1)])
  expect draft.open_inlet(vec2(80, 0.25)) is none
}

fn between(edit rng: random.Rng, low: F32, high: F32) -> F32 {
  shading.mix(low, high, F32(rng.float()))
}

// Many of these places are on the sheet's very edge, where a stalk has the least room.
fn pushed_onto_sheet(place: Vec2) -> Vec2 { place.max(vec2(0, 0)).min(mosaic.size - 0.02) }

test "a first inlet is never refused, if it's on the sheet and near tissue" (seed: u16) {
  set_time_limit(2m)
  var rng = random.new(seed)
  for _ in 0..10 {
    center = pushed_onto_sheet(vec2(between(edit rng, -100, 388), between(edit rng, -100, 324)))
    away = shading.direction(between(edit rng, 0, 6.3)) * between(edit rng, 0, 21)
    var draft = draft_of([(center, between(edit rng, 3, 6), 1)])
    expect draft.open_inlet(pushed_onto_sheet(center + away)) is none
  }
}

fn Draft.is_fed_around(self, center: Vec2, radius: F32) -> Bool {
  mosaic.cells_near(center, radius).all(id => @organ.cells[id].tip is not none)
}

test "an inlet beside a small island feeds it, though there's more tissue close by" {
  island = vec2(82, 60)
  var draft = draft_of([(middle, 16, 1), (island, 4, 1)])
  expect draft.open_inlet(vec2(81, 55)) is none
  audit.grow_fully(edit draft.organ)
  expect draft.is_fed_around(island, 4)
}

test "an inlet feeds the piece of tissue that's nearest to its mouth" (seed: u16) {
  set_time_limit(2m)
  var rng = random.new(seed)
  (large, small) = (between(edit rng, 8, 12), between(edit rng, 3, 5))
  apart = large + small + between(edit rng, 2, 3)
  island = middle + shading.direction(between(edit rng, 0, 6.3)) * apart
  for k in 0..8 {
    mouth = island + shading.direction(F32(k) * 0.8) * between(edit rng, 0, small + 3)
    var draft = draft_of([(middle, large, 1), (island, small, 1)])
    expect draft.open_inlet(mouth) is none
    audit.grow_fully(edit draft.organ)
    nearest = (mosaic.cells_near(middle, large) + mosaic.cells_near(island, small)).min_by(
      id => (mosaic.nucleus(id) - mouth).length()
    ) else panic("there's tissue")
    is_island_nearest = mosaic.cells_near(island, small).has(nearest)
    (center, radius) = if is_island_nearest { (island, small) } else { (middle, large) }
    expect (draft.stalks[0].end - center).length() <= radius

    // No vessel can get to a cell that only meets the rest at a corner.
    disc = mosaic.cells_near(center, radius)
    joined = disc.filter(id => mosaic.neighbors(id).any(other => disc.has(other)))
    expect joined.all(id => draft.organ.cells[id].tip is not none)
  }
}

test "erasing the end of one inlet's stalk leaves the other inlet alone" {
  var draft = draft_of([(middle, 14, 1)])
  for mouth in [vec2(40, 60), vec2(40, 66)] { expect draft.open_inlet(mouth) is none }
  erased = mosaic.cells_near(draft.stalks[0].end, 2)
  expect erased.all(id => mosaic.cell_at(draft.stalks[1].end) != id)
  regrown = draft.cleared(:erase(erased))
  expect regrown.stalks.has(draft.stalks[1])
  expect regrown.stalks.any(stalk => stalk.mouth == draft.stalks[0].mouth)
}

// The inlets crowd into one side of the organ, and the erasing changes the shapes of their patches.
test "regrowing keeps every stalk that still ends in tissue, just where it was" (seed: u16) {
  set_time_limit(2m)
  var rng = random.new(seed), draft = draft_of([(middle, 8, 1)])
  for _ in 0..20 {
    mouth = middle + shading.direction(between(edit rng, 0, 4)) * between(edit rng, 8, 25)
    _ = draft.open_inlet(mouth) catch _ { continue }
  }

  expect draft.stalks.size > 1 and draft.cleared().stalks == draft.stalks
  for _ in 0..3 {
    erased = mosaic.cells_near(middle, 8).filter(_ => rng.below(4) == 0)
    kept = draft.stalks.filter(stalk => erased.all(id => mosaic.cell_at(stalk.end) != id))
    draft = draft.cleared(:erase(erased))
    expect kept.all(stalk => draft.stalks.has(stalk))
    expect draft.organ.flows.all(flow => flow > 0)
  }
}

test "a press on one of two inlets that are close together offers to remove that one" {
  var draft = draft_of([(middle, 14, 1)])
  for mouth in [vec2(48, 57), vec2(48, 62.5)] { expect draft.open_inlet(mouth) is none }
  pressed = copy draft.stalks[each(0, 1)]
  place = pressed.mouth + vec2(0, F32(each(-2..3)))
  expect draft.open_inlet(place) == :remove_inlet(pressed)
}

test "no regrowth is offered for an inlet that another's stalk would still be in the way of" {
  var draft = draft_of([(middle, 14, 1)])
  expect draft.open_inlet(vec2(30, 60)) is none
  expect draft.open_inlet(vec2(30, 66)) fails InletRefusal.in_the_way
}

test "taking two offers can't put one inlet on top of another" {
  draft = draft_of([(middle, 14, 1)]).cleared(:add_inlet(vec2(48, 60)))
  expect draft.cleared(:add_inlet(vec2(48, 63))) fails InletRefusal.in_the_way
}

test "every offer can be had when it's made, and inlets stay apart whenever it's taken" (
  seed: u16,
) {
  set_time_limit(2m)
  var rng = random.new(seed), draft = draft_of([(middle, 8, 1)]), offers = List<Change>()
  expect draft.open_inlet(vec2(36, 60)) is none
  audit.grow_fully(edit draft.organ)
  for _ in 0..12 {
    mouth = vec2(between(edit rng, 40, 60), between(edit rng, 52, 68))
    change = (draft.open_inlet(mouth) catch _ { none }) else continue
    expect draft.cleared(change).stalks.size
      == draft.stalks.size + (if change is :add_inlet(_) { 1 } else { -1 })
    offers.push(change)
  }

  for change in offers {
    draft = draft.cleared(change) catch _ { continue }
  }

  for k, stalk in draft.stalks {
    expect draft.stalks[..k].all(other => (other.mouth - stalk.mouth).length() >= 5)
  }
}

test "an inlet can be put right on a speck of tissue" {
  speck = mosaic.nucleus(mosaic.cell_at(middle) else panic("it's on the sheet"))
  radius = each(F32(0.1), 1, 2)
  var draft = draft_of([(speck, radius, 1)])
  expect draft.open_inlet(speck) is none
  audit.grow_fully(edit draft.organ)
  expect draft.is_fed_around(speck, radius)
}

test "a cell that hangs from an organ by a corner doesn't keep its inlet from it" {
  var draft = draft_of([])
  draft.organ.paint(49 * sheet.columns + 49, 1)
  for k in 0..100 {
    draft.organ.paint((50 + k / 10) * sheet.columns + 50 + k % 10, 1)
  }

  expect draft.open_inlet(each(vec2(40, 40), vec2(49, 49))) is none
  audit.grow_fully(edit draft.organ)
  expect draft.is_fed_around(vec2(55, 55), 5)
}
