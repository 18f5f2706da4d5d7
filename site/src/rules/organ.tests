import random
import ../mosaic
import ../testing/routes { route }

fn hungers(organ: Organ) -> List<Int> { organ.cells[..5].map(cell => Int(cell.hunger)) }

fn cell(x: sheet.X, y: sheet.Y) -> CellId { Point { x, y }.cell() }

// Segment 0 is the inlet, which forks into 1 and 2. The first five cells are tissue, and so are
// those under the branch.
fn fork() -> Organ {
  var organ = Organ(List.filled(sheet.cell_count, 0))
  for id, hunger in [1, 1, 2, 4, 1] { organ.paint(id, hunger) }
  expect organ.add_inlet(route(none, [(100, 100), (200, 100), (300, 100)]))
  branch = route(0, [(200, 100), (200, 200)])
  for id in [cell(200, 100), cell(200, 150), cell(200, 200)] { organ.paint(id, 1) }
  if organ.network.fits(branch) and organ.stays_in_tissue(branch) { organ.lay(branch) }
  organ
}

test "feeding a cell widens the vessels upstream of it, and no others" {
  var organ = fork()
  organ.feed(2, 1)
  expect organ.flows == [2, 2, 0]
  organ.feed(3, 2)
  expect organ.flows == [6, 2, 4]
}

test "a cell is only fed once, and bare paper is never fed" {
  var organ = fork()
  expect organ.feed(0, 1) and not organ.feed(0, 2) and not organ.feed(9, 2)
  expect organ.flows == [1, 1, 0] and organ.cells[9].tip is none
}

// The vessel ends at the center of the cell (20, 20).
test "a vessel feeds cells up to 4 mm from its end, and none that are farther" {
  var organ = Organ(List.filled(sheet.cell_count, 1))
  expect organ.add_inlet(route(none, [(1200, 1312), (1312, 1312)]))
  for (column, row) in [(28, 20), (20, 12), (25, 26)] {
    expect organ.feed(row * sheet.columns + column, 0)
  }

  for (column, row) in [(29, 20), (28, 21), (20, 11), (26, 26), (287, 223)] {
    expect not organ.feed(row * sheet.columns + column, 0)
  }

  expect organ.flows == [3]
}

test "tissue can be erased until it's fed" {
  var organ = fork()
  organ.feed(0, 1)
  organ.paint(0, 0)
  organ.paint(1, 0)
  expect hungers(organ) == [1, 0, 2, 4, 1]
}

test "a patch is marked and lets go of cells, unless its vessel would get thinner" {
  var organ = fork()
  for id in 0..4 { organ.feed(id, 1) }
  before = copy organ
  for (hunger, kept) in [(1, 4), (2, 3), (4, 1)] { organ.mark_patch(1, [0, 1, 2, 3], hunger, kept) }
  expect organ == before and organ.flows == [8, 8, 0]

  // The hungriest cell is toned down, since the others make up for it.
  organ.mark_patch(1, [0, 1, 2, 3], 2, 4)
  expect hungers(organ) == [2, 2, 2, 2, 1] and organ.flows == [8, 8, 0]
  organ.mark_patch(1, [3, 2, 1, 0], 4, 3)
  expect hungers(organ) == [4, 4, 4, 4, 1] and organ.flows == [12, 12, 0]
  expect organ.cells[..5].map(marked => marked.tip) == [none, 1, 1, 1, none]
}

test "an inlet can't cross a vessel, or be a branch" {
  var organ = fork()
  expect not organ.add_inlet(route(none, [(250, 50), (250, 150)]))
  expect not organ.add_inlet(route(1, [(300, 100), (400, 100)]))
  expect organ.add_inlet(route(none, [(350, 50), (350, 150)])) and organ.flows.size == 4
}

// ## Junctions

// All the sheet is tissue but for one cell. A vessel runs to the right along y = 1000, from x = 100
// to x = 1100, and segment k ends at x = 200 + 100 k. It feeds one cell.
fn meadow() -> Organ {
  var organ = Organ(List.filled(sheet.cell_count, 1))
  organ.paint(cell(500, 800), 0)
  expect organ.add_inlet(route(none, List.filled_by(11, k => (100 + 100 * k, 1000))))
  expect organ.feed(cell(1100, 1000), 9)
  organ
}

// A straight route from the end of a segment of the meadow's vessel, in ten steps.
fn straight(junction: SegmentId, x: Int, y: Int) -> Route {
  start = 200 + 100 * junction
  route(
    junction,
    List.filled_by(11, k => (start + (x - start) * k / 10, 1000 + (y - 1000) * k / 10)),
  )
}

// For equal flows, the best fork is at 54 degrees, which here is 290 upstream of the nearest place.
test "the cheapest junction is upstream of the nearest, since that leaves less to widen" {
  var organ = meadow()
  choice = organ.sprout(List.filled_by(10, k => straight(k, 1000, 1400)), [cell(1000, 1400)])
  expect choice.chosen == 5
  expect organ.flows[..11] == [2, 2, 2, 2, 2, 2, 1, 1, 1, 1, 1]
    and organ.cells[cell(1000, 1400)].tip == 19
}

test "a route's price is the blood in its branch, and in the widening upstream" {
  var organ = meadow()
  choice = organ.sprout([straight(2, 400, 1400)], List.filled_by(7, k => cell(400 + 64 * k, 1400)))

  // A flow of 1 has a radius of 5, one of 7 has 9.565, and one of 8 has 10.
  cubic_units = 3.14159 * (400.0 * 9.565 * 9.565 + 300.0 * (100.0 - 25.0))
  [:valid(volume)] = choice.verdicts else panic("the route is valid")
  expect (caliber.microliters(volume) * 128.0.powi(3) / cubic_units - 1.0).abs() < 0.001
}

test "routes are refused if they cross, leave the tissue or hug a vessel" {
  var organ = meadow()
  crossing = route(3, [(500, 1000), (560, 1100), (620, 990), (620, 900)])
  routes = [crossing, straight(3, 500, 600), straight(1, 1000, 1030)]
  for k, verdict in [Verdict.crosses, :leaves_tissue, :cramped] {
    end = routes[k].lines[routes[k].lines.size - 1].to.cell()
    expect organ.sprout([routes[k]], [end]) == Choice { verdicts: [verdict], chosen: none }
    expect organ.flows.size == 10 and organ.cells[end].is_waiting()
  }

  expect organ.sprout([routes[1], straight(7, 500, 600)], [cell(500, 600)]).chosen == 1
}

test "a route has to end in its patch, and within reach of all of it" {
  var organ = meadow()
  (near, far) = (cell(400, 1400), cell(1000, 1400))
  missed = Choice { verdicts: [:misses], chosen: none }
  expect organ.sprout([straight(2, 400, 1400)], [near + 1]) == missed
  expect organ.sprout([straight(2, 400, 1400)], [near, far]) == missed
  expect organ.sprout([straight(2, 400, 1400)], []) == missed

  // The shorter route would be cheaper, if it got there.
  expect organ.sprout([straight(2, 400, 1400), straight(2, 1000, 1400)], [far]).chosen == 1
}

// The bare cell goes from (448, 768) to (512, 832).
test "a route can't jump over bare paper, or cut its corner" {
  var organ = meadow()
  jump = route(3, [(500, 1000), (500, 880), (500, 760)])
  cut = route(3, [(500, 1000), (500, 880), (490, 850), (530, 810)])
  skirt = route(3, [(500, 1000), (500, 880), (500, 850), (530, 820)])
  expect organ.sprout([jump], [cell(500, 760)]).verdicts == [:leaves_tissue]
  choice = organ.sprout([cut, skirt], [cell(530, 810)])
  expect choice.verdicts[0] == :leaves_tissue and choice.chosen == 1
}

test "a branch can't start from a part of a stalk that's over bare paper" {
  var organ =
    Organ(List.filled_by(sheet.cell_count, id => if id < 2 * sheet.columns { 0 } else { 1 }))
  expect organ.add_inlet(route(none, [(100, 10), (100, 120), (100, 240)]))
  branch = route(0, [(100, 120), (200, 140), (300, 140)])
  expect organ.sprout([branch], [cell(300, 140)]).verdicts == [:leaves_tissue]
}

test "the tissue that a vessel runs through can't be erased, even where it has no joint" {
  var organ = meadow()
  (under, beside) = (cell(350, 1000), cell(350, 950))
  for id in [under, beside] { organ.paint(id, 0) }
  expect organ.cells[under].hunger == 1 and organ.cells[beside].hunger == 0
}

// ## Clearance

// The meadow's vessel has a radius of 5, and the clearance is 36.
test "an inlet's stalk keeps clear of other vessels' walls, all the way along" {
  expect meadow().accepts_stalk([(300, 1042), (400, 1042)])
  expect not meadow().accepts_stalk([(300, 1040), (400, 1040)])
  expect not meadow().accepts_stalk([(350, 1040), (350, 1160)])
  expect not meadow().accepts_stalk([(1100, 1000), (1200, 1000)])

  // Both of these have ends about 70 from the vessel's tip, but the second is too near between.
  expect meadow().accepts_stalk([(1142, 944), (1142, 1056)])
  expect not meadow().accepts_stalk([(1140, 942), (1140, 1058)])
}

fn Organ.accepts_stalk(take self, corners: [(Int, Int)]) -> Bool {
  @add_inlet(route(none, corners))
}

// A trunk runs left along y = 12,000 from x = 3,136. Then it snakes up the sheet, and feeds so much
// that its wall is more than a bucket away from its center line.
fn aorta() -> Organ {
  var corners = List.filled_by(24, k => (3136 - 128 * k, 12_000))
  corners.extend(List.filled_by(6, k => (64, 12_000 - 128 * k)))
  for sweep in 0..14 {
    y = 11_232 - 768 * sweep
    xs = List.filled_by(144, k => 64 + 128 * (if sweep % 2 == 0 { k } else { 143 - k }))
    corners.extend(xs.map(x => (x, y)))
    corners.extend(List.filled_by(5, k => (xs[143], y - 128 * (k + 1))))
  }

  var organ = Organ(List.filled(sheet.cell_count, 4))
  expect organ.add_inlet(route(none, corners))
  for tip in 30..organ.flows.size {
    end = mosaic.place_of(organ.network.segments[tip].line.to)
    for id in mosaic.cells_near(end, 6.5) { organ.feed(id, tip) }
  }

  organ
}

// The rules for a branch and a stalk, which look at every segment and use no buckets.
fn plainly_has_room(organ: Organ, branch: Route) -> Bool {
  every k, line in branch.lines {
    every id, segment in organ.network.segments {
      distance = segment.line.distance_to(line.to)
      is_parting =
        k < branch.lines.size - 1 and distance >= 0.42 * line.to.distance(branch.lines[0].from)
      is_parting or distance - 36.0 >= caliber.radius(organ.flows[id])
    }
  }
}

fn plainly_has_room_for_stalk(organ: Organ, stalk: Route) -> Bool {
  every line in stalk.lines {
    every id, segment in organ.network.segments {
      line.gap_to(segment.line) - 36.0 >= caliber.radius(organ.flows[id])
    }
  }
}

test "no wall is overlooked, even that of a very wide trunk" {
  set_time_limit(3m)
  organ = aorta()
  wall = 12_000 + caliber.radius(organ.flows[0]).to_int_clamped(0, 1000)
  expect wall > 12_000 + 256
  expect organ.has_room_for(route(0, [(2000, wall + 100), (2000, wall + 37)]))
  expect not organ.has_room_for(route(0, [(2000, wall + 100), (2000, wall + 35)]))

  // These wander about the trunk's mouth, and about the thin end of the snake.
  var rng = random.new(1), answers = Set<(Bool, Bool)>()
  for attempt in 0..600 {
    (x, y) = if attempt % 2 == 0 { (2600, 11_800) } else { (600, 700) }
    var corners: List<(Int, Int)> = [(x + rng.below(1000), y + rng.below(1000))]
    (across, down) = (rng.below(201) - 100, rng.below(100) + 10)
    for k in 0..1 + rng.below(5) {
      corners.push((corners[k].0 + across, corners[k].1 + down * (1 - attempt / 2 % 2 * 2)))
    }

    tried = route(0, corners)
    answer = (organ.has_room_for(tried), organ.has_room_for_stalk(tried))
    expect answer == (plainly_has_room(organ, tried), plainly_has_room_for_stalk(organ, tried))
    answers.add(answer)
  }

  expect answers.size == 3 and not answers.has((false, true))
}

test "the search for walls finds a segment that only ends nearby, from across a bucket's edge" {
  var organ = Organ(List.filled(sheet.cell_count, 1))
  expect organ.add_inlet(route(none, [(250, 1000), (378, 1000)]))
  expect not organ.has_room_for(route(0, [(398, 1200), (398, 1080), (398, 1000), (398, 900)]))
  for x in 378..1000 {
    expect organ.segments_around(Point { x, y: 1000 }, F64(x - 378)) == [0]
  }
}

// No organ has so wide a vessel that's so short, but any more segments would be found in its place.
test "a stalk that heads for the far end of the widest vessel is held clear of it" {
  set_time_limit(2m)
  var organ = Organ(List.filled(sheet.cell_count, 1))
  expect organ.add_inlet(route(none, [(255, 1000), (383, 1000)]))
  organ.flows[0] = max_hunger * sheet.cell_count

  // Its radius is 318.3.
  for gap in 1..500 {
    stalk = route(none, [(383 + gap + 128, 1000), (383 + gap, 1000)])
    expect organ.has_room_for_stalk(stalk) == (gap > 318 + 36)
  }
}

test "an organ is rebuilt from its vessels and cells, with the same flows" {
  var organ = fork()
  for (id, tip) in [(2, 1), (3, 2)] { organ.feed(id, tip) }
  expect Organ.of(organ.network.segments, organ.cells) == organ
}

type Fault =
  | crossing
  | gap
  | own_parent
  | over_paper
  | branch_as_stalk
  | inlet_as_branch
  | far_cell
  | fed_paper
  | missing_tip
  | missing_cell

test "no organ is rebuilt from parts that break a rule" {
  organ = fork()
  var segments = copy organ.network.segments, cells = copy organ.cells
  match each(Fault.all) {
    :crossing => segments[1].line = route(none, [(200, 100), (200, 150)]).lines[0]
    :gap => segments[2].line = route(none, [(200, 101), (200, 200)]).lines[0]
    :own_parent => segments[2].parent = 2
    :over_paper => cells[cell(200, 150)].hunger = 0
    :branch_as_stalk => segments[2].is_stalk = true
    :inlet_as_branch => {
      cells.fill(Cell { hunger: 1 })
      for edit segment in segments { segment.is_stalk = false }
    }
    :far_cell => cells[20] = Cell { hunger: 1, tip: 1 }
    :fed_paper => cells[5].tip = 1
    :missing_tip => cells[0].tip = 3
    :missing_cell => cells.truncate(sheet.cell_count - 1)
  }

  expect Organ.of(segments, cells) is none
}
