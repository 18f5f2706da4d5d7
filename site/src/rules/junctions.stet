// How a patch of tissue chooses its junction. This is the only way that an organ gains a branch.
part of organ

// What came of trying a route. A valid one has the volume of blood that it would add.
pub type Verdict = valid(Int) | misses | crosses | leaves_tissue | cramped

// There's a verdict for each route that was tried, and `chosen` is the one that was built.
pub data Choice { verdicts: List<Verdict>, chosen: Size? }

// Whether the chosen route is valid, and no verdict has a lower price.
pub spec fn Choice.is_cheapest(self) -> Bool {
  k = @chosen else return every verdict in @verdicts { verdict is not :valid(_) }
  @verdicts.get(k) is some(:valid(least)) and every verdict in @verdicts {
    if verdict is :valid(price) { least <= price }
  }
}

// Tries each route, and feeds the patch by the valid one that needs the least blood.
pub fn Organ.sprout(edit self, routes: [Route], patch: [CellId]) -> Choice {
  require is_patch(@cells, patch)
  spec demand = demand_of(old @cells, patch)

  claim (result.chosen is none) == every route in routes { not is_valid(old self, route, patch) }
  claim if result.chosen is none { identical(self, old self) }
  claim if result.chosen is some(k) {
    k < routes.size
      and is_valid(old self, routes[k], patch)
      and is_laid(old @network.segments, routes[k], @network.segments)
      and is_fed_by(old @cells, patch, @flows.size - 1, @cells)
      and patch.has(@network.segments[@flows.size - 1].line.to.cell())
  }

  // No valid route would have added less blood than the organ has really gained.
  claim every route in routes {
    if is_valid(old self, route, patch) {
      blood(self) - blood(old self) <= cost(old self, route, demand)
    }
  }

  // Each route gets a true verdict, and the chosen one's price is what the organ has really gained.
  claim are_fair(old self, routes, patch, demand, result.verdicts)
  claim if result.chosen is some(k) {
    result.verdicts[k] is :valid(price) and price == blood(self) - blood(old self)
  }

  claim result.is_cheapest()

  choice = @choose(routes, patch, patch.sum(id => Int(@cells[id].hunger)))
  if choice.chosen is some(k) { @build(routes[k], patch) }
  choice
}

// A patch's cells are all waiting to be fed, and none is listed twice.
fn is_patch(cells: [Cell], patch: [CellId]) -> Bool {
  require cells.size == sheet.cell_count
  claim result == every k, id in patch {
    cells[id].is_waiting() and every earlier in 0..k { patch[earlier] != id }
  }

  for k, id in patch {
    if not cells[id].is_waiting() or patch[..k].has(id) { return false }
  }

  true
}

// Whether the patch's cells have gained this tip, and nothing else about any cell has changed.
spec fn is_fed_by(before: [Cell], patch: [CellId], tip: Int, after: [Cell]) -> Bool {
  after.size == before.size and every id, was in before {
    after[id].hunger == was.hunger
      and if patch.has(id) { after[id].tip == some(tip) } else { after[id].tip == was.tip }
  }
}

spec fn demand_of(cells: [Cell], patch: [CellId]) -> Int {
  require cells.size == sheet.cell_count

  patch.sum(id => Int(cells[id].hunger))
}

spec fn is_valid(organ: Organ, route: Route, patch: [CellId]) -> Bool {
  route.junction is not none
    and reaches(route, patch)
    and can_join(organ.network.segments, route)
    and organ.stays_in_tissue(route)
    and organ.has_room_for(route)
}

// A valid route is given its real cost, and any other is given a reason that's true of it.
spec fn is_fair(
  organ: Organ,
  route: Route,
  patch: [CellId],
  demand: Int,
  verdict: Verdict,
) -> Bool {
  match verdict {
    :valid(price) => is_valid(organ, route, patch) and price == cost(organ, route, demand)
    :misses => not reaches(route, patch)
    :crosses => route.junction is none or not can_join(organ.network.segments, route)
    :leaves_tissue => not organ.stays_in_tissue(route)
    :cramped => not organ.has_room_for(route)
  }
}

spec fn are_fair(
  organ: Organ,
  routes: [Route],
  patch: [CellId],
  demand: Int,
  verdicts: [Verdict],
) -> Bool {
  verdicts.size == routes.size
    and every k, route in routes { is_fair(organ, route, patch, demand, verdicts[k]) }
}

// All the blood in an organ's vessels.
pub spec fn blood(organ: Organ) -> Int {
  range_list(0, organ.flows.size)
    .sum(id => exact_volume(organ.network.segments[id].line, organ.flows[id]))
}

// The blood that a new branch would hold, and what it takes to widen the vessels upstream of it.
spec fn cost(organ: Organ, route: Route, demand: Int) -> Int {
  route.lines.sum(line => exact_volume(line, demand)) + widening(organ, route.junction, demand)
}

spec fn widening(organ: Organ, junction: SegmentId?, demand: Int) -> Int {
  range_list(0, organ.flows.size).sum(id => widening_of(organ, id, junction, demand))
}

spec fn widening_of(organ: Organ, id: Int, junction: SegmentId?, demand: Int) -> Int {
  if not 0 <= id < organ.flows.size or not is_upstream(organ.network.segments, id, junction) {
    return 0
  }

  (line, flow) = (organ.network.segments[id].line, organ.flows[id])
  exact_volume(line, flow + demand) - exact_volume(line, flow)
}

// If several routes tie, the first of them is chosen.
fn Organ.choose(self, routes: [Route], patch: [CellId], demand: Int) -> Choice {
  claim are_fair(self, routes, patch, demand, result.verdicts) and result.is_cheapest()
  claim (result.chosen is none) == every route in routes { not is_valid(self, route, patch) }
  claim if result.chosen is some(k) {
    k < routes.size and is_valid(self, routes[k], patch) and every route in routes {
      if is_valid(self, route, patch) { cost(self, routes[k], demand) <= cost(self, route, demand) }
    }
  }

  var verdicts = List<Verdict>(), chosen: Size? = none, least = 0
  for k, route in routes {
    invariant if chosen is some(best) {
      best < k and is_valid(self, routes[best], patch) and least == cost(self, routes[best], demand)
    }

    invariant every other in routes[..k] {
      if is_valid(self, other, patch) { chosen is not none and least <= cost(self, other, demand) }
    }

    verdict = @judge(route, patch, demand)
    if verdict is :valid(volume) and (chosen is none or volume < least) {
      (chosen, least) = (k, volume)
    }

    verdicts.push(verdict)
  }

  Choice { verdicts, chosen }
}

fn Organ.judge(self, route: Route, patch: [CellId], demand: Int) -> Verdict {
  claim (result is :valid(_)) == is_valid(self, route, patch)
  claim is_fair(self, route, patch, demand, result)

  if not reaches(route, patch) { return :misses }
  if not @stays_in_tissue(route) { return :leaves_tissue }
  if route.junction is none or not @network.fits(route) { return :crosses }
  if not @has_room_for(route) { return :cramped }
  :valid(
    route.lines.sum(line => caliber.volume(line, demand)) + @volume_to_widen(route.junction, demand)
  )
}

fn Organ.volume_to_widen(self, junction: SegmentId?, demand: Int) -> Int {
  proved require if junction is some(id) { id < @flows.size }
  claim result == widening(self, junction, demand)

  var volume = 0, next = junction
  while next is some(id) {
    invariant if next is some(id) { id < @flows.size }
    invariant volume + widening(self, next, demand) == widening(self, junction, demand)

    proof widening_goes_upstream(self, id, demand)
    segment = @network.segments[id]
    volume += caliber.volume(segment.line, @flows[id] + demand)
      - caliber.volume(segment.line, @flows[id])
    next = segment.parent
  }

  volume
}

// A branch ends in one of its patch's cells, and within reach of them all.
fn reaches(route: Route, patch: [CellId]) -> Bool {
  end = route.lines.last()?.to else return false
  patch.has(end.cell()) and patch.all(id => is_in_reach(id, end))
}

fn Organ.stays_in_tissue(self, route: Route) -> Bool {
  claim result == every line in route.lines { is_in_tissue(@cells, line) }

  route.lines.all(line => @has_tissue_under(line))
}

fn Organ.has_tissue_under(self, line: Line) -> Bool {
  claim result == is_in_tissue(@cells, line)

  Line { from, to } = line
  for row in min(from.y, to.y) / cell_size..max(from.y, to.y) / cell_size + 1 {
    for column in min(from.x, to.x) / cell_size..max(from.x, to.x) / cell_size + 1 {
      invariant every id in 0..sheet.cell_count {
        is_done = (id / sheet.columns, id % sheet.columns) < (row, column)
        if is_done and line.touches(id) { @cells[id].hunger > 0 }
      }

      id = row * sheet.columns + column
      if @cells[id].hunger == 0 and line.touches(id) { return false }
    }
  }

  true
}

fn Organ.build(edit self, route: Route, patch: [CellId]) {
  proved require can_join(@network.segments, route) and is_patch(@cells, patch)
  proved require reaches(route, patch) and @stays_in_tissue(route)
  claim has_only_grown(old self, self) and is_laid(old @network.segments, route, @network.segments)
  claim is_fed_by(old @cells, patch, @flows.size - 1, @cells)
  claim blood(self) == blood(old self) + cost(old self, route, demand_of(old @cells, patch))

  @lay(route)
  @feed_all(patch, @flows.size - 1)
  proof building_costs_its_price(old self, route, demand_of(old @cells, patch), self)
}

fn Organ.feed_all(edit self, patch: [CellId], tip: SegmentId) {
  proved require tip < @flows.size and is_patch(@cells, patch)
  proved require every id in patch { is_in_reach(id, @network.segments[tip].line.to) }
  claim @network.segments == old @network.segments
  claim is_fed_by(old @cells, patch, tip, @cells)
  claim every id, flow in @flows {
    flow
      == (old @flows)[id]
        + (if is_beyond(@network.segments, tip, id) { demand_of(old @cells, patch) } else { 0 })
  }

  for k, cell in patch {
    invariant is_fed_by(old @cells, patch[..k], tip, @cells)

    @feed(cell, tip)
  }
}
