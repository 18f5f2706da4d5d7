// Why the price of a route, which only looks upstream, is what the whole organ's blood grows by.
part of organ

proof fn widening_goes_upstream(organ: Organ, id: SegmentId, demand: Int) {
  require id < organ.flows.size

  spec parent = organ.network.segments[id].parent
  claim widening(organ, id, demand)
    == widening_of(organ, id, id, demand) + widening(organ, parent, demand)

  sum_differs_at(
    range_list(0, organ.flows.size),
    id,
    other => widening_of(organ, other, id, demand),
    other => widening_of(organ, other, parent, demand),
  )
}

// Upstream of a new branch's k-th segment are its first ones, and what's upstream of its junction.
proof fn upstream_of_a_branch(
  before: [Segment],
  route: Route,
  after: [Segment],
  k: Int,
  vessel: Int,
) {
  require is_laid(before, route, after) and 0 <= k < route.lines.size
  require if route.junction is some(id) { id < before.size }
  decreases k
  claim is_beyond(after, before.size + k, vessel)
    == (before.size <= vessel <= before.size + k or is_upstream(before, vessel, route.junction))

  if k > 0 { upstream_of_a_branch(before, route, after, k - 1, vessel) }
}

proof fn building_costs_its_price(before: Organ, route: Route, demand: Int, after: Organ) {
  require can_join(before.network.segments, route)
  require is_laid(before.network.segments, route, after.network.segments)
  require every id, flow in after.flows {
    flow
      == (before.flows.get(id) else 0)
        + (if is_beyond(after.network.segments, after.flows.size - 1, id) { demand } else { 0 })
  }

  claim blood(after) == blood(before) + cost(before, route, demand)

  (old_segments, segments) = (before.network.segments, after.network.segments)
  (count, added) = (before.flows.size, route.lines.size)
  prove every id in 0..count + added {
    is_beyond(segments, count + added - 1, id)
      == (id >= count or is_upstream(old_segments, id, route.junction))
  } by {
    upstream_of_a_branch(old_segments, route, segments, added - 1, id)
  }

  old_vessels_widen(before, route.junction, demand, after, count)
  new_vessels_fill(after, count, route.lines, demand)
}

spec fn blood_in_first(organ: Organ, count: Int) -> Int {
  require 0 <= count <= organ.flows.size

  range_list(0, count).sum(id => exact_volume(organ.network.segments[id].line, organ.flows[id]))
}

proof fn old_vessels_widen(
  before: Organ,
  junction: SegmentId?,
  demand: Int,
  after: Organ,
  count: Int,
) {
  require 0 <= count <= before.flows.size <= after.flows.size
  require every id in 0..count {
    after.network.segments[id] == before.network.segments[id]
      and after.flows[id]
        == before.flows[id]
          + (if is_upstream(before.network.segments, id, junction) { demand } else { 0 })
  }

  decreases count
  claim blood_in_first(after, count)
    == blood_in_first(before, count)
      + range_list(0, count).sum(id => widening_of(before, id, junction, demand))

  if count > 0 {
    old_vessels_widen(before, junction, demand, after, count - 1)
  }
}

proof fn new_vessels_fill(organ: Organ, count: Int, added: [lines.Line], demand: Int) {
  require 0 <= count and count + added.size <= organ.flows.size
  require every k, line in added {
    organ.network.segments[count + k].line == line and organ.flows[count + k] == demand
  }

  decreases added.size
  claim blood_in_first(organ, count + added.size)
    == blood_in_first(organ, count) + added.sum(line => exact_volume(line, demand))

  if added.size > 0 {
    new_vessels_fill(organ, count, added[..added.size - 1], demand)
  }
}
