// Decides which tissue is fed next. It favors what's farthest from a vessel, so that trunks come
// first and twigs last.
import random
import ../mosaic { nucleus, place_of }
import ../rules/network { Route }
import ../rules/organ { Choice, Organ, has_only_been_fed }
import ../rules/sheet { CellId, Point }
import ./patches
import ./routes

// The routes that a patch tried, and what came of them.
pub type Trial { pub readonly routes: List<Route>, pub readonly choice: Choice }
  // So "One by one" has a verdict for each route that it sketches, and the green one is cheapest.
  claim @choice.verdicts.size == @routes.size
  claim @choice.chosen is not none and @choice.is_cheapest()

pub fn Trial.built(self) -> read Route {
  @routes[@choice.chosen else panic("a trial makes a branch")]
}

// Where all of its routes end.
pub fn Trial.patch_point(self) -> Point { @built().lines[@built().lines.size - 1].to }

// A cell that can't be fed yet is `put_off`. Those are tried again once the rest have been, unless
// nothing has been fed since they last were.
pub type Grower {
  rng: random.Rng,
  queue: List<CellId> = [],
  put_off: List<CellId> = [],
  has_fed_any: Bool = false,
}

// No branch is much longer than this many cells.
const reach: F32 = 90

// Each patch is the neediest of this many that are drawn at random.
const draws = 6

// A patch that needs less than this is a crumb, which joins its neighbors if it can.
const least_demand = 3

pub fn Grower.new(organ: Organ, seed: Int) -> Grower {
  var grower = Grower { rng: random.new(seed) }
  grower.survey(organ)
  grower
}

pub fn Grower.is_done(self) -> Bool { @queue.is_empty() }

pub fn Grower.give_up(edit self) { (@queue, @put_off, @has_fed_any) = ([], [], false) }

// Finds all the waiting tissue that's connected to a vessel. Call it after the organ is painted.
pub fn Grower.survey(edit self, organ: Organ) {
  @give_up()
  var is_seen = List.filled(sheet.cell_count, false)
  var edge = organ.network.segments.map(segment => segment.line.to.cell())
  while edge.pop() is some(id) {
    if is_seen[id] or organ.cells[id].hunger == 0 { continue }
    is_seen[id] = true
    if organ.cells[id].is_waiting() { @queue.push(id) }
    edge.extend(mosaic.neighbors(id))
  }
}

// Tries to feed one more patch, and returns the trial if that made a branch.
pub fn Grower.step(edit self, edit organ: Organ) -> Trial? {
  claim has_only_been_fed(old organ, organ)

  var trial: Trial? = none
  if @take_neediest(organ) is some((id, gap)) {
    patch = patches.gather(organ, id)
    is_crumb = patches.demand(organ, patch) < least_demand
    if not (is_crumb and patches.join_neighbor(edit organ, id)) {
      trial = try_junctions(edit organ, patch, gap)
    }

    if organ.cells[id].is_waiting() and not patches.join_neighbor(edit organ, id) {
      @put_off.push(id)
    } else {
      @has_fed_any = true
    }
  }

  if @queue.is_empty() and replace(edit @has_fed_any, false) { swap(edit @queue, edit @put_off) }
  trial
}

fn try_junctions(edit organ: Organ, patch: [CellId], gap: F32) -> Trial? {
  claim has_only_been_fed(old organ, organ)

  tried = routes.to_patch(organ.network, try mosaic.point_at(nucleus(patch[0])), gap)
  choice = organ.sprout(tried, patch)
  if choice.chosen is none { return none }
  Trial { routes: tried, choice }
}

// Takes a cell out of the queue, and returns it with its distance from the nearest vessel.
fn Grower.take_neediest(edit self, organ: Organ) -> (CellId, F32)? {
  var drawn = List<(CellId, F32)>()
  while drawn.size < draws and not @queue.is_empty() {
    id = @queue.swap_remove(@rng.below(@queue.size))
    if organ.cells[id].is_waiting() { drawn.push((id, gap_to_vessel(organ, id) else 0)) }
  }

  drawn.sort_by(((id, gap)) => gap * F32(organ.cells[id].hunger).sqrt())
  neediest = drawn.pop()
  @queue.extend(drawn.map(((id, _)) => id))
  neediest
}

// This is none if the nearest vessel is out of reach, or if there's bare paper in the way.
fn gap_to_vessel(organ: Organ, id: CellId) -> F32? {
  point = try mosaic.point_at(nucleus(id))
  for radius in [3, 8, 25, reach] {
    nearest = routes.joints_within(organ.network, point, radius).first() else continue
    way = place_of(organ.network.segments[nearest].line.to) - nucleus(id)
    steps = way.length().to_int_clamped(0, 1000)
    for step in 0..steps {
      passed = try mosaic.cell_at(nucleus(id) + way * (F32(step) / F32(steps)))
      if organ.cells[passed].hunger == 0 { return none }
    }

    return way.length()
  }

  none
}
