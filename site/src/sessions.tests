// Random sessions of all that a person can do, with plain checks of the world after each deed.
import shading { Vec2, vec2 }
import ./archive { Record }
import ./brush { Brush, Level, Paint }
import ./draft { Change, Draft }
import ./growth/growth { Pace }
import ./mosaic
import ./report
import ./rules/labels { Label, Number }
import ./rules/network { SegmentId }
import ./rules/organ { Cell, Hunger, Organ }
import ./rules/sheet { CellId }
import ./testing/audit
import ./testing/geometry { distance_from_stroke }
import ./touch
import ./world { Aim, Command, World }

// Places are near a small organ in the sheet's corner, and some are off the sheet.
data Spot { x: u8, y: u8 }

fn Spot.place(self) -> Vec2 { vec2(F32(@x % 64), F32(@y % 64)) * 0.7 - 2 }

type Deed =
  | stroke(Paint, Spot, Spot)
  | inlet(Spot)
  | pinch(Paint, Spot)
  | take_offer
  | decline_offer
  | regrow
  | undo
  | inject(Spot)
  | label(Spot)
  | rename(u8, Bool)
  | unlabel(u8)
  | pace(Pace)
  | wait(u8)
  | reload

type Deeds = List<Deed> where it.size <= 16

// `labels` are those that the world should have. `earlier` is what Undo should bring back, and
// `offer` is the change that should be on offer.
type Session {
  world: World,
  labels: List<Label> = [],
  earlier: List<(Draft?, List<Label>)> = [],
  offer: Change? = none,
}

// Returns false if the command is refused, or ends in an offer.
fn Session.obey(edit self, command: Command) -> ignorable Bool {
  offers_made = @world.offers_made
  @world.obey(command) catch _ { return false }
  is_offered = command is :end_stroke | :open_inlet(_) and @world.offers_made > offers_made
  if is_offered { @offer = @world.offer else panic("one was made") }
  not is_offered
}

fn Session.obey_undoably(edit self, command: Command) {
  before = copy @world.draft
  if not @obey(command) { return }
  @earlier.push((before, @labels))
  if command is :regrow(_) { @labels = [] }
}

// Labeling leaves the organ alone, and is a step only if it changes something.
fn Session.relabel(edit self, command: Command, take expected: List<Label>) {
  before = copy @world.draft
  @obey(command)
  expect @world.draft == before
  if expected != @labels { @earlier.push((none, replace(edit @labels, expected))) }
}

fn Session.with_label_at(self, aim: Aim) -> List<Label> {
  organ = @world.organ()
  vessel = touch.vessel_at(organ, aim.place, aim.slack) else return @labels
  for label in @labels {
    if organ.cells.all(
      cell => audit.passes_through(organ, cell.tip, vessel)
        == audit.passes_through(organ, cell.tip, label.vessel)
    ) {
      return @labels
    }
  }

  var number = 1
  while @labels.any(label => label.number == number) { number += 1 }
  (@labels + [Label { number, vessel, name: "Territory {number}" }]).sorted_by(
    label => label.number
  )
}

fn Session.act(edit self, deed: Deed) {
  match deed {
    :stroke(paint, from, to) => @stroke(Brush { paint, radius: 6 }, from.place(), to.place())
    :inlet(spot) => @obey_undoably(:open_inlet(spot.place()))
    :pinch(paint, spot) => {
      @obey(:start_stroke(Brush { paint, radius: 6 }, spot.place()))
      if @offer is some(change) { expect not @obey(:regrow(change)) }
      @obey(:cancel_stroke)
    }
    :take_offer => if @offer.take() is some(change) { @obey_undoably(:regrow(change)) }
    :decline_offer => if @offer.take() is some(change) { @obey(:decline(change)) }
    :regrow => @obey_undoably(:regrow(none))
    :undo => {
      (draft, labels) = @earlier.pop() else (none, copy @labels)
      expected = draft else copy @world.draft
      (@labels, @offer) = (labels, none)
      @obey(:undo)
      expect @world.draft == expected
    }
    :inject(spot) => @obey(:inject(Aim { place: spot.place(), slack: 3 }))
    :label(spot) => {
      aim = Aim { place: spot.place(), slack: 20 }
      @relabel(:label(aim), @with_label_at(aim))
    }
    :rename(pick, is_blank) => {
      number = Number(pick % 3 + 1)
      @relabel(
        :rename(number, if is_blank { " " } else { " Hilar " }),
        @labels.map(label => if label.number == number and not is_blank {
          Label { ..label, name: "Hilar" }
        } else {
          label
        }),
      )
    }
    :unlabel(pick) => {
      number = Number(pick % 3 + 1)
      @relabel(:unlabel(number), @labels.filter(label => label.number != number))
    }
    :pace(pace) => @obey(:set_pace(pace))
    :wait(tenths) => for _ in 0..=tenths % 20 { @world.step(0.1) }
    :reload => {
      world = archive.restore(Record.of(@world).write()) else panic("it wasn't brought back")
      expect world.draft == @world.draft and world.pacing == @world.pacing
      self = Session { world, labels: @labels }
    }
  }
}

fn Session.stroke(edit self, brush: Brush, from: Vec2, to: Vec2) {
  (before, earlier_offer) = (copy @world.draft, @offer.take())
  for command in [Command.start_stroke(brush, from), :extend_stroke(to), :end_stroke] {
    @obey(command)
  }

  if @world.organ().cells != before.organ.cells { @earlier.push((before, @labels)) }
  sweep = Sweep { before: before.organ, after: @world.organ(), radius: brush.radius, from, to }
  match brush.paint {
    :tissue => sweep.expect_tissue(@offer)
    :eraser => sweep.expect_erased(earlier_offer, @offer)
    :hunger(level) => {
      sweep.expect_level(level)
      sweep.expect_offer_to_tone_down(level, earlier_offer, @offer)
    }
  }
}

// Where a brush went, and the organ before and after that.
data Sweep { before: read Organ, after: read Organ, radius: F32, from: Vec2, to: Vec2 }

// How far a cell is outside the stroke, which is negative inside it.
fn Sweep.distance_outside(self, id: CellId) -> F32 {
  distance_from_stroke(id, @from, @to) - @radius
}

// Each cell under the brush is as `painted` says, and those over `reach` beyond it are untouched.
fn Sweep.expect_cells(self, reach: F32, painted: fn(CellId, Cell) -> Hunger) {
  for id, was in @before.cells {
    (now, outside) = (@after.cells[id], @distance_outside(id))
    if outside < -0.2 {
      expect now.hunger == painted(id, was)
    } else if outside > reach {
      expect now == was
    } else {
      expect now.hunger == painted(id, was) or now.hunger == was.hunger
    }
  }
}

fn Sweep.expect_tissue(self, offer: Change?) {
  @expect_cells(0.01, (_, was) => max(was.hunger, 1))
  expect offer is none
}

fn cells_to_erase(offer: Change?) -> Set<CellId> {
  if offer is some(:erase(cells)) { Set.of(cells) } else { Set() }
}

// What isn't erased is on offer, and so is what's left of an earlier offer to erase.
fn Sweep.expect_erased(self, earlier: Change?, offer: Change?) {
  (still_asked, spared) = (cells_to_erase(earlier), cells_to_erase(offer))
  @expect_cells(0.01, (id, was) => if spared.has(id) { was.hunger } else { 0 })
  for id in still_asked { expect spared.has(id) or @after.cells[id].hunger == 0 }
  for id in spared { expect still_asked.has(id) or @distance_outside(id) < 0.01 }
}

// A fed patch is marked all at once or not at all, so that can reach a patch's width beyond the
// brush.
fn Sweep.expect_level(self, level: Level) {
  patches = patches_of(@before)
  @expect_cells(17, (_, was) => {
    if was.hunger == 0 or would_thin(patches, was, level) { was.hunger } else { demand_at(level) }
  })

  for _, patch in patches {
    marked = patch.map(((id, _)) => @after.cells[id].hunger)
    expect marked == patch.map(((_, hunger)) => hunger)
      or marked.all(hunger => hunger == demand_at(level))
  }
}

fn cells_to_tone_down(offer: Change?, level: Level) -> Set<CellId> {
  if offer is some(:tone_down(cells, lower)) and lower == level { Set.of(cells) } else { Set() }
}

// The patches that would get thinner are on offer, and so is what's left of an earlier offer for
// this level.
fn Sweep.expect_offer_to_tone_down(self, level: Level, earlier: Change?, offer: Change?) {
  expect offer is not some(:erase(_))
  (still_asked, offered) = (cells_to_tone_down(earlier, level), cells_to_tone_down(offer, level))
  patches = patches_of(@before)
  for id, was in @before.cells {
    is_spared = would_thin(patches, was, level)
    if still_asked.has(id) {
      expect offered.has(id) or @after.cells[id].hunger == demand_at(level)
    } else if offered.has(id) {
      expect is_spared
    }

    if is_spared and @distance_outside(id) < -0.2 {
      expect was.hunger == demand_at(level) or offered.has(id)
    }
  }
}

table demand_at(level: Level) -> Hunger {
  :plain    => 1
  :double   => 2
  :fourfold => 4
}

// The cells that each tip feeds, and their hungers.
type Patches = Map<SegmentId, List<(CellId, Hunger)>>

fn patches_of(organ: Organ) -> Patches {
  var patches = Patches()
  for id, cell in organ.cells {
    if cell.tip is some(tip) { patches.get_or_insert(tip, []).push((id, cell.hunger)) }
  }

  patches
}

fn would_thin(patches: Patches, cell: Cell, level: Level) -> Bool {
  patch = patches.get(cell.tip else return false) else panic("a fed cell has a patch")
  patch.sum(((_, hunger)) => Int(hunger)) > patch.size * demand_at(level)
}

fn Session.check(self) {
  organ = @world.organ()
  expect organ.flows == audit.flows_from_cells(organ) and organ.flows.all(flow => flow > 0)
  expect audit.strays(organ) == [] and audit.most_children(organ) <= 2
  expect audit.distances_to_tips(organ).all(distance => distance < 8)
  expect organ.network.segments.count(segment => segment.parent is none) == @world.draft.stalks.size
  expect @world.growth.timeline.segments.size == organ.flows.size
  expect @world.can_undo() == not @earlier.is_empty() and @world.offer == @offer

  fed = organ.cells.sum(cell => if cell.tip is none { 0 } else { Int(cell.hunger) })
  totals = report.totals(organ)
  expect totals.flow == F64(fed) * 0.01
  expect (totals.percent_fed == 100) == (fed > 0 and audit.waiting_count(organ) == 0)

  atlas = @world.atlas()
  expect @world.labels.all == @labels and atlas.flows(organ).sum() == fed
  for cell in organ.cells {
    expect atlas.owner_of(cell) == audit.last_label(organ, @world.labels, cell.tip)
  }
}

// Whatever changes the organ, the labels or the pace is counted, so it will be kept. Nothing else
// is a change of hers, except that a new tree or an Undo counts even if it looks the same.
fn expect_counted(deed: Deed, before: World, after: World) {
  is_same =
    after.draft == before.draft and after.labels == before.labels and after.pacing == before.pacing
  expect is_same or after.edition != before.edition
  if deed is :stroke(_, _, _)
      | :pinch(_, _)
      | :decline_offer
      | :inlet(_)
      | :inject(_)
      | :pace(_)
      | :label(_)
      | :rename(_, _)
      | :unlabel(_) {
    expect (after.edition.changes == before.edition.changes) == is_same
  }
}

// Plays the deeds on a small organ that has begun to grow.
fn play(deeds: [Deed]) -> ignorable Session {
  var session = Session { world: World(:blank, 1) }
  opening: List<Deed> = [
    :stroke(:tissue, Spot { x: 15, y: 20 }, Spot { x: 45, y: 30 }),
    :inlet(Spot { x: 3, y: 10 }),
    :wait(3),
  ]

  for deed in opening + deeds.list() {
    before = copy session.world
    session.act(deed)
    session.check()
    if deed is not :reload { expect_counted(deed, before, session.world) }
  }

  session
}

test "the world stays sound, and the brushes and Undo do what they say" (deeds: Deeds) {
  set_time_limit(5m)
  play(deeds)
}

test "a session that adds an inlet, paints hunger, erases, regrows and then undoes it all" {
  set_time_limit(3m)
  (left, middle, right) = (Spot { x: 15, y: 20 }, Spot { x: 30, y: 25 }, Spot { x: 55, y: 33 })
  deeds: List<Deed> = [
    :wait(19),
    :inject(middle),
    :stroke(:hunger(:double), left, right),
    :wait(19),
    :inlet(right),
    :take_offer,
    :wait(19),
    :inject(left),
    :stroke(:eraser, Spot { x: 30, y: 0 }, middle),
    :take_offer,
    :wait(19),
  ]

  // Both offers were made and taken, and the eraser itself took nothing, so there are five steps.
  session = play(deeds)
  expect session.earlier.size == 5 and session.world.draft.stalks.size == 2
  expect play(deeds + List.filled(7, Deed.undo)).world.draft == World(:blank, 1).draft
}

test "a session that labels between other changes, and then undoes it all" {
  set_time_limit(3m)
  (mouth, left, right) = (Spot { x: 3, y: 10 }, Spot { x: 15, y: 20 }, Spot { x: 45, y: 30 })
  deeds: List<Deed> = [
    :label(mouth),
    :stroke(:hunger(:double), left, right),
    :wait(19),
    :label(right),
    :rename(1, false),
    :regrow,
    :label(mouth),
    :undo,
    :undo,
    :unlabel(0),
    :wait(19),
  ]

  expect play(deeds).labels.map(label => label.name) == ["Hilar"]
  expect play(deeds + List.filled(5, Deed.undo)).labels == []
}

test "a session that tones fed tissue down in a new tree, and then undoes that" {
  set_time_limit(3m)
  (left, middle, right) = (Spot { x: 15, y: 20 }, Spot { x: 30, y: 25 }, Spot { x: 45, y: 30 })
  fed: List<Deed> = [:wait(19), :stroke(:hunger(:fourfold), left, middle), :wait(19)]
  level = each(Level.plain, :double)
  deeds = fed + [Deed.stroke(:hunger(level), left, right), :take_offer]
  expect play(deeds).world.organ().cells.map(cell => cell.hunger).max() == demand_at(level)
  expect play(deeds + [Deed.undo]).world.organ().cells.any(cell => cell.hunger == 4)
}

test "a session in which strokes add to an offer, through a pinch and a new tree" {
  set_time_limit(3m)
  (left, right) = (Spot { x: 15, y: 20 }, Spot { x: 45, y: 30 })
  paint = each(Paint.eraser, :hunger(:plain))
  deeds: List<Deed> = [
    :stroke(:hunger(:double), left, right),
    :wait(19),
    :stroke(paint, left, left),
    :pinch(:tissue, left),
    :regrow,
    :wait(19),
    :stroke(paint, right, right),
    :take_offer,
  ]

  cells = play(deeds).world.organ().cells
  for id in [left, right].flat_map(spot => mosaic.cells_near(spot.place(), 5)) {
    expect cells[id].hunger == (if paint == :eraser { 0 } else { 1 })
  }
}
