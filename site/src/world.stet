// An organ as time passes, and what a person is doing to it.
import shading { Vec2 }
import extra/undo { History }
import ./brush { Brush, Stroke, keeps_to_level }
import ./draft { Change, Draft, keeps_tissue }
import ./growth/growth { Growth, Pace, Pacing }
import ./rules/atlas { Atlas, supply_the_same }
import ./rules/labels { Labels, Number, name_from, none_has_moved }
import ./rules/network { SegmentId }
import ./rules/organ { Organ, has_only_been_fed, has_only_grown }
import ./specimens { Specimen }
import ./touch

part promises

// A place that's pointed at, and how many cells from it a vessel can be and still be meant.
pub data Aim { place: Vec2, slack: F32 }

// All that a person can do to the world.
pub type Command =
  | hover(Aim?)
  | inject(Aim)
  | start_stroke(Brush, Vec2)
  | extend_stroke(Vec2)
  | end_stroke
  | cancel_stroke
  | open_inlet(Vec2)
  | label(Aim)
  | rename(Number, Text)
  | unlabel(Number)
  | set_pace(Pace)
  | load(Specimen)
  | regrow(Change?)
  | decline(Change)
  | undo

pub type Refusal = not_on_offer | too_many_labels | already_labeled(Number)

// The vessel whose territory is shaded. If dye was injected there, it stays when the pointer moves.
pub data Touched { vessel: SegmentId, injected_at: F64? }

// A stroke that's still being made, and the draft and the offer as they were without it. It only
// becomes a step for Undo when it ends.
data Mark { stroke: Stroke, before: Draft, offer: Change? }

// What Undo brings back. A step that only changed the labels has no draft, so the tree keeps what
// it has grown since.
data Step { draft: Draft?, labels: Labels }

// Counts a person's changes and the tree's spurts of growth, to tell if there's anything to keep.
pub data Edition { changes: Int = 0, spurts: Int = 0 }

// A tree that's shown from this many seconds ago has all appeared.
const long_ago = 600.0

// `offer` is the one change that she can have by regrowing. `offers_made` goes up whenever one is
// made, even if it's the same again, and `revision` whenever there's something new to draw.
pub type World {
  pub readonly draft: Draft,
  pub readonly labels: Labels = Labels(),
  pub readonly growth: Growth,
  pub readonly pacing: Pacing = Pacing {},
  pub readonly touched: Touched? = none,
  pub readonly offer: Change? = none,
  pub readonly offers_made: Int = 0,
  pub readonly time: F64 = 0.0,
  pub readonly revision: Int = 0,
  pub readonly edition: Edition = Edition {},
  mark: Mark? = none,
  history: History<Step> = History<Step>.new(max_steps: 20),
  pub readonly seed: Int,
}
  // The vessel that's shaded is one of this organ's.
  claim if @touched is some(touched) { touched.vessel < @draft.organ.flows.size }

  // So is each label's.
  claim @labels.are_within(@draft.organ.flows.size)

  // No vessel is added during a stroke, so that's still true if the stroke is taken back.
  claim if @mark is some(mark) {
    mark.before.organ.network.segments == @draft.organ.network.segments
      and identical(mark.before.stalks, @draft.stalks)
  }

  // However long a stroke of Hunger goes on, it only sets tissue to its level.
  claim if @mark is some(mark) {
    keeps_to_level(mark.before.organ, mark.stroke.brush.paint, @draft.organ)
  }

  // An offer is put away during a stroke, since taking it then could overrule that.
  claim @mark is none or @offer is none

  // Vessels never move, unless the whole organ is replaced. `obey` says when that can happen.
  claim every method except [obey, start_over, undo, take_back, cancel_stroke] {
    has_only_grown(old @draft.organ, @draft.organ)
  }

  // `step` counts growth apart from her changes.
  claim every pub method except [step] { every_change_is_counted(old self, self) }

pub fn World.new(specimen: Specimen, seed: Int) -> World {
  draft = specimen.draft(seed)
  World { growth: Growth(draft.organ, seed, 0.0), draft, seed }
}

// The page opens a few seconds into a kidney's growth, so that there's a tree to see at once.
pub fn World.opening() -> World {
  var world = World(:kidney, 1)
  for _ in 0..80 { world.step(0.1) }
  world
}

// Goes on from a world that was kept. Its tree isn't shown growing again.
pub fn World.resumed(
  take draft: Draft,
  take labels: Labels,
  pacing: Pacing,
  seed: Int,
  is_finished: Bool,
) -> World {
  proved require labels.are_within(draft.organ.flows.size)

  var growth = Growth(draft.organ, seed, -long_ago)
  if is_finished { growth.give_up() }
  World { draft, labels, growth, pacing, seed }
}

pub fn World.organ(self) -> read Organ { @draft.organ }

pub fn World.atlas(self) -> Atlas { Atlas.of(@draft.organ, @labels) }

// The draft without any stroke that's still being made.
pub fn World.settled(self) -> read Draft {
  if @mark is some(mark) { mark.before } else { @draft }
}

pub fn World.pace(self) -> Pace { @pacing.pace() }

pub fn World.is_growing(self) -> Bool { not @growth.is_done() or @mark is not none }

pub fn World.can_undo(self) -> Bool { @mark is not none or @history.can_undo() }

pub fn World.step(edit self, seconds: F64) {
  claim has_only_been_fed(old @draft.organ, @draft.organ) and @labels == old @labels

  // No growth goes uncounted, and none counts as a person's change.
  claim @edition != old @edition or identical(@draft, old @draft)
  claim @edition.changes == old @edition.changes and identical(@offer, old @offer)

  @time += seconds

  // Growth waits for the brush to lift, so that it can plan trunks for the whole of a new shape.
  if @mark is none and @growth.advance(edit @draft.organ, @pace(), @time, seconds) {
    (@revision, @edition.spurts) = (@revision + 1, @edition.spurts + 1)
  }
}

// Fails with a Refusal or an InletRefusal if the command can't be done.
pub fn World.obey(edit self, command: Command) {
  claim vessels_never_move(old self, command, self, is_refused: fails)
  claim looking_leaves_the_organ_alone(old self, command, self, is_refused: fails)
  claim if succeeds { regrowing_keeps_the_tissue(old self, command, self) }
  claim a_stroke_can_be_taken_back(old self, command, self)
  claim no_offer_overrules_a_stroke(old self, command, self, is_refused: fails)
  claim labels_stay_on_their_vessels(old self, command, self, is_refused: fails)
  claim idle_work_is_no_change(old self, command, self)

  earlier_offer = @withdraw_offer(command)
  match command {
    :hover(aim) => if @touched?.injected_at is none { @shade(aim, injected_at: none) }
    :inject(aim) => @shade(aim, injected_at: @time)
    :start_stroke(brush, place) => @start_stroke(brush, place, earlier_offer)
    :extend_stroke(place) => @extend_stroke(place)
    :end_stroke => @make_offer(@end_stroke())
    :cancel_stroke => @make_offer(@cancel_stroke())
    :open_inlet(mouth) => @make_offer(@open_inlet(mouth))
    :label(aim) => @label(aim)
    :rename(number, typed) => @rename(number, typed)
    :unlabel(number) => @unlabel(number)
    :set_pace(pace) => @set_pace(pace)
    :load(specimen) => @start_over(specimen.draft(@seed + 1))
    :regrow(change) => {
      if change is not none and earlier_offer is none { fail Refusal.not_on_offer }
      @start_over(@draft.cleared(change))
    }
    :decline(_) => {}
    :undo => @undo()
  }
}

// An offer comes from a stroke or an inlet that vessels were in the way of, and comes back with a
// pinch. It takes the place of any other.
fn World.make_offer(edit self, take change: Change?) {
  proved require change is none or @mark is none

  if change is not none { (@offer, @offers_made) = (change, @offers_made + 1) }
}

// An offer goes just before one of these commands is carried out, and otherwise only by
// `interrupt`. Returns the one that went.
fn World.withdraw_offer(edit self, command: Command) -> Change? {
  goes = match command {
    // The stroke holds it, to add to or give back. If the stroke is cut short, it's gone for good.
    :start_stroke(_, _) => true
    :regrow(some(change)) | :decline(change) => @offer == change

    // It names cells or an inlet, which would mean something else in another organ.
    :load(_) | :undo => true
    else => false
  }

  if goes { @offer.take() } else { none }
}

// Withdraws any offer, and ends any stroke, which keeps what it has painted.
pub fn World.interrupt(edit self) {
  claim identical(@draft, old @draft) and @labels == old @labels and @pacing == old @pacing
  claim @offer is none and @mark is none

  @keep_stroke()
  @offer = none
}

fn World.start_stroke(edit self, brush: Brush, place: Vec2, take offer: Change?) {
  proved require @offer is none

  @keep_stroke()
  before = copy @draft
  @mark = Mark { stroke: Stroke.start(edit @draft.organ, brush, place), before, offer }
  @revision += 1
}

fn World.extend_stroke(edit self, place: Vec2) {
  if edit @mark is some(mark) {
    mark.stroke.extend(edit @draft.organ, place)
    @revision += 1
  }
}

// Returns what the stroke leaves for a new tree to do.
fn World.end_stroke(edit self) -> Change? {
  mark = try @mark
  left = mark.stroke.left_to_do(@draft.organ, mark.offer)
  @keep_stroke()
  left
}

// Ends any stroke that's being made, as a step for Undo if it changed anything.
fn World.keep_stroke(edit self) {
  Mark { before, .. } = @mark.take() else return
  if before.organ.cells != @draft.organ.cells { @record(Step { draft: before, labels: @labels }) }
  @resume_growth()
}

// Returns the offer that the stroke was holding.
fn World.cancel_stroke(edit self) -> ignorable Change? {
  Mark { before, offer, .. } = try @mark.take()
  (@draft, @revision) = (before, @revision + 1)
  offer
}

// Returns what's left for a new tree to do, if no inlet was opened.
fn World.open_inlet(edit self, mouth: Vec2) -> Change? {
  @keep_stroke()
  before = copy @draft
  if @draft.open_inlet(mouth) is some(change) { return change }
  @record(Step { draft: before, labels: @labels })
  @resume_growth()
  none
}

fn World.label(edit self, aim: Aim) {
  // No label is lost, and a new one never supplies the very same cells as another.
  claim every label in old @labels.all { @labels.all.has(label) }
  claim every label in @labels.all {
    (old @labels.all).has(label) or every other in old @labels.all {
      not supply_the_same(@draft.organ, other.vessel, label.vessel)
    }
  }

  vessel = touch.vessel_at(@organ(), aim.place, aim.slack) else return
  if atlas.label_like(@organ(), @labels, vessel) is some(label) {
    fail Refusal.already_labeled(label.number)
  }

  var labels = copy @labels
  if not labels.add(vessel) { fail Refusal.too_many_labels }
  @set_labels(labels)
}

fn World.rename(edit self, number: Number, typed: Str) {
  var labels = copy @labels
  labels.rename(number, name_from(typed) else return)
  @set_labels(labels)
}

fn World.unlabel(edit self, number: Number) {
  var labels = copy @labels
  labels.remove(number)
  @set_labels(labels)
}

// Any stroke goes on, since the press that starts one may be what takes her out of a name's field.
fn World.set_labels(edit self, take labels: Labels) {
  proved require labels.are_within(@draft.organ.flows.size)

  if labels == @labels { return }
  @record(Step { draft: none, labels: replace(edit @labels, labels) })
  @revision += 1
}

fn World.record(edit self, take step: Step) {
  @history.record(step)
  @edition.changes += 1
}

fn World.resume_growth(edit self) {
  @growth.resume(@draft.organ, @time)
  @revision += 1
}

fn World.set_pace(edit self, pace: Pace) {
  if pace != :paused { @growth.hurry() }
  if pace != @pace() { @edition.changes += 1 }
  @pacing.choose(pace)
  @revision += 1
}

fn World.start_over(edit self, take draft: Draft) {
  @keep_stroke()
  @touched = none
  @record(Step { draft: replace(edit @draft, draft), labels: replace(edit @labels, Labels()) })
  @restart_growth(@time)
}

fn World.undo(edit self) {
  var step = Step { draft: none, labels: Labels() }
  if @mark is not none { @cancel_stroke() } else if @history.undo(edit step) { @take_back(step) }
}

// A tree comes back as it was, and isn't shown growing again.
fn World.take_back(edit self, take step: Step) {
  proved require @mark is none
  require step.labels.are_within(step.draft?.organ.flows.size else @draft.organ.flows.size)
  claim @labels == step.labels
  claim if step.draft is none {
    identical(@draft, old @draft) and identical(@growth, old @growth)
  }

  Step { draft, labels } = take step
  @labels = labels
  (@revision, @edition.changes) = (@revision + 1, @edition.changes + 1)
  @draft = draft else return
  @touched = none
  @restart_growth(@time - long_ago)
}

// Each tree has a new seed, so that no two are alike.
fn World.restart_growth(edit self, shown_from: F64) {
  @seed += 1
  @growth = Growth(@draft.organ, @seed, shown_from)
  @revision += 1
}

fn World.shade(edit self, aim: Aim?, injected_at: F64? = none) {
  vessel = if aim is some(at) { touch.vessel_at(@organ(), at.place, at.slack) } else { none }
  touched = vessel.map(id => Touched { vessel: id, injected_at })
  if touched != @touched { (@touched, @revision) = (touched, @revision + 1) }
}
