// An organ as time passes, and what a person is doing to it.
import shading { Vec2 }
import extra/undo { History }
import ./brush { Brush, Stroke, keeps_to_level }
import ./draft { Change, Draft, keeps_tissue }
import ./growth/growth { Growth, Pace, Pacing }
import ./rules/atlas { Atlas, supply_the_same }
import ./rules/labels { Labels, Number, name_from, none_has_moved }
import ./rules/network { SegmentId }
import ./rules/organ { Organ, has_only_been_fed, has_only_grown }
import ./specimens { Specimen }
import ./touch

// A place that's pointed at, and how many cells from it a vessel can be and still be meant.
pub data Aim { place: Vec2, slack: F32 }

// All that a person can do to the world.
pub type Command =
  | hover(Aim?)
  | inject(Aim)
  | start_stroke(Brush, Vec2)
  | extend_stroke(Vec2)
  | end_stroke
  | cancel_stroke
  | open_inlet(Vec2)
  | label(Aim)
  | rename(Number, Text)
  | unlabel(Number)
  | set_pace(Pace)
  | load(Specimen)
  | regrow(Change?)
  | decline(Change)
  | undo

pub type Refusal = not_on_offer | too_many_labels | already_labeled(Number)

// The vessel whose territory is shaded. If dye was injected there, it stays when the pointer moves.
pub data Touched { vessel: SegmentId, injected_at: F64? }

// A stroke that's still being made, and the draft and the offer as they were without it. It only
// becomes a step for Undo when it ends.
data Mark { stroke: Stroke, before: Draft, offer: Change? }

// What Undo brings back. A step that only changed the labels has no draft, so the tree keeps what
// it has grown since.
data Step { draft: Draft?, labels: Labels }

// Counts a person's changes and the tree's spurts of growth, to tell if there's anything to keep.
pub data Edition { changes: Int = 0, spurts: Int = 0 }

// A tree that's shown from this many seconds ago has all appeared.
const long_ago = 600.0

// `offer` is the one change that she can have by regrowing. `offers_made` goes up whenever one is
// made, even if it's the same again, and `revision` whenever there's something new to draw.
pub type World {
  pub readonly draft: Draft,
  pub readonly labels: Labels = Labels(),
  pub readonly growth: Growth,
  pub readonly pacing: Pacing = Pacing {},
  pub readonly touched: Touched? = none,
  pub readonly offer: Change? = none,
  pub readonly offers_made: Int = 0,
  pub readonly time: F64 = 0.0,
  pub readonly revision: Int = 0,
  pub readonly edition: Edition = Edition {},
  mark: Mark? = none,
  history: History<Step> = History<Step>.new(max_steps: 20),
  pub readonly seed: Int,
}
  // The vessel that's shaded is one of this organ's.
  claim if @touched is some(touched) { touched.vessel < @draft.organ.flows.size }

  // So is each label's.
  claim @labels.are_within(@draft.organ.flows.size)

  // No vessel is added during a stroke, so that's still true if the stroke is taken back.
  claim if @mark is some(mark) {
    mark.before.organ.network.segments == @draft.organ.network.segments
      and identical(mark.before.stalks, @draft.stalks)
  }

  // However long a stroke of Hunger goes on, it only sets tissue to its level.
  claim if @mark is some(mark) {
    keeps_to_level(mark.before.organ, mark.stroke.brush.paint, @draft.organ)
  }

  // An offer is put away during a stroke, since taking it then could overrule that.
  claim @mark is none or @offer is none

  // Vessels never move, unless the whole organ is replaced. `obey` says when that can happen.
  claim every method except [obey, start_over, undo, take_back, cancel_stroke] {
    has_only_grown(old @draft.organ, @draft.organ)
  }

pub fn World.new(specimen: Specimen, seed: Int) -> World {
  draft = specimen.draft(seed)
  World { growth: Growth(draft.organ, seed, 0.0), draft, seed }
}

// The page opens a few seconds into a kidney's growth, so that there's a tree to see at once.
pub fn World.opening() -> World {
  var world = World(:kidney, 1)
  for _ in 0..80 { world.step(0.1) }
  world
}

// Goes on from a world that was kept. Its tree isn't shown growing again.
pub fn World.resumed(
  take draft: Draft,
  take labels: Labels,
  pacing: Pacing,
  seed: Int,
  is_finished: Bool,
) -> World {
  proved require labels.are_within(draft.organ.flows.size)

  var growth = Growth(draft.organ, seed, -long_ago)
  if is_finished { growth.give_up() }
  World { draft, labels, growth, pacing, seed }
}

pub fn World.organ(self) -> read Organ { @draft.organ }

pub fn World.atlas(self) -> Atlas { Atlas.of(@draft.organ, @labels) }

// The draft without any stroke that's still being made.
pub fn World.settled(self) -> read Draft {
  if @mark is some(mark) { mark.before } else { @draft }
}

pub fn World.pace(self) -> Pace { @pacing.pace() }

pub fn World.is_growing(self) -> Bool { not @growth.is_done() or @mark is not none }

pub fn World.can_undo(self) -> Bool { @mark is not none or @history.can_undo() }

pub fn World.step(edit self, seconds: F64) {
  claim has_only_been_fed(old @draft.organ, @draft.organ) and @labels == old @labels

  // No growth goes uncounted, and none counts as a person's change.
  claim @edition != old @edition or identical(@draft, old @draft)
  claim @edition.changes == old @edition.changes and identical(@offer, old @offer)

  @time += seconds

  // Growth waits for the brush to lift, so that it can plan trunks for the whole of a new shape.
  if @mark is none and @growth.advance(edit @draft.organ, @pace(), @time, seconds) {
    (@revision, @edition.spurts) = (@revision + 1, @edition.spurts + 1)
  }
}

// Fails with a Refusal or an InletRefusal if the command can't be done.
pub fn World.obey(edit self, command: Command) {
  spec is_undo = command is :undo or (command is :cancel_stroke and old @mark is not none)
  claim if fails or not (is_undo or command is :load(_) | :regrow(_)) {
    has_only_grown(old @draft.organ, @draft.organ)
  }

  // Looking changes nothing, and nor does a command that's refused, or an inlet that's only
  // offered.
  claim if fails
      or command is :hover(_) | :inject(_) | :set_pace(_)
      or (command is :open_inlet(_) and @offers_made != old @offers_made) {
    identical(@draft, old @draft)
  }

  // Labeling never changes tissue or vessels, and doesn't disturb growth or a stroke.
  spec is_labeling = command is :label(_) | :rename(_, _) | :unlabel(_)
  claim if is_labeling {
    identical(@draft, old @draft)
      and identical(@growth, old @growth)
      and identical(@mark, old @mark)
      and none_has_moved(old @labels, @labels)
  }

  // A new tree has no labels. Painting, new inlets and refusals leave them as they are.
  claim if succeeds and command is :load(_) | :regrow(_) {
    @labels.all.is_empty()
  } else if fails or not (is_labeling or command is :undo) {
    @labels == old @labels
  }

  // Labeling that changes nothing is no step for Undo, and isn't a change of hers.
  claim if is_labeling and @labels == old @labels {
    identical(@history, old @history) and @edition == old @edition
  }

  // Until it ends, a stroke only changes the draft. So a pinch leaves the dye and Undo alone.
  spec is_first_mark = command is :start_stroke(_, _) and old @mark is none
  claim if is_first_mark or command is :extend_stroke(_) | :cancel_stroke {
    identical(@touched, old @touched)
      and identical(@history, old @history)
      and identical(@growth, old @growth)
  }

  // A stroke that leaves every cell as it was is no step for Undo, and so can't push one out.
  spec is_idle = old @settled().organ.cells == old @draft.organ.cells
  claim if is_idle and command is :start_stroke(_, _) | :end_stroke {
    identical(@history, old @history)
  }

  // A pinch brings back the draft that its stroke began with.
  claim match command {
    :start_stroke(_, _) => @mark is some(mark) and identical(mark.before, old @draft)
    :extend_stroke(_) => identical(@mark?.before, old @mark?.before)
    :cancel_stroke => identical(@draft, old (@mark?.before else @draft))
    else => true
  }

  // A stroke keeps the paint that it began with, and lifting it changes no cell.
  claim match command {
    :start_stroke(brush, _) => @mark?.stroke.brush.paint == brush.paint
    :extend_stroke(_) => @mark?.stroke.brush.paint == old @mark?.stroke.brush.paint
    :end_stroke => identical(@draft, old @draft)
    else => true
  }

  // No change to what's kept goes uncounted.
  claim @edition.changes > old @edition.changes
    or (@edition == old @edition
      and @pacing == old @pacing
      and @labels == old @labels
      and is_alike(old @settled(), @settled()))

  // Looking isn't a change, and nor is a stroke until it has ended and changed a cell.
  spec is_stroke = command is :start_stroke(_, _) | :end_stroke
  claim if command is :hover(_) | :inject(_) | :extend_stroke(_) | :cancel_stroke
      or (is_stroke and is_idle) {
    @edition == old @edition
  }

  // A new tree grows in the same tissue, but for any that was to be erased or toned down.
  claim if command is :regrow(change) and succeeds {
    keeps_tissue(old @draft.organ, change, @draft.organ)
  }

  // Only the offer that's up can be taken, and only once.
  claim if command is :regrow(some(change)) and succeeds { old @offer == change and @offer is none }

  // No offer outlasts a stroke that asked for something else, so none can overrule one.
  claim match command {
    :start_stroke(_, _) => identical(@mark?.offer, old @offer)
    :end_stroke if old @mark is some(mark) => mark.stroke.stands_behind(mark.offer, @offer)
    :cancel_stroke if old @mark is some(mark) => identical(@offer, mark.offer)
    :open_inlet(_) if @offer is some(:add_inlet(_) | :remove_inlet(_)) => true
    :load(_) | :undo => @offer is none
    else => @offer is none or identical(@offer, old @offer)
  }

  claim if command is not :start_stroke(_, _) and @mark is some(mark) {
    identical(mark.offer, old @mark?.offer)
  }

  claim @offer is none or identical(@offer, old @offer) or @offers_made > old @offers_made

  earlier_offer = @withdraw_offer(command)
  match command {
    :hover(aim) => if @touched?.injected_at is none { @shade(aim, injected_at: none) }
    :inject(aim) => @shade(aim, injected_at: @time)
    :start_stroke(brush, place) => @start_stroke(brush, place, earlier_offer)
    :extend_stroke(place) => @extend_stroke(place)
    :end_stroke => @make_offer(@end_stroke())
    :cancel_stroke => @make_offer(@cancel_stroke())
    :open_inlet(mouth) => @make_offer(@open_inlet(mouth))
    :label(aim) => @label(aim)
    :rename(number, typed) => @rename(number, typed)
    :unlabel(number) => @unlabel(number)
    :set_pace(pace) => @set_pace(pace)
    :load(specimen) => @start_over(specimen.draft(@seed + 1))
    :regrow(change) => {
      if change is not none and earlier_offer is none { fail Refusal.not_on_offer }
      @start_over(@draft.cleared(change))
    }
    :decline(_) => {}
    :undo => @undo()
  }
}

// An offer comes from a stroke or an inlet that vessels were in the way of, and comes back with a
// pinch. It takes the place of any other.
fn World.make_offer(edit self, take change: Change?) {
  proved require change is none or @mark is none

  if change is not none { (@offer, @offers_made) = (change, @offers_made + 1) }
}

// An offer goes just before one of these commands is carried out. Returns the one that went.
fn World.withdraw_offer(edit self, command: Command) -> Change? {
  goes = match command {
    // The stroke holds it, to add to or give back. If the stroke is cut short, it's gone for good.
    :start_stroke(_, _) => true
    :regrow(some(change)) | :decline(change) => @offer == change

    // It names cells or an inlet, which would mean something else in another organ.
    :load(_) | :undo => true
    else => false
  }

  if goes { @offer.take() } else { none }
}

// Withdraws any offer, and ends any stroke, which keeps what it has painted.
pub fn World.interrupt(edit self) {
  claim identical(@draft, old @draft) and @labels == old @labels and @pacing == old @pacing
  claim @offer is none and @mark is none
  claim @edition.changes > old @edition.changes
    or (@edition == old @edition and is_alike(old @settled(), @settled()))

  @keep_stroke()
  @offer = none
}

spec fn is_alike(a: Draft, b: Draft) -> Bool {
  a.organ.network.segments == b.organ.network.segments
    and a.organ.cells == b.organ.cells
    and identical(a.stalks, b.stalks)
}

fn World.start_stroke(edit self, brush: Brush, place: Vec2, take offer: Change?) {
  proved require @offer is none

  @keep_stroke()
  before = copy @draft
  @mark = Mark { stroke: Stroke.start(edit @draft.organ, brush, place), before, offer }
  @revision += 1
}

fn World.extend_stroke(edit self, place: Vec2) {
  if edit @mark is some(mark) {
    mark.stroke.extend(edit @draft.organ, place)
    @revision += 1
  }
}

// Returns what the stroke leaves for a new tree to do.
fn World.end_stroke(edit self) -> Change? {
  mark = try @mark
  left = mark.stroke.left_to_do(@draft.organ, mark.offer)
  @keep_stroke()
  left
}

// Ends any stroke that's being made, as a step for Undo if it changed anything.
fn World.keep_stroke(edit self) {
  Mark { before, .. } = @mark.take() else return
  if before.organ.cells != @draft.organ.cells { @record(Step { draft: before, labels: @labels }) }
  @resume_growth()
}

// Returns the offer that the stroke was holding.
fn World.cancel_stroke(edit self) -> ignorable Change? {
  Mark { before, offer, .. } = try @mark.take()
  (@draft, @revision) = (before, @revision + 1)
  offer
}

// Returns what's left for a new tree to do, if no inlet was opened.
fn World.open_inlet(edit self, mouth: Vec2) -> Change? {
  @keep_stroke()
  before = copy @draft
  if @draft.open_inlet(mouth) is some(change) { return change }
  @record(Step { draft: before, labels: @labels })
  @resume_growth()
  none
}

fn World.label(edit self, aim: Aim) {
  // No label is lost, and a new one never supplies the very same cells as another.
  claim every label in old @labels.all { @labels.all.has(label) }
  claim every label in @labels.all {
    (old @labels.all).has(label) or every other in old @labels.all {
      not supply_the_same(@draft.organ, other.vessel, label.vessel)
    }
  }

  vessel = touch.vessel_at(@organ(), aim.place, aim.slack) else return
  if atlas.label_like(@organ(), @labels, vessel) is some(label) {
    fail Refusal.already_labeled(label.number)
  }

  var labels = copy @labels
  if not labels.add(vessel) { fail Refusal.too_many_labels }
  @set_labels(labels)
}

fn World.rename(edit self, number: Number, typed: Str) {
  var labels = copy @labels
  labels.rename(number, name_from(typed) else return)
  @set_labels(labels)
}

fn World.unlabel(edit self, number: Number) {
  var labels = copy @labels
  labels.remove(number)
  @set_labels(labels)
}

// Any stroke goes on, since the press that starts one may be what takes her out of a name's field.
fn World.set_labels(edit self, take labels: Labels) {
  proved require labels.are_within(@draft.organ.flows.size)

  if labels == @labels { return }
  @record(Step { draft: none, labels: replace(edit @labels, labels) })
  @revision += 1
}

fn World.record(edit self, take step: Step) {
  @history.record(step)
  @edition.changes += 1
}

fn World.resume_growth(edit self) {
  @growth.resume(@draft.organ, @time)
  @revision += 1
}

fn World.set_pace(edit self, pace: Pace) {
  if pace != :paused { @growth.hurry() }
  if pace != @pace() { @edition.changes += 1 }
  @pacing.choose(pace)
  @revision += 1
}

fn World.start_over(edit self, take draft: Draft) {
  @keep_stroke()
  @touched = none
  @record(Step { draft: replace(edit @draft, draft), labels: replace(edit @labels, Labels()) })
  @restart_growth(@time)
}

fn World.undo(edit self) {
  var step = Step { draft: none, labels: Labels() }
  if @mark is not none { @cancel_stroke() } else if @history.undo(edit step) { @take_back(step) }
}

// A tree comes back as it was, and isn't shown growing again.
fn World.take_back(edit self, take step: Step) {
  proved require @mark is none
  require step.labels.are_within(step.draft?.organ.flows.size else @draft.organ.flows.size)
  claim @labels == step.labels
  claim if step.draft is none {
    identical(@draft, old @draft) and identical(@growth, old @growth)
  }

  Step { draft, labels } = take step
  @labels = labels
  (@revision, @edition.changes) = (@revision + 1, @edition.changes + 1)
  @draft = draft else return
  @touched = none
  @restart_growth(@time - long_ago)
}

// Each tree has a new seed, so that no two are alike.
fn World.restart_growth(edit self, shown_from: F64) {
  @seed += 1
  @growth = Growth(@draft.organ, @seed, shown_from)
  @revision += 1
}

fn World.shade(edit self, aim: Aim?, injected_at: F64? = none) {
  vessel = if aim is some(at) { touch.vessel_at(@organ(), at.place, at.slack) } else { none }
  touched = vessel.map(id => Touched { vessel: id, injected_at })
  if touched != @touched { (@touched, @revision) = (touched, @revision + 1) }
}
