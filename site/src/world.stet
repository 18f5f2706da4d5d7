// An organ as time passes, and what a person is doing to it.
import shading { Vec2 }
import ./brush { Brush, Stroke }
import ./draft { Change, Draft, Refusal }
import ./growth/grower { Grower, Trial }
import ./rules/network { SegmentId }
import ./rules/organ { Organ }
import ./specimens { Specimen }
import ./timeline { Timeline }
import ./touch

// A place that's pointed at, and how many cells from it a vessel can be and still be meant.
pub data Aim { place: Vec2, slack: F32 }

// All that a person can do to the world.
pub type Command =
  | hover(Aim?)
  | inject(Aim)
  | start_stroke(Brush, Vec2)
  | extend_stroke(Vec2)
  | end_stroke
  | open_inlet(Vec2)
  | load(Specimen)
  | regrow(Change?)

// The vessel whose territory is shaded. If dye was injected there, it stays when the pointer moves.
pub data Touched { vessel: SegmentId, injected_at: F64? }

// `revision` goes up whenever there's something new to draw. No branch starts before `busy_until`.
pub type World {
  pub readonly draft: Draft,
  pub readonly timeline: Timeline,
  pub readonly touched: Touched? = none,
  pub readonly time: F64 = 0.0,
  pub readonly revision: Int = 0,
  grower: Grower,
  stroke: Stroke? = none,
  seed: Int,
  busy_until: F64 = 0.0,
}

// There are no more tries than this, which take about a third of a processor.
const tries_a_second = 720.0

// How fast a new vessel is shown lengthening.
const cells_a_second: F32 = 70

pub fn World.new(specimen: Specimen, seed: Int) -> World {
  draft = specimen.draft(seed)
  var world = World { grower: Grower(draft.organ, seed), draft, timeline: Timeline(), seed }
  world.show_new_segments()
  world
}

pub fn World.organ(self) -> read Organ { @draft.organ }

pub fn World.is_growing(self) -> Bool { not @grower.is_done() or @stroke is not none }

// ## Growing

pub fn World.step(edit self, seconds: F64) {
  @busy_until = max(@busy_until, @time)
  @time += seconds

  // Growth waits for the brush to lift, so that it can plan trunks for the whole of a new shape.
  if @stroke is not none { return }
  for _ in 0..(seconds * tries_a_second).ceil().to_int_clamped() {
    if @busy_until >= @time or @grower.is_done() { break }
    @revision += 1
    trial = @grower.step(edit @draft.organ) else continue
    @busy_until += pause_after(trial)
    @show_new_segments()
  }
}

// Long branches come slowly enough to follow, and twigs come in a rush.
fn pause_after(trial: Trial) -> F64 {
  (F64(trial.built().lines.size).powi(2) / 5000.0).clamp(0.004, 0.3)
}

fn World.show_new_segments(edit self) {
  @timeline.extend(@draft.organ.network, F32(@time), cells_a_second)
}

// ## Commands

// Fails with a Refusal if some of the command can't be done.
pub fn World.obey(edit self, command: Command) {
  match command {
    :hover(aim) => if @touched?.injected_at is none { @shade(aim, injected_at: none) }
    :inject(aim) => @shade(aim, injected_at: @time)
    :start_stroke(brush, place) => @start_stroke(brush, place)
    :extend_stroke(place) => @extend_stroke(place)
    :end_stroke => @end_stroke()
    :open_inlet(mouth) => @open_inlet(mouth)
    :load(specimen) => @start_over(specimen.draft(@seed + 1))
    :regrow(change) => @start_over(@draft.cleared(change))
  }
}

fn World.start_stroke(edit self, brush: Brush, place: Vec2) {
  @stroke = Stroke.start(edit @draft.organ, brush, place)
  @revision += 1
}

fn World.extend_stroke(edit self, place: Vec2) {
  if edit @stroke is some(stroke) {
    stroke.extend(edit @draft.organ, place)
    @revision += 1
  }
}

fn World.end_stroke(edit self) {
  stroke = @stroke.take() else return
  @resume_growth()
  spared = stroke.spared(@draft.organ)
  if not spared.is_empty() { fail Refusal.needs_regrowth(:erase(spared)) }
}

fn World.open_inlet(edit self, mouth: Vec2) {
  @draft.open_inlet(mouth)
  @show_new_segments()
  @resume_growth()
}

fn World.resume_growth(edit self) {
  @grower.survey(@draft.organ)
  @revision += 1
}

// Each tree has a new seed, so that no two are alike.
fn World.start_over(edit self, take draft: Draft) {
  @seed += 1
  (@grower, @timeline) = (Grower(draft.organ, @seed), Timeline())
  (@touched, @stroke) = (none, none)
  (@draft, @revision) = (draft, @revision + 1)
  @show_new_segments()
}

fn World.shade(edit self, aim: Aim?, injected_at: F64? = none) {
  vessel = if aim is some(at) { touch.vessel_at(@organ(), at.place, at.slack) } else { none }
  touched = vessel.map(id => Touched { vessel: id, injected_at })
  if touched != @touched { (@touched, @revision) = (touched, @revision + 1) }
}
