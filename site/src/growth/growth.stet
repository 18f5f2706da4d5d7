// Paces a tree's growth so that it can be watched.
import ../rules/organ { Organ, has_only_been_fed }
import ./grower { Grower, Trial }
import ./timeline { Timeline }

pub table Pace | title: Str {
  paused       | "Pause"
  study        | "One by one"
  flowing      | "Grow"
}

pub type RunningPace = Pace where it != :paused

// A pause doesn't forget the pace that was in use before it.
pub data Pacing { running: RunningPace = :flowing, is_paused: Bool = false }

pub fn Pacing.pace(self) -> Pace {
  if @is_paused { :paused } else { @running }
}

pub fn Pacing.choose(edit self, pace: Pace) {
  claim @pace() == pace and if pace == :paused { @running == old @running }

  if pace == :paused { @is_paused = true } else { self = Pacing { running: pace } }
}

// A trial that's on show from the time `starts`. Its routes are sketched for `lead` seconds before
// the chosen one grows, and have faded after as long again.
pub data Showing { trial: Trial, starts: F64, lead: F64 }

pub fn Showing.ends(self) -> F64 { @starts + 2.0 * @lead }

// No branch starts before `busy_until`.
pub type Growth {
  pub readonly timeline: Timeline,
  pub readonly showings: List<Showing> = [],
  grower: Grower,
  busy_until: F64 = 0.0,
}

// There are no more tries than this, which take about a third of a processor.
const tries_a_second = 720.0

// How fast a new vessel is shown lengthening, unless it's being studied.
const cells_a_second: F32 = 90

const study_seconds = 3.2

pub fn Growth.new(organ: Organ, seed: Int, time: F64) -> Growth {
  var timeline = Timeline()
  timeline.extend(organ.network, F32(time), cells_a_second)
  Growth { timeline, grower: Grower(organ, seed) }
}

pub fn Growth.is_done(self) -> Bool { @grower.is_done() }

// Call this after anything else has changed the organ.
pub fn Growth.resume(edit self, organ: Organ, time: F64) {
  @timeline.extend(organ.network, F32(time), cells_a_second)
  @grower.survey(organ)
}

// Leaves any waiting tissue as it is, until `resume` is called.
pub fn Growth.give_up(edit self) { @grower.give_up() }

// Ends the wait for the next branch.
pub fn Growth.hurry(edit self) { (@busy_until, @showings) = (0.0, []) }

// Grows what's due in the `seconds` before `time`, and returns whether it tried anything.
pub fn Growth.advance(edit self, edit organ: Organ, pace: Pace, time: F64, seconds: F64) -> Bool {
  claim has_only_been_fed(old organ, organ)
  claim result or identical(organ, old organ)

  if pace == :paused { return false }
  @busy_until = max(@busy_until, time - seconds)
  var tries = 0
  while F64(tries) < seconds * tries_a_second and @busy_until < time and not @is_done() {
    tries += 1
    if @grower.step(edit organ) is some(trial) { @present(organ, trial, pace, time) }
  }

  tries > 0
}

fn Growth.present(edit self, organ: Organ, trial: Trial, pace: Pace, time: F64) {
  length = F64(trial.built().lines.size)
  @showings.retain(showing => showing.ends() > time)
  if pace == :study {
    @busy_until = time + study_seconds
    @showings.push(Showing { trial, starts: time, lead: study_seconds / 2.0 })
    @timeline.extend(organ.network, F32(time + study_seconds / 2.0), F32(length * 1.5))
    return
  }

  // Long branches come slowly enough to follow, and twigs come in a rush.
  @busy_until += (length.powi(2) / 4000.0).clamp(0.004, 0.14)
  lead = if length > 11.0 and @can_show(trial, time) { 0.6 } else { 0.0 }
  if lead > 0.0 { @showings.push(Showing { trial, starts: time, lead }) }
  @timeline.extend(organ.network, F32(time + lead), cells_a_second)
}

// A few trials are shown in passing, but none that would join a vessel which hasn't appeared yet.
fn Growth.can_show(self, trial: Trial, time: F64) -> Bool {
  is_spaced = @showings.all(showing => showing.starts < time - 0.4)
  is_spaced
    and trial.routes.all(
      route => route.junction is some(id) and F64(@timeline.segments[id].ends) <= time
    )
}
