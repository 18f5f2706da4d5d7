// An organ as time passes, and what a person is doing to it.
import shading { Vec2 }
import ./growth/grower { Grower }
import ./rules/network { SegmentId }
import ./rules/organ { Organ }
import ./specimens { Specimen }
import ./timeline { Timeline }
import ./touch

// A place that's pointed at, and how many cells from it a vessel can be and still be meant.
pub data Aim { place: Vec2, slack: F32 }

// All that a person can do to the world.
pub type Command = hover(Aim?) | inject(Aim)

// The vessel whose territory is shaded. If dye was injected there, it stays when the pointer moves.
pub data Touched { vessel: SegmentId, injected_at: F64? }

// `revision` goes up whenever there's something new to draw. `owed` is how many branches are due.
pub type World {
  pub readonly organ: Organ,
  pub readonly timeline: Timeline,
  pub readonly touched: Touched? = none,
  pub readonly time: F64 = 0.0,
  pub readonly revision: Int = 0,
  grower: Grower,
  owed: F64 = 0.0,
  branches: Int = 0,
}

// There are no more tries than this, which take about a third of a processor.
const tries_a_second = 720.0

pub fn World.new(specimen: Specimen, seed: Int) -> World {
  organ = specimen.prepare(seed)
  var timeline = Timeline()
  timeline.extend(organ.network, 0, 70)
  World { grower: Grower(organ, seed), organ, timeline }
}

// Growth starts slowly enough to follow, and speeds up as the branches get smaller.
pub fn World.step(edit self, seconds: F64) {
  @time += seconds
  @owed = min(@owed + seconds * min(3.0 + F64(@branches) * 0.25, 240.0), 1.0 + seconds * 240.0)
  for _ in 0..(seconds * tries_a_second).ceil().to_int_clamped() {
    if @owed < 1.0 or @grower.is_done() { break }
    @revision += 1
    if @grower.step(edit @organ) is none { continue }
    @owed -= 1.0
    @branches += 1
    @timeline.extend(@organ.network, F32(@time), 70)
  }
}

pub fn World.obey(edit self, command: Command) {
  match command {
    :hover(aim) => if @touched?.injected_at is none { @shade(aim, injected_at: none) }
    :inject(aim) => @shade(aim, injected_at: @time)
  }
}

fn World.shade(edit self, aim: Aim?, injected_at: F64? = none) {
  vessel = if aim is some(at) { touch.vessel_at(@organ, at.place, at.slack) } else { none }
  touched = vessel.map(id => Touched { vessel: id, injected_at })
  if touched != @touched { (@touched, @revision) = (touched, @revision + 1) }
}
