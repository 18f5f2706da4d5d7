// An organ as time passes.
import ./growth/grower { Grower }
import ./rules/organ { Organ }
import ./specimens { Specimen }
import ./timeline { Timeline }

// `revision` goes up whenever the organ changes. `owed` is how many branches are due.
pub type World {
  pub readonly organ: Organ,
  pub readonly timeline: Timeline,
  pub readonly time: F64 = 0.0,
  pub readonly revision: Int = 0,
  grower: Grower,
  owed: F64 = 0.0,
  branches: Int = 0,
}

// There are no more tries than this, which take about a third of a processor.
const tries_a_second = 720.0

pub fn World.new(specimen: Specimen, seed: Int) -> World {
  organ = specimen.prepare(seed)
  var timeline = Timeline()
  timeline.extend(organ.network, 0, 70)
  World { grower: Grower(organ, seed), organ, timeline }
}

// Growth starts slowly enough to follow, and speeds up as the branches get smaller.
pub fn World.step(edit self, seconds: F64) {
  @time += seconds
  @owed = min(@owed + seconds * min(3.0 + F64(@branches) * 0.25, 240.0), 1.0 + seconds * 240.0)
  for _ in 0..(seconds * tries_a_second).ceil().to_int_clamped() {
    if @owed < 1.0 or @grower.is_done() { break }
    @revision += 1
    if @grower.step(edit @organ) is none { continue }
    @owed -= 1.0
    @branches += 1
    @timeline.extend(@organ.network, F32(@time), 70)
  }
}
