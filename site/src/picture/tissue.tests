// The shaders' own functions, run here on the CPU, which is quick enough to try every vessel.
import ../growth/grower { Grower }
import ../growth/timeline { Timeline }
import ../lens { Lens }
import ../rules/atlas { Atlas }
import ../rules/labels { Labels }
import ../rules/network { SegmentId }
import ../rules/organ { Cell }
import ../testing/audit { discs, last_label, open_inlet, passes_through }
import ../world { Touched }
import ./dye

const middle = vec2(20, 20)

// It has two inlets. After 30 tries, it has some branches and a lot of tissue that's still waiting.
fn small_organ(tries: Int) -> Organ {
  var organ = discs([(middle, 10, 1), (middle + 3, 4, 4)])
  expect open_inlet(edit organ, vec2(4, 20)) and open_inlet(edit organ, vec2(36, 20))
  var grower = Grower(organ, 1)
  for _ in 0..tries { _ = grower.step(edit organ) }
  expect grower.is_done() == (tries > 30)
  organ
}

fn plain_tubes(organ: Organ, labels: Labels = Labels()) -> List<Tube> {
  var timeline = Timeline()
  timeline.extend(organ.network, 0, 90)
  vessels.tubes(organ, timeline, Atlas.of(organ, labels))
}

fn scene_at(time: F32, stresses_hunger: Bool = false) -> Scene {
  Scene { camera: Lens().camera(), pixel: 0.1, point: 0.1, time, stresses_hunger }
}

test "every vessel dyes just the cells and the vessels that it supplies" {
  set_time_limit(3m)
  (organ, injected_at) = (small_organ(each(30, 2000)), each(none, some(50.0)))
  cells = gpu.Buffer.of(pack(organ))
  spots = mosaic.cells_near(middle, 10).map(id => (id, spot_at(cells, mosaic.nucleus(id))))
  scene = scene_at(52)
  for vessel in 0..organ.flows.size {
    var tubes = plain_tubes(organ)
    if tubes.size != organ.flows.size { panic("each segment has a tube") }
    dye.inject(edit tubes, organ, Touched { vessel, injected_at })
    for id, tube in tubes {
      expect tube.dye(scene) == if passes_through(organ, id, vessel) { 1 } else { 0 }
    }

    on_gpu = gpu.Buffer.of(tubes)
    for (id, spot) in spots {
      Cell { hunger, tip } = organ.cells[id]
      stain = patch_color(spot.patch, F32(hunger), on_gpu, scene).a
      expect stain == if passes_through(organ, tip, vessel) { 1 } else { 0 }
    }
  }
}

test "every vessel's gold thread is all that its blood has come through" {
  organ = small_organ(2000)
  tubes = plain_tubes(organ)
  for vessel in 0..tubes.size {
    before =
      List.filled_by(vessel, id => SegmentId(id)).filter(id => passes_through(organ, vessel, id))
    expect dye.upstream(tubes, organ, vessel).reversed() == before.map(id => tubes[id])
  }
}

// How alike two colors are, apart from how dark they are.
fn has_hue_of(color: Rgb, other: Rgb) -> Bool {
  (color.r / color.g - other.r / other.g).abs() + (color.b / color.g - other.b / other.g).abs()
    < 0.001
}

test "a cell has its last label's color once its branch has reached it, unless it's dyed" {
  organ = small_organ(each(30, 2000))
  var labels = Labels()
  for k in 0..12 { expect labels.add(3 + k * organ.flows.size / 13) }
  var tubes = plain_tubes(organ, labels)
  (cells, plain) = (gpu.Buffer.of(pack(organ)), gpu.Buffer.of(tubes))
  if tubes.size != organ.flows.size or tubes.is_empty() { panic("each segment has a tube") }
  dye.inject(edit tubes, organ, Touched { vessel: 0, injected_at: none })
  with_dye = gpu.Buffer.of(tubes)

  for id in mosaic.cells_near(middle, 10) {
    (patch, tip) = (spot_at(cells, mosaic.nucleus(id)).patch, organ.cells[id].tip)
    owner = last_label(organ, labels, tip) else 0
    expect owner_of(patch, plain, scene_at(52)) == owner
      and owner_of(patch, plain, scene_at(0)) == 0
    color = patch_color(patch, F32(organ.cells[id].hunger), plain, scene_at(52)).rgb()
    for k, hex in tints.all {
      expect has_hue_of(color, shading.srgb(hex)) == (owner == k + 1)
    }

    expect has_hue_of(patch_color(patch, 1, plain, scene_at(0)).rgb(), starved)
    expect has_hue_of(patch_color(patch, 1, with_dye, scene_at(52)).rgb(), dyed)
      == passes_through(organ, tip, 0)
  }
}

fn lightness_of(color: Rgb) -> F32 {
  F32(F64(color.r * 0.2126 + color.g * 0.7152 + color.b * 0.0722).cbrt())
}

// Once a patch has settled, it flushes by 0.21 at most. A step of 0.02 can just be seen.
test "with Hunger in hand, each level is far darker than the last, in any two territories" {
  scene = scene_at(52, stresses_hunger: true)
  (owner, other, appetite) = (u32(each(1..13)), u32(each(1..13)), each(F32(0), 0.5))
  hungrier = fed_color(other, appetite + 0.5, 0, scene)
  expect lightness_of(fed_color(owner, appetite, 0.21, scene)) - lightness_of(hungrier) > 0.15
}
