import random
import ../rules/labels { Labels }
import ../specimens { Specimen }
import ../testing/audit
import ../testing/geometry { do_cross, ends_of }
import ../testing/sample_labels { guess_width, scattered }

fn expect_clear(organ: Organ, callouts: [Callout]) {
  for k, callout in callouts {
    Callout { label, em, box: Rect { low, high }, leader } = callout
    expect low.min(whole_sheet.low) == whole_sheet.low
      and high.max(whole_sheet.high) == whole_sheet.high
    expect high.x - low.x > guess_width(label.name) * em and high.y - low.y > em * 1.2
    (mark, half) = (callout.mark(), guess_width(label.name) * em / 2)
    expect low.x < mark.low.x < mark.high.x < callout.baseline().x - half
      and callout.baseline().x + half < high.x
    expect low.y < mark.low.y < mark.high.y < high.y
    expect (leader.to.max(low).min(high) - leader.to).length() < 0.001
    expect leader.length() > 0
    start = mosaic.point_at(leader.from) else panic("it's off the sheet")
    expect organ.network.segments[label.vessel].line.distance_to(start) < 1.0
    for other in callouts[..k] {
      shared = high.min(other.box.high) - low.max(other.box.low)
      expect (shared.x < 0 or shared.y < 0) and not do_cross(ends_of(leader), ends_of(other.leader))
    }
  }
}

fn is_on_paper(organ: Organ, callout: Callout) -> Bool {
  mosaic.cells_near(callout.baseline(), callout.box.size().x).all(id => {
    center = mosaic.square_center(id)
    organ.cells[id].hunger == 0 or center.max(callout.box.low).min(callout.box.high) != center
  })
}

fn placed(organ: Organ, labels: Labels, least_em: F32 = 11.0 / 3) -> List<Callout> {
  Job(organ, labels.all, guess_width).arrange(whole_sheet, least_em)
}

fn grown(specimen: Specimen) -> Organ {
  var organ = specimen.draft(1).organ
  audit.grow_fully(edit organ)
  organ
}

test "twelve names of an ordinary length all find bare paper round a specimen" {
  set_time_limit(5m)
  organ = grown(each(Specimen.kidney, :lungs, :retina, :hand, :invented))
  for seed in 0..10 {
    labels = scattered(organ, mosaic.size / 2, 200, 16, seed)
    callouts = placed(organ, labels)
    expect_clear(organ, callouts)
    expect callouts.map(callout => callout.label) == labels.all
    expect callouts.all(callout => callout.em == usual_em and is_on_paper(organ, callout))
  }
}

test "names and leaders keep clear of each other, however long, large or crowded" {
  set_time_limit(10m)
  var organ = audit.discs([(vec2(144, 112), each(F32(60), 200), 1)])
  expect audit.open_inlet(edit organ, vec2(100, 112))
  audit.grow_fully(edit organ)
  var rng = random.new(1)
  for seed in 0..60 {
    center = place_of(organ.network.segments[rng.below(organ.flows.size)].line.to)
    labels = scattered(organ, center, [F32(3), 20, 200][seed % 3], 1 + rng.below(40), seed)
    callouts = placed(organ, labels, F32(5 + rng.below(20)))
    expect callouts.size == labels.all.size
    expect_clear(organ, callouts)
  }
}

test "a name goes beside the nearest edge, and stays there as the tree grows" {
  var organ = audit.discs([(vec2(100, 100), 30, 1)]), labels = Labels()
  expect audit.open_inlet(edit organ, vec2(100, 68)) and labels.add(0)
  early = placed(organ, labels)
  expect early[0].leader.length() < 13 and is_on_paper(organ, early[0])
  audit.grow_fully(edit organ)
  expect placed(organ, labels) == early
}

test "twelve names of 40 letters, on the kidney's upper half, all find bare paper" {
  set_time_limit(5m)
  organ = grown(:kidney)
  for seed in 0..10 {
    callouts = placed(organ, scattered(organ, vec2(144, 20), 90, 40, seed))
    expect_clear(organ, callouts)
    expect callouts.size == 12 and callouts.all(callout => is_on_paper(organ, callout))
  }
}
