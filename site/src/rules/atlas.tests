import shading { vec2 }
import ../growth/grower { Grower }
import ../testing/audit { discs, last_label, open_inlet }
import ../testing/routes { route }
import ./sheet

// A trunk of segments 0 to 2 has a branch 3 from the end of 1. The trunk feeds three cells at its
// end, and the branch feeds one that's four times as hungry. The other cells are waiting.
fn forked() -> Organ {
  var made = Organ(List.filled_by(sheet.cell_count, id => if id == 9 { 4 } else { 1 }))
  expect made.add_inlet(route(none, [(100, 100), (200, 100), (300, 100), (400, 100)]))
  for id in 0..3 { expect made.feed(id, 2) }
  segments = made.network.segments
    + [Segment { line: route(1, [(300, 100), (350, 20)]).lines[0], parent: 1 }]
  var cells = copy made.cells
  cells[9].tip = 3
  Organ.of(segments, cells) else panic("it obeys the rules")
}

fn labels_on(vessels: [SegmentId]) -> Labels {
  var made = Labels()
  for vessel in vessels { _ = made.add(vessel) }
  made
}

test "a branch's label carves its territory out of its trunk's" {
  organ = forked()
  atlas = Atlas.of(organ, labels_on([3, 1]))
  expect atlas.owners == [none, 2, 2, 1] and atlas.flows(organ)[..4] == [0, 4, 3, 0]
  expect [0, 9, 10].map(id => atlas.owner_of(organ.cells[id])) == [2, 1, none]
  expect Atlas.of(organ, labels_on([2])).flows(organ)[..2] == [4, 3]
  expect Atlas.of(organ, labels_on([0, 2, 3])).flows(organ)[..4] == [0, 0, 3, 4]
}

test "only a vessel with no fork between it and a label is like that label" {
  labels = labels_on([3, 1])
  expect [SegmentId(0), 1, 2, 3].map(id => label_like(forked(), labels, id)?.number)
    == [2, 2, none, 1]
}

type Picks = List<u16> where it.size <= 14

test "each fed cell belongs to the last label that its blood passed, as the tree grows" (
  picks: Picks,
) {
  set_time_limit(3m)
  var organ = discs([(vec2(20, 20), 10, 1), (vec2(23, 23), 4, 4)]), labels = Labels()
  expect open_inlet(edit organ, vec2(4, 20)) and open_inlet(edit organ, vec2(36, 20))
  var grower = Grower(organ, picks.size)
  for pick in picks {
    _ = labels.add(Int(pick) % organ.flows.size)
    for _ in 0..8 { _ = grower.step(edit organ) }
    atlas = Atlas.of(organ, labels)
    var flows = List.filled(13, 0)
    for cell in organ.cells {
      owner = last_label(organ, labels, cell.tip)
      expect atlas.owner_of(cell) == owner
      if cell.tip is not none { flows[owner else 0] += cell.hunger }
    }

    inlets = List
      .filled_by(organ.flows.size, id => id)
      .filter(id => organ.network.segments[id].parent is none)
    expect atlas.flows(organ) == flows and flows.sum() == inlets.sum(id => organ.flows[id])
  }
}
