import ./drafts { route }

fn hungers(organ: Organ) -> List<Int> { organ.cells[..5].map(cell => Int(cell.hunger)) }

// Segment 0 is the inlet, which forks into 1 and 2. The first five cells are tissue.
fn fork() -> Organ {
  var organ = Organ(List.filled(sheet.cell_count, 0))
  for id, hunger in [1, 1, 2, 4, 1] { organ.paint(id, hunger) }
  expect organ.add_inlet(route(none, [(100, 100), (200, 100), (300, 100)]))
  branch = route(0, [(200, 100), (200, 200)])
  if organ.network.fits(branch) { organ.lay(branch) }
  organ
}

test "feeding a cell widens the vessels upstream of it, and no others" {
  var organ = fork()
  organ.feed(2, 1)
  expect organ.flows == [2, 2, 0]
  organ.feed(3, 2)
  expect organ.flows == [6, 2, 4]
}

test "a cell is only fed once, and bare paper is never fed" {
  var organ = fork()
  organ.feed(0, 1)
  organ.feed(0, 2)
  organ.feed(9, 2)
  expect organ.flows == [1, 1, 0] and organ.cells[9].tip is none
}

test "tissue can be erased until it's fed" {
  var organ = fork()
  organ.feed(0, 1)
  organ.paint(0, 0)
  organ.paint(1, 0)
  expect hungers(organ) == [1, 0, 2, 4, 1]
}

test "a patch that gets hungrier lets go of a cell, unless its vessel would get thinner" {
  var organ = fork()
  for id in 0..3 { organ.feed(id, 1) }
  organ.double_hunger(0, spare: 2)
  expect organ.flows == [5, 5, 0] and organ.cells[2].tip == 1
  organ.double_hunger(0, spare: 2)
  expect organ.flows == [5, 5, 0] and organ.cells[2].is_waiting()
  organ.double_hunger(0, spare: 1)
  expect hungers(organ) == [4, 1, 2, 4, 1] and organ.cells[1].tip == 1
}

test "an inlet can't cross a vessel, or be a branch" {
  var organ = fork()
  expect not organ.add_inlet(route(none, [(250, 50), (250, 150)]))
  expect not organ.add_inlet(route(1, [(300, 100), (400, 100)]))
  expect organ.add_inlet(route(none, [(350, 50), (350, 150)])) and organ.flows.size == 4
}
