import ../testing/routes { route }

// One vessel, which runs to the right and passes from one bucket into the next.
fn trunk() -> Network {
  var network = Network()
  stalk = route(none, [(100, 250), (200, 250), (300, 250), (400, 250)])
  if network.fits(stalk) { network.lay(stalk) }
  network
}

test "a branch is laid as a chain that hangs from its junction" {
  var network = trunk()
  branch = route(0, [(200, 250), (250, 300), (300, 350)])
  if network.fits(branch) { network.lay(branch) }
  expect network.segments.map(segment => segment.parent else 99) == [99, 0, 1, 0, 3]
  expect List.filled_by(5, id => network.child_count(id)) == [2, 1, 0, 1, 0]
}

test "a branch can't cross a vessel, even one that's filed in another bucket" {
  expect trunk().fits(route(0, [(200, 250), (280, 300), (280, 251)]))
  expect not trunk().fits(route(0, [(200, 250), (280, 300), (280, 250)]))
}

test "a branch can't cross itself, have a gap, or start away from its junction" {
  expect not trunk().fits(route(0, [(200, 250), (200, 350), (250, 300), (150, 300)]))
  expect not trunk().fits(route(1, [(200, 250), (200, 350)]))
  expect not trunk().fits(route(7, [(200, 250), (200, 350)]))
  expect not trunk().fits(Route { junction: 0, lines: [] })

  (start, rest) = (route(0, [(200, 250), (200, 350)]), route(0, [(201, 350), (200, 400)]))
  expect not trunk().fits(Route { junction: 0, lines: start.lines + rest.lines })
}
