fn glen_for(seed: u32) -> Glen {
  var rng = random.new(seed)
  generate(edit rng)
}

test "shutting every gate cuts nowhere off" (seed: u32) {
  // A flock may cut a place off as it passes. This rule is about gates alone.
  var glen = Glen { ..glen_for(seed), flocks: [] }
  for edit lane in glen.lanes {
    if lane.gate is not none { lane.gate = :shut }
  }

  open = glen.open_legs()
  for at in grid.junctions() {
    expect routes.distance(open, at, glen.places[0].at) is not none
  }
}

test "there are gates, and no junction has two" (seed: u32) {
  gated = glen_for(seed).lanes.filter(lane => lane.gate is not none)
  expect not gated.is_empty()
  for at in grid.junctions() { expect gated.count(lane => lane.touches(at)) <= 1 }
}

test "each lane joins two neighbors, and is the only one that does" (seed: u32) {
  lanes = glen_for(seed).lanes
  for lane in lanes {
    (a, b) = lane.ends
    expect grid.steps_between(a, b) == 1 and lanes.count(other => other.joins(a, b)) == 1
  }
}

test "a glen has six places on dry land, three flocks and two ways into the loch" (seed: u32) {
  glen = glen_for(seed)
  sites = Set.of(glen.places.map(place => place.at))
  expect sites.size == 6 and not sites.has(glen.loch)
  expect glen.flocks.size == 3 and glen.lanes.count(lane => lane.touches(glen.loch)) == 2
}

expect glen_for(1) == glen_for(1) and glen_for(1) != glen_for(2)
