import ./samples { small_glen }

test "a lane can be taken from either end" {
  expect small_glen().leg_from(2, :south) == Leg { from: 2, to: 11, length: 2 }
  expect small_glen().leg_from(11, :north) == Leg { from: 11, to: 2, length: 2 }
  expect small_glen().leg_from(2, each(:north, :east)) fails :no_lane
}

test "a shut gate stops the horse and lengthens the route, until it's opened again" {
  var glen = small_glen()
  glen.swing_gate(1)
  expect glen.lane_between(1, 2)?.gate == :shut
  expect glen.leg_from(1, :east) fails :shut_gate
  expect routes.distance(glen.open_legs(), 1, 2) == 4
  glen.swing_gate(2)
  expect glen.lane_between(1, 2)?.gate == :open
  expect routes.distance(glen.open_legs(), 1, 2) == 1
  expect glen.swing_gate(0) fails :no_gate
}

test "a flock closes its lane both ways" {
  glen = Glen { ..small_glen(), flocks: [Flock { from: 0, to: 1 }] }
  expect glen.leg_from(0, :east) fails :flock
  expect glen.leg_from(1, :west) fails :flock
  expect routes.distance(glen.open_legs(), 0, 1) == 3
}

test "the horse may enter the loch, but no route crosses it" {
  glen = Glen { ..small_glen(), loch: 1 }
  expect glen.leg_from(0, :east).to == 1
  expect routes.distance(glen.open_legs(), 0, 2) == 5
}

test "flocks walk the lanes, and keep clear of gates, the loch and each other" (seed: u32) {
  flocks: List<Flock> = [Flock { from: 0, to: 1 }, Flock { from: 10, to: 11 }]
  var glen = Glen { ..small_glen(), flocks }, rng = random.new(seed)
  for _ in 0..20 {
    headings = glen.flocks.map(flock => flock.to)
    glen.move_flocks(edit rng)
    expect glen.flocks.map(flock => flock.from) == headings
    filled = glen.lanes.filter(lane => glen.flocks.any(flock => lane.joins(flock.from, flock.to)))
    expect filled.size == 2 and filled.all(lane => lane.gate is none and not lane.touches(19))
  }
}
