fn both_ways(lanes: [(Junction, Junction, Length)]) -> List<Leg> {
  var legs = List<Leg>()
  for (from, to, length) in lanes {
    legs.extend([Leg { from, to, length }, Leg { from: to, to: from, length }])
  }

  legs
}

// 0 ─1─ 1 ─1─ 2 ─2─ 3, and a lane of 3 straight from 0 to 2.
fn triangle() -> List<Leg> { both_ways([(0, 1, 1), (1, 2, 1), (2, 3, 2), (0, 2, 3)]) }

test "the shortest route is the one of fewest furlongs, and not of fewest lanes" {
  expect shortest(triangle(), 0, 3) is some(route) and route.map(leg => leg.to) == [1, 2, 3]
  expect distance(triangle(), 0, 3) == 4
}

expect distance(triangle(), 2, 2) == 0
expect distance(triangle(), 0, 4) is none
expect distance([], 0, 1) is none
expect distance([Leg { from: 0, to: 1, length: 1 }], 1, 0) is none

test "a turn adds only what it wastes" {
  expect extra_distance(triangle(), Leg { from: 0, to: 1, length: 1 }, 3) == 0
  expect extra_distance(triangle(), Leg { from: 0, to: 2, length: 3 }, 3) == 1
  expect extra_distance(triangle(), Leg { from: 2, to: 3, length: 2 }, 0) == 4
}

test "a turn adds nothing if no route is open" {
  expect extra_distance(triangle(), Leg { from: 0, to: 1, length: 1 }, 4) == 0
}
