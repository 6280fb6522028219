// A slow, plain reading of the spec, which calls none of the game's code.
import ./glen { Glen }

// The length of the lane between two junctions, if there is one and it's open.
pub fn open_lane(glen: Glen, a: Int, b: Int) -> Int? {
  for flock in glen.flocks {
    if is_pair(flock.from, flock.to, a, b) { return none }
  }

  lane = try glen.lanes.first_where(lane => is_pair(lane.ends.0, lane.ends.1, a, b))
  if lane.gate == :shut { none } else { lane.length }
}

fn is_pair(x: Int, y: Int, a: Int, b: Int) -> Bool { (x, y) == (a, b) or (x, y) == (b, a) }

// Spreads out from `goal` over dry land, nearest junction first.
fn distances(glen: Glen, goal: Int) -> Map<Int, Int> {
  var found = Map<Int, Int>(), walkers: List<(Int, Int)> = [(0, goal)]
  while walkers.min() is some((walked, at)) {
    found[at] = walked
    for next in [at - 9, at - 1, at + 1, at + 9] {
      if open_lane(glen, at, next) is some(length) { walkers.push((walked + length, next)) }
    }

    walkers.retain(walker => walker.1 != glen.loch and not found.has(walker.1))
  }

  found
}

pub fn added_suspicion(glen: Glen, from: Int, to: Int, goal: Int) -> Int {
  found = distances(glen, goal)
  before = found.get(from) else return 0
  length = open_lane(glen, from, to) else panic("the horse took a closed lane")
  after = found.get(to) else panic("lanes go both ways")
  length + after - before
}
