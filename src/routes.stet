// Shortest routes, and how much a turn adds to one. Callers say which legs are open.
import ./grid { Junction, junction_count }

// A lane's length in furlongs.
pub type Length = Int where 1 <= it <= 3

// One lane, taken in one direction.
pub data Leg { from: Junction, to: Junction, length: Length }

// How far each junction is from a goal, or none if no route is known.
type Distances = [Size?; junction_count]

// Whether `route` leads from `from` to `goal` by open legs alone.
pub spec fn is_route(open: [Leg], route: [Leg], from: Junction, goal: Junction) -> Bool {
  first = route.first() else return from == goal
  open.has(first) and first.from == from and is_route(open, route[1..], first.to, goal)
}

pub spec fn length_of(route: [Leg]) -> Int { route.sum(leg => leg.length) }

// Whether the junctions that are marked include `goal` and not `from`, and no open leg leads in.
pub spec fn shuts_out(open: [Leg], is_inside: [Bool], from: Junction, goal: Junction) -> Bool {
  is_inside.size == junction_count
    and is_inside[goal]
    and not is_inside[from]
    and every leg in open { is_inside[leg.from] or not is_inside[leg.to] }
}

// Returns none if no route is open.
pub fn shortest(open: [Leg], from: Junction, goal: Junction) -> List<Leg>? {
  claim if result is some(found) { is_route(open, found, from, goal) }
  claim every other: List<Leg> {
    if is_route(open, other, from, goal) {
      result is some(found) and length_of(found) <= length_of(other)
    }
  }

  claim if result is none {
    any is_inside: List<Bool> { shuts_out(open, is_inside, from, goal) }
  }

  distances = distances_to(open, goal)
  prove every other: List<Leg> {
    if is_route(open, other, from, goal) {
      distances[from] is some(least) and least <= length_of(other)
    }
  } by {
    no_route_is_shorter(open, distances, other, from, goal)
  }

  if distances[from] is none {
    prove shuts_out(open, distances.map(known => known is not none), from, goal)
    return none
  }

  follow(open, distances, from, goal)
}

// The length of the shortest open route, or none if there isn't one.
pub fn distance(open: [Leg], from: Junction, goal: Junction) -> Int? {
  claim match shortest(open, from, goal) {
    some(route) => result is some(total) and total == length_of(route)
    none => result is none
  }

  route = try shortest(open, from, goal)
  route.sum(leg => Int(leg.length))
}

// How much longer the way to `goal` becomes by starting with `turn`. If no route is open, there's
// nothing to add to.
pub fn extra_distance(open: [Leg], turn: Leg, goal: Junction) -> Int {
  require open.has(turn)
  claim result == match (distance(open, turn.from, goal), distance(open, turn.to, goal)) {
    (some(before), some(after)) => turn.length + after - before
    else => 0
  }

  // No turn wins back trust.
  claim result >= 0

  before = distance(open, turn.from, goal) else return 0
  after = distance(open, turn.to, goal) else return 0
  prove shortest(open, turn.to, goal) is some(rest)
    and is_route(open, [turn] + rest, turn.from, goal)
  turn.length + after - before
}

// An honest horse is never doubted, whichever of several equally short routes it takes.
pub proof fn best_routes_add_nothing(open: [Leg], route: [Leg], from: Junction, goal: Junction) {
  require route.size > 0, is_route(open, route, from, goal)
  require every other: List<Leg> {
    if is_route(open, other, from, goal) { length_of(route) <= length_of(other) }
  }

  claim extra_distance(open, route[0], goal) == 0
}

// Whether starting along `leg` beats the distance that's recorded for its start.
fn is_shortcut(distances: Distances, leg: Leg) -> Bool {
  rest = distances[leg.to] else return false
  known = distances[leg.from] else return true
  leg.length + rest < known
}

// Whether starting along `leg` achieves the distance that's recorded for its start.
fn leads_on(distances: Distances, leg: Leg) -> Bool {
  rest = distances[leg.to] else return false
  known = distances[leg.from] else return false
  leg.length + rest <= known
}

spec fn are_achievable(open: [Leg], distances: Distances, goal: Junction) -> Bool {
  every at in 0..junction_count {
    at == goal
      or distances[at] is none
      or any leg in open { leg.from == at and leads_on(distances, leg) }
  }
}

// A distance that isn't known counts as longer than any that is.
spec fn total_of(distances: Distances) -> Int {
  distances.sum(known => if known is some(furlongs) { Int(furlongs) } else { Int.max_value() })
}

// The Bellman-Ford algorithm, which takes shortcuts until there are none left.
fn distances_to(open: [Leg], goal: Junction) -> Distances {
  claim result[goal] == 0 and are_achievable(open, result, goal)
  claim every leg in open { not is_shortcut(result, leg) }

  var distances: Distances = [none; junction_count]
  distances[goal] = 0
  while open.any(leg => is_shortcut(distances, leg)) {
    // A distance may be too long so far, but there's always a route that achieves it.
    invariant distances[goal] == 0 and are_achievable(open, distances, goal)
    decreases total_of(distances)

    spec before = distances
    for done, leg in open {
      // Each pass takes at least one shortcut.
      invariant total_of(distances) < total_of(before)
        or (distances == before and every tried in open[..done] { not is_shortcut(before, tried) })

      if is_shortcut(distances, leg) and distances[leg.to] is some(rest) {
        distances[leg.from] = leg.length + rest
      }
    }
  }

  distances
}

fn follow(open: [Leg], distances: Distances, from: Junction, goal: Junction) -> List<Leg> {
  proved require distances[from] is not none and are_achievable(open, distances, goal)
  claim is_route(open, result, from, goal)
  claim distances[from] is some(known) and length_of(result) <= known
  decreases distances[from] else 0

  if from == goal { return [] }
  first = open.first_where(leg => leg.from == from and leads_on(distances, leg))
    else panic("each distance came from a leg")
  [first] + follow(open, distances, first.to, goal)
}

proof fn no_route_is_shorter(
  open: [Leg],
  distances: Distances,
  route: [Leg],
  from: Junction,
  goal: Junction,
) {
  require distances[goal] == 0, every leg in open { not is_shortcut(distances, leg) }
  claim if is_route(open, route, from, goal) {
    distances[from] is some(least) and least <= length_of(route)
  }

  if route.first() is some(first) {
    no_route_is_shorter(open, distances, route[1..], first.to, goal)
  }
}
