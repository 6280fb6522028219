// A slow, plain reading of the spec, which calls none of the game's code.
import ./glen { Flock, Glen, Lane, Obstacle }
import ./grid { Direction, Junction }
import ./night { Action }
import ./villager { Villager }

// The grid is nine junctions wide. No lane leads off it, so the answer needn't be on it.
pub fn step(at: Int, direction: Direction) -> Int {
  match direction {
    :west => at - 1
    :north => at - 9
    :south => at + 9
    :east => at + 1
  }
}

pub fn lane_between(glen: Glen, a: Int, b: Int) -> Lane? {
  glen.lanes.first_where(lane => is_pair(lane.ends.0, lane.ends.1, a, b))
}

fn flock_between(glen: Glen, a: Int, b: Int) -> Flock? {
  glen.flocks.first_where(flock => is_pair(flock.from, flock.to, a, b))
}

// West, north, south and east.
fn around(at: Int) -> List<Int> { [at - 1, at - 9, at + 9, at + 1] }

pub fn flocks_beside(glen: Glen, at: Int) -> List<Flock> {
  around(at).filter_map(next => flock_between(glen, at, next))
}

fn follower(glen: Glen) -> Flock? { glen.flocks.first_where(flock => flock.mood is :following) }

fn is_free(glen: Glen, a: Int, b: Int) -> Bool {
  lane = lane_between(glen, a, b) else return false
  lane.gate is none and flock_between(glen, a, b) is none and a != glen.loch and b != glen.loch
}

fn obstacle_between(glen: Glen, a: Int, b: Int) -> Obstacle? {
  lane = lane_between(glen, a, b) else return :no_lane
  if flock_between(glen, a, b) is some(flock) {
    return if flock.mood is :following { :follower } else { :flock }
  }

  if lane.gate == :shut { :shut_gate } else { none }
}

pub fn is_gate_beside(lane: Lane, at: Int) -> Bool {
  lane.gate is not none and (lane.ends.0 == at or lane.ends.1 == at)
}

// Why the horse can't do this, or none if it can.
pub fn refusal(glen: Glen, horse: Int, action: Action) -> Obstacle? {
  match action {
    :gallop(direction) => obstacle_between(glen, horse, step(horse, direction))
    :kick_gate => if glen.lanes.any(lane => is_gate_beside(lane, horse)) { none } else { :no_gate }
    :graze => none
    :bleat if flocks_beside(glen, horse).is_empty() => call_refusal(glen, horse)
    :bleat => none
    :chase(_) if flocks_beside(glen, horse).is_empty() => :no_flock
    :chase(direction) => chase_refusal(glen, horse, step(horse, direction))
  }
}

// The junctions one lane from the horse at which a flock's lane ends, whether or not it can come.
pub fn hearing_junctions(glen: Glen, horse: Int) -> List<Int> {
  around(horse).filter(next => {
    lane_between(glen, horse, next) is not none and not flocks_beside(glen, next).is_empty()
  })
}

fn call_refusal(glen: Glen, horse: Int) -> Obstacle? {
  hearing = hearing_junctions(glen, horse)
  if hearing.is_empty() { return :out_of_earshot }
  if hearing.any(next => is_free(glen, horse, next)) { return none }
  if horse == glen.loch { :sheep_shun_water } else { :sheep_shun_gates }
}

fn chase_refusal(glen: Glen, horse: Int, next: Int) -> Obstacle? {
  lane = lane_between(glen, horse, next) else return :no_lane
  if is_free(glen, horse, next) { return none }
  if lane.gate is not none { return :sheep_shun_gates }
  if next == glen.loch { return :sheep_shun_water }
  if escapes(glen, horse, next).is_empty() { :nowhere_to_run } else { none }
}

// Where a flock that's driven from the horse through `far` could head for, best first.
fn escapes(glen: Glen, horse: Int, far: Int) -> List<Int> {
  ([far + (far - horse)] + around(far)).filter(next => is_free(glen, far, next))
}

// The length of the lane between two junctions, if there is one and it's open.
pub fn open_lane(glen: Glen, a: Int, b: Int) -> Int? {
  if obstacle_between(glen, a, b) is not none { return none }
  lane_between(glen, a, b)?.length
}

fn is_pair(x: Int, y: Int, a: Int, b: Int) -> Bool { (x, y) == (a, b) or (x, y) == (b, a) }

// Spreads out from `goal` over dry land, nearest junction first.
pub fn distances(glen: Glen, goal: Int) -> Map<Int, Int> {
  var found = Map<Int, Int>(), walkers: List<(Int, Int)> = [(0, goal)]
  while walkers.min() is some((walked, at)) {
    found[at] = walked
    for next in [at - 9, at - 1, at + 1, at + 9] {
      if open_lane(glen, at, next) is some(length) { walkers.push((walked + length, next)) }
    }

    walkers.retain(walker => walker.1 != glen.loch and not found.has(walker.1))
  }

  found
}

// Returns none once a villager's ride has ended.
pub fn whereabouts(villager: Villager, horse: Int) -> Int? {
  if villager.status is :waiting(at) { return at }
  if villager.status is :aboard { horse } else { none }
}

// The length of a villager's shortest open route, if they have one.
pub fn distance_left(glen: Glen, villager: Villager, horse: Int) -> Int? {
  from = try whereabouts(villager, horse)
  found = distances(glen, villager.destination.at)
  try found.get(from)
}

fn added_suspicion(glen: Glen, found: Map<Int, Int>, from: Int, to: Int) -> Int {
  before = found.get(from) else return 0
  length = open_lane(glen, from, to) else panic("the horse took a closed lane")
  after = found.get(to) else panic("lanes go both ways")
  length + after - before
}

// A rider once the horse has galloped between these junctions.
pub fn rider_after(glen: Glen, rider: Villager, from: Int, to: Int) -> Villager {
  rider_after_by(glen, distances(glen, rider.destination.at), rider, from, to)
}

// The same, where `found` has the distances to the rider's destination.
fn rider_after_by(
  glen: Glen,
  found: Map<Int, Int>,
  rider: Villager,
  from: Int,
  to: Int,
) -> Villager {
  if to == glen.loch { return Villager { ..rider, status: :gone(:ducked) } }
  var after = copy rider
  after.suspicion += added_suspicion(glen, found, from, to)
  if after.suspicion > rider.limit { after.status = :gone(:hopped_off) }
  if to == rider.destination.at { after.status = :gone(:delivered) }
  after
}

// The least limit that lets the horse duck a villager who is waiting, as the gates stand and with
// no flocks about. It tries every ride, and returns none if none ends in the loch.
pub fn limit_needed(glen: Glen, villager: Villager) -> Int? {
  :waiting(start) = villager.status else panic("the ride has yet to begin")
  empty = Glen { ..glen, flocks: [] }
  found = distances(empty, villager.destination.at)
  var reached = Set<Int>(), rides: List<(Size, Int)> = [(0, start)]
  while rides.min() is some((suspicion, at)) {
    reached.add(at)
    rider = Villager { ..villager, suspicion, limit: Size.largest(), status: :aboard }
    for next in [at - 9, at - 1, at + 1, at + 9] {
      if reached.has(next) or open_lane(empty, at, next) is none { continue }
      after = rider_after_by(empty, found, rider, at, next)
      if after.status == :gone(:ducked) { return after.suspicion }
      if after.status is :aboard { rides.push((after.suspicion, next)) }
    }

    rides.retain(ride => not reached.has(ride.1))
  }

  none
}

// The junctions where a villager could wait, if nobody else were there.
pub fn waiting_spots(glen: Glen) -> List<Junction> {
  junctions = List.filled_by(45, at => Junction(at))
  junctions.filter(at => {
    at != glen.loch
      and glen.places.all(place => place.at != at)
      and glen.lanes.any(lane => lane.ends.0 == at or lane.ends.1 == at)
  })
}

// Whether a villager who waits here could be given a destination that needs 11 at most.
pub fn has_ducking_within_reach(glen: Glen, at: Junction) -> Bool {
  glen.places.any(destination => {
    villager = Villager { name: "Ailsa", destination, limit: 9, status: :waiting(at) }
    limit_needed(glen, villager) is some(needed) and needed <= 11
  })
}

pub fn spots_within_reach(glen: Glen) -> Int {
  waiting_spots(glen).count(at => has_ducking_within_reach(glen, at))
}

pub fn gates_fall_short(glen: Glen) -> Bool { spots_within_reach(glen) < 19 }

// Whether ducking a newcomer needs 11 at most, and their limit is from 2 under to 4 over that.
pub fn has_fair_chance(glen: Glen, newcomer: Villager) -> Bool {
  needed = limit_needed(glen, newcomer) else return false
  needed <= 11 and max(needed - 2, 1) <= newcomer.limit <= min(needed + 4, 9)
}

// The lanes once the horse has kicked at this junction.
pub fn lanes_after_kick(glen: Glen, at: Int) -> List<Lane> {
  glen.lanes.map(lane => if is_gate_beside(lane, at) {
    Lane { ..lane, gate: if lane.gate == :shut { :open } else { :shut } }
  } else {
    lane
  })
}

// The flocks once an action that isn't refused has taken effect, and before any time passes.
pub fn flocks_after(glen: Glen, horse: Int, action: Action) -> List<Flock> {
  (was, now) = worked_flock(glen, horse, action) else return glen.flocks
  glen.flocks.map(flock => if flock == was { now } else { flock })
}

// The one flock that an action changes, before and after.
fn worked_flock(glen: Glen, horse: Int, action: Action) -> (Flock, Flock)? {
  match (action, follower(glen)) {
    (:gallop(way), some(flock)) if is_free(glen, horse, step(horse, way)) => {
      (flock, Flock { from: horse, to: step(horse, way), mood: :following })
    }
    (:gallop(_) | :bleat, some(flock)) => (flock, Flock { ..flock, mood: :wandering })
    (:bleat, none) if flocks_beside(glen, horse).is_empty() => {
      from = hearing_junctions(glen, horse).filter(next => is_free(glen, horse, next))[0]
      (flocks_beside(glen, from)[0], Flock { from, to: horse, mood: :following })
    }
    (:bleat, none) => {
      flock = flocks_beside(glen, horse)[0]
      (flock, Flock { from: far_end(flock, horse), to: horse, mood: :following })
    }
    (:chase(way), led) => {
      next = step(horse, way)
      if flock_between(glen, horse, next) is some(flock) {
        (flock, Flock { from: next, to: escapes(glen, horse, next)[0], mood: :dozing })
      } else {
        (led else flocks_beside(glen, horse)[0], Flock { from: horse, to: next, mood: :dozing })
      }
    }
    else => none
  }
}

fn far_end(flock: Flock, horse: Int) -> Int { flock.from + flock.to - horse }

// The junctions that a flock may head for next. It only turns around if it can't go on.
pub fn flock_headings(glen: Glen, flock: Flock) -> List<Int> {
  ahead = Direction.all.map(direction => step(flock.to, direction)).filter(next => {
    lane = lane_between(glen, flock.to, next) else return false
    lane.gate is none and next != glen.loch and open_lane(glen, flock.to, next) is not none
  })

  if ahead.is_empty() { [flock.from] } else { ahead }
}
