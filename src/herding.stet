// How the horse works the sheep. Each rule returns the flocks as it leaves them, before any time
// passes.
import ./glen { Flock, Glen, Obstacle }
import ./grid { Direction, Junction }
import ./routes { Leg }

// The follower is let go. If there's none, the first flock beside the horse turns and follows.
pub fn after_bleat(glen: Glen, horse: Junction) -> List<Flock> {
  var flocks = glen.flocks
  if glen.follower() is some(index) {
    flocks[index].mood = :wandering
  } else {
    index = first_flock_beside(glen, horse) else fail Obstacle.no_flock
    Flock { from, to, .. } = flocks[index]
    flocks[index] = Flock {
      from: if from == horse { to } else { from },
      to: horse,
      mood: :following,
    }
  }

  flocks
}

// The follower enters the lane that the horse is taking. If that isn't free, it's let go.
pub fn after_gallop(glen: Glen, turn: Leg) -> List<Flock> {
  var flocks = glen.flocks
  index = glen.follower() else return flocks
  if is_free(glen, turn.from, turn.to) {
    flocks[index] = Flock { from: turn.from, to: turn.to, mood: :following }
  } else {
    flocks[index].mood = :wandering
  }

  flocks
}

// A flock that lies this way is driven out of its far end. Otherwise the follower goes this way, or
// else the first flock beside the horse does. The one that's chased then dozes.
pub fn after_chase(glen: Glen, horse: Junction, direction: Direction) -> List<Flock> {
  first = first_flock_beside(glen, horse) else fail Obstacle.no_flock
  next = grid.neighbor(horse, direction) else fail Obstacle.no_lane
  var flocks = glen.flocks
  if flock_between(glen, horse, next) is some(index) {
    to = way_out(glen, next, direction) else fail Obstacle.nowhere_to_run
    flocks[index] = Flock { from: next, to, mood: :dozing }
  } else {
    lane = glen.lanes.first_where(lane => lane.joins(horse, next)) else fail Obstacle.no_lane
    if lane.gate is not none { fail Obstacle.sheep_shun_gates }
    if lane.touches(glen.loch) { fail Obstacle.sheep_shun_water }
    flocks[glen.follower() else first] = Flock { from: horse, to: next, mood: :dozing }
  }

  flocks
}

// Where a flock that's driven through this junction heads for: straight on if that lane is free, or
// else along the first that is.
fn way_out(glen: Glen, at: Junction, straight_on: Direction) -> Junction? {
  for direction in [straight_on, :west, :north, :south, :east] {
    if grid.neighbor(at, direction) is some(to) and is_free(glen, at, to) { return to }
  }

  none
}

// Returns the flock's index. It looks west, north, south and then east.
pub fn first_flock_beside(glen: Glen, at: Junction) -> Size? {
  for direction in Direction.all {
    next = grid.neighbor(at, direction) else continue
    if flock_between(glen, at, next) is some(index) { return index }
  }

  none
}

fn flock_between(glen: Glen, a: Junction, b: Junction) -> Size? {
  glen.flocks.find_where(flock => flock.fills(a, b))
}

fn is_free(glen: Glen, a: Junction, b: Junction) -> Bool {
  glen.lanes.any(lane => lane.joins(a, b) and glen.suits_flock(lane))
}
