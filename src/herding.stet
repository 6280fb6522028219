// How the horse works the sheep. Each rule returns the flocks as it leaves them, before any time
// passes.
import ./glen { Flock, Glen, Obstacle }
import ./grid { Direction, Junction }
import ./routes { Leg }

// The follower is let go. If there's none, the first flock beside the horse turns and follows.
pub fn after_bleat(glen: Glen, horse: Junction) -> List<Flock> {
  var flocks = glen.flocks
  if glen.follower() is some(index) {
    flocks[index].mood = :wandering
  } else {
    index = first_flock_beside(glen, horse) else fail Obstacle.no_flock
    Flock { from, to, .. } = flocks[index]
    flocks[index] = Flock {
      from: if from == horse { to } else { from },
      to: horse,
      mood: :following,
    }
  }

  flocks
}

// The follower enters the lane that the horse is taking. If that isn't free, it's let go.
pub fn after_gallop(glen: Glen, turn: Leg) -> List<Flock> {
  var flocks = glen.flocks
  index = glen.follower() else return flocks
  if is_free(glen, turn.from, turn.to) {
    flocks[index] = Flock { from: turn.from, to: turn.to, mood: :following }
  } else {
    flocks[index].mood = :wandering
  }

  flocks
}

// Returns the flock's index. It looks west, north, south and then east.
pub fn first_flock_beside(glen: Glen, at: Junction) -> Size? {
  for direction in Direction.all {
    next = grid.neighbor(at, direction) else continue
    if flock_between(glen, at, next) is some(index) { return index }
  }

  none
}

fn flock_between(glen: Glen, a: Junction, b: Junction) -> Size? {
  glen.flocks.find_where(flock => flock.fills(a, b))
}

fn is_free(glen: Glen, a: Junction, b: Junction) -> Bool {
  glen.lanes.any(lane => lane.joins(a, b) and glen.suits_flock(lane))
}
