// How the horse works the sheep: by a bleat, a gallop or a chase. Each of these three rules returns
// the flocks as it leaves them, before any time passes.
part herding_terms

import ./glen { Flock, Glen, Lane, Obstacle }
import ./grid { Direction, Junction }
import ./routes { Leg }

// The follower is let go. If there's none, the first flock beside the horse turns and follows. With
// none beside it, one that's within earshot comes into the lane between them, and follows.
pub fn after_bleat(glen: Glen, horse: Junction) -> List<Flock> {
  claim fails
    == (glen.follower() is none and not has_flock_beside(glen, horse) and not can_call(glen, horse))
  claim if succeeds and (glen.follower() else first_flock_beside(glen, horse)) is some(index) {
    (was, now) = (glen.flocks[index], result[index])
    is_only_change(glen.flocks, result, index)
      and if was.mood is :following {
        now == Flock { ..was, mood: :wandering }
      } else {
        now.mood is :following and now.to == horse and now.fills(was.from, was.to)
      }
  }

  claim if succeeds and glen.follower() is none and not has_flock_beside(glen, horse) {
    any index, now in result {
      is_only_change(glen.flocks, result, index)
        and now.mood is :following
        and now.to == horse
        and is_first_way_to_come(glen, horse, now.from)
        and first_flock_beside(glen, now.from) == index
    }
  }

  // Whichever flock answers, no other stirs, and it ends up one lane away at most.
  claim if succeeds {
    any index, was in glen.flocks {
      is_only_change(glen.flocks, result, index)
        and (result[index].from == was.from or result[index].from == was.to)
    }
  }

  claim if fails Obstacle(obstacle) { is_call_barred(glen, horse, obstacle) }

  var flocks = glen.flocks
  if glen.follower() is some(index) {
    flocks[index].mood = :wandering
  } else if first_flock_beside(glen, horse) is some(index) {
    flocks[index] = Flock { from: far_end(flocks[index], horse), to: horse, mood: :following }
  } else {
    (index, from) = called_flock(glen, horse)
    flocks[index] = Flock { from, to: horse, mood: :following }
  }

  flocks
}

// The follower enters the lane that the horse is taking. If that isn't free, it's let go.
pub fn after_gallop(glen: Glen, turn: Leg) -> List<Flock> {
  claim if glen.follower() is some(index) {
    is_only_change(glen.flocks, result, index)
      and if is_free(glen, turn.from, turn.to) {
        result[index] == Flock { from: turn.from, to: turn.to, mood: :following }
      } else {
        result[index] == Flock { ..glen.flocks[index], mood: :wandering }
      }
  } else {
    result == glen.flocks
  }

  var flocks = glen.flocks
  index = glen.follower() else return flocks
  if is_free(glen, turn.from, turn.to) {
    flocks[index] = Flock { from: turn.from, to: turn.to, mood: :following }
  } else {
    flocks[index].mood = :wandering
  }

  flocks
}

// If the lane this way is free, the follower goes into it, or else the first flock beside the horse
// does. If it holds a flock, that one is driven out of its far end. The chased flock then dozes.
pub fn after_chase(glen: Glen, horse: Junction, direction: Direction) -> List<Flock> {
  claim succeeds == can_chase(glen, horse, direction)
  claim if succeeds and grid.neighbor(horse, direction) is some(next) {
    any index, now in result {
      is_only_change(glen.flocks, result, index)
        and now.mood is :dozing
        and if is_free(glen, horse, next) {
          (now.from, now.to) == (horse, next)
            and (glen.follower() else first_flock_beside(glen, horse)) == index
        } else {
          glen.flocks[index].fills(horse, next)
            and now.from == next
            and way_out(glen, next, direction) == now.to
        }
    }
  }

  first = first_flock_beside(glen, horse) else fail Obstacle.no_flock
  next = grid.neighbor(horse, direction) else fail Obstacle.no_lane
  var flocks = glen.flocks
  if is_free(glen, horse, next) {
    flocks[glen.follower() else first] = Flock { from: horse, to: next, mood: :dozing }
  } else if glen.flock_between(horse, next) is some(index) {
    to = way_out(glen, next, direction) else fail Obstacle.nowhere_to_run
    flocks[index] = Flock { from: next, to, mood: :dozing }
  } else {
    lane = glen.lane_between(horse, next) else fail Obstacle.no_lane
    fail why_shunned(glen, lane)
  }

  flocks
}

// Returns the index of the first flock that can come to the horse, and the junction that it comes
// through. Fails with the reason that none can.
fn called_flock(glen: Glen, horse: Junction) -> (Size, Junction) {
  // With none beside the horse, only a gate or the loch can bar a flock that's called.
  proved require not has_flock_beside(glen, horse)

  var obstacle = Obstacle.out_of_earshot
  for direction in Direction.all {
    next = grid.neighbor(horse, direction) else continue

    // A bleat only carries along a lane, so with none, a flock at `next` is out of earshot.
    lane = glen.lane_between(horse, next) else continue
    index = first_flock_beside(glen, next) else continue
    if is_free(glen, horse, next) { return (index, next) }
    obstacle = why_shunned(glen, lane)
  }

  fail obstacle
}

// Why sheep won't enter a lane, even with no other flock in it.
fn why_shunned(glen: Glen, lane: Lane) -> Obstacle {
  // Callers prove this, so a lane with no gate has to be a way into the loch.
  proved require lane.gate is not none or lane.touches(glen.loch)

  if lane.gate is none { :sheep_shun_water } else { :sheep_shun_gates }
}

// Where a flock that's driven through this junction heads for: straight on if that lane is free, or
// else along the first that is.
fn way_out(glen: Glen, at: Junction, straight_on: Direction) -> Junction? {
  claim if result is some(to) { is_free_way(glen, at, to) }
  claim every other: Junction {
    if is_free_way(glen, at, other) {
      result is some(to)
        and if grid.is_step(at, straight_on, other) {
          to == other
        } else {
          grid.is_step(at, straight_on, to) or rank(at, to) <= rank(at, other)
        }
    }
  }

  for direction in [straight_on, :west, :north, :south, :east] {
    if grid.neighbor(at, direction) is some(to) and is_free(glen, at, to) { return to }
  }

  none
}

// Returns the flock's index. It looks west, north, south and then east.
pub fn first_flock_beside(glen: Glen, at: Junction) -> Size? {
  claim (result is not none) == has_flock_beside(glen, at)
  claim if result is some(index) {
    index < glen.flocks.size and is_beside(glen.flocks[index], at) and every other in glen.flocks {
      if is_beside(other, at) {
        rank(at, far_end(glen.flocks[index], at)) <= rank(at, far_end(other, at))
      }
    }
  }

  for direction in Direction.all {
    next = grid.neighbor(at, direction) else continue
    if glen.flock_between(at, next) is some(index) { return index }
  }

  none
}

// The end of a flock's lane that isn't `near`.
fn far_end(flock: Flock, near: Junction) -> Junction {
  claim if is_beside(flock, near) { flock.fills(near, result) }

  if flock.from == near { flock.to } else { flock.from }
}

// Whether a lane joins these junctions that has no gate and no flock, and isn't a way into the
// loch.
fn is_free(glen: Glen, a: Junction, b: Junction) -> Bool {
  claim result
    == (glen.is_on_pasture(Flock { from: a, to: b })
      and every flock in glen.flocks { not flock.fills(a, b) })

  // This tries every lane, so that the claim holds even if two were to join these junctions.
  glen.lanes.any(lane => lane.joins(a, b) and glen.suits_flock(lane))
}
