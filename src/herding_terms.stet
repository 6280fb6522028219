// The terms in which the claims about working the sheep are written. None of this runs.
part of herding

// Whether no flock differs, apart from the one at `changed`.
spec fn is_only_change(before: [Flock], after: [Flock], changed: Int) -> Bool {
  after.size == before.size
    and every index, flock in before { index == changed or after[index] == flock }
}

spec fn is_beside(flock: Flock, at: Junction) -> Bool {
  (flock.from == at or flock.to == at) and grid.steps_between(flock.from, flock.to) == 1
}

pub spec fn has_flock_beside(glen: Glen, at: Junction) -> Bool {
  any flock in glen.flocks { is_beside(flock, at) }
}

// Whether a free lane leads from `at` to its neighbor `to`.
spec fn is_free_way(glen: Glen, at: Junction, to: Junction) -> Bool {
  grid.steps_between(at, to) == 1 and is_free(glen, at, to)
}

// Where a neighboring junction comes in the order west, north, south, east.
spec fn rank(at: Junction, next: Junction) -> Int {
  if grid.is_step(at, :west, next) { return 1 }
  if grid.is_step(at, :north, next) { return 2 }
  if grid.is_step(at, :south, next) { 3 } else { 4 }
}

// Whether a free lane leads from the horse to `next`, and a flock's lane ends there.
spec fn can_come_through(glen: Glen, horse: Junction, next: Junction) -> Bool {
  is_free_way(glen, horse, next) and has_flock_beside(glen, next)
}

pub spec fn can_call(glen: Glen, horse: Junction) -> Bool {
  any next: Junction { can_come_through(glen, horse, next) }
}

spec fn is_first_way_to_come(glen: Glen, horse: Junction, next: Junction) -> Bool {
  can_come_through(glen, horse, next) and every other: Junction {
    if can_come_through(glen, horse, other) { rank(horse, next) <= rank(horse, other) }
  }
}

// Whether `obstacle` is a true reason for no flock to come.
pub spec fn is_call_barred(glen: Glen, horse: Junction, obstacle: Obstacle) -> Bool {
  match obstacle {
    :out_of_earshot => every lane in glen.lanes { not leads_to_flock(glen, horse, lane) }
    :sheep_shun_gates => any lane in glen.lanes {
      leads_to_flock(glen, horse, lane) and lane.gate is not none
    }
    :sheep_shun_water => any lane in glen.lanes {
      leads_to_flock(glen, horse, lane) and lane.touches(glen.loch)
    }
    else => false
  }
}

spec fn leads_to_flock(glen: Glen, horse: Junction, lane: Lane) -> Bool {
  next = if lane.ends.0 == horse { lane.ends.1 } else { lane.ends.0 }
  lane.joins(horse, next) and grid.steps_between(horse, next) == 1 and has_flock_beside(glen, next)
}

// Whether there's a flock beside the horse, and the lane this way is free or holds a flock that has
// somewhere to run.
pub spec fn can_chase(glen: Glen, horse: Junction, direction: Direction) -> Bool {
  next = grid.neighbor(horse, direction) else return false
  holds_flock = any flock in glen.flocks { flock.fills(horse, next) }
  has_flock_beside(glen, horse)
    and (is_free(glen, horse, next)
      or (holds_flock and any to: Junction { is_free_way(glen, next, to) }))
}
