// The web of lanes, and the gates and flocks that close them.
import random { Rng }
import ./grid { Direction, Junction }
import ./layout
import ./routes { Leg, Length }

pub type Gate = open | shut

pub data Lane { ends: (Junction, Junction), length: Length, gate: Gate? = none }

pub type Mood = wandering | following | dozing

// A flock fills the lane between two junctions, and is heading for `to`.
pub data Flock { from: Junction, to: Junction, mood: Mood = :wandering }

// Somewhere that a villager may ask to be taken.
pub data Place { name: Text, at: Junction }

pub data Glen {
  lanes: List<Lane>,
  loch: Junction,
  places: List<Place> = [],
  flocks: List<Flock> = [],
}

// Why the horse can't do as it was told.
pub type Obstacle =
  | no_lane
  | shut_gate
  | flock
  | follower
  | no_gate
  | no_flock
  | out_of_earshot
  | sheep_shun_gates
  | sheep_shun_water
  | nowhere_to_run

pub fn Lane.joins(self, a: Junction, b: Junction) -> Bool {
  // The claims about open lanes rest on this, so it has one of its own.
  claim result == (min(a, b) == min(@ends.0, @ends.1) and max(a, b) == max(@ends.0, @ends.1))

  @ends == (a, b) or @ends == (b, a)
}

pub fn Lane.touches(self, at: Junction) -> Bool {
  // The claims about gates and flocks rest on this, so it has one of its own too.
  claim result == any other: Junction { @joins(at, other) }

  @ends.0 == at or @ends.1 == at
}

pub fn Flock.fills(self, a: Junction, b: Junction) -> Bool {
  // The claims about working the sheep rest on this, so it has one of its own too.
  claim result == (min(a, b) == min(@from, @to) and max(a, b) == max(@from, @to))

  (@from, @to) == (a, b) or (@from, @to) == (b, a)
}

pub fn Glen.lane_between(self, a: Junction, b: Junction) -> Lane? {
  @lanes.first_where(lane => lane.joins(a, b))
}

// The index of the flock that fills the lane between two junctions.
pub fn Glen.flock_between(self, a: Junction, b: Junction) -> Size? {
  @flocks.find_where(flock => flock.fills(a, b))
}

pub fn Glen.flock_in(self, lane: Lane) -> Flock? {
  @flocks[try @flock_between(lane.ends.0, lane.ends.1)]
}

// The index of the flock that's following the horse.
pub fn Glen.follower(self) -> Size? {
  claim match result {
    some(index) => index < @flocks.size and @flocks[index].mood is :following
    none => every flock in @flocks { flock.mood is not :following }
  }

  @flocks.find_where(flock => flock.mood is :following)
}

// Whether `leg` runs along a lane that has no shut gate and no flock.
pub spec fn Glen.is_passable(self, leg: Leg) -> Bool {
  any lane in @lanes {
    lane.joins(leg.from, leg.to)
      and lane.length == leg.length
      and lane.gate != some(:shut)
      and every flock in @flocks { not lane.joins(flock.from, flock.to) }
  }
}

// Whether a lane or a flock with these ends lies next to `from`, in this direction.
spec fn lies_ahead(ends: (Junction, Junction), from: Junction, direction: Direction) -> Bool {
  (ends.0 == from and grid.is_step(from, direction, ends.1))
    or (ends.1 == from and grid.is_step(from, direction, ends.0))
}

// Whether `obstacle` really stands in the way of a gallop.
pub spec fn Glen.is_barred(self, from: Junction, direction: Direction, obstacle: Obstacle) -> Bool {
  match obstacle {
    :no_lane => every lane in @lanes { not lies_ahead(lane.ends, from, direction) }
    :shut_gate => any lane in @lanes {
      lies_ahead(lane.ends, from, direction) and lane.gate == some(:shut)
    }
    :flock | :follower => any flock in @flocks {
      lies_ahead((flock.from, flock.to), from, direction)
    }
    else => false
  }
}

fn Glen.obstacle_on(self, lane: Lane) -> Obstacle? {
  if lane.gate == :shut { return :shut_gate }
  flock = try @flock_in(lane)
  if flock.mood is :following { :follower } else { :flock }
}

// The legs that a rider's route may use. No route goes by way of the loch.
pub fn Glen.open_legs(self) -> List<Leg> {
  claim every leg: Leg { result.has(leg) == (@is_passable(leg) and leg.to != @loch) }

  var legs = List<Leg>()
  for lane in @lanes {
    if @obstacle_on(lane) is not none { continue }
    (a, b) = lane.ends
    if b != @loch { legs.push(Leg { from: a, to: b, length: lane.length }) }
    if a != @loch { legs.push(Leg { from: b, to: a, length: lane.length }) }
  }

  legs
}

// The leg that the horse would take in this direction, which may end in the loch.
pub fn Glen.leg_from(self, from: Junction, direction: Direction) -> Leg {
  claim if succeeds {
    result.from == from and grid.is_step(from, direction, result.to) and @is_passable(result)
  }

  claim if fails Obstacle(obstacle) { @is_barred(from, direction, obstacle) }

  to = grid.neighbor(from, direction) else fail Obstacle.no_lane
  lane = @lane_between(from, to) else fail Obstacle.no_lane
  if @obstacle_on(lane) is some(obstacle) { fail obstacle }
  Leg { from, to, length: lane.length }
}

pub fn Glen.has_gate_beside(self, at: Junction) -> Bool {
  claim result == any lane in @lanes { lane.touches(at) and lane.gate is not none }

  @lanes.any(lane => lane.touches(at) and lane.gate is not none)
}

// Whether the only difference is that one gate beside `at` was opened or shut.
pub spec fn is_one_gate_swung(before: [Lane], after: [Lane], at: Junction) -> Bool {
  after.size == before.size and any swung, was in before {
    was.touches(at)
      and after[swung].ends == was.ends
      and after[swung].length == was.length
      and (was.gate, after[swung].gate) is (some(:open), some(:shut)) | (some(:shut), some(:open))
      and every index, lane in before { index == swung or after[index] == lane }
  }
}

// Opens or shuts the gate beside this junction.
pub fn Glen.swing_gate(edit self, at: Junction) {
  claim if succeeds { is_one_gate_swung(old @lanes, @lanes, at) }

  edit lane = @lanes.first_where(lane => lane.touches(at) and lane.gate is not none)
    else fail Obstacle.no_gate
  lane.gate = if lane.gate == :open { :shut } else { :open }
}

// Sheep keep away from gates, from the water and from other flocks.
pub fn Glen.suits_flock(self, lane: Lane) -> Bool {
  lane.gate is none and not lane.touches(@loch) and @obstacle_on(lane) is none
}

// Whether each flock that was wandering `before` has gone one lane on, or has turned around, and
// each that was dozing has only woken.
pub spec fn Glen.have_flocks_moved(self, before: [Flock]) -> Bool {
  @flocks.size == before.size and every index, flock in @flocks {
    match before[index].mood {
      :wandering => flock.mood is :wandering
        and flock.from == before[index].to
        and (flock.to == before[index].from or @is_on_pasture(flock))
      :following => flock == before[index]
      :dozing => flock == Flock { ..before[index], mood: :wandering }
    }
  }
}

// Whether a flock is in a lane that has no gate and doesn't lead into the loch.
pub spec fn Glen.is_on_pasture(self, flock: Flock) -> Bool {
  flock.from != @loch
    and flock.to != @loch
    and any lane in @lanes { lane.joins(flock.from, flock.to) and lane.gate is none }
}

pub fn Glen.move_flocks(edit self, edit rng: Rng) {
  claim @have_flocks_moved(old @flocks)
  claim if layout.are_apart(old @flocks) { layout.are_apart(@flocks) }

  for index in 0..@flocks.size {
    match @flocks[index].mood {
      :wandering => @flocks[index] = @wandered(@flocks[index], edit rng)
      :following => {}
      :dozing => @flocks[index].mood = :wandering
    }
  }
}

// The flock wanders into a lane ahead of it, or turns around if none suits it.
fn Glen.wandered(self, flock: Flock, edit rng: Rng) -> Flock {
  Flock { from, to, .. } = flock
  ahead = @lanes.filter(lane => lane.touches(to) and @suits_flock(lane))
  next = match rng.choice(ahead) {
    some(lane) => if lane.ends.0 == to { lane.ends.1 } else { lane.ends.0 }
    none => from
  }

  Flock { from: to, to: next }
}
