// Plays whole nights at random, for tests that check every step of one.
import random { Rng }
import ./glen { Mood, Obstacle }
import ./grid { Direction }
import ./model
import ./night { Action, Night }

// An aimless player seldom has a rider for long. A keen one fetches villagers and makes for the
// loch, but still takes some random actions, including ones that are refused. Both often work a
// flock that's beside them or within earshot. A galloping one only takes random turns, and grazes
// when a flock is in the way.
pub type Player = aimless | keen | galloping

// An action that a player tried, and why it was refused, if it was.
pub data Step { before: Night, action: Action, refusal: Obstacle?, after: Night }

pub fn Player.play_until_dawn(self, take night: Night, take rng: Rng) -> List<Step> {
  var steps = List<Step>()
  while not night.is_over() {
    before = copy night
    action = @choose(night, edit rng)
    var refusal: Obstacle? = none
    night.act(action) catch obstacle { refusal = obstacle }
    steps.push(Step { before, action, refusal, after: night })
  }

  steps
}

// Each step that this player takes on a night. Its number seeds their choices too.
pub fn Player.steps(self, number: Int) -> List<Step> {
  @play_until_dawn(Night.new(number), random.stream(number, 1))
}

// A keen player's night at dusk and after each step, so the last is at dawn.
pub fn dusk_to_dawn(number: Int) -> List<Night> {
  steps = Player.keen.steps(number)
  [steps[0].before] + steps.map(step => step.after)
}

fn Player.choose(self, night: Night, edit rng: Rng) -> Action {
  if self is :galloping {
    gallop = Action.gallop(Direction.all[rng.below(4)])
    return if model.refusal(night.glen, night.horse, gallop) == :flock { :graze } else { gallop }
  }

  is_near_flock = not model.hearing_junctions(night.glen, night.horse).is_empty()
  if rng.chance(if is_near_flock { 0.3 } else { 0.02 }) {
    return if rng.chance(0.4) { :bleat } else { :chase(Direction.all[rng.below(4)]) }
  }

  if self is :keen and rng.chance(0.7) and way_to_goal(night) is some(direction) {
    return :gallop(direction)
  }

  actions = Direction.all.map(direction => Action.gallop(direction)) + [:kick_gate, :graze]
  actions[rng.below(actions.size)]
}

fn way_to_goal(night: Night) -> Direction? {
  distances = model.distances(night.glen, goal(night))
  ways = Direction.all.filter_map(direction => {
    next = model.step(night.horse, direction)
    length = try model.open_lane(night.glen, night.horse, next)
    (length + try distances.get(next), direction)
  })

  ways.min_by(way => way.0).map(way => way.1)
}

// The loch if there are riders, unless another villager waits close by.
fn goal(night: Night) -> Int {
  waiting = night.villagers.filter_map(villager => {
    :waiting(at) = villager.status else return none
    at
  })

  nearest = waiting.min_by(at => grid.steps_between(night.horse, at)) else return night.glen.loch
  has_riders = night.villagers.any(villager => villager.status is :aboard)
  if has_riders and grid.steps_between(night.horse, nearest) > 2 {
    night.glen.loch
  } else {
    nearest
  }
}

test "a keen player scores, so the tests that use one reach splashes" {
  steps = Player.keen.play_until_dawn(Night.new(each(1..=3)), random.new(1))
  expect steps.last() is some(last) and last.after.score > 0
}

test "a keen player meets every obstacle, calls flocks, and sees every change of mood" {
  var obstacles = Set<Obstacle>(), changes = Set<(Mood, Mood)>(), calls = 0
  for number in 1..=30 {
    for step in Player.keen.play_until_dawn(Night.new(number), random.new(number)) {
      Step { before, refusal, after, .. } = step
      if refusal is some(obstacle) { obstacles.add(obstacle) }
      was_alone = model.flocks_beside(before.glen, before.horse).is_empty()
      if was_alone and after.glen.follower() is not none { calls += 1 }
      for index, was in before.glen.flocks {
        changes.add((was.mood, after.glen.flocks[index].mood))
      }
    }
  }

  expect obstacles == Set.of(Obstacle.all) and changes.size == 9 and calls >= 30
}
