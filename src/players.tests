// Chooses the actions of a test that plays a whole night.
import random { Rng }
import ./glen { Mood, Obstacle }
import ./grid { Direction }
import ./model
import ./night { Action, Night }

// An aimless player seldom has a rider for long. A keen one fetches villagers and makes for the
// loch, but still takes some random actions, including ones that are refused. Both often work a
// flock that's beside them or within earshot.
pub type Player = aimless | keen

pub fn Player.choose(self, night: Night, edit rng: Rng) -> Action {
  is_near_flock = not model.hearing_junctions(night.glen, night.horse).is_empty()
  if rng.chance(if is_near_flock { 0.3 } else { 0.02 }) {
    return if rng.chance(0.4) { :bleat } else { :chase(Direction.all[rng.below(4)]) }
  }

  if self is :keen and rng.chance(0.7) and way_to_goal(night) is some(direction) {
    return :gallop(direction)
  }

  actions = Direction.all.map(direction => Action.gallop(direction)) + [:kick_gate, :graze]
  actions[rng.below(actions.size)]
}

fn way_to_goal(night: Night) -> Direction? {
  distances = model.distances(night.glen, goal(night))
  ways = Direction.all.filter_map(direction => {
    next = model.step(night.horse, direction)
    length = try model.open_lane(night.glen, night.horse, next)
    (length + try distances.get(next), direction)
  })

  ways.min_by(way => way.0).map(way => way.1)
}

// The loch if there are riders, unless another villager waits close by.
fn goal(night: Night) -> Int {
  waiting = night.villagers.filter_map(villager => {
    :waiting(at) = villager.status else return none
    at
  })

  nearest = waiting.min_by(at => grid.steps_between(night.horse, at)) else return night.glen.loch
  has_riders = night.villagers.any(villager => villager.status is :aboard)
  if has_riders and grid.steps_between(night.horse, nearest) > 2 {
    night.glen.loch
  } else {
    nearest
  }
}

test "a keen player scores, so the tests that use one reach splashes" {
  var night = Night.new(each(1..=3)), rng = random.new(1)
  while not night.is_over() {
    night.act(Player.keen.choose(night, edit rng)) catch _ {}
  }

  expect night.score > 0
}

test "a keen player meets every obstacle, calls flocks, and sees every change of mood" {
  var obstacles = Set<Obstacle>(), changes = Set<(Mood, Mood)>(), calls = 0
  for number in 1..=30 {
    var night = Night.new(number), rng = random.new(number)
    while not night.is_over() {
      before = copy night.glen.flocks
      was_alone = model.flocks_beside(night.glen, night.horse).is_empty()
      night.act(Player.keen.choose(night, edit rng)) catch obstacle { obstacles.add(obstacle) }
      if was_alone and night.glen.follower() is not none { calls += 1 }
      for index, flock in night.glen.flocks { changes.add((before[index].mood, flock.mood)) }
    }
  }

  expect obstacles == Set.of(Obstacle.all) and changes.size == 9 and calls >= 30
}
