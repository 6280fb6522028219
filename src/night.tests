import ./glen { Flock }
import ./model
import ./samples { kirk, mill, rider, small_glen }

fn night_at(horse: Junction, take villagers: List<Villager>) -> Night {
  Night { glen: small_glen(), horse, villagers, rng: random.new(1) }
}

test "a splash scores one for each rider who is still aboard" {
  waiting = Villager { ..rider("Dougal", kirk(), 1), status: :waiting(10) }
  var night = night_at(1, [
    rider("Ailsa", kirk(), 1),
    rider("Blair", kirk(), 2),
    rider("Calum", mill(), 1),
    waiting,
  ])
  night.act(:gallop(:south))
  expect night.villagers.map(villager => villager.status)
    == [:gone(:hopped_off), :aboard, :aboard, :aboard]
  expect night.score == 0
  night.act(:gallop(:south))
  expect night.score == 3

  // Nobody is counted twice.
  night.act(:graze)
  night.act(:gallop(:north))
  expect night.score == 3
}

test "an honest ride scores nothing, and a newcomer takes the slot an action later" {
  var night = night_at(1, [rider("Ailsa", kirk(), 1)])
  night.act(:gallop(:east))
  expect night.score == 0 and night.villagers[0].status == :gone(:delivered)
  night.act(:graze)
  expect night.villagers[0].status is :waiting(_)
}

test "kicking a gate shut and grazing take a minute each, and raise no suspicion" {
  var night = night_at(1, [rider("Ailsa", kirk(), 0)])
  night.act(:kick_gate)
  night.act(:graze)
  night.act(:gallop(:south))
  expect night.villagers == [rider("Ailsa", kirk(), 0)] and night.minutes_left() == 147
}

test "an action that can't be done takes no time" {
  var night = night_at(0, [])
  expect night.act(:gallop(:north)) fails :no_lane
  expect night.act(:kick_gate) fails :no_gate
  expect night.minutes_left() == 150
}

test "a turn is judged before the flocks move" {
  var night = night_at(0, [rider("Ailsa", kirk(), 0)])
  night.glen.flocks = [Flock { from: 0, to: 1 }]
  for _ in 0..4 { night.act(:graze) }
  expect night.minutes_till_flocks_move() == 1 and night.glen.flocks == [Flock { from: 0, to: 1 }]
  night.act(:gallop(:south))
  expect night.glen.flocks == [Flock { from: 1, to: 10 }] and night.villagers[0].suspicion == 0
}

test "a lane that's begun before dawn is finished" {
  var night = night_at(2, [])
  for _ in 0..149 { night.act(:graze) }
  expect not night.is_over()
  night.act(:gallop(:south))
  expect night.is_over() and night.minutes_left() == 0 and night.horse == 11
}

test "a night starts in the loch, with five villagers waiting apart" (seed: u32) {
  night = Night.new(seed)
  expect night.horse == night.glen.loch
  expect night.villagers.map(villager => villager.name[..1]).join("") == "ABCDE"
  for villager in night.villagers {
    expect villager.status is :waiting(at) and at != night.horse and at != villager.destination.at
    expect night.villagers.count(other => other.status == villager.status) == 1
  }
}

// Checks one action, which led from `before` to `after`, against the spec.
fn check_action(before: Night, after: Night) {
  has_moved = after.horse != before.horse
  is_splash = has_moved and after.horse == before.glen.loch
  minutes = if has_moved {
    model.open_lane(before.glen, before.horse, after.horse)
  } else {
    some(1)
  }

  expect minutes == after.minute - before.minute

  var ducked = 0
  for slot, was in before.villagers {
    now = after.villagers[slot]
    if was.status is :waiting(at) { expect (now.status is :aboard) == (at == after.horse) }
    if was.status is not :aboard { continue }
    goal = was.destination.at
    if not has_moved {
      expect now == was
    } else if is_splash {
      expect now.status == :gone(:ducked)
      ducked += 1
    } else {
      added = model.added_suspicion(before.glen, before.horse, after.horse, goal)
      expect now.suspicion == was.suspicion + added
      expect (now.status is :aboard) == (now.suspicion <= was.limit and after.horse != goal)
    }
  }

  expect after.score == before.score + ducked
}

test "a whole night of random actions follows the plain model, and ends" (seed: u32) {
  actions = Direction.all.map(direction => Action.gallop(direction)) + [:kick_gate, :graze]
  var night = Night.new(seed), player = random.stream(seed, 1)
  while not night.is_over() {
    before = copy night
    action = actions[player.below(actions.size)]
    refusal = model.refusal(night.glen, night.horse, action)
    night.act(action) catch obstacle {
      expect refusal == obstacle
      continue
    }

    expect refusal is none
    check_action(before, night)
  }
}
