import ./glen { Gate }
import ./model
import ./players { Player, Step }
import ./samples { kirk, mill, rider, small_glen }

fn night_at(horse: Junction, take villagers: List<Villager>) -> Night {
  // These are the rules that Night claims of its villagers.
  proved require every slot, villager in villagers {
    is_content(villager)
      and if villager.status is :waiting(at) {
        newcomers.is_clear(at, small_glen(), horse)
          and every other in villagers[..slot] { other.status != villager.status }
      }
  }

  Night { glen: small_glen(), horse, villagers, rng: random.new(1), dusk: small_glen() }
}

// Sets a lane's gate with no kick, if it has one. Only this module's tests may change a night, so
// newcomers.tests goes through this.
pub fn set_gate(edit night: Night, lane: Size, gate: Gate) {
  if night.glen.lanes[lane].gate is not none { night.glen.lanes[lane].gate = gate }
}

test "a splash scores one for each rider who is still aboard" {
  waiting = Villager { ..rider("Dougal", kirk(), 1), status: :waiting(10) }
  var night = night_at(1, [
    rider("Ailsa", kirk(), 1),
    rider("Blair", kirk(), 2),
    rider("Calum", mill(), 1),
    waiting,
  ])
  night.act(:gallop(:south))
  expect night.villagers.map(villager => villager.status)
    == [:gone(:hopped_off), :aboard, :aboard, :aboard]
  expect night.score == 0
  night.act(:gallop(:south))
  expect night.score == 3

  // Nobody is counted twice.
  night.act(:graze)
  night.act(:gallop(:north))
  expect night.score == 3
}

test "an honest ride scores nothing, and a newcomer takes the slot an action later" {
  var night = night_at(1, [rider("Ailsa", kirk(), 1)])
  night.act(:gallop(:east))
  expect night.score == 0 and night.villagers[0].status == :gone(:delivered)
  night.act(:graze)
  expect night.villagers[0].status is :waiting(_)
}

test "kicking a gate shut and grazing take a minute each, and raise no suspicion" {
  var night = night_at(1, [rider("Ailsa", kirk(), 0)])
  night.act(:kick_gate)
  night.act(:graze)
  night.act(:gallop(:south))
  expect night.villagers == [rider("Ailsa", kirk(), 0)] and night.minutes_left() == 147
}

test "an action that can't be done takes no time" {
  var night = night_at(0, [])
  expect night.act(:gallop(:north)) fails :no_lane
  expect night.act(:kick_gate) fails :no_gate
  expect night.minutes_left() == 150
}

test "a turn is judged before the flocks move" {
  var night = night_at(0, [rider("Ailsa", kirk(), 0)])
  night.glen.flocks = [Flock { from: 0, to: 1 }]
  for _ in 0..4 { night.act(:graze) }
  expect night.minutes_till_flocks_move() == 1 and night.glen.flocks == [Flock { from: 0, to: 1 }]
  night.act(:gallop(:south))
  expect night.glen.flocks == [Flock { from: 1, to: 10 }] and night.villagers[0].suspicion == 0
}

test "the flocks move in the middle of a long gallop" {
  var night = night_at(2, [])
  night.glen.flocks = [Flock { from: 13, to: 12 }]
  for _ in 0..4 { night.act(:graze) }
  night.act(:gallop(:south))
  expect night.minute == 6 and night.glen.flocks == [Flock { from: 12, to: 11 }]
}

test "a lane that's begun before dawn is finished" {
  var night = night_at(2, [])
  for _ in 0..149 { night.act(:graze) }
  expect not night.is_over()
  night.act(:gallop(:south))
  expect night.is_over() and night.minutes_left() == 0 and night.horse == 11
}

test "a night starts in the loch, with five villagers waiting apart" (seed: u32) {
  night = Night.new(seed)
  expect night.horse == night.glen.loch
  expect night.villagers.map(villager => villager.name[..1]).join("") == "ABCDE"
  for villager in night.villagers {
    expect villager.status is :waiting(at) and at != night.horse and at != villager.destination.at
    expect night.villagers.count(other => other.status == villager.status) == 1
  }
}

// These check one action, which led from `before` to `after`, against the spec.
fn check_horse(before: Night, action: Action, after: Night) {
  minutes = after.minute - before.minute
  if action is :gallop(direction) {
    expect after.horse == model.step(before.horse, direction)
    expect model.open_lane(before.glen, before.horse, after.horse) == minutes
  } else {
    expect after.horse == before.horse and minutes == 1
  }
}

fn check_glen(before: Night, action: Action, after: Night) {
  var expected = copy before.glen
  if action is :kick_gate {
    expected.lanes = model.lanes_after_kick(before.glen, before.horse)
  }

  expected.flocks = model.flocks_after(before.glen, before.horse, action)
  for minute in before.minute + 1..=after.minute {
    if minute % 5 != 0 { continue }
    for index, flock in copy expected.flocks {
      if flock.mood is :dozing { expected.flocks[index].mood = :wandering }
      if flock.mood is not :wandering { continue }
      to = after.glen.flocks[index].to
      expect model.flock_headings(expected, flock).has(to)
      expected.flocks[index] = Flock { from: flock.to, to }
    }
  }

  expect after.glen == expected
}

// These hold whatever the rules for leading, chasing and wandering may say.
fn check_flocks(night: Night) {
  followers = night.glen.flocks.filter(flock => flock.mood is :following)
  expect followers.size <= 1 and followers.all(flock => flock.to == night.horse)
  filled =
    night.glen.flocks.filter_map(flock => model.lane_between(night.glen, flock.from, flock.to))
  expect Set.of(filled.map(lane => lane.ends)).size == 3
  expect filled.all(lane => lane.gate is none and not lane.touches(night.glen.loch))
}

fn check_villagers(before: Night, after: Night) {
  expect after.villagers.size == 5
  var ducked = 0
  for slot, was in before.villagers {
    now = after.villagers[slot]
    match was.status {
      :waiting(at) if at == after.horse => expect now == Villager { ..was, status: :aboard }
      :waiting(_) => expect now == was
      :gone(_) => check_newcomer(after, slot)
      :aboard if after.horse == before.horse => expect now == was
      :aboard => {
        expect now == model.rider_after(before.glen, was, before.horse, after.horse)
        if after.horse == before.glen.loch { ducked += 1 }
      }
    }
  }

  expect after.score == before.score + ducked
}

fn check_newcomer(night: Night, slot: Size) {
  newcomer = night.villagers[slot]
  expect newcomer.name[..1] == "ABCDE"[slot..slot + 1]
  expect newcomer.suspicion == 0 and 1 <= newcomer.limit <= 9
  expect newcomer.status is :waiting(at)
    and at != night.horse
    and at != night.glen.loch
    and night.glen.places.all(place => place.at != at)
  expect night.villagers.count(other => other.status == newcomer.status) == 1
}

test "a whole night of random actions follows the plain model, and ends" (seed: u32) {
  steps = each(Player.aimless, :keen).steps(seed)
  for step in steps {
    Step { before, action, refusal, after } = step
    expect before.minute < 150 and refusal == model.refusal(before.glen, before.horse, action)
    if refusal is not none {
      expect after.glen == before.glen and after.minute == before.minute
      continue
    }

    check_horse(before, action, after)
    check_glen(before, action, after)
    check_flocks(after)
    check_villagers(before, after)
  }

  expect steps.last() is some(last) and last.after.minute >= 150
}
