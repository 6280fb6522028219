import ./glen { Place }
import ./landscape
import ./model
import ./night { Night }
import ./samples { small_glen }

expect shore_detour(small_glen(), 11, 9) == 0
expect shore_detour(small_glen(), 1, 2) == 2
expect shore_detour(small_glen(), 12, 11) is none

test "in any glen, many villagers can be ridden straight to the loch, and some can't" {
  var rng = random.new(each(1..=30)), easy = 0
  glen = landscape.generate(edit rng)
  for _ in 0..100 {
    villager = make(0, glen, glen.loch, [], edit rng)
    expect 1 <= villager.limit <= 9
    if model.limit_needed(glen, villager) is some(needed) and needed <= villager.limit { easy += 1 }
  }

  expect 33 <= easy <= 95
}

test "a newcomer avoids a place that two others are bound for" {
  var rng = random.new(each(1..=30))
  glen = landscape.generate(edit rng)
  first = make(0, glen, glen.loch, [], edit rng)
  expect make(2, glen, glen.loch, [first, first], edit rng).destination != first.destination
}

test "nobody in the west of night 60's glen is bound for the Manse, the only way to the loch" {
  villager = Night.new(60).villagers[each(0, 3)]
  expect villager.status is :waiting(12 | 19) and villager.destination.name != "Manse"
}

test "a newcomer still comes out if every place stands in the way of the loch" {
  var rng = random.new(each(1..=10))
  glen = Glen { ..small_glen(), places: [Place { name: "Inn", at: 10 }] }
  villager = make(0, glen, glen.loch, [], edit rng)
  expect model.limit_needed(glen, villager) is none and 7 <= villager.limit <= 9
}

test "ducking night 1's fifth villager needs 11 at most" {
  night = Night.new(1)
  expect model.limit_needed(night.glen, night.villagers[4]) is some(needed) and needed <= 11
}
