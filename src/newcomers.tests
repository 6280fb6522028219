import ./glen { Lane, Place }
import ./landscape
import ./model
import ./night { Night }
import ./players { Player, Step }
import ./samples { rider, small_glen }

expect shore_detour(small_glen(), 11, 9) == 0
expect shore_detour(small_glen(), 1, 2) == 2
expect shore_detour(small_glen(), 12, 11) is none

test "in any glen, many villagers can be ridden straight to the loch, and some can't" {
  var rng = random.new(each(1..=30)), easy = 0
  glen = landscape.generate(edit rng)
  for _ in 0..100 {
    villager = make(0, glen, glen.loch, [], edit rng)
    expect 1 <= villager.limit <= 9
    if model.limit_needed(glen, villager) is some(needed) and needed <= villager.limit { easy += 1 }
  }

  expect 33 <= easy <= 95
}

test "a newcomer avoids a place that two others are bound for" {
  var rng = random.new(each(1..=30))
  glen = landscape.generate(edit rng)
  first = make(0, glen, glen.loch, [], edit rng)
  expect make(2, glen, glen.loch, [first, first], edit rng).destination != first.destination
}

test "nobody in the west of night 60's glen is bound for the Manse, the only way to the loch" {
  villager = Night.new(60).villagers[each(0, 3)]
  expect villager.status is :waiting(12 | 19) and villager.destination.name != "Manse"
}

test "ducking night 1's fifth villager needs 11 at most" {
  night = Night.new(1)
  expect model.limit_needed(night.glen, night.villagers[4]) is some(needed) and needed <= 11
}

test "each newcomer has a way to the loch, and a limit near what it needs" (seed: u32) {
  night = Night.new(seed)
  var falls_short = false
  dusk = copy night.glen
  for villager in night.villagers { expect model.has_fair_chance(dusk, villager) }
  for step in Player.keen.steps(seed) {
    Step { before, action, after, refusal: none } = step else continue
    if action is :kick_gate { falls_short = model.gates_fall_short(after.glen) }
    for slot, was in before.villagers {
      if was.status is not :gone(_) { continue }
      expect model.has_fair_chance(
        if falls_short { dusk } else { after.glen },
        after.villagers[slot],
      )
    }
  }
}

// One road, on which a ducking needs 18 from junction 1, 12 from 2, 6 from 3 and nothing from 4.
//
//     0 Kirk ─3─ 1 ─3─ 2 ─3─ 3 ─3─ 4 ─3─ 5 loch
fn long_road() -> Glen {
  lanes = List.filled_by(5, at => Lane { ends: (Junction(at), Junction(at + 1)), length: 3 })
  Glen { lanes, loch: 5, places: [Place { name: "Kirk", at: 0 }] }
}

fn waiting_at(at: Junction) -> Villager {
  Villager { ..rider("Blair", long_road().places[0], 1), status: :waiting(at) }
}

test "a newcomer finds the one free junction that needs 11 at most" {
  var rng = random.new(each(1..=20))
  expect make(0, long_road(), 4, [], edit rng).status == :waiting(3)
  expect make(0, long_road(), 5, [waiting_at(3)], edit rng).status == :waiting(4)
}
