import ./games { play }
import ./glen { Lane, Place }
import ./landscape
import ./model
import ./news
import ./night { Action, Night, set_gate }
import ./players { Player, Step }
import ./samples { rider, small_glen }

expect ducking_need(small_glen(), 11, 9) == 0
expect ducking_need(small_glen(), 1, 2) == 2
expect ducking_need(small_glen(), 12, 11) is none

test "in any glen, many villagers can be ridden straight to the loch, and some can't" {
  var rng = random.new(each(1..=30)), easy = 0
  glen = landscape.generate(edit rng)
  for _ in 0..100 {
    villager = make(0, glen, glen.loch, [], edit rng)
    expect 1 <= villager.limit <= 9
    if model.limit_needed(glen, villager) is some(needed) and needed <= villager.limit { easy += 1 }
  }

  expect 33 <= easy <= 95
}

test "a newcomer avoids a place that two others are bound for" {
  var rng = random.new(each(1..=30))
  glen = landscape.generate(edit rng)
  first = make(0, glen, glen.loch, [], edit rng)
  expect make(2, glen, glen.loch, [first, first], edit rng).destination != first.destination
}

test "nobody in the west of night 60's glen is bound for the Manse, the only way to the loch" {
  villager = Night.new(60).villagers[each(0, 3)]
  expect villager.status is :waiting(12 | 19) and villager.destination.name != "Manse"
}

test "ducking night 1's fifth villager needs 11 at most" {
  night = Night.new(1)
  expect model.limit_needed(night.glen, night.villagers[4]) is some(needed) and needed <= 11
}

// One road, on which a ducking needs 18 from junction 1, 12 from 2, 6 from 3 and nothing from 4.
//
//     0 Kirk ─3─ 1 ─3─ 2 ─3─ 3 ─3─ 4 ─3─ 5 loch
fn long_road() -> Glen {
  lanes = List.filled_by(5, at => Lane { ends: (Junction(at), Junction(at + 1)), length: 3 })
  Glen { lanes, loch: 5, places: [Place { name: "Kirk", at: 0 }] }
}

fn waiting_at(at: Junction) -> Villager {
  Villager { ..rider("Blair", long_road().places[0], 1), status: :waiting(at) }
}

test "a newcomer finds the one vacant junction that needs 11 at most" {
  var rng = random.new(each(1..=20))
  expect make(0, long_road(), 4, [], edit rng).status == :waiting(3)
  expect make(0, long_road(), 5, [waiting_at(3)], edit rng).status == :waiting(4)
}

// A night keeps the first glen that its number gives, unless that one falls short.
fn check_dusk(number: Int) {
  var rng = random.new(number)
  (first, night) = (landscape.generate(edit rng), Night.new(number))
  expect model.waiting_spots(night.glen).size == 38 and model.spots_within_reach(night.glen) >= 19
  expect night.glen == first or model.spots_within_reach(first) < 19
  expect Night.new(number).glen == night.glen
  for villager in night.villagers {
    expect model.limit_needed(night.glen, villager) is some(needed) and needed <= 11
  }
}

test "night 183's glen isn't hopeless, and is the same each time" { check_dusk(183) }

test "a glen with a ducking within reach from 18 junctions is replaced, and one with 19 is kept" {
  (number, spots) = each((3457, 18), (11386, 19))
  var rng = random.new(number)
  expect model.spots_within_reach(landscape.generate(edit rng)) == spots
  check_dusk(number)
}

test "at dusk, at least half of the junctions have a ducking within reach" (seed: u32) {
  check_dusk(seed)
}

test "the gates fall short with a ducking within reach from 18 junctions, and not with 19" {
  (number, spots) = each((652, 18), (1996, 19))
  var night = Night.new(number)
  for lane in 0..night.glen.lanes.size { set_gate(edit night, lane, :shut) }
  expect model.spots_within_reach(night.glen) == spots
  expect news.of_action(:kick_gate, night, night).contains("Few folk") == (spots == 18)
}

const gate_swings = "The gate swings. It must have been the wind."
const gate_warning = "The gate swings. Few folk can be ducked while the gates stand so."

test "a kick that leaves the gates falling short brings a warning, and any other doesn't" {
  expect model.spots_within_reach(play(16, "aa ").night().glen) == 5
  expect play(16, "aa ").shows(gate_warning)
  expect play(16, "aa  ").shows(gate_swings)
  expect play(1, "sdd ").shows(gate_swings)
}

test "while night 16's gate is shut, Calum comes out just as he would if it were open" {
  game = play(16, "aa ddg")
  calum = game.night().villagers[2]
  expect calum.name == "Calum" and calum.status == :waiting(18) and game.shows("Dawn in 140")
  expect calum.destination.name == "Manse" and calum.limit == 9
  expect calum == play(16, "aagddg").night().villagers[2]

  // The map and the table still go by the gates as they stand.
  expect game.shows("•──[X]───•───3────•═══") and game.shows("Ewan       Manse 15")
}

test "once night 16's gate is open again, Catriona comes out by the gates as they stand" {
  catriona = play(16, "aa  ddg").night().villagers[2]
  expect catriona.name == "Catriona" and catriona.status == :waiting(4)
  expect catriona.destination.name == "Croft" and catriona.limit == 9
}

test "on night 42964, both kicks bring a warning, and no newcomer after them is hopeless" {
  keys = "swswsaaw w swwsssddaadwds"
  dusk = Night.new(42964).glen
  var newcomers = 0
  for typed in keys.find_or_end(' ')..keys.size {
    (before, after) = (play(42964, keys[..typed]).night(), play(42964, keys[..typed + 1]).night())
    for slot, now in after.villagers {
      if before.villagers[slot].status is :gone(_) and now.status is :waiting(_) {
        expect model.limit_needed(dusk, now) is some(need) and need <= 11 and now.limit >= need - 2
        newcomers += 1
      }
    }
  }

  expect newcomers > 0
  expect play(42964, each("swswsaaw ", "swswsaaw w ")).shows(gate_warning)
}

test "a kick that opens a gate still brings the warning, if the gates still fall short" {
  game = play(42964, "swswsaaw w  ")
  horse = game.night().horse
  expect game.screen().lane(horse, model.step(horse, :east)) == "[ ]─"
  expect model.gates_fall_short(game.night().glen)
  expect game.screen().news() == gate_warning and game.shows("Dawn in 135")
}

// The villagers whom this action would have brought out, if the gates had stood as at dusk.
fn villagers_by_dusks_gates(take night: Night, dusk: Glen, action: Action) -> List<Villager>? {
  for index, lane in dusk.lanes {
    if lane.gate is some(gate) { set_gate(edit night, index, gate) }
  }

  night.act(if action is :kick_gate { :graze } else { action }) catch _ { return none }
  night.villagers
}

// Checks that each newcomer has a fair chance by the right gates, and that each kick's news is
// true.
fn check_newcomers(dusk: Glen, steps: [Step]) {
  var falls_short = model.gates_fall_short(steps[0].before.glen)
  for step in steps {
    Step { before, action, after, refusal: none } = step else continue
    if action is :kick_gate {
      falls_short = model.gates_fall_short(after.glen)
      expect news.of_action(action, before, after).contains("Few folk") == falls_short
    }

    for slot, was in before.villagers {
      if was.status is not :gone(_) { continue }
      newcomer = after.villagers[slot]
      expect model.has_fair_chance(if falls_short { dusk } else { after.glen }, newcomer)
      if falls_short and villagers_by_dusks_gates(before, dusk, action) is some(expected) {
        expect newcomer == expected[slot]
      }
    }
  }
}

test "from dusk to dawn, each newcomer has a fair chance" (seed: u32) {
  dusk = Night.new(seed)
  for villager in dusk.villagers { expect model.has_fair_chance(dusk.glen, villager) }
  check_newcomers(dusk.glen, Player.keen.steps(seed))
}

// Only about one night in 200 has gates that can fall short, so random ones would seldom do.
const fragile_nights: List<Int> = [16, 307, 549, 652, 1996, 2414, 41782, 42964]

test "with most of the gates shut, each newcomer still has a fair chance" (seed: u32) {
  var rng = random.stream(seed, 1)
  dusk = Night.new(rng.choice(fragile_nights + [Int(seed)]) else panic("there are nights"))
  var night = copy dusk
  for index, lane in dusk.glen.lanes {
    if lane.gate is not none and rng.chance(0.8) { set_gate(edit night, index, :shut) }
  }

  check_newcomers(dusk.glen, Player.keen.play_until_dawn(night, rng))
}
