// Makes up the villagers who come out to wait for a ride.
import random { Rng }
import ./glen { Glen, Place }
import ./grid { Junction }
import ./routes { Leg }
import ./villager { Villager }

// Each slot on the roster has its own initial, which marks its villager on the map.
const names: List<List<Text>> = [
  ["Ailsa", "Angus", "Agnes", "Archie"],
  ["Bridie", "Blair", "Bessie", "Boyd"],
  ["Calum", "Catriona", "Conall", "Chrissie"],
  ["Dougal", "Davina", "Duncan", "Dolina"],
  ["Effie", "Ewan", "Elspeth", "Eachann"],
]

// How many villagers are out at once.
pub const slot_count = names.size

// A limit is one digit.
const max_limit = 9

// How far a limit may fall short of what a ducking needs, for gates and flocks to make up.
const max_shortfall = 2

const min_journey_steps = 3

// Once this many are bound for one place, a newcomer prefers another.
const full_party = 2

// A ride that a newcomer might ask for, and what ducking them on it needs.
type Journey { start: Junction, destination: Place, need: Int? }

// Where a newcomer would come out, and what ducking them would need, if the glen allowed it.
type Wish { start: Junction, need: Int }

// The newcomer waits at a junction where there's nothing and nobody else. The gates shouldn't fall
// short, since this panics if no such junction has a ducking within reach.
pub fn make(
  slot: Size,
  glen: Glen,
  horse: Junction,
  others: [Villager],
  edit rng: Rng,
) -> Villager {
  claim is_newcomer(result, glen)
  claim result.status is :waiting(at) and is_clear(at, glen, horse)
  claim every other in others { other.status != result.status }
  claim has_fair_chance(result, glen)

  wish = draw_wish(vacant_junctions(glen, horse, others), edit rng)

  // Other junctions are only tried when they have to be, so that a night's number keeps its game.
  journey = journey_as_wished(glen, wish, others)
    else journey_from_anywhere(glen, horse, wish, others)
    else panic("some vacant junction has a ducking within reach")
  Villager {
    name: rng.choice(names[slot]) else panic("each slot has names"),
    destination: journey.destination,
    limit: draw_limit(journey, edit rng),
    status: :waiting(journey.start),
  }
}

// A ride is dull if it passes the loch anyway, and hopeless if it goes nowhere near, so this aims
// for a middling need.
fn draw_wish(vacant: [Junction], edit rng: Rng) -> Wish {
  claim vacant.has(result.start)

  start = rng.choice(vacant) else panic("there are more junctions than villagers")
  Wish { start, need: rng.between(2, 7) }
}

// A limit is close to the need. One that's under it calls for a trick.
fn draw_limit(journey: Journey, edit rng: Rng) -> Size {
  need = journey.need else panic("a ducking that's within reach has a need")
  (need + rng.between(-max_shortfall, 4)).clamp(1, max_limit)
}

// The best journey from the junction that was wished for, if its ducking is within reach.
fn journey_as_wished(glen: Glen, wish: Wish, others: [Villager]) -> Journey? {
  best = best_of(journeys(glen, [wish.start]), wish, others) else panic("a glen has places")
  if is_within_reach(best.need) { best } else { none }
}

// The best of the journeys from every vacant junction whose ducking is within reach.
fn journey_from_anywhere(glen: Glen, horse: Junction, wish: Wish, others: [Villager]) -> Journey? {
  // There's always one in the glen that a night gives to `make`, so that doesn't panic.
  claim if gates_fall_short(glen) returns false
      and waiting_spots(glen).size == 38
      and others.size <= 5 {
    result is not none
  } by {
    has_room(glen, horse, others)
  }

  best_of(journeys_within_reach(glen, vacant_junctions(glen, horse, others)), wish, others)
}

fn journeys_within_reach(glen: Glen, starts: [Junction]) -> List<Journey> {
  // It's only empty if there are none.
  claim every at in starts {
    every place in glen.places {
      if ducking_need(glen, at, place.at) returns need {
        if is_within_reach(need) { not result.is_empty() }
      }
    }
  }

  journeys(glen, starts).filter(journey => is_within_reach(journey.need))
}

// From each of these junctions to each place.
fn journeys(glen: Glen, starts: [Junction]) -> List<Journey> {
  claim every journey in result { is_journey(journey, glen, starts) }
  claim every journey in result {
    journey.need == ducking_need(glen, journey.start, journey.destination.at)
  }

  claim every start in starts {
    every place in glen.places {
      any journey in result { journey.start == start and journey.destination == place }
    }
  }

  starts.flat_map(start => glen.places.map(destination => {
    Journey { start, destination, need: ducking_need(glen, start, destination.at) }
  }))
}

// The journey that best suits a newcomer. Their wish counts for less than a good destination.
fn best_of(choices: [Journey], wish: Wish, others: [Villager]) -> Journey? {
  claim if result is some(best) { choices.has(best) } else { choices.is_empty() }

  choices.min_by(journey => {
    is_near = grid.steps_between(journey.start, journey.destination.at) < min_journey_steps
    is_popular = others.count(other => other.destination == journey.destination) >= full_party
    steps_away = grid.steps_between(wish.start, journey.start)
    mismatch = journey.need.map(need => (need - wish.need).abs()) else 0
    (journey.need is none, is_near, is_popular, steps_away, mismatch)
  })
}

// Whether fewer than half of the junctions where a villager can wait have a ducking within reach.
pub fn gates_fall_short(glen: Glen) -> Bool {
  starts = waiting_spots(glen)
  2 * starts.count(at => has_ducking_within_reach(glen, at)) < starts.size
}

fn has_ducking_within_reach(glen: Glen, at: Junction) -> Bool {
  glen.places.any(place => is_within_reach(ducking_need(glen, at, place.at)))
}

// A ducking is within reach if a limit can come close enough to what it needs.
fn is_within_reach(need: Int?) -> Bool {
  // The claims about limits and gates rest on this, so it has one of its own.
  claim result == (need is some(suspicion) and suspicion <= 11)

  need is some(suspicion) and suspicion <= max_limit + max_shortfall
}

// The least suspicion that a ducking would raise, which is how much longer the journey is by way of
// the loch's shore. It leaves out the flocks, which will have moved on by then. A rider gets down
// on reaching `to`, so this is none if there's no way round it to the shore.
fn ducking_need(glen: Glen, from: Junction, to: Junction) -> Int? {
  open = Glen { ..glen, flocks: [] }.open_legs()
  way_round = open.filter(leg => leg.to != to)
  shores = open.filter(leg => leg.from == glen.loch).map(leg => leg.to)
  by_shore = shores.filter_map(shore => {
    to_shore = try routes.distance(way_round, from, shore)
    to_shore + furlongs(open, shore, to)
  })

  shortest = try by_shore.min()
  shortest - furlongs(open, from, to)
}

fn furlongs(open: [Leg], from: Junction, to: Junction) -> Int {
  routes.distance(open, from, to) else panic("gates alone cut nowhere off")
}

fn vacant_junctions(glen: Glen, horse: Junction, others: [Villager]) -> List<Junction> {
  claim every at in result { at != horse and is_vacant(glen, others, at) }

  // None is missed.
  claim every at: Junction {
    if at != horse and is_vacant(glen, others, at) { grid.junctions()[at] == at and result.has(at) }
  }

  grid.junctions().filter(at => at != horse and is_vacant(glen, others, at))
}

fn waiting_spots(glen: Glen) -> List<Junction> {
  grid.junctions().filter(at => is_vacant(glen, [], at))
}

fn is_vacant(glen: Glen, villagers: [Villager], at: Junction) -> Bool {
  at != glen.loch
    and glen.lanes.any(lane => lane.touches(at))
    and glen.places.all(place => place.at != at)
    and villagers.all(villager => villager.status != :waiting(at))
}

// Whether a villager is as they should be when they first come out.
pub spec fn is_newcomer(villager: Villager, glen: Glen) -> Bool {
  villager.status is :waiting(_)
    and villager.suspicion == 0
    and 1 <= villager.limit <= 9
    and glen.places.has(villager.destination)
}

// Whether neither the loch, a place nor the horse is at this junction.
pub spec fn is_clear(at: Junction, glen: Glen, horse: Junction) -> Bool {
  at != horse and at != glen.loch and every place in glen.places { place.at != at }
}

// Whether ducking a villager who is waiting needs 11 at most by this glen's gates, and their limit
// is at most 2 under that.
pub spec fn has_fair_chance(villager: Villager, glen: Glen) -> Bool {
  villager.status is :waiting(start)
    and ducking_need(glen, start, villager.destination.at) is some(need)
    and need <= 11
    and villager.limit >= need - 2
}

spec fn is_journey(journey: Journey, glen: Glen, starts: [Junction]) -> Bool {
  starts.has(journey.start) and glen.places.has(journey.destination)
}

// The horse and five villagers can't take all of the 19 junctions with a ducking within reach.
proof fn has_room(glen: Glen, horse: Junction, others: [Villager]) {
  require not gates_fall_short(glen), waiting_spots(glen).size == 38, others.size <= 5
  claim any at in waiting_spots(glen) {
    at != horse and is_vacant(glen, others, at) and has_ducking_within_reach(glen, at)
  }

  in_reach = waiting_spots(glen).filter(at => has_ducking_within_reach(glen, at))
  taken = others.map(other => if other.status is :waiting(at) { at } else { horse }) + [horse]
  prove in_reach.size >= 19
  prove in_reach.all_distinct(at => at)
  if every at in in_reach { taken.has(at) } { pigeonhole(in_reach, at => at, taken) }
}
