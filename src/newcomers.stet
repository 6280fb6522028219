// Makes up the villagers who come out to wait for a ride.
import random { Rng }
import ./glen { Glen, Place }
import ./grid { Junction }
import ./routes { Leg }
import ./villager { Villager }

// Each slot on the roster has its own initial, which marks its villager on the map.
const names: List<List<Text>> = [
  ["Ailsa", "Angus", "Agnes", "Archie"],
  ["Bridie", "Blair", "Bessie", "Boyd"],
  ["Calum", "Catriona", "Conall", "Chrissie"],
  ["Dougal", "Davina", "Duncan", "Dolina"],
  ["Effie", "Ewan", "Elspeth", "Eachann"],
]

// How many villagers are out at once.
pub const slot_count = names.size

// A limit is one digit.
const max_limit = 9

// How far a limit may fall short of what a ducking needs, for gates and flocks to make up.
const max_shortfall = 2

const min_journey_steps = 3

// Once this many are bound for one place, a newcomer prefers another.
const full_party = 2

// A ride that a newcomer might ask for. `needed` is the suspicion that a ducking would raise, or
// none if the destination stands in the way of the loch.
type Journey { start: Junction, destination: Place, needed: Int? }

// Whether a limit can come close enough to what a ducking needs.
fn is_fair(needed: Int?) -> Bool {
  // The claims about limits and glens rest on this, so it has one of its own.
  claim result == (needed is some(need) and need <= 11)

  needed is some(need) and need <= max_limit + max_shortfall
}

// Whether at least half of the junctions where a villager can wait have a fair journey.
pub fn is_fair_glen(glen: Glen) -> Bool {
  starts = waiting_spots(glen)
  2 * starts.count(at => has_fair_journey(glen, at)) >= starts.size
}

fn waiting_spots(glen: Glen) -> List<Junction> {
  grid.junctions().filter(at => is_free(glen, [], at))
}

fn has_fair_journey(glen: Glen, at: Junction) -> Bool {
  glen.places.any(place => is_fair(shore_detour(glen, at, place.at)))
}

// The horse and five villagers can't take all of a fair glen's 19 fair junctions.
proof fn has_room(glen: Glen, horse: Junction, others: [Villager]) {
  require is_fair_glen(glen), waiting_spots(glen).size == 38, others.size <= 5
  claim any at in waiting_spots(glen) {
    at != horse and is_free(glen, others, at) and has_fair_journey(glen, at)
  }

  fair = waiting_spots(glen).filter(at => has_fair_journey(glen, at))
  taken = others.map(other => if other.status is :waiting(at) { at } else { horse }) + [horse]
  prove fair.size >= 19
  prove fair.all_distinct(at => at)
  if every at in fair { taken.has(at) } { pigeonhole(fair, at => at, taken) }
}

// Whether a villager is as they should be when they first come out.
pub spec fn is_newcomer(villager: Villager, glen: Glen) -> Bool {
  villager.status is :waiting(_)
    and villager.suspicion == 0
    and 1 <= villager.limit <= 9
    and glen.places.has(villager.destination)
}

// Whether neither the loch, a place nor the horse is at this junction.
pub spec fn is_clear(at: Junction, glen: Glen, horse: Junction) -> Bool {
  at != horse and at != glen.loch and every place in glen.places { place.at != at }
}

// Whether ducking a villager who is waiting needs 11 at most by this glen's gates, and their limit
// is at most 2 under that.
pub spec fn has_fair_chance(villager: Villager, glen: Glen) -> Bool {
  villager.status is :waiting(start)
    and shore_detour(glen, start, villager.destination.at) is some(need)
    and need <= 11
    and villager.limit >= need - 2
}

// The newcomer waits at a junction where there's nothing and nobody else. The glen should be a fair
// one, since this panics if no such junction has a fair journey.
pub fn make(
  slot: Size,
  glen: Glen,
  horse: Junction,
  others: [Villager],
  edit rng: Rng,
) -> Villager {
  claim is_newcomer(result, glen)
  claim result.status is :waiting(at) and is_clear(at, glen, horse)
  claim every other in others { other.status != result.status }
  claim has_fair_chance(result, glen)

  free = grid.junctions().filter(at => at != horse and is_free(glen, others, at))

  // No free junction is missed.
  prove every at: Junction {
    if at != horse and is_free(glen, others, at) { grid.junctions()[at] == at and free.has(at) }
  }

  drawn = rng.choice(free) else panic("there are more junctions than villagers")

  // A ride is dull if it passes the loch anyway, and hopeless if it goes nowhere near. So aim for a
  // middling detour, and set the limit close to it. A limit that falls short calls for a trick.
  wanted = rng.between(2, 7)
  var journey =
    best_of(journeys(glen, [drawn]), drawn, wanted, others) else panic("a glen has places")

  // Other junctions are only tried when they have to be, so that a night's number keeps its game.
  if not is_fair(journey.needed) {
    fair = journeys(glen, free).filter(other => is_fair(other.needed))

    // No fair journey is missed.
    prove every at in free {
      every place in glen.places {
        if shore_detour(glen, at, place.at) returns need {
          if is_fair(need) { not fair.is_empty() }
        }
      }
    }

    // So the panic below can't be reached in a night's glen.
    prove if is_fair_glen(glen) and waiting_spots(glen).size == 38 and others.size <= 5 {
      not fair.is_empty()
    } by {
      has_room(glen, horse, others)
    }

    journey =
      best_of(fair, drawn, wanted, others) else panic("a fair glen has fair junctions to spare")
  }

  needed = journey.needed else panic("a fair journey has a way to the loch")
  Villager {
    name: rng.choice(names[slot]) else panic("each slot has names"),
    destination: journey.destination,
    limit: (needed + rng.between(-max_shortfall, 4)).clamp(1, max_limit),
    status: :waiting(journey.start),
  }
}

spec fn is_journey(journey: Journey, glen: Glen, starts: [Junction]) -> Bool {
  starts.has(journey.start) and glen.places.has(journey.destination)
}

// From each of these junctions to each place.
fn journeys(glen: Glen, starts: [Junction]) -> List<Journey> {
  claim every journey in result { is_journey(journey, glen, starts) }
  claim every journey in result {
    journey.needed == shore_detour(glen, journey.start, journey.destination.at)
  }

  claim every start in starts {
    every place in glen.places {
      any journey in result { journey.start == start and journey.destination == place }
    }
  }

  starts.flat_map(start => glen.places.map(destination => {
    Journey { start, destination, needed: shore_detour(glen, start, destination.at) }
  }))
}

// The journey that best suits a newcomer who would start at `drawn`, with a detour of `wanted`.
fn best_of(choices: [Journey], drawn: Junction, wanted: Int, others: [Villager]) -> Journey? {
  claim if result is some(best) { choices.has(best) } else { choices.is_empty() }

  choices.min_by(journey => {
    is_near = grid.steps_between(journey.start, journey.destination.at) < min_journey_steps
    is_popular = others.count(other => other.destination == journey.destination) >= full_party
    steps_away = grid.steps_between(drawn, journey.start)
    mismatch = journey.needed.map(need => (need - wanted).abs()) else 0
    (journey.needed is none, is_near, is_popular, steps_away, mismatch)
  })
}

// How much longer a journey is by way of the loch's shore. The flocks will have moved on by then.
// A rider gets down on reaching `to`, so this is none if there's no way round it to the shore.
fn shore_detour(glen: Glen, from: Junction, to: Junction) -> Int? {
  open = Glen { ..glen, flocks: [] }.open_legs()
  way_round = open.filter(leg => leg.to != to)
  shores = open.filter(leg => leg.from == glen.loch).map(leg => leg.to)
  by_shore = shores.filter_map(shore => {
    to_shore = try routes.distance(way_round, from, shore)
    to_shore + furlongs(open, shore, to)
  })

  shortest = try by_shore.min()
  shortest - furlongs(open, from, to)
}

fn furlongs(open: [Leg], from: Junction, to: Junction) -> Int {
  routes.distance(open, from, to) else panic("gates alone cut nowhere off")
}

fn is_free(glen: Glen, villagers: [Villager], at: Junction) -> Bool {
  at != glen.loch
    and glen.lanes.any(lane => lane.touches(at))
    and glen.places.all(place => place.at != at)
    and villagers.all(villager => villager.status != :waiting(at))
}
