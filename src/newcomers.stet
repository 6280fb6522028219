// Makes up the villagers who come out to wait for a ride.
import random { Rng }
import ./glen { Glen }
import ./grid { Junction }
import ./routes { Leg }
import ./villager { Villager }

// Each slot on the roster has its own initial, which marks its villager on the map.
const names: List<List<Text>> = [
  ["Ailsa", "Angus", "Agnes", "Archie"],
  ["Bridie", "Blair", "Bessie", "Boyd"],
  ["Calum", "Catriona", "Conall", "Chrissie"],
  ["Dougal", "Davina", "Duncan", "Dolina"],
  ["Effie", "Ewan", "Elspeth", "Eachann"],
]

// How many villagers are out at once.
pub const slot_count = names.size

// A limit is one digit.
const max_limit = 9
const min_journey_steps = 3

// Once this many are bound for one place, a newcomer prefers another.
const full_party = 2

// Whether a villager is as they should be when they first come out.
pub spec fn is_newcomer(villager: Villager, glen: Glen) -> Bool {
  villager.status is :waiting(_)
    and villager.suspicion == 0
    and 1 <= villager.limit <= 9
    and glen.places.has(villager.destination)
}

// Whether neither the loch, a place nor the horse is at this junction.
pub spec fn is_clear(at: Junction, glen: Glen, horse: Junction) -> Bool {
  at != horse and at != glen.loch and every place in glen.places { place.at != at }
}

// The newcomer waits at a junction where there's nothing and nobody else.
pub fn make(
  slot: Size,
  glen: Glen,
  horse: Junction,
  others: [Villager],
  edit rng: Rng,
) -> Villager {
  claim is_newcomer(result, glen)
  claim result.status is :waiting(at) and is_clear(at, glen, horse)
  claim every other in others { other.status != result.status }

  free = grid.junctions().filter(at => at != horse and is_free(glen, others, at))
  start = rng.choice(free) else panic("there are more junctions than villagers")

  // A ride is dull if it passes the loch anyway, and hopeless if it goes nowhere near. So aim for a
  // middling detour, and set the limit close to it. A limit that falls short calls for a trick.
  wanted = rng.between(2, 7)
  destination = glen.places.min_by(place => {
    is_near = grid.steps_between(start, place.at) < min_journey_steps
    is_popular = others.count(other => other.destination == place) >= full_party
    detour = shore_detour(glen, start, place.at)
    (detour is none, is_near, is_popular, detour.map(extra => (extra - wanted).abs()) else 0)
  }) else panic("a glen has places")

  // If every place stands in the way of the loch, no limit is enough.
  needed = shore_detour(glen, start, destination.at) else max_limit
  Villager {
    name: rng.choice(names[slot]) else panic("each slot has names"),
    destination,
    limit: (needed + rng.between(-2, 4)).clamp(1, max_limit),
    status: :waiting(start),
  }
}

// How much longer a journey is by way of the loch's shore. The flocks will have moved on by then.
// A rider gets down on reaching `to`, so this is none if there's no way round it to the shore.
fn shore_detour(glen: Glen, from: Junction, to: Junction) -> Int? {
  open = Glen { ..glen, flocks: [] }.open_legs()
  way_round = open.filter(leg => leg.to != to)
  shores = open.filter(leg => leg.from == glen.loch).map(leg => leg.to)
  by_shore = shores.filter_map(shore => {
    to_shore = try routes.distance(way_round, from, shore)
    to_shore + furlongs(open, shore, to)
  })

  shortest = try by_shore.min()
  shortest - furlongs(open, from, to)
}

fn furlongs(open: [Leg], from: Junction, to: Junction) -> Int {
  routes.distance(open, from, to) else panic("gates alone cut nowhere off")
}

fn is_free(glen: Glen, villagers: [Villager], at: Junction) -> Bool {
  at != glen.loch
    and glen.lanes.any(lane => lane.touches(at))
    and glen.places.all(place => place.at != at)
    and villagers.all(villager => villager.status != :waiting(at))
}
