// Makes up the villagers who come out to wait for a ride.
import random { Rng }
import ./glen { Glen }
import ./grid { Junction }
import ./villager { Villager }

// Each slot on the roster has its own initial, which marks its villager on the map.
const names: List<List<Text>> = [
  ["Ailsa", "Angus", "Agnes", "Archie"],
  ["Bridie", "Blair", "Bessie", "Boyd"],
  ["Calum", "Catriona", "Conall", "Chrissie"],
  ["Dougal", "Davina", "Duncan", "Dolina"],
  ["Effie", "Ewan", "Elspeth", "Eachann"],
]

// How many villagers are out at once.
pub const slot_count = names.size

const max_limit = 6
const min_journey_steps = 4

// The newcomer waits at a junction where there's nothing and nobody else.
pub fn make(
  slot: Size,
  glen: Glen,
  horse: Junction,
  others: [Villager],
  edit rng: Rng,
) -> Villager {
  claim result.status is :waiting(_) and result.suspicion == 0

  free = grid.junctions().filter(at => at != horse and is_empty(glen, others, at))
  start = rng.choice(free) else panic("there are more junctions than villagers")
  distant = glen.places.filter(place => grid.steps_between(start, place.at) >= min_journey_steps)
  Villager {
    name: rng.choice(names[slot]) else panic("each slot has names"),
    destination: rng.choice(distant) else rng.choice(glen.places) else panic("a glen has places"),
    limit: rng.between(1, max_limit),
    status: :waiting(start),
  }
}

fn is_empty(glen: Glen, villagers: [Villager], at: Junction) -> Bool {
  at != glen.loch
    and glen.places.all(place => place.at != at)
    and villagers.all(villager => villager.status != :waiting(at))
}
