// Lays out a random glen.
import graph { UnionFind }
import random { Rng }
import ./glen { Flock, Glen, Lane, Place }
import ./grid { Direction, Junction }
import ./layout
import ./routes { Length }

const place_names: List<Text> = ["Kirk", "Mill", "Inn", "Forge", "Manse", "Croft"]
const lane_lengths: List<Length> = [1, 1, 1, 1, 2, 2, 3]
const max_gates = 7
const plain_loops = 10
const slipways = 2
const flock_count = 3

pub fn generate(edit rng: Rng) -> Glen {
  claim layout.are_well_laid(result.lanes) and layout.is_joined_up(result.lanes, result.loch)
  claim every flock in result.flocks { result.is_on_pasture(flock) and flock.mood is :wandering }
  claim layout.are_distinct(result.lanes) and layout.are_apart(result.flocks)

  inland = grid.junctions().filter(at => neighbors(at).size == 4)
  loch = rng.choice(inland) else panic("the grid has a middle")
  var glen = Glen { lanes: [], loch }
  add_dry_lanes(edit glen, edit rng)
  for shore in rng.sample(neighbors(loch), slipways) {
    glen.lanes.push(Lane { ends: (shore, loch), length: 1 })
  }

  add_places(edit glen, edit rng)
  pastures = rng.sample(glen.lanes.filter(lane => glen.suits_flock(lane)), flock_count)
  glen.flocks = pastures.map(lane => Flock { from: lane.ends.0, to: lane.ends.1 })
  glen
}

fn neighbors(at: Junction) -> List<Junction> {
  claim every other: Junction { result.has(other) == (grid.steps_between(at, other) == 1) }
  claim result.all_distinct(other => other)

  Direction.all.filter_map(direction => grid.neighbor(at, direction))
}

// A tree of lanes with no gates joins every dry junction, so shutting gates can't cut one off.
// Gates go only on the lanes that are added to make loops.
fn add_dry_lanes(edit glen: Glen, edit rng: Rng) {
  proved require grid.column(glen.loch) > 0 and grid.row(glen.loch) > 0
  claim if layout.are_well_laid(old glen.lanes) { layout.are_well_laid(glen.lanes) }
  claim layout.is_joined_up(glen.lanes, glen.loch)
  claim if (old glen.lanes).is_empty() {
    layout.are_distinct(glen.lanes) and every lane in glen.lanes { not lane.touches(glen.loch) }
  }

  var pairs = dry_pairs(glen.loch), joined = UnionFind.new(), gates = 0, loops = 0
  spec in_order = pairs
  rng.shuffle(edit pairs)
  proof permutation_distinct(pairs, in_order, pair => pair)
  for done, (a, b) in pairs {
    invariant if (old glen.lanes).is_empty() {
      layout.are_distinct(glen.lanes) and every lane in glen.lanes { pairs[..done].has(lane.ends) }
    }

    invariant every pair in pairs[..done] {
      joined.smallest_in_set(pair.0) == joined.smallest_in_set(pair.1)
    }

    // Junctions that have been joined are linked by lanes with no gates.
    invariant every colors: List<Bool> {
      if layout.keeps_to_colors(glen.lanes, glen.loch, colors) {
        every x: Junction {
          every y: Junction {
            if joined.smallest_in_set(x) == joined.smallest_in_set(y) { colors[x] == colors[y] }
          }
        }
      }
    }

    length = rng.choice(lane_lengths) else panic("there are lengths to choose from")
    if joined.union(a, b) {
      glen.lanes.push(Lane { ends: (a, b), length })
    } else if gates < max_gates and not glen.has_gate_beside(a) and not glen.has_gate_beside(b) {
      // A junction has one gate at most, so that a kick needs no aim. A gated lane is short, so
      // that shutting it matters.
      glen.lanes.push(Lane {
        ends: (a, b),
        length: 1,
        gate: if gates % 3 == 0 { :shut } else { :open },
      })

      gates += 1
    } else if loops < plain_loops {
      glen.lanes.push(Lane { ends: (a, b), length })
      loops += 1
    }
  }

  prove every at: Junction {
    at == glen.loch or joined.smallest_in_set(at) == joined.smallest_in_set(0)
  } by {
    joins_the_corner(joined, glen.loch, at)
  }
}

// From any dry junction, there's a dry step north or west, until the corner is reached.
proof fn joins_the_corner(joined: UnionFind, loch: Junction, at: Junction) {
  require grid.column(loch) > 0, grid.row(loch) > 0
  require every pair: (Junction, Junction) {
    if is_dry_pair(pair, loch) {
      joined.smallest_in_set(pair.0) == joined.smallest_in_set(pair.1)
    }
  }

  claim at == loch or joined.smallest_in_set(at) == joined.smallest_in_set(0)
  decreases at

  if at == 0 or at == loch { return }
  north = at - grid.columns
  next = Junction(if north < 0 or north == loch { at - 1 } else { north })
  prove is_dry_pair((next, at), loch)
  joins_the_corner(joined, loch, next)
}

spec fn is_dry_pair(pair: (Junction, Junction), loch: Junction) -> Bool {
  (a, b) = pair
  a < b and grid.steps_between(a, b) == 1 and a != loch and b != loch
}

// Each pair of neighboring junctions, apart from those with the loch.
fn dry_pairs(loch: Junction) -> List<(Junction, Junction)> {
  claim every pair: (Junction, Junction) { result.has(pair) == is_dry_pair(pair, loch) }
  claim result.all_distinct(pair => pair)

  var pairs = List<(Junction, Junction)>()
  for done, a in grid.junctions() {
    invariant every pair: (Junction, Junction) {
      pairs.has(pair) == (is_dry_pair(pair, loch) and pair.0 < done)
    }

    around = neighbors(a)
    for tried, b in around {
      invariant every pair: (Junction, Junction) {
        pairs.has(pair)
          == (is_dry_pair(pair, loch)
            and (pair.0 < a or (pair.0 == a and around[..tried].has(pair.1))))
      }

      if a < b and a != loch and b != loch { pairs.push((a, b)) }
    }
  }

  pairs
}

// Each place goes as far as it can from the loch and the earlier places, to spread them out.
fn add_places(edit glen: Glen, edit rng: Rng) {
  var taken: List<Junction> = [glen.loch]
  for name in place_names {
    // Only a few sites are tried, or every glen would have a place in each corner.
    sites = rng.sample(grid.junctions().filter(at => not taken.has(at)), 12)
    at = sites.max_by(site => taken.map(other => grid.steps_between(site, other)).min() else 0)
      else panic("there are more junctions than places")
    taken.push(at)
    glen.places.push(Place { name, at })
  }
}
