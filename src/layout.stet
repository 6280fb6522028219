// What makes a glen playable. These are only used in claims.
import ./glen { Flock, Glen, Lane }
import ./grid { Junction }
import ./routes { Leg }

// Whether the lanes are ones that the map can show and the keys can reach. A gate is drawn in
// place of a length, and a kick has no aim.
pub spec fn are_well_laid(lanes: [Lane]) -> Bool {
  every index, lane in lanes {
    grid.steps_between(lane.ends.0, lane.ends.1) == 1
      and (lane.gate is none or lane.length == 1)
      and every other in lanes[..index] {
        lane.gate is none
          or other.gate is none
          or not (other.touches(lane.ends.0) or other.touches(lane.ends.1))
      }
  }
}

// Whether no two lanes join the same pair of junctions.
pub spec fn are_distinct(lanes: [Lane]) -> Bool {
  every index, lane in lanes {
    every other in lanes[..index] { not other.joins(lane.ends.0, lane.ends.1) }
  }
}

// Whether no two flocks share a lane.
pub spec fn are_apart(flocks: [Flock]) -> Bool {
  every index, flock in flocks {
    every other in flocks[..index] { not other.fills(flock.from, flock.to) }
  }
}

// Whether lanes with no gates join up all the dry land. They do if there's no way to paint it in
// two colors without such a lane running from one color to the other.
pub spec fn is_joined_up(lanes: [Lane], loch: Junction) -> Bool {
  every colors: List<Bool> {
    if keeps_to_colors(lanes, loch, colors) { is_one_color(colors, loch) }
  }
}

// Whether each dry lane with no gate has the same color at both ends.
pub spec fn keeps_to_colors(lanes: [Lane], loch: Junction, colors: [Bool]) -> Bool {
  colors.size == grid.junction_count and every lane in lanes {
    lane.gate is not none or lane.touches(loch) or colors[lane.ends.0] == colors[lane.ends.1]
  }
}

pub spec fn is_one_color(colors: [Bool], loch: Junction) -> Bool {
  every a, color in colors {
    every b, other in colors { a == loch or b == loch or color == other }
  }
}

// However the gates stand, only a flock can leave a rider with no open route.
pub proof fn gates_cut_nowhere_off(glen: Glen, from: Junction, goal: Junction) {
  require is_joined_up(glen.lanes, glen.loch), glen.flocks.is_empty()
  require from != glen.loch, goal != glen.loch
  claim if glen.open_legs() returns open {
    if routes.shortest(open, from, goal) returns route { route is not none }
  }

  if glen.open_legs() returns open {
    prove every lane in glen.lanes {
      if lane.gate is none and not lane.touches(glen.loch) {
        open.has(Leg { from: lane.ends.0, to: lane.ends.1, length: lane.length })
          and open.has(Leg { from: lane.ends.1, to: lane.ends.0, length: lane.length })
      }
    }

    // If there were no route, the junctions that have one and those that don't would be two colors.
    prove every colors: List<Bool> {
      if routes.shuts_out(open, colors, from, goal) {
        keeps_to_colors(glen.lanes, glen.loch, colors)
      }
    }
  }
}
