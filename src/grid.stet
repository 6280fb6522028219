// The grid on which junctions lie. A lane can only join two neighbors.

pub const columns = 9
pub const rows = 5
pub const junction_count = columns * rows

// Junctions are numbered row by row, from the northwest corner.
pub type Junction = Int where 0 <= it < junction_count

pub type Direction = west | north | south | east

pub fn junctions() -> List<Junction> { List.filled_by(junction_count, at => Junction(at)) }

pub fn column(at: Junction) -> Int { at % columns }

pub fn row(at: Junction) -> Int { at / columns }

// How far apart two junctions are on the grid, whatever lanes there may be.
pub fn steps_between(a: Junction, b: Junction) -> Int {
  (column(a) - column(b)).abs() + (row(a) - row(b)).abs()
}

// Whether `to` is the next junction in this direction, on a map with north at the top.
pub spec fn is_step(from: Junction, direction: Direction, to: Junction) -> Bool {
  (across, down) = (column(to) - column(from), row(to) - row(from))
  match direction {
    :west => across == -1 and down == 0
    :north => across == 0 and down == -1
    :south => across == 0 and down == 1
    :east => across == 1 and down == 0
  }
}

// Returns none at the edge of the grid.
pub fn neighbor(at: Junction, direction: Direction) -> Junction? {
  claim every to: Junction { (result == to) == is_step(at, direction, to) }

  match direction {
    :west => if column(at) > 0 { at - 1 } else { none }
    :east => if column(at) < columns - 1 { at + 1 } else { none }
    :north => Junction.of(at - columns)
    :south => Junction.of(at + columns)
  }
}

expect steps_between(2, 9) == 3
expect neighbor(0, :east) == 1 and neighbor(0, :south) == 9
expect neighbor(8, :east) is none and neighbor(9, :west) is none and neighbor(3, :north) is none

test "a step can be retraced" {
  at = each(junctions())
  (there, back): (Direction, Direction) =
    each((:west, :east), (:north, :south), (:south, :north), (:east, :west))
  if neighbor(at, there) is some(next) { expect neighbor(next, back) == at }
}
