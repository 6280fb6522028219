import ./glen { Flock }
import ./grid { Direction }
import ./samples { kirk, mill, rider, small_glen }

fn Villager.fate(self, glen: Glen, from: Junction, direction: Direction) -> (Size, Status) {
  next = @after(glen, glen.leg_from(from, direction))
  (next.suspicion, next.status)
}

test "each rider judges a turn by their own destination" {
  expect rider("Ailsa", kirk(), 9).fate(small_glen(), 1, :south) == (2, :aboard)
  expect rider("Blair", mill(), 9).fate(small_glen(), 1, each(:south, :west)) == (0, :aboard)
}

test "a rider stays at their limit, and hops off past it" {
  expect rider("Ailsa", kirk(), 2).fate(small_glen(), 1, :south) == (2, :aboard)
  expect rider("Ailsa", kirk(), 1).fate(small_glen(), 1, :south) == (2, :gone(:hopped_off))
}

test "suspicion adds up, and a good turn takes none away" {
  wary = Villager { ..rider("Ailsa", kirk(), 3), suspicion: 2 }
  expect wary.fate(small_glen(), 10, :north) == (2, :aboard)
  expect wary.fate(small_glen(), 10, :east) == (3, :aboard)
  expect wary.fate(small_glen(), 10, :west) == (4, :gone(:hopped_off))
}

test "a shut gate makes a detour look innocent" {
  var glen = small_glen()
  glen.swing_gate(1)
  expect rider("Ailsa", kirk(), 0).fate(glen, 1, :south) == (0, :aboard)
}

test "a flock makes a detour look innocent" {
  glen = Glen { ..small_glen(), flocks: [Flock { from: 0, to: 1 }] }
  expect rider("Ailsa", kirk(), 0).fate(small_glen(), 0, :south) == (2, :gone(:hopped_off))
  expect rider("Ailsa", kirk(), 0).fate(glen, 0, :south) == (0, :aboard)
}

test "a rider gets down at their destination" {
  expect rider("Ailsa", kirk(), 9).fate(small_glen(), 1, :east) == (0, :gone(:delivered))
}

test "the lane into the loch gives no chance to leave" {
  expect rider("Ailsa", kirk(), 0).fate(small_glen(), 10, :south) == (0, :gone(:ducked))
}

test "a villager mounts when the horse comes, and doesn't mind how it got there" {
  waiting = Villager { ..rider("Ailsa", kirk(), 0), status: :waiting(10) }
  expect waiting.fate(small_glen(), 1, :south) == (0, :aboard)
  expect waiting.fate(small_glen(), 1, :west) == (0, :waiting(10))
}
