// What the screen shows, and which keys work, once the night is over.
import ./games { grazing, play }

test "nothing moves after dawn" {
  expect play(1, grazing(150) + "ad").screen() == play(1, grazing(150)).screen()
}

test "dawn brings the score, and r plays the same night again" {
  whole_night = "ad" + grazing(148)
  expect play(1, whole_night).shows("Night 1: you ducked 1 villager.")
  expect play(1, whole_night).shows("damp stockings")
  expect play(1, whole_night + "r").screen() == play(1).screen()
  expect play(1, whole_night + "n").shows("Ducked 0   Sheep move in 5   Dawn in 150 min")
}

test "the verdict on five duckings is better than the one on four" {
  gallops = "dssadsaawwwdasadwd"
  (four, five) = (play(4, gallops + grazing(129)), play(4, gallops + "dswa" + grazing(125)))
  expect four.shows("you ducked 4 villagers") and four.shows("There's some talk of damp stockings.")
  expect five.shows("you ducked 5 villagers")
  expect five.shows("Every washing line in the glen is full.")
}

test "a splash in the last minute counts" {
  game = play(1, "a" + grazing(148) + "d")
  row = game.screen().villager_row(2)
  expect row.starts_with("Chrissie") and row.ends_with("ducked!")
  expect game.shows("Night 1: you ducked 1 villager.")
}

test "a night can't be thrown away by a stray key" {
  expect play(1, "ad" + each("n", "r")).screen() == play(1, "ad").screen()
}

test "at dawn, the bottom line offers n, r and q, and no other key" {
  expect play(1, grazing(150)).screen().bottom_line() == "n new night   r same night   q quit"
}

test "at dawn, the table has no direction headings and no forecasts" {
  last_minute = play(1, "a" + grazing(148)).screen()
  expect last_minute.villager_row(2).ends_with("+0       +2 off!  SPLASH")

  at_dawn = play(1, "a" + grazing(149)).screen()
  expect at_dawn.table()[0] == "Villager   Bound for   Suspicion/limit"
  expect at_dawn.villager_row(2)
    == "♞ Chrissie   Kirk  13    0/1 ○            still aboard, and dry"
  for (slot, initial) in [(0, "A"), (1, "B"), (3, "D"), (4, "E")] {
    expect at_dawn.villager_row(slot).ends_with("waiting at ({initial})")
  }
}

test "the longest caption fits beside the keys at dawn" {
  expect play(73, "\t\t\t" + grazing(150)).screen().bottom_line()
    == "n new night   r same night   q quit    Catriona has no open route to the Forge"
}
