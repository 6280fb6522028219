import ./games { play }

test "the help fits on the screen, and the game waits behind it" {
  expect play(1, "?").shows("Press Enter") and not play(1, "?").shows("…")
  expect play(1, "a?dg" + each("\r", " ", "?")).screen() == play(1, "a").screen()
}

test "the help explains the keys and symbols for working the sheep, and what they're good for" {
  expect play(1, "?").shows(
    each(
      "b      bleat: lead a flock, or let it go",
      "       (flocks hear it one gallop away)",
      "c ←↑↓→ chase a flock beside you that way",
      "BAA→   a flock, following you",
      "zzz→   a chased flock, dozing",
      "Lead or chase a flock to close a rider's best route.",
    )
  )
}

test "the help explains the number in a flock" {
  expect play(1, "?").shows("ba3→   a flock, in a lane 3 long")
}
