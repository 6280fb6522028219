fn picture(night: Night) -> Text {
  var frame = Frame.new((78, height))
  draw(edit frame, night)
  frame.text()
}

test "the map shows lanes with their lengths, gates, places and villagers" {
  text = picture(Night.new(4))
  lines = text.lines().map(line => line.trim_end())
  expect lines[0] == "  •        •────────•────────•──[ ]───•───2────•───2────•───3────•──────Croft"
  expect lines[3] == "  •────────•───2───Mill     (E)───────•───3────•═══════ ♞ ═══════•────────•"
  expect lines[6] == "Manse      •────────•────────•──baa→─(C)───────•        •────────•────────•"
  expect lines[9] == "  •────────•────────•──────Forge─3────•──[X]───•       (D)─[ ]──(A)──2────•"
}

test "nothing that matters is hidden" (seed: u32) {
  night = Night.new(seed)
  text = picture(night)
  for place in night.glen.places { expect text.contains(place.name) }
  for mark in ["(A)", "(B)", "(C)", "(D)", "(E)", "♞"] { expect text.contains(mark) }
  expect text.count("baa") == 3
  expect text.count("[X]") == night.glen.lanes.count(lane => lane.gate == :shut)
  expect text.count("[ ]") == night.glen.lanes.count(lane => lane.gate == :open)
}

test "a rider is drawn on the horse's back" {
  var night = Night.new(1)
  night.act(:gallop(:west))
  text = picture(night)
  expect text.contains("♞C") and text.contains("Loch") and not text.contains("(C)")
}
