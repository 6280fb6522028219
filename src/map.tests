import ./games { play }
import ./model
import ./players { dusk_to_dawn }
import ./screens { lane_cells }

pub fn picture(night: Night, traced: Size? = none) -> Text {
  var frame = Frame.new((78, height))
  draw(edit frame, night, traced)
  frame.text()
}

test "the map shows lanes with their lengths, gates, places and villagers" {
  text = picture(Night.new(4))
  lines = text.lines().map(line => line.trim_end())
  expect lines[0] == "  •        •────────•────────•──[ ]───•───2────•───2────•───3────•──────Croft"
  expect lines[3] == "  •────────•───2───Mill     (E)───────•───3────•═══════ ♞ ═══════•────────•"
  expect lines[6] == "Manse      •────────•────────•──ba2→─(C)───────•        •────────•────────•"
  expect lines[9] == "  •────────•────────•──────Forge─3────•──[X]───•       (D)─[ ]──(A)──2────•"
}

test "nothing that matters is hidden" (seed: u32) {
  night = Night.new(seed)
  text = picture(night)
  for place in night.glen.places { expect text.contains(place.name) }
  for mark in ["(A)", "(B)", "(C)", "(D)", "(E)", "♞"] { expect text.contains(mark) }
  expect text.count("baa") + text.count("ba2") + text.count("ba3") == 3
  expect text.count("[X]") == night.glen.lanes.count(lane => lane.gate == :shut)
  expect text.count("[ ]") == night.glen.lanes.count(lane => lane.gate == :open)
}

test "a rider is drawn on the horse's back" {
  var night = Night.new(1)
  night.act(:gallop(:west))
  text = picture(night)
  expect text.contains("♞C") and text.contains("Loch") and not text.contains("(C)")
}

// The map's lines, without the trees, tufts and ripples.
fn without_scenery(text: Str) -> List<Text> {
  bare = text.replace("♣", " ").replace(",", " ").replace("~", " ")
  bare.lines().map(line => copy line.trim_end())
}

// The map as the help page explains it, written out a line at a time by none of the map's code.
// Each junction has five cells, and there are four between it and the next.
fn plain_map(night: Night) -> List<Text> {
  var lines = List<Text>()
  for row in 0..5 {
    var level = "", below = "", further = ""
    for at in row * 9..row * 9 + 9 {
      level += plain_junction(night, at) + plain_lane_east(night.glen, at)
      below += " {plain_lane_south(night.glen, at)}".pad_end(9)
      further += "  {stroke(night.glen, at, at + 9)}".pad_end(9)
    }

    lines.push(level)
    if row < 4 { lines.extend([below, further]) }
  }

  lines.map(line => copy line.trim_end())
}

fn plain_junction(night: Night, at: Int) -> Text {
  label = plain_label(night, at)
  spare = 5 - label.char_count()
  expect spare >= 0
  stroke(night.glen, at, at - 1).repeat(spare - spare / 2)
    + label
    + stroke(night.glen, at, at + 1).repeat(spare / 2)
}

// Only the horse may hide anything, and then just the name of the place where it stands.
fn plain_label(night: Night, at: Int) -> Text {
  var labels = night.glen.places.filter(place => place.at == at).map(place => place.name)
  var riders = ""
  if at == night.glen.loch { labels.push("Loch") }
  if at == night.horse { labels.clear() }
  for villager in night.villagers {
    if villager.status is :waiting(there) and there == at { labels.push("({villager.name[..1]})") }
    if villager.status is :aboard { riders += villager.name[..1] }
  }

  if at == night.horse {
    labels.push(match riders.size {
      0..=2 => " ♞{riders} "
      3..=4 => "♞{riders}"
      else => "♞A-E"
    })
  }

  expect labels.size <= 1
  labels.first() else "•"
}

fn plain_lane_east(glen: Glen, at: Int) -> Text {
  line = stroke(glen, at, at + 1)
  if plain_flock(glen, at, at + 1) is some(word) { return "{word}→" }
  if plain_flock(glen, at + 1, at) is some(word) { return "←{word}" }
  plain_mark(glen, at, at + 1, line, line) + line
}

fn plain_lane_south(glen: Glen, at: Int) -> Text {
  if plain_flock(glen, at, at + 9) is some(word) { return "{word}↓" }
  if plain_flock(glen, at + 9, at) is some(word) { return "{word}↑" }
  plain_mark(glen, at, at + 9, stroke(glen, at, at + 9), " ")
}

fn plain_flock(glen: Glen, from: Int, to: Int) -> Text? {
  flock = try glen.flocks.first_where(flock => flock.from == from and flock.to == to)
  lane = model.lane_between(glen, from, to) else panic("a flock is in a lane")
  match (flock.mood, lane.length) {
    (:wandering, 1) => "baa"
    (:following, 1) => "BAA"
    (:dozing, 1) => "zzz"
    (:wandering, length) => "ba{length}"
    (:following, length) => "BA{length}"
    (:dozing, length) => "zz{length}"
  }
}

// The three cells that show a lane's gate or its length.
fn plain_mark(glen: Glen, a: Int, b: Int, line: Str, margin: Str) -> Text {
  lane = model.lane_between(glen, a, b) else return "   "
  match (lane.gate, lane.length) {
    (none, 1) => "{margin}{line}{margin}"
    (none, length) => "{margin}{length}{margin}"
    (some(:open), 1) => "[ ]"
    (some(:shut), 1) => "[X]"
    else => panic("a gate hides this lane's length")
  }
}

fn stroke(glen: Glen, a: Int, b: Int) -> Str {
  if model.lane_between(glen, a, b) is none { return " " }
  match ((a - b).abs() == 1, a == glen.loch or b == glen.loch) {
    (true, false) => "─"
    (true, true) => "═"
    (false, false) => "│"
    (false, true) => "║"
  }
}

test "the map shows every lane, gate, flock and villager, all night long" (seed: u32) {
  for night in dusk_to_dawn(seed) { expect without_scenery(picture(night)) == plain_map(night) }
}

// A lane's length as a player reads it: the number in the lane's cells, or 1 if there's none.
fn length_shown(lines: [Text], lane: Lane) -> Int {
  numbers = lane_cells(lines, lane.ends.0, lane.ends.1).chars.filter_map(cell => "{cell}".to_int())
  expect numbers.size <= 1
  numbers.first() else 1
}

test "every lane's length can be read, whatever else is on the map, all night long" (seed: u32) {
  var rng = random.new(seed)
  for night in dusk_to_dawn(seed) {
    lines = picture(night, Size.of(rng.between(-1, 4))).lines().map(line => copy line)
    for lane in night.glen.lanes { expect length_shown(lines, lane) == lane.length }
  }
}

test "a horse with all five aboard doesn't hide the gate beside it" {
  night = play(8, "dsadwdwwdwsdaaawaasasaaw").night()
  expect night.villagers.all(villager => villager.status is :aboard)
  expect picture(night).contains("♞A-E[ ]")
  expect without_scenery(picture(night)) == plain_map(night)
}

// The lanes that are drawn with a heavy line, each as its western or northern end and its other.
fn heavy_lanes(text: Str) -> List<(Int, Int)> {
  var lanes = List<(Int, Int)>()
  for y, line in text.lines() {
    for x, cell in line.char_list() {
      at = y / 3 * 9 + x / 9
      if cell == '━' and x % 9 == 8 { lanes.push((at, at + 1)) }
      if cell == '┃' and y % 3 == 2 { lanes.push((at, at + 9)) }
    }
  }

  lanes
}

// Walks the heavy line from the villager to their destination. Any shortest route will do.
fn check_route(night: Night, slot: Size) {
  villager = night.villagers[slot]
  text = picture(night, slot)
  expect text.replace("━", "─").replace("┃", "│") == picture(night)
  shortest = model.distance_left(night.glen, villager, night.horse) else {
    expect text == picture(night)
    return
  }

  var at = model.whereabouts(villager, night.horse) else panic("they have a route")
  var lanes = heavy_lanes(text), walked = 0
  while lanes.find_where(lane => lane.0 == at or lane.1 == at) is some(index) {
    (a, b) = lanes.remove(index)
    walked += model.open_lane(night.glen, a, b) else panic("the route takes a closed lane")
    at = if at == a { b } else { a }
    expect at != night.glen.loch
  }

  expect lanes.is_empty() and at == Int(villager.destination.at) and walked == shortest
}

test "a traced route is a shortest open one, and hides nothing, all night long" (seed: u32) {
  var rng = random.new(seed)
  for night in dusk_to_dawn(seed) { check_route(night, rng.below(5)) }
}
