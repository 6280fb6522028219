import ./model
import ./players { Player, Step, dusk_to_dawn }
import ./screens { forecast_cell }

pub fn rows(night: Night) -> List<Text> {
  var session = ui.Session.new((78, 6))
  frame = session.render((edit provider) => with ui.View = edit provider { show(night) })
  frame.text().lines().map(line => copy line.trim_end())
}

test "the roster shows each villager's limit, and what each turn would do to a rider" {
  var night = Night.new(1)
  expect rows(night)[3] == "  Chrissie   Kirk  11    0/1 ○            waiting at (C)"
  night.act(:gallop(:west))
  expect rows(night)[0]
    == "  Villager   Bound for   Suspicion/limit  ←        ↑ 2 min  ↓ 1 min  → 1 min"
  expect rows(night)[3]
    == "♞ Chrissie   Kirk  11    0/1 ○                     +0       +2 off!  SPLASH"
  night.act(:gallop(:south))
  expect rows(night)[3] == "  Chrissie   Kirk        2/1 ●            hopped off"
}

test "what the screen forecasts is what happens" (seed: u32) {
  for step in Player.galloping.steps(seed) {
    Step { before, action: :gallop(direction), after, refusal: none } = step else continue
    for slot, was in before.villagers {
      if was.status is not :aboard { continue }
      now = after.villagers[slot]
      happened: Text = match now.status {
        :gone(:ducked) => "SPLASH"
        :gone(:delivered) => "arrives"
        :gone(:hopped_off) => "+{now.suspicion - was.suspicion} off!"
        else => "+{now.suspicion - was.suspicion}"
      }

      expect forecast_cell(rows(before)[slot + 1], direction) == happened
    }
  }
}

// The table as the model has it, written out by none of the roster's code.
fn plain_rows(night: Night) -> List<Text> {
  var heading = "  Villager   Bound for   Suspicion/limit  "
  for direction in Direction.all {
    if night.minute >= 150 { break }
    to = model.step(night.horse, direction)
    note: Text = match model.refusal(night.glen, night.horse, :gallop(direction)) {
      none => "{model.open_lane(night.glen, night.horse, to) else panic("it's open")} min"
      some(:shut_gate) => "gate"
      some(:flock | :follower) => "sheep"
      else => ""
    }

    heading += "{plain_arrow(to - night.horse)} {note}".pad_end(9)
  }

  lines = [heading] + night.villagers.map(villager => plain_row(night, villager))
  lines.map(line => copy line.trim_end())
}

table plain_arrow(offset: Int) -> Str {
  -9   => "↑"
  -1   => "←"
  1    => "→"
  else => "↓"
}

fn plain_row(night: Night, villager: Villager) -> Text {
  Villager { name, destination, suspicion, limit, status } = villager
  distance: Text = match model.distance_left(night.glen, villager, night.horse) {
    _ if status is :gone(_) => ""
    some(furlongs) => "{furlongs}"
    none => "?"
  }

  var meter = "{suspicion}/{limit} "
  for dot in 1..=limit {
    meter += if dot <= suspicion { "●" } else { "○" }
  }

  outlook: Text = match status {
    :aboard if night.minute >= 150 => "still aboard, and dry"
    :aboard => Direction.all.map(way => plain_forecast(night, villager, way).pad_end(9)).join("")
    :waiting(_) => "waiting at ({name[..1]})"
    :gone(:delivered) => "arrived, and thanked you"
    :gone(:hopped_off) => "hopped off"
    :gone(:ducked) => "ducked!"
  }

  mark = if status is :aboard { "♞" } else { " " }
  "{mark} {name.pad_end(11)}{destination.name.pad_end(6)}{distance.pad_end(6)}"
    + "{meter.pad_end(17)}{outlook}"
}

fn plain_forecast(night: Night, rider: Villager, direction: Direction) -> Text {
  to = model.step(night.horse, direction)
  if model.open_lane(night.glen, night.horse, to) is none { return "" }
  after = model.rider_after(night.glen, rider, night.horse, to)
  match after.status {
    :gone(:ducked) => "SPLASH"
    :gone(:delivered) => "arrives"
    :gone(:hopped_off) => "+{after.suspicion - rider.suspicion} off!"
    else => "+{after.suspicion - rider.suspicion}"
  }
}

test "every cell of the table agrees with the plain model, from dusk to dawn" (seed: u32) {
  for night in dusk_to_dawn(seed) { expect rows(night) == plain_rows(night) }
}

test "a flock lengthens a villager's distance, and it's ? once no route is open" {
  var night = Night.new(1)
  while night.minute < 90 { night.act(:graze) }
  expect rows(night)[3].starts_with("  Chrissie   Kirk  25 ")
  while night.minute < 115 { night.act(:graze) }
  expect rows(night)[3].starts_with("  Chrissie   Kirk  ? ")
}
