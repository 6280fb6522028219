import random

fn rows(night: Night) -> List<Text> {
  var session = ui.Session.new((78, 6))
  frame = session.render((edit provider) => with ui.View = edit provider { show(night) })
  frame.text().lines().map(line => copy line.trim_end())
}

test "the roster shows each villager's limit, and what each turn would do to a rider" {
  var night = Night.new(1)
  expect rows(night)[3] == "  Chrissie   Kirk  11    0/1 ○            waiting at (C)"
  night.act(:gallop(:west))
  expect rows(night)[0]
    == "  Villager   Bound for   Suspicion/limit  ←        ↑ 2 min  ↓ 1 min  → 1 min"
  expect rows(night)[3]
    == "♞ Chrissie   Kirk  11    0/1 ○                     +0       +2 off!  SPLASH"
  night.act(:gallop(:south))
  expect rows(night)[3] == "  Chrissie   Kirk        2/1 ●            hopped off"
}

fn forecast_cell(row: Str, direction: Direction) -> Text {
  var cell = ""
  for column, char in row.char_list() {
    if column >= 42 and (column - 42) / 9 == Int(direction) { cell.push_char(char) }
  }

  cell.trim()
}

test "what the screen forecasts is what happens" (seed: u32) {
  var night = Night.new(seed), player = random.stream(seed, 1)
  while not night.is_over() {
    direction = Direction.all[player.below(4)]
    before = copy night
    night.act(:gallop(direction)) catch obstacle {
      if obstacle is :flock { night.act(:graze) }
      continue
    }

    for slot, was in before.villagers {
      if was.status is not :aboard { continue }
      now = night.villagers[slot]
      happened: Text = match now.status {
        :gone(:ducked) => "SPLASH"
        :gone(:delivered) => "arrives"
        :gone(:hopped_off) => "+{now.suspicion - was.suspicion} off!"
        else => "+{now.suspicion - was.suspicion}"
      }

      expect forecast_cell(rows(before)[slot + 1], direction) == happened
    }
  }
}
