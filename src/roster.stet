// The table of villagers, which forecasts what each turn would do to each rider.
import extra/term_ui as ui
import extra/tui { Run }
import ./glen { Obstacle }
import ./grid { Direction }
import ./night { Night }
import ./palette
import ./routes
import ./villager { Villager }

// Name, destination and suspicion, and then a column for each direction.
const column_widths: List<Size> = [13, 12, 17, 9, 9, 9, 9]

pub fn show(night: Night) {
  show_row(headings(night))
  for slot in 0..night.villagers.size { show_row(cells(night, slot)) }
}

// The last cell takes the rest of the row.
fn show_row(runs: [Run]) {
  ui.row(() => {
    for column, run in runs {
      width: ui.Length = if column == runs.size - 1 { :fill } else { :fixed(column_widths[column]) }
      ui.label(run.text, style: run.style, width: width)
    }
  })
}

fn headings(night: Night) -> List<Run> {
  titles = ["  Villager", "Bound for", "Suspicion/limit"]
  about = titles.map(text => Run { text, style: palette.faint })
  if night.is_over() { return about }
  about + Direction.all.map(direction => direction_heading(night, direction))
}

fn direction_heading(night: Night, direction: Direction) -> Run {
  turn = night.glen.leg_from(night.horse, direction) catch obstacle {
    return Run { text: "{arrow(direction)} {obstacle_name(obstacle)}", style: palette.faint }
  }

  Run { text: "{arrow(direction)} {turn.length} min", style: palette.strong }
}

table arrow(direction: Direction) -> Str {
  :west  => "←"
  :north => "↑"
  :south => "↓"
  :east  => "→"
}

table obstacle_name(obstacle: Obstacle) -> Str {
  :shut_gate          => "gate"
  :flock or :follower => "sheep"
  else                => ""
}

fn cells(night: Night, slot: Size) -> List<Run> {
  villager = night.villagers[slot]
  mark = if villager.status is :aboard { "♞" } else { " " }
  about: List<Run> = [
    Run { text: "{mark} {villager.name}", style: palette.villager(slot) },
    Run { text: journey(night, villager) },
    meter(villager),
  ]

  outlook: List<Run> = match villager.status {
    :aboard if night.is_over() => [Run { text: "still aboard, and dry", style: palette.faint }]
    :aboard => Direction.all.map(direction => forecast(night, slot, direction))
    :waiting(_) => [Run { text: "waiting at ({villager.initial()})", style: palette.faint }]
    :gone(:delivered) => [Run { text: "arrived, and thanked you", style: palette.caution }]
    :gone(:hopped_off) => [Run { text: "hopped off", style: palette.danger }]
    :gone(:ducked) => [Run { text: "ducked!", style: palette.splash }]
  }

  about + outlook
}

// The destination, and the length of the shortest open route to it.
fn journey(night: Night, villager: Villager) -> Text {
  place = villager.destination
  from = night.whereabouts(villager) else return place.name
  match routes.distance(night.glen.open_legs(), from, place.at) {
    some(furlongs) => "{place.name.pad_end(5)} {furlongs}"
    none => "{place.name.pad_end(5)} ?"
  }
}

fn meter(villager: Villager) -> Run {
  Villager { suspicion, limit, .. } = villager
  filled = min(suspicion, limit)
  style = match limit - suspicion {
    _ if villager.status is :waiting(_) => palette.plain
    room if room <= 0 => palette.danger
    1 => palette.caution
    else => palette.good
  }

  Run { text: "{suspicion}/{limit} {"●".repeat(filled)}{"○".repeat(limit - filled)}", style }
}

fn forecast(night: Night, slot: Size, direction: Direction) -> Run {
  everyone = night.forecast(direction) catch _ { return Run { text: "" } }
  rider = everyone[slot]
  extra = rider.suspicion - night.villagers[slot].suspicion
  match rider.status {
    :aboard if extra == 0 => Run { text: "+0", style: palette.good }
    :aboard => Run { text: "+{extra}", style: palette.caution }
    :gone(:delivered) => Run { text: "arrives", style: palette.danger }
    :gone(:hopped_off) => Run { text: "+{extra} off!", style: palette.danger }
    :gone(:ducked) => Run { text: "SPLASH", style: palette.splash }
    :waiting(_) => panic("a rider never goes back to waiting")
  }
}
