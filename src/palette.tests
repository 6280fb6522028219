// These read the colors off the whole screen. They name no style of the palette's, so that a
// mistake in the palette is caught too.
import random
import extra/tui { Frame, Run }
import ./app { App }
import ./games { Game, play }
import ./players { Player }
import ./screens { map_runs, villager_runs }

// The style of `text`, which has to be in this row and all in one style.
fn style_of(row: [Run], text: Str) -> Style {
  row.first_where(run => run.text.contains(text))?.style else panic("no run has {text}")
}

fn route_colors(screen: Frame) -> List<Color> {
  heavy = map_runs(screen).filter(run => run.text.contains("━") or run.text.contains("┃"))
  heavy.map(run => run.style.color)
}

test "Chrissie's safe turn is green, the one that loses her is red, and her splash is cyan" {
  row = villager_runs(play(1, "a").frame, 2)
  expect style_of(row, "+0").color == :green
  expect style_of(row, "+2 off!").color == :red
  expect style_of(row, "SPLASH").color == :cyan
}

test "Bridie's route has the color of her name, and not that of Angus's" {
  screen = play(1, "\t\t").frame
  angus = style_of(villager_runs(screen, 0), "Angus").color
  bridie = style_of(villager_runs(screen, 1), "Bridie").color
  colors = route_colors(screen)
  expect not colors.is_empty() and colors.all(color => color == bridie) and bridie != angus
}

test "the horse and its rider are in reverse video" {
  expect style_of(map_runs(play(1, "a").frame), "♞C").reverse
}

// The color that a cell of the table should have, or none if it isn't a forecast.
fn forecast_color(cell: Str) -> Color? {
  match cell {
    "SPLASH" => :cyan
    "arrives" => :red
    "+0" => :green
    _ if cell.ends_with("off!") => :red
    _ if cell.starts_with("+") => :yellow
    else => none
  }
}

fn check_forecasts(row: [Run]) {
  for run in row {
    // Neighboring cells of one style may share a run.
    for cell in run.text.split_text("  ") {
      if forecast_color(cell.trim()) is some(color) { expect run.style.color == color }
    }
  }
}

fn check_colors(app: App) {
  screen = Game.new(app).frame
  on_map = map_runs(screen)
  reversed = on_map.filter(run => run.style.reverse)
  expect reversed.size == 1 and reversed[0].text.contains("♞")

  var taken: List<Color> = [:usual]
  for slot, villager in app.night.villagers {
    row = villager_runs(screen, slot)
    check_forecasts(row)
    color = style_of(row, villager.name).color
    expect not taken.has(color)
    taken.push(color)
    if villager.status is :waiting(_) {
      expect style_of(on_map, "({villager.name[..1]})").color == color
    }

    if app.traced == slot { expect route_colors(screen).all(other => other == color) }
  }
}

test "forecasts, villagers, routes and the horse have their colors all night long" (seed: u32) {
  var app = App.new(seed), rng = random.new(seed)
  for step in Player.keen.steps(seed) {
    if rng.chance(0.3) { app.trace_next() }

    // Spray may cover anything near the loch.
    while app.spray_age is not none { app.spread_spray() }
    check_colors(app)
    app.act(step.action)
  }
}
