// What the screen shows, and what each key does.
import extra/term_ui as ui
import extra/tui { Key }
import ./app { App, random_night }
import ./help
import ./map
import ./news
import ./night { Action }
import ./palette
import ./roster

const page_columns = 80
const page_rows = 24
const spray_frame_time = 90ms
const quit_hints = "y quit   any other key stay"

const closing_keys: List<Key> = [:enter, :escape, :char(' '), :char('?')]

const action_keys: List<(Action, List<Key>)> = [
  (:gallop(:west), [:left, :char('a'), :char('h')]),
  (:gallop(:north), [:up, :char('w'), :char('k')]),
  (:gallop(:south), [:down, :char('s'), :char('j')]),
  (:gallop(:east), [:right, :char('d'), :char('l')]),
  (:kick_gate, [:char(' ')]),
  (:graze, [:char('g')]),
  (:bleat, [:char('b')]),
]

// This runs again after every key or timer, so change the state only inside a handler.
pub fn show(edit app: App) {
  ui.with_size((columns, rows) => {
    if columns < page_columns or rows < page_rows {
      ui.text(
        "This horse needs a terminal of {page_columns} by {page_rows}. Enlarge it, or press q."
      )
      if ui.is_pressed(:char('q')) { ui.quit() }
    } else {
      margins = (Size((columns - page_columns) / 2), Size((rows - page_rows) / 2))
      ui.column(padding: margins, () => if app.shows_help {
        help_page(edit app)
      } else {
        game_page(edit app)
      })

      offer_to_quit(edit app)
    }
  })
}

// q lies beside keys that are used in play, so it asks first if there's a night to lose.
fn offer_to_quit(edit app: App) {
  if app.asks_to_quit {
    quit_dialog(edit app)
  } else if ui.is_pressed(:char('q')) {
    if app.night.is_under_way() { app.asks_to_quit = true } else { ui.quit() }
  }
}

fn quit_dialog(edit app: App) {
  ui.dialog("quit", "Quit before dawn?", () => {
    ui.label("This night won't be saved.", align: :center)
    ui.label(quit_hints, style: palette.strong, align: :center)
    ui.intercept_keys(event => {
      match event {
        :key(:char('c'), :ctrl) => return false  // The event loop ends the game at Ctrl-C.
        :key(:char('y'), :plain) => ui.quit()
        :key(_, _) => app.asks_to_quit = false
        else => return false
      }

      true
    })
  })
}

fn help_page(edit app: App) {
  help.show()
  for key in closing_keys {
    if ui.is_pressed(key) { app.shows_help = false }
  }
}

fn game_page(edit app: App) {
  ui.column(padding: (1, 0), () => board(app))
  if app.night.is_over() {
    dawn_dialog(edit app)
  } else if app.asks_which_way {
    take_chase_answer(edit app)
  } else {
    take_actions(edit app)
  }

  if app.spray_age is not none and ui.every("spray", spray_frame_time) { app.spread_spray() }
  if ui.is_pressed(:tab) { app.trace_next() }
  if ui.is_pressed(:char('?')) { app.shows_help = true }
}

// No key that's used in play closes this, so one that's held down can't skip the score.
fn dawn_dialog(edit app: App) {
  ui.dialog("dawn", "The cock crows", width: :fixed(58), gap: 1, () => {
    ui.label(app.summary(), style: palette.splash, align: :center)
    ui.label(news.verdict(app.night.score), align: :center)
    ui.label("n new night   r same night again   q quit", style: palette.faint, align: :center)
    if ui.is_pressed(:char('n')) { app = App.new(random_night()) }
    if ui.is_pressed(:char('r')) { app = App.new(app.number) }
    if ui.is_pressed(:char('q')) { ui.quit() }
  })
}

fn take_actions(edit app: App) {
  for (action, keys) in action_keys {
    for key in keys {
      if ui.is_pressed(key) { app.act(action) }
    }
  }

  if ui.is_pressed(:char('c')) { app.begin_chase() }
}

// A gallop key says which way, and any other only withdraws the question.
fn take_chase_answer(edit app: App) {
  ui.intercept_keys(event => {
    :key(key, mods) = event else return false
    if event is :key(:char('c'), :ctrl) { return false }
    app.asks_which_way = false
    for (action, keys) in action_keys {
      if action is :gallop(way) and keys.has(key) and mods == :plain { app.act(:chase(way)) }
    }

    true
  })
}

fn board(app: App) {
  heading(app)
  ui.canvas(height: :fixed(map.height), (edit frame) => {
    map.draw(edit frame, app.night, app.traced)
    if app.spray_age is some(age) { map.draw_spray(edit frame, app.night.glen.loch, age) }
  })

  // The dawn dialog covers the row below the map, so the caption then moves to the bottom line.
  ui.column(height: :fixed(1), () => if not app.night.is_over() { route_caption(app) })
  roster.show(app.night)
  ui.column(height: :fixed(2), () => ui.text(app.news))
  ui.row(() => {
    style = if app.asks_which_way { palette.strong } else { palette.faint }
    ui.label(key_hints(app), style: style, width: :fill)
    if app.night.is_over() { route_caption(app) }
  })
}

fn key_hints(app: App) -> Str {
  if app.asks_to_quit { return quit_hints }
  if app.asks_which_way {
    return "Chase which way?   ←↑↓→ chase   any other key cancel"
  }

  if app.night.is_over() { return "n new night   r same night   q quit" }
  "←↑↓→ gallop  Space kick  g graze  b bleat  c chase  Tab routes  ? help  q quit"
}

fn route_caption(app: App) {
  slot = app.traced else return
  villager = app.night.villagers[slot]
  (name, place) = (villager.name, villager.destination.name)
  caption = match app.night.route_of(villager) {
    some(_) => "{name}'s route to the {place}"
    none if villager.status is :gone(_) => "{name}'s ride to the {place} has ended"
    none => "{name} has no open route to the {place}"
  }

  ui.label(caption, style: palette.villager(slot))
}

fn heading(app: App) {
  left = app.night.minutes_left()
  ui.row(gap: 3, () => {
    ui.label("A Perfectly Ordinary Horse", style: palette.strong, width: :fill)
    ui.label("Ducked {app.night.score}", style: palette.splash)
    ui.label("Sheep move in {app.night.minutes_till_flocks_move()}")
    ui.label("Dawn in {left} min", style: if left <= 20 { palette.danger } else { palette.plain })
  })
}
