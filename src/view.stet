// What the screen shows, and what each key does.
import extra/term_ui as ui
import extra/tui { Key }
import ./app { App, random_night }
import ./help
import ./map
import ./news
import ./night { Action }
import ./palette
import ./roster

const page_columns = 80
const page_rows = 24
const spray_frame_time = 90ms
const quit_hints = "y quit   any other key stay"

const closing_keys: List<Key> = [:enter, :escape, :char(' '), :char('?')]

const action_keys: List<(Action, List<Key>)> = [
  (:gallop(:west), [:left, :char('a'), :char('h')]),
  (:gallop(:north), [:up, :char('w'), :char('k')]),
  (:gallop(:south), [:down, :char('s'), :char('j')]),
  (:gallop(:east), [:right, :char('d'), :char('l')]),
  (:kick_gate, [:char(' ')]),
  (:graze, [:char('g')]),
  (:bleat, [:char('b')]),
]

// This runs again after every key or timer, so change the state only inside a handler.
pub fn show(edit app: App) {
  ui.with_size((columns, rows) => {
    if columns < page_columns or rows < page_rows {
      ui.text(
        "This horse needs a terminal of {page_columns} by {page_rows}. Enlarge it, or press q."
      )
      if ui.is_pressed(:char('q')) { ui.quit() }
    } else {
      margins = (Size((columns - page_columns) / 2), Size((rows - page_rows) / 2))
      ui.column(padding: margins, () => match app.page() {
        :board => board_page(edit app)
        :help => help.show()
      })

      match app.showing {
        :page(:board) if app.night.is_over() => dawn_dialog(edit app)
        :page(:board) => take_board_keys(edit app)
        :page(:help) => take_help_keys(edit app)
        :quit_question(_) => quit_dialog(edit app)
        :chase_question => take_chase_answer(edit app)
      }
    }
  })
}

fn take_board_keys(edit app: App) {
  for (action, keys) in action_keys {
    for key in keys {
      if ui.is_pressed(key) { app.act(action) }
    }
  }

  if ui.is_pressed(:char('c')) { app.begin_chase() }
  if ui.is_pressed(:tab) { app.trace_next() }
  if ui.is_pressed(:char('?')) { app.turn_to(:help) }
  take_quit_key(edit app)
}

fn take_help_keys(edit app: App) {
  for key in closing_keys {
    if ui.is_pressed(key) { app.turn_to(:board) }
  }

  take_quit_key(edit app)
}

// q lies beside keys that are used in play, so it asks first if there's a night to lose.
fn take_quit_key(edit app: App) {
  if ui.is_pressed(:char('q')) {
    if app.night.is_under_way() { app.ask_to_quit() } else { ui.quit() }
  }
}

fn quit_dialog(edit app: App) {
  ui.dialog("quit", "Quit before dawn?", () => {
    ui.label("This night won't be saved.", align: :center)
    ui.label(quit_hints, style: palette.strong, align: :center)
    take_answer(key => if key == :char('y') { ui.quit() } else { app.close_question() })
  })
}

fn take_chase_answer(edit app: App) {
  take_answer(answer => {
    app.close_question()
    key = answer else return
    for (action, keys) in action_keys {
      if action is :gallop(way) and keys.has(key) { app.act(:chase(way)) }
    }
  })
}

// Gives the next key to a question. A key that's held with a modifier is no answer, so it's passed
// as none. Ctrl-C is let through, because the event loop only ends the game if it gets that key.
fn take_answer(handle: fn(Key?)) {
  ui.intercept_keys(event => {
    match event {
      :key(:char('c'), :ctrl) => return false
      :key(key, :plain) => handle(key)
      :key(_, _) => handle(none)
      else => return false
    }

    true
  })
}

// No key that's used in play closes this, so one that's held down can't skip the score.
fn dawn_dialog(edit app: App) {
  ui.dialog("dawn", "The cock crows", width: :fixed(58), gap: 1, () => {
    ui.label(app.summary(), style: palette.splash, align: :center)
    ui.label(news.verdict(app.night.score), align: :center)
    ui.label("n new night   r same night again   q quit", style: palette.faint, align: :center)
    if ui.is_pressed(:char('n')) { app = App.new(random_night()) }
    if ui.is_pressed(:char('r')) { app = App.new(app.number) }
    if ui.is_pressed(:char('q')) { ui.quit() }
  })
}

fn board_page(edit app: App) {
  ui.column(padding: (1, 0), () => board(app))
  if app.spray_age is not none and ui.every("spray", spray_frame_time) { app.spread_spray() }
}

fn board(app: App) {
  heading(app)
  ui.canvas(height: :fixed(map.height), (edit frame) => {
    map.draw(edit frame, app.night, app.traced)
    if app.spray_age is some(age) { map.draw_spray(edit frame, app.night.glen.loch, age) }
  })

  // The dawn dialog covers the row below the map, so the caption then moves to the bottom line.
  ui.column(height: :fixed(1), () => if not app.night.is_over() { route_caption(app) })
  roster.show(app.night)
  ui.column(height: :fixed(2), () => ui.text(app.news))
  ui.row(() => {
    style = if app.showing is :chase_question { palette.strong } else { palette.faint }
    ui.label(key_hints(app), style: style, width: :fill)
    if app.night.is_over() { route_caption(app) }
  })
}

fn key_hints(app: App) -> Str {
  match app.showing {
    :quit_question(_) => quit_hints
    :chase_question => "Chase which way?   ←↑↓→ chase   any other key cancel"
    :page(_) if app.night.is_over() => "n new night   r same night   q quit"
    :page(_) => "←↑↓→ gallop  Space kick  g graze  b bleat  c chase  Tab routes  ? help  q quit"
  }
}

fn route_caption(app: App) {
  slot = app.traced else return
  villager = app.night.villagers[slot]
  (name, place) = (villager.name, villager.destination.name)
  caption = match app.night.route_of(villager) {
    some(_) => "{name}'s route to the {place}"
    none if villager.status is :gone(_) => "{name}'s ride to the {place} has ended"
    none => "{name} has no open route to the {place}"
  }

  ui.label(caption, style: palette.villager(slot))
}

fn heading(app: App) {
  left = app.night.minutes_left()
  ui.row(gap: 3, () => {
    ui.label("A Perfectly Ordinary Horse", style: palette.strong, width: :fill)
    ui.label("Ducked {app.night.score}", style: palette.splash)
    ui.label("Sheep move in {app.night.minutes_till_flocks_move()}")
    ui.label("Dawn in {left} min", style: if left <= 20 { palette.danger } else { palette.plain })
  })
}
