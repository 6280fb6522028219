// Plays the game with no terminal, for tests that type keys and read the screen.
import random
import extra/term_ui as ui
import extra/tui { Frame, Key, Mods }
import ./app { App }
import ./night { Night }
import ./screens { Screen }
import ./view

// `frame` is drawn again after each thing that's done to the game.
pub type Game { pub readonly app: App, pub readonly frame: Frame, session: ui.Session }

// A night once the opening page has been closed, and these keys typed.
pub fn play(number: u32, keys: Str = "", size: (Int, Int) = (80, 24)) -> Game {
  Game.new(App.new(number), keys, size)
}

pub fn Game.new(take app: App, keys: Str = "", size: (Int, Int) = (80, 24)) -> Game {
  var game = Game { app, frame: Frame.new((0, 0)), session: ui.Session.new(size) }
  game.type_keys(keys)
  game
}

// The keys that let this many minutes pass.
pub fn grazing(minutes: Size) -> Text { "g".repeat(minutes) }

// The keys that a test tries when it has to try them all.
pub fn keyboard() -> List<Key> {
  var keys: List<Key> = [:enter, :tab, :backspace, :escape, :up, :down, :left, :right]
  keys.extend([:home, :end, :page_up, :page_down, :insert, :delete, :function(1), :char('é')])
  for code in 32..127 { keys.push(:char(Char(u8(code)))) }
  keys
}

// The screen after each key of a night on which these are typed at random. The last is at dawn.
pub fn screens_of_random_keys(number: u32, keys: [Str]) -> List<Screen> {
  var game = play(number), rng = random.stream(number, 1), seen = List<Screen>()
  while not game.night().is_over() {
    game.type_keys(keys[rng.below(keys.size)])
    seen.push(game.screen())
  }

  seen
}

pub fn Game.type_keys(edit self, keys: Str) {
  @session.send_keys(keys)
  @draw()
}

pub fn Game.press(edit self, key: Key, mods: Mods = :plain) {
  @session.send_event(:key(key, mods))
  @draw()
}

pub fn Game.paste(edit self, text: Str) {
  @session.send_event(:paste(text))
  @draw()
}

pub fn Game.resize(edit self, size: (Int, Int)) {
  @session.resize(size)
  @draw()
}

pub fn Game.wait(edit self, time: Duration) {
  @session.advance(time)
  @draw()
}

fn Game.draw(edit self) {
  @frame = @session.render((edit provider) => with ui.View = edit provider { view.show(edit @app) })
}

pub fn Game.night(self) -> read Night { @app.night }

pub fn Game.screen(self) -> Screen { Screen { text: @frame.text() } }

pub fn Game.shows(self, text: Str) -> Bool { @frame.text().contains(text) }

pub fn Game.has_quit(self) -> Bool { @session.has_quit() }
