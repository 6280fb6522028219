// The two questions that the view asks: whether to quit, and which way to chase.
import random
import extra/tui { Key, Mods }
import ./app { App, Page }
import ./games { Game, grazing, keyboard, play }
import ./grid { Direction }

const quit_question = "Quit before dawn?"
const chase_question = "Chase which way?"

// Ctrl-C belongs to the event loop, so main.tests tries it.
fn keys_but_ctrl_c(mods: Mods) -> List<Key> {
  keyboard().filter(key => (key, mods) != (:char('c'), :ctrl))
}

test "once the night has begun, q asks first, and a stray key only withdraws the question" {
  expect play(1, "adq").shows(quit_question)
  expect play(1, each("adqa", "adqaqq")).screen() == play(1, "ad").screen()
}

test "q asks on the help page too, and staying goes back to that page" {
  expect play(1, "g?q").shows(quit_question)
  expect play(1, "g?qn").screen() == play(1, "g?").screen()
}

test "q quits on a screen of any size" (columns: u8, rows: u8, page: Page) {
  var app = App.new(1)
  app.turn_to(page)
  expect Game.new(app, "q", size: (Int(columns), Int(rows))).has_quit()
}

test "q quits at once before the first action and at dawn, and in between it takes a y" {
  // There's no lane to the north and no gate to kick, so those keys don't begin the night.
  expect play(1, each("", "\t", "?", "w ", grazing(150)) + "q").has_quit()
  under_way = each("g", "a?", grazing(149))
  expect not play(1, under_way + "q").has_quit() and play(1, under_way + "qy").has_quit()
}

test "while the terminal is too small, q quits at once, and y can't answer an unseen question" {
  var game = play(1, each("g", "g?", "gq"))
  game.resize(each((79, 24), (80, 23), (0, 0)))
  game.type_keys("y")
  expect not game.has_quit()
  game.type_keys("q")
  expect game.has_quit()
}

test "no one key ends a night that's under way, and after q, any but y only withdraws it" {
  under_way = play(1, each("a\t", "a?"))
  (is_asked, mods) = (each(false, true), each(Mods.plain, :ctrl))
  for key in keys_but_ctrl_c(mods) {
    var game = copy under_way
    if is_asked { game.type_keys("q") }
    game.press(key, mods)
    expect game.has_quit() == (is_asked and key == :char('y') and mods == :plain)
    expect game.app.number == 1 and game.night().minute >= under_way.night().minute
    if is_asked and not game.has_quit() { expect game.screen() == under_way.screen() }
  }
}

test "asking to quit, and then staying, changes nothing all night long" (seed: u32) {
  var game = play(seed), unasked = play(seed), rng = random.stream(seed, 1)
  playing_keys = ["w", "a", "s", "d", " ", "g", "b", "ca", "cs", "\t", "?"]
  answers = keyboard().filter(key => key != :char('y'))
  while not game.night().is_over() {
    if game.night().minute > 0 {
      game.type_keys("q")
      expect game.shows(quit_question)
      game.press(answers[rng.below(answers.size)])
    }

    keys = List.filled_by(rng.below(20), _ => playing_keys[rng.below(playing_keys.size)]).join("")
    game.type_keys(keys)
    unasked.type_keys(keys)
    expect game.screen() == unasked.screen()
  }

  expect not game.has_quit()
}

test "c asks on the bottom line, and leaves the rest of the screen in view" {
  (before, asking) = (play(1, "sd\t").screen(), play(1, "sd\tc").screen())
  expect asking.bottom_line().starts_with(chase_question)
  expect asking.above_bottom_line() == before.above_bottom_line()
}

test "q only withdraws the chase's question, and then the gallop keys gallop again" {
  expect play(1, "sdcq").screen() == play(1, "sd").screen() and play(1, "sdcq").shows("Dawn in 148")
  expect play(1, "sdcqa").screen() == play(1, "sda").screen() and not play(1, "sdcq").has_quit()
}

test "each gallop key answers the chase's question, and any other key only withdraws it" {
  (before, asking) = (play(1, "sd"), play(1, "sdc"))
  mods = each(Mods.plain, :ctrl)
  for key in keys_but_ctrl_c(mods) {
    var game = copy asking, expected = copy before.app
    if mods == :plain and way_of(key) is some(way) { expected.act(:chase(way)) }
    game.press(key, mods)
    expect game.screen() == Game.new(expected).screen()
    expect not game.has_quit()
  }
}

fn way_of(key: Key) -> Direction? {
  match key {
    :left | :char('a' | 'h') => :west
    :up | :char('w' | 'k') => :north
    :down | :char('s' | 'j') => :south
    :right | :char('d' | 'l') => :east
    else => none
  }
}

test "the chase's question waits while the terminal is too small" {
  var game = play(1, "sdc")
  asking = game.screen()
  game.resize((79, 24))
  game.type_keys("d")
  expect game.shows("80 by 24")
  game.resize((80, 24))
  expect game.screen() == asking
}

test "pasted text neither answers a question nor withdraws it" {
  var quitting = play(1, "gq"), chasing = play(1, "sdc")
  quitting.paste("y")
  expect quitting.shows(quit_question) and not quitting.has_quit()
  chasing.paste("d")
  expect chasing.shows(chase_question) and chasing.shows("Dawn in 148")
}
