// On night 1, Chrissie waits just west of the loch.
import random
import extra/tui { Frame, Mods }
import ./games { Game, grazing, play, screens_of_random_keys }
import ./grid { Direction }
import ./model
import ./night { Night }
import ./players { Player, Step }
import ./screens { Screen, trimmed_lines }

test "a rider names a destination, and a splash scores" {
  expect play(1).shows("Ducked 0   Sheep move in 5   Dawn in 150 min")
  expect play(1, "a").shows("Chrissie climbs up: \"To the Kirk!\"")
  expect play(1, "ad").shows("SPLASH! In went Chrissie, boots and all.")
  expect play(1, "ad").shows("Ducked 1   Sheep move in 3   Dawn in 148 min")
}

test "the arrows, WASD and HJKL all steer" {
  expect play(1, each("\x1b[D\x1b[C\x1b[B\x1b[A", "hljk")).screen() == play(1, "adsw").screen()
  expect play(1, "adsw").shows("Dawn in 146 min")
}

test "a doubtful rider hops off" {
  expect play(1, "as").shows("Chrissie smelled pondweed and hopped off.")
  expect play(1, "aswd").shows("Ducked 0")
}

test "the news says why a key did nothing" {
  expect play(1, "w").shows("There's no lane that way.")
  expect play(1, " ").shows("There's no gate here to kick.")
  expect play(1, "sddd").shows("That gate is shut.")
  expect play(1, "sdd ").shows("The gate swings.")
}

test "nothing moves after dawn" {
  expect play(1, grazing(150) + "ad").screen() == play(1, grazing(150)).screen()
}

test "dawn brings the score, and r plays the same night again" {
  whole_night = "ad" + grazing(148)
  expect play(1, whole_night).shows("Night 1: you ducked 1 villager.")
  expect play(1, whole_night).shows("damp stockings")
  expect play(1, whole_night + "r").screen() == play(1).screen()
  expect play(1, whole_night + "n").shows("Ducked 0   Sheep move in 5   Dawn in 150 min")
}

test "at dawn, the bottom line offers n, r and q, and no other key" {
  expect play(1, grazing(150)).screen().bottom_line() == "n new night   r same night   q quit"
}

test "at dawn, the table has no direction headings and no forecasts" {
  last_minute = play(1, "a" + grazing(148)).screen()
  expect last_minute.villager_row(2).ends_with("+0       +2 off!  SPLASH")

  at_dawn = play(1, "a" + grazing(149)).screen()
  expect at_dawn.table()[0] == "Villager   Bound for   Suspicion/limit"
  expect at_dawn.villager_row(2)
    == "♞ Chrissie   Kirk  13    0/1 ○            still aboard, and dry"
  for (slot, initial) in [(0, "A"), (1, "B"), (3, "D"), (4, "E")] {
    expect at_dawn.villager_row(slot).ends_with("waiting at ({initial})")
  }
}

test "a night can't be thrown away by a stray key" {
  expect play(1, "ad" + each("n", "r")).screen() == play(1, "ad").screen()
}

test "Tab shows the route that each villager expects, and then none" {
  expect not play(1).shows("━")
  expect play(1, "\t\t\t").shows("•━━━━━━Forge━━━━━━•━━━2━━━━•━━━━━━━━•━━[ ]━━Kirk─")
  expect play(1, "\t".repeat(6)).screen() == play(1).screen()
}

test "Tab names the villager and their destination" {
  expect play(1, "\t\t").shows("Bridie's route to the Kirk")
  expect not play(1, "\t".repeat(6)).shows("route to")
}

test "Tab says if a villager has no open route" {
  game = play(8, "\t")
  expect game.shows("Angus has no open route to the Kirk")
  expect not game.shows("━") and not game.shows("┃")
}

test "Tab says if a villager's ride has ended" {
  expect play(1, "\t\t\t" + each("ad", "as")).shows("Chrissie's ride to the Kirk has ended")
}

test "no dialog hides whose route the map shows" {
  game = play(1, "\t" + each("gq", grazing(150)), size: each((80, 24), (81, 25), (120, 40)))
  expect game.shows("Angus's route to the Mill")
}

test "the longest caption fits beside the keys at dawn" {
  expect play(73, "\t\t\t" + grazing(150)).screen().bottom_line()
    == "n new night   r same night   q quit    Catriona has no open route to the Forge"
}

test "the help fits on the screen, and the game waits behind it" {
  expect play(1, "?").shows("Press Enter") and not play(1, "?").shows("…")
  expect play(1, "a?dg" + each("\r", " ", "?")).screen() == play(1, "a").screen()
}

test "the help explains the keys and symbols for working the sheep, and what they're good for" {
  expect play(1, "?").shows(
    each(
      "b      bleat: lead a flock, or let it go",
      "       (flocks hear it one gallop away)",
      "c ←↑↓→ chase a flock beside you that way",
      "BAA→   a flock, following you",
      "zzz→   a chased flock, dozing",
      "Lead or chase a flock to close a rider's best route.",
    )
  )
}

test "the help explains the number in a flock" {
  expect play(1, "?").shows("ba3→   a flock, in a lane 3 long")
}

test "the game waits while the terminal is too small to show it" {
  var game = play(1, "ad", size: each((79, 24), (80, 23)))
  expect game.shows("80 by 24")
  game.resize((80, 24))
  expect game.screen() == play(1).screen()
}

test "q quits on a screen of any size" (columns: u8, rows: u8, shows_help: Bool) {
  var app = App.new(1)
  app.shows_help = shows_help
  expect Game.new(app, "q", size: (Int(columns), Int(rows))).has_quit()
}

const quit_question = "Quit before dawn?"

test "once the night has begun, q asks first, and a stray key only withdraws the question" {
  expect play(1, "adq").shows(quit_question)
  expect play(1, each("adqa", "adqaqq")).screen() == play(1, "ad").screen()
}

test "q asks on the help page too, and staying goes back to that page" {
  expect play(1, "g?q").shows(quit_question)
  expect play(1, "g?qn").screen() == play(1, "g?").screen()
}

test "q quits at once before the first action and at dawn, and in between it takes a y" {
  // There's no lane to the north and no gate to kick, so those keys don't begin the night.
  expect play(1, each("", "\t", "?", "w ", grazing(150)) + "q").has_quit()
  under_way = each("g", "a?", grazing(149))
  expect not play(1, under_way + "q").has_quit() and play(1, under_way + "qy").has_quit()
}

test "while the terminal is too small, q quits at once, and y can't answer an unseen question" {
  var game = play(1, each("g", "g?", "gq"))
  game.resize(each((79, 24), (80, 23), (0, 0)))
  game.type_keys("y")
  expect not game.has_quit()
  game.type_keys("q")
  expect game.has_quit()
}

fn keyboard() -> List<Key> {
  var keys: List<Key> = [:enter, :tab, :backspace, :escape, :up, :down, :left, :right]
  keys.extend([:home, :end, :page_up, :page_down, :insert, :delete, :function(1), :char('é')])
  for code in 32..127 { keys.push(:char(Char(u8(code)))) }
  keys
}

// Ctrl-C belongs to the event loop, so main.tests tries it.
fn keys_but_ctrl_c(mods: Mods) -> List<Key> {
  keyboard().filter(key => (key, mods) != (:char('c'), :ctrl))
}

test "no one key ends a night that's under way, and after q, any but y only withdraws it" {
  under_way = play(1, each("a\t", "a?"))
  (is_asked, mods) = (each(false, true), each(Mods.plain, :ctrl))
  for key in keys_but_ctrl_c(mods) {
    var game = copy under_way
    if is_asked { game.type_keys("q") }
    game.press(key, mods)
    expect game.has_quit() == (is_asked and key == :char('y') and mods == :plain)
    expect game.app.number == 1 and game.night().minute >= under_way.night().minute
    if is_asked and not game.has_quit() { expect game.screen() == under_way.screen() }
  }
}

test "asking to quit, and then staying, changes nothing all night long" (seed: u32) {
  var game = play(seed), unasked = play(seed), rng = random.stream(seed, 1)
  playing_keys = ["w", "a", "s", "d", " ", "g", "b", "ca", "cs", "\t", "?"]
  answers = keyboard().filter(key => key != :char('y'))
  while not game.night().is_over() {
    if game.night().minute > 0 {
      game.type_keys("q")
      expect game.shows(quit_question)
      game.press(answers[rng.below(answers.size)])
    }

    keys = List.filled_by(rng.below(20), _ => playing_keys[rng.below(playing_keys.size)]).join("")
    game.type_keys(keys)
    unasked.type_keys(keys)
    expect game.screen() == unasked.screen()
  }

  expect not game.has_quit()
}

const chase_question = "Chase which way?"

test "c asks on the bottom line, and leaves the rest of the screen in view" {
  (before, asking) = (play(1, "sd\t").screen(), play(1, "sd\tc").screen())
  expect asking.bottom_line().starts_with(chase_question)
  expect asking.above_bottom_line() == before.above_bottom_line()
}

test "q only withdraws the chase's question, and then the gallop keys gallop again" {
  expect play(1, "sdcq").screen() == play(1, "sd").screen() and play(1, "sdcq").shows("Dawn in 148")
  expect play(1, "sdcqa").screen() == play(1, "sda").screen() and not play(1, "sdcq").has_quit()
}

test "each gallop key answers the chase's question, and any other key only withdraws it" {
  (before, asking) = (play(1, "sd"), play(1, "sdc"))
  mods = each(Mods.plain, :ctrl)
  for key in keys_but_ctrl_c(mods) {
    var game = copy asking, expected = copy before.app
    if mods == :plain and way_of(key) is some(way) { expected.act(:chase(way)) }
    game.press(key, mods)
    expect game.screen() == Game.new(expected).screen()
    expect not game.has_quit()
  }
}

fn way_of(key: Key) -> Direction? {
  match key {
    :left | :char('a' | 'h') => :west
    :up | :char('w' | 'k') => :north
    :down | :char('s' | 'j') => :south
    :right | :char('d' | 'l') => :east
    else => none
  }
}

test "the chase's question waits while the terminal is too small" {
  var game = play(1, "sdc")
  asking = game.screen()
  game.resize((79, 24))
  game.type_keys("d")
  expect game.shows("80 by 24")
  game.resize((80, 24))
  expect game.screen() == asking
}

test "b and c do nothing behind the help page, or at dawn, even beside a flock" {
  keys: Text = each("b", "c", "cd")
  expect play(1, "sd?{keys}\r").screen() == play(1, "sd").screen()
  whole_night = "sdb" + grazing(147)
  expect play(1, whole_night + keys).screen() == play(1, whole_night).screen()
  expect play(1, whole_night + keys + "q").has_quit()
}

// Each entry on the bottom line begins with the name of its keys.
fn offered_keys(game: Game) -> List<Key> {
  entries = game.screen().bottom_line().split_text("  ").list()
  entries.flat_map(entry => keys_named(entry.trim().cut(' ').0))
}

fn keys_named(name: Str) -> List<Key> {
  match name {
    "←↑↓→" => [:left, :up, :down, :right]
    "Space" => [:char(' ')]
    "Tab" => [:tab]
    _ if name.size == 1 => [:char(Char(name[0]))]
    else => []
  }
}

// The keys that change the screen or quit.
fn working_keys(before: Game) -> List<Key> {
  keyboard().filter(key => {
    var game = copy before
    game.press(key)
    game.screen() != before.screen() or game.has_quit()
  })
}

test "before dawn, each key that the bottom line offers works" {
  game = play(1, each("", "a\t"))
  (offered, working) = (offered_keys(game), working_keys(game))
  expect offered.size == 11 and offered.all(key => working.has(key))
}

test "at dawn, the bottom line offers just the keys that work" {
  game = play(1, each("", "\t") + grazing(150))
  expect Set.of(offered_keys(game)) == Set.of(working_keys(game))
}

test "while the game asks about quitting, the bottom line offers no moves" {
  expect offered_keys(play(1, "gq")) == [:char('y')]
}

test "a splash throws up spray, which settles by itself" {
  var game = play(1, "ad")
  for _ in 0..5 {
    expect game.shows("°")
    game.wait(spray_frame_time)
  }

  expect not game.shows("°")
  expect not play(1, "sw").shows("°")
}

test "nothing on the screen is cut short, all night long" (seed: u32) {
  for screen in screens_of_random_keys(seed, ["w", "a", "s", "d", " ", "g", "b", "c", "\t"]) {
    expect not screen.text.contains("…")
  }
}

// The keys that README.md gives for an action.
fn keys_for(action: Action) -> List<Text> {
  match action {
    :gallop(:west) => ["\x1b[D", "a", "h"]
    :gallop(:north) => ["\x1b[A", "w", "k"]
    :gallop(:south) => ["\x1b[B", "s", "j"]
    :gallop(:east) => ["\x1b[C", "d", "l"]
    :kick_gate => [" "]
    :graze => ["g"]
    :bleat => ["b"]
    :chase(way) => keys_for(:gallop(way)).map(key => "c{key}")
  }
}

// What the screen should say of the villager whom Tab has chosen.
fn plain_caption(night: Night, traced: Size?) -> Text {
  slot = traced else return ""
  villager = night.villagers[slot]
  (name, place) = (villager.name, villager.destination.name)
  match model.distance_left(night.glen, villager, night.horse) {
    _ if villager.status is :gone(_) => "{name}'s ride to the {place} has ended"
    some(_) => "{name}'s route to the {place}"
    none => "{name} has no open route to the {place}"
  }
}

fn traced_after(tabs: Int) -> Size? { Size.of(tabs % 6 - 1) }

// The map and the table have tests of their own, so this checks that the screen has them whole.
fn check_board(screen: Screen, night: Night, traced: Size?) {
  (sheep, dawn) = (5 - night.minute % 5, 150 - night.minute)
  standing = "Ducked {night.score}   Sheep move in {sheep}   Dawn in {dawn} min"
  expect screen.heading().ends_with(standing)
  expect screen.map() == trimmed_lines(map.picture(night, traced))
  expect screen.caption() == plain_caption(night, traced)
  expect screen.table() == roster.rows(night).map(row => copy row.trim())
}

test "each key does its action, and the screen keeps up, all night long" (seed: u32) {
  var game = play(seed), rng = random.new(seed), tabs = 0
  steps = Player.keen.steps(seed)
  for step in steps {
    Step { before: night, action, .. } = step
    if rng.chance(0.2) {
      game.type_keys("\t")
      tabs += 1
    }

    check_board(game.screen(), night, traced_after(tabs))
    var keys = rng.choice(keys_for(action)) else panic("each action has a key")

    // With no flock beside the horse, c doesn't ask which way.
    if action is :chase(_) and model.flocks_beside(night.glen, night.horse).is_empty() {
      keys = "c"
    }

    game.type_keys(keys)
    while game.shows("°") { game.wait(spray_frame_time) }
  }

  dawn = steps[steps.size - 1].after
  expect game.shows("Night {seed}: you ducked {dawn.score} villager")
  expect game.shows(plain_caption(dawn, traced_after(tabs)))
}
