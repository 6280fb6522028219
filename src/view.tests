// The board and its keys. The rest of the view is in questions.tests, dawn.tests and help.tests.
// On night 1, Chrissie waits just west of the loch.
import random
import ./games { Game, grazing, keyboard, play, screens_of_random_keys }
import ./model
import ./night { Night }
import ./players { Player, Step }
import ./screens { Screen, trimmed_lines }

test "a rider names a destination, and a splash scores" {
  expect play(1).shows("Ducked 0   Sheep move in 5   Dawn in 150 min")
  expect play(1, "a").shows("Chrissie climbs up: \"To the Kirk!\"")
  expect play(1, "ad").shows("SPLASH! In went Chrissie, boots and all.")
  expect play(1, "ad").shows("Ducked 1   Sheep move in 3   Dawn in 148 min")
}

const readme: [u8] = embed "../README.md"

test "README.md's first ducking runs as shown" {
  page = trimmed_lines(readme.utf8_lossy()).join("\n")
  var game = play(1)
  expect page.contains(([game.screen().heading()] + game.screen().map()).join("\n"))
  game.press(:left)
  expect page.contains(game.screen().table().join("\n"))
  expect page.contains("`{game.screen().news()}`")
  game.press(:right)
  expect page.contains("`{game.screen().news()}`")
}

test "the arrows, WASD and HJKL all steer" {
  expect play(1, each("\x1b[D\x1b[C\x1b[B\x1b[A", "hljk")).screen() == play(1, "adsw").screen()
  expect play(1, "adsw").shows("Dawn in 146 min")
}

test "a doubtful rider hops off" {
  expect play(1, "as").shows("Chrissie smelled pondweed and hopped off.")
  expect play(1, "aswd").shows("Ducked 0")
}

test "Tab shows the route that each villager expects, and then none" {
  expect not play(1).shows("━")
  expect play(1, "\t\t\t").shows("•━━━━━━Forge━━━━━━•━━━2━━━━•━━━━━━━━•━━[ ]━━Kirk─")
  expect play(1, "\t".repeat(6)).screen() == play(1).screen()
}

test "Tab names the villager and their destination" {
  expect play(1, "\t\t").shows("Bridie's route to the Kirk")
  expect not play(1, "\t".repeat(6)).shows("route to")
}

test "Tab says if a villager has no open route" {
  game = play(8, "\t")
  expect game.shows("Angus has no open route to the Kirk")
  expect not game.shows("━") and not game.shows("┃")
}

test "Tab says if a villager's ride has ended" {
  expect play(1, "\t\t\t" + each("ad", "as")).shows("Chrissie's ride to the Kirk has ended")
}

test "no dialog hides whose route the map shows" {
  game = play(1, "\t" + each("gq", grazing(150)), size: each((80, 24), (81, 25), (120, 40)))
  expect game.shows("Angus's route to the Mill")
}

test "the game waits while the terminal is too small to show it" {
  var game = play(1, "ad", size: each((79, 24), (80, 23)))
  expect game.shows("80 by 24")
  game.resize((80, 24))
  expect game.screen() == play(1).screen()
}

test "b and c do nothing behind the help page, or at dawn, even beside a flock" {
  keys: Text = each("b", "c", "cd")
  expect play(1, "sd?{keys}\r").screen() == play(1, "sd").screen()
  whole_night = "sdb" + grazing(147)
  expect play(1, whole_night + keys).screen() == play(1, whole_night).screen()
  expect play(1, whole_night + keys + "q").has_quit()
}

// Each entry on the bottom line begins with the name of its keys.
fn offered_keys(game: Game) -> List<Key> {
  entries = game.screen().bottom_line().split_text("  ").list()
  entries.flat_map(entry => keys_named(entry.trim().cut(' ').0))
}

fn keys_named(name: Str) -> List<Key> {
  match name {
    "←↑↓→" => [:left, :up, :down, :right]
    "Space" => [:char(' ')]
    "Tab" => [:tab]
    _ if name.size == 1 => [:char(Char(name[0]))]
    else => []
  }
}

// The keys that change the screen or quit.
fn working_keys(before: Game) -> List<Key> {
  keyboard().filter(key => {
    var game = copy before
    game.press(key)
    game.screen() != before.screen() or game.has_quit()
  })
}

test "before dawn, each key that the bottom line offers works" {
  game = play(1, each("", "a\t"))
  (offered, working) = (offered_keys(game), working_keys(game))
  expect offered.size == 11 and offered.all(key => working.has(key))
}

test "at dawn, the bottom line offers just the keys that work" {
  game = play(1, each("", "\t") + grazing(150))
  expect Set.of(offered_keys(game)) == Set.of(working_keys(game))
}

test "while the game asks about quitting, the bottom line offers no moves" {
  expect offered_keys(play(1, "gq")) == [:char('y')]
}

test "a splash throws up spray, which settles by itself" {
  var game = play(1, "ad")
  for _ in 0..5 {
    expect game.shows("°")
    game.wait(spray_frame_time)
  }

  expect not game.shows("°")
  expect not play(1, "sw").shows("°")
}

test "nothing on the screen is cut short, all night long" (seed: u32) {
  for screen in screens_of_random_keys(seed, ["w", "a", "s", "d", " ", "g", "b", "c", "\t"]) {
    expect not screen.text.contains("…")
  }
}

// The keys that README.md gives for an action.
fn keys_for(action: Action) -> List<Text> {
  match action {
    :gallop(:west) => ["\x1b[D", "a", "h"]
    :gallop(:north) => ["\x1b[A", "w", "k"]
    :gallop(:south) => ["\x1b[B", "s", "j"]
    :gallop(:east) => ["\x1b[C", "d", "l"]
    :kick_gate => [" "]
    :graze => ["g"]
    :bleat => ["b"]
    :chase(way) => keys_for(:gallop(way)).map(key => "c{key}")
  }
}

// What the screen should say of the villager whom Tab has chosen.
fn plain_caption(night: Night, traced: Size?) -> Text {
  slot = traced else return ""
  villager = night.villagers[slot]
  (name, place) = (villager.name, villager.destination.name)
  match model.distance_left(night.glen, villager, night.horse) {
    _ if villager.status is :gone(_) => "{name}'s ride to the {place} has ended"
    some(_) => "{name}'s route to the {place}"
    none => "{name} has no open route to the {place}"
  }
}

fn traced_after(tabs: Int) -> Size? { Size.of(tabs % 6 - 1) }

// The map and the table have tests of their own, so this checks that the screen has them whole.
fn check_board(screen: Screen, night: Night, traced: Size?) {
  (sheep, dawn) = (5 - night.minute % 5, 150 - night.minute)
  standing = "Ducked {night.score}   Sheep move in {sheep}   Dawn in {dawn} min"
  expect screen.heading().ends_with(standing)
  expect screen.map() == trimmed_lines(map.picture(night, traced))
  expect screen.caption() == plain_caption(night, traced)
  expect screen.table() == roster.rows(night).map(row => copy row.trim())
}

test "each key does its action, and the screen keeps up, all night long" (seed: u32) {
  var game = play(seed), rng = random.new(seed), tabs = 0
  steps = Player.keen.steps(seed)
  for step in steps {
    Step { before: night, action, .. } = step
    if rng.chance(0.2) {
      game.type_keys("\t")
      tabs += 1
    }

    check_board(game.screen(), night, traced_after(tabs))
    var keys = rng.choice(keys_for(action)) else panic("each action has a key")

    // With no flock beside the horse, c doesn't ask which way.
    if action is :chase(_) and model.flocks_beside(night.glen, night.horse).is_empty() {
      keys = "c"
    }

    game.type_keys(keys)
    while game.shows("°") { game.wait(spray_frame_time) }
  }

  dawn = steps[steps.size - 1].after
  expect game.shows("Night {seed}: you ducked {dawn.score} villager")
  expect game.shows(plain_caption(dawn, traced_after(tabs)))
}
