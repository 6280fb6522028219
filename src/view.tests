// A Session runs the view with no terminal. On night 1, Chrissie waits just west of the loch.
import crc
import random
import extra/tui { Frame, Mods }
import ./grid { Direction }
import ./model
import ./night { Night }
import ./players { Player }

fn render(edit session: ui.Session, edit app: App) -> Text {
  session.render((edit provider) => with ui.View = edit provider { show(edit app) }).text()
}

// Returns the text on the screen after these keys are typed.
fn screen_after(keys: Str, number: u32 = 1) -> Text {
  var app = App.new(number), session = ui.Session.new((80, 24))
  session.send_keys(keys)
  render(edit session, edit app)
}

fn night_after(keys: Str, number: u32) -> Night {
  var app = App.new(number), session = ui.Session.new((80, 24))
  session.send_keys(keys)
  _ = render(edit session, edit app)
  app.night
}

test "a rider names a destination, and a splash scores" {
  expect screen_after("").contains("Ducked 0   Sheep move in 5   Dawn in 150 min")
  expect screen_after("a").contains("Chrissie climbs up: \"To the Kirk!\"")
  expect screen_after("ad").contains("SPLASH! In went Chrissie, boots and all.")
  expect screen_after("ad").contains("Ducked 1   Sheep move in 3   Dawn in 148 min")
}

test "the arrows, WASD and HJKL all steer" {
  expect screen_after(each("\x1b[D\x1b[C\x1b[B\x1b[A", "hljk")) == screen_after("adsw")
  expect screen_after("adsw").contains("Dawn in 146 min")
}

test "a doubtful rider hops off" {
  expect screen_after("as").contains("Chrissie smelled pondweed and hopped off.")
  expect screen_after("aswd").contains("Ducked 0")
}

test "the news says why a key did nothing" {
  expect screen_after("w").contains("There's no lane that way.")
  expect screen_after(" ").contains("There's no gate here to kick.")
  expect screen_after("sddd").contains("That gate is shut.")
  expect screen_after("sdd ").contains("The gate swings.")
}

const gate_swings = "The gate swings. It must have been the wind."
const gate_warning = "The gate swings. Few folk can be ducked while the gates stand so."

test "a kick that leaves the gates falling short brings a warning, and any other doesn't" {
  expect model.fair_spots(night_after("aa ", 16).glen) == 5
  expect screen_after("aa ", 16).contains(gate_warning)
  expect screen_after("aa  ", 16).contains(gate_swings)
  expect screen_after("sdd ").contains(gate_swings)
}

test "while night 16's gate is shut, Calum comes out just as he would if it were open" {
  (night, screen) = (night_after("aa ddg", 16), screen_after("aa ddg", 16))
  calum = night.villagers[2]
  expect calum.name == "Calum" and calum.status == :waiting(18) and screen.contains("Dawn in 140")
  expect calum.destination.name == "Manse" and calum.limit == 9
  expect calum == night_after("aagddg", 16).villagers[2]

  // The map and the table still go by the gates as they stand.
  expect screen.contains("•──[X]───•───3────•═══") and screen.contains("Ewan       Manse 15")
}

test "once night 16's gate is open again, Catriona comes out as she always did" {
  catriona = night_after("aa  ddg", 16).villagers[2]
  expect catriona.name == "Catriona" and catriona.status == :waiting(4)
  expect catriona.destination.name == "Croft" and catriona.limit == 9
}

test "on night 42964, both kicks bring a warning, and no newcomer after them is hopeless" {
  keys = "swswsaaw w swwsssddaadwds"
  dusk = Night.new(42964).glen
  var newcomers = 0
  for typed in keys.find_or_end(' ')..keys.size {
    (before, after) = (night_after(keys[..typed], 42964), night_after(keys[..typed + 1], 42964))
    for slot, now in after.villagers {
      if before.villagers[slot].status is :gone(_) and now.status is :waiting(_) {
        expect model.limit_needed(dusk, now) is some(need) and need <= 11 and now.limit >= need - 2
        newcomers += 1
      }
    }
  }

  expect newcomers > 0
  expect screen_after(each("swswsaaw ", "swswsaaw w "), 42964).contains(gate_warning)
}

test "nothing moves after dawn" {
  expect screen_after("g".repeat(150) + "ad") == screen_after("g".repeat(150))
}

test "dawn brings the score, and r plays the same night again" {
  whole_night = "ad" + "g".repeat(148)
  expect screen_after(whole_night).contains("Night 1: you ducked 1 villager.")
  expect screen_after(whole_night).contains("damp stockings")
  expect screen_after(whole_night + "r") == screen_after("")
  expect screen_after(whole_night + "n").contains("Ducked 0   Sheep move in 5   Dawn in 150 min")
}

test "at dawn, the bottom line offers n, r and q, and no other key" {
  lines = trimmed_lines(screen_after("g".repeat(150)))
  expect lines[23] == "n new night   r same night   q quit"
}

test "at dawn, the table has no direction headings and no forecasts" {
  last_minute = trimmed_lines(screen_after("a" + "g".repeat(148)))
  expect last_minute[18].ends_with("+0       +2 off!  SPLASH")

  at_dawn = trimmed_lines(screen_after("a" + "g".repeat(149)))
  expect at_dawn[15] == "Villager   Bound for   Suspicion/limit"
  expect at_dawn[18] == "♞ Chrissie   Kirk  13    0/1 ○            still aboard, and dry"
  for (row, initial) in [(16, "A"), (17, "B"), (19, "D"), (20, "E")] {
    expect at_dawn[row].ends_with("waiting at ({initial})")
  }
}

test "a night can't be thrown away by a stray key" {
  expect screen_after("ad" + each("n", "r")) == screen_after("ad")
}

test "Tab shows the route that each villager expects, and then none" {
  expect not screen_after("").contains("━")
  expect screen_after("\t\t\t").contains("•━━━━━━Forge━━━━━━•━━━2━━━━•━━━━━━━━•━━[ ]━━Kirk─")
  expect screen_after("\t".repeat(6)) == screen_after("")
}

test "Tab names the villager and their destination" {
  expect screen_after("\t\t").contains("Bridie's route to the Kirk")
  expect not screen_after("\t".repeat(6)).contains("route to")
}

test "Tab says if a villager has no open route" {
  var app = App.new(8), session = ui.Session.new((80, 24))
  session.send_keys("\t")
  screen = render(edit session, edit app)
  expect screen.contains("Angus has no open route to the Kirk")
  expect not screen.contains("━") and not screen.contains("┃")
}

test "Tab says if a villager's ride has ended" {
  expect screen_after("\t\t\t" + each("ad", "as")).contains("Chrissie's ride to the Kirk has ended")
}

test "no dialog hides whose route the map shows" {
  var app = App.new(1), session = ui.Session.new(each((80, 24), (81, 25), (120, 40)))
  session.send_keys("\t" + each("gq", "g".repeat(150)))
  expect render(edit session, edit app).contains("Angus's route to the Mill")
}

test "the longest caption fits beside the keys at dawn" {
  var app = App.new(73), session = ui.Session.new((80, 24))
  session.send_keys("\t\t\t" + "g".repeat(150))
  expect trimmed_lines(render(edit session, edit app))[23]
    == "n new night   r same night   q quit    Catriona has no open route to the Forge"
}

test "the help fits on the screen, and the game waits behind it" {
  expect screen_after("?").contains("Press Enter") and not screen_after("?").contains("…")
  expect screen_after("a?dg" + each("\r", " ", "?")) == screen_after("a")
}

test "the help explains the keys and symbols for working the sheep, and what they're good for" {
  expect screen_after("?").contains(
    each(
      "b      bleat: lead a flock, or let it go",
      "       (flocks hear it one gallop away)",
      "c ←↑↓→ chase a flock beside you that way",
      "BAA→   a flock, following you",
      "zzz→   a chased flock, dozing",
      "Lead or chase a flock to close a rider's best route.",
    )
  )
}

test "the help explains the number in a flock" {
  expect screen_after("?").contains("ba3→   a flock, in a lane 3 long")
}

test "the game waits while the terminal is too small to show it" {
  var app = App.new(1), session = ui.Session.new(each((79, 24), (80, 23)))
  session.send_keys("ad")
  expect render(edit session, edit app).contains("80 by 24")
  session.resize((80, 24))
  expect render(edit session, edit app) == screen_after("")
}

test "q quits on a screen of any size" (columns: u8, rows: u8, shows_help: Bool) {
  var app = App.new(1), session = ui.Session.new((Int(columns), Int(rows)))
  app.shows_help = shows_help
  session.send_keys("q")
  _ = render(edit session, edit app)
  expect session.has_quit()
}

const quit_question = "Quit before dawn?"

test "once the night has begun, q asks first, and a stray key only withdraws the question" {
  expect screen_after("adq").contains(quit_question)
  expect screen_after(each("adqa", "adqaqq")) == screen_after("ad")
}

test "q asks on the help page too, and staying goes back to that page" {
  expect screen_after("g?q").contains(quit_question)
  expect screen_after("g?qn") == screen_after("g?")
}

// Whether the game has quit once these keys are typed.
fn quits_after(keys: Str) -> Bool {
  var app = App.new(1), session = ui.Session.new((80, 24))
  session.send_keys(keys)
  _ = render(edit session, edit app)
  session.has_quit()
}

test "q quits at once before the first action and at dawn, and in between it takes a y" {
  // There's no lane to the north and no gate to kick, so those keys don't begin the night.
  expect quits_after(each("", "\t", "?", "w ", "g".repeat(150)) + "q")
  under_way = each("g", "a?", "g".repeat(149))
  expect not quits_after(under_way + "q") and quits_after(under_way + "qy")
}

test "while the terminal is too small, q quits at once, and y can't answer an unseen question" {
  var app = App.new(1), session = ui.Session.new((80, 24))
  session.send_keys(each("g", "g?", "gq"))
  _ = render(edit session, edit app)
  session.resize(each((79, 24), (80, 23), (0, 0)))
  for key in ["y", "q"] {
    session.send_keys(key)
    _ = render(edit session, edit app)
    expect session.has_quit() == (key == "q")
  }
}

fn keyboard() -> List<Key> {
  var keys: List<Key> = [:enter, :tab, :backspace, :escape, :up, :down, :left, :right]
  keys.extend([:home, :end, :page_up, :page_down, :insert, :delete, :function(1), :char('é')])
  for code in 32..127 { keys.push(:char(Char(u8(code)))) }
  keys
}

test "no one key ends a night that's under way, and after q, any but y only withdraws it" {
  var under_way = App.new(1), opening = ui.Session.new((80, 24))
  opening.send_keys(each("a\t", "a?"))
  screen = render(edit opening, edit under_way)

  // Ctrl-C belongs to the event loop, so main.tests tries it.
  (is_asked, mods) = (each(false, true), each(Mods.plain, :ctrl))
  for key in keyboard().filter(key => (key, mods) != (:char('c'), :ctrl)) {
    var app = copy under_way, session = ui.Session.new((80, 24))
    if is_asked { session.send_keys("q") }
    session.send_event(:key(key, mods))
    after = render(edit session, edit app)
    expect session.has_quit() == (is_asked and key == :char('y') and mods == :plain)
    expect app.number == 1 and app.night.minute >= under_way.night.minute
    if is_asked and not session.has_quit() { expect after == screen }
  }
}

test "asking to quit, and then staying, changes nothing all night long" (seed: u32) {
  var app = App.new(seed), session = ui.Session.new((80, 24)), rng = random.stream(seed, 1)
  var unasked = copy app, unasked_session = ui.Session.new((80, 24))
  playing_keys = ["w", "a", "s", "d", " ", "g", "b", "ca", "cs", "\t", "?"]
  answers = keyboard().filter(key => key != :char('y'))
  while not app.night.is_over() {
    if app.night.minute > 0 {
      session.send_keys("q")
      expect render(edit session, edit app).contains(quit_question)
      session.send_event(:key(answers[rng.below(answers.size)], :plain))
    }

    keys = List.filled_by(rng.below(20), _ => playing_keys[rng.below(playing_keys.size)]).join("")
    session.send_keys(keys)
    unasked_session.send_keys(keys)
    expect render(edit session, edit app) == render(edit unasked_session, edit unasked)
  }

  expect not session.has_quit()
}

const chase_question = "Chase which way?"

test "c asks on the bottom line, and leaves the rest of the screen in view" {
  (before, asking) = (trimmed_lines(screen_after("sd\t")), trimmed_lines(screen_after("sd\tc")))
  expect asking[23].starts_with(chase_question) and asking[..23] == before[..23]
}

test "q only withdraws the chase's question, and then the gallop keys gallop again" {
  expect screen_after("sdcq") == screen_after("sd") and screen_after("sdcq").contains("Dawn in 148")
  expect screen_after("sdcqa") == screen_after("sda") and not quits_after("sdcq")
}

test "each gallop key answers the chase's question, and any other key only withdraws it" {
  var start = App.new(1), opening = ui.Session.new((80, 24))
  opening.send_keys("sd")
  _ = render(edit opening, edit start)
  mods = each(Mods.plain, :ctrl)
  for key in keyboard().filter(key => (key, mods) != (:char('c'), :ctrl)) {
    var app = copy start, expected = copy start, session = ui.Session.new((80, 24))
    if mods == :plain and way_of(key) is some(way) { expected.act(:chase(way)) }
    session.send_keys("c")
    session.send_event(:key(key, mods))
    expect render(edit session, edit app) == render(edit opening, edit expected)
    expect not session.has_quit()
  }
}

fn way_of(key: Key) -> Direction? {
  match key {
    :left | :char('a' | 'h') => :west
    :up | :char('w' | 'k') => :north
    :down | :char('s' | 'j') => :south
    :right | :char('d' | 'l') => :east
    else => none
  }
}

test "the chase's question waits while the terminal is too small" {
  var app = App.new(1), session = ui.Session.new((80, 24))
  session.send_keys("sdc")
  asking = render(edit session, edit app)
  session.resize((79, 24))
  session.send_keys("d")
  expect render(edit session, edit app).contains("80 by 24")
  session.resize((80, 24))
  expect render(edit session, edit app) == asking
}

test "b and c do nothing behind the help page, or at dawn, even beside a flock" {
  keys: Text = each("b", "c", "cd")
  expect screen_after("sd?{keys}\r") == screen_after("sd")
  whole_night = "sdb" + "g".repeat(147)
  expect screen_after(whole_night + keys) == screen_after(whole_night)
  expect quits_after(whole_night + keys + "q")
}

// Each entry on the bottom line begins with the name of its keys.
fn offered_keys(screen: Str) -> List<Key> {
  entries = trimmed_lines(screen)[23].split_text("  ").list()
  entries.flat_map(entry => keys_named(entry.trim().cut(' ').0))
}

fn keys_named(name: Str) -> List<Key> {
  match name {
    "←↑↓→" => [:left, :up, :down, :right]
    "Space" => [:char(' ')]
    "Tab" => [:tab]
    _ if name.size == 1 => [:char(Char(name[0]))]
    else => []
  }
}

// The keys that change the screen or quit, once `typed` has been.
fn working_keys(typed: Str) -> List<Key> {
  var before = App.new(1), opening = ui.Session.new((80, 24))
  opening.send_keys(typed)
  screen = render(edit opening, edit before)
  keyboard().filter(key => {
    var app = copy before, session = ui.Session.new((80, 24))
    session.send_event(:key(key, :plain))
    render(edit session, edit app) != screen or session.has_quit()
  })
}

test "before dawn, each key that the bottom line offers works" {
  typed = each("", "a\t")
  (offered, working) = (offered_keys(screen_after(typed)), working_keys(typed))
  expect offered.size == 11 and offered.all(key => working.has(key))
}

test "at dawn, the bottom line offers just the keys that work" {
  typed = each("", "\t") + "g".repeat(150)
  expect Set.of(offered_keys(screen_after(typed))) == Set.of(working_keys(typed))
}

test "while the game asks about quitting, the bottom line offers no moves" {
  expect offered_keys(screen_after("gq")) == [:char('y')]
}

test "a splash throws up spray, which settles by itself" {
  var app = App.new(1), session = ui.Session.new((80, 24))
  session.send_keys("ad")
  for _ in 0..5 {
    expect render(edit session, edit app).contains("°")
    session.advance(spray_frame_time)
  }

  expect not render(edit session, edit app).contains("°")
  expect not screen_after("sw").contains("°")
}

test "nothing on the screen is cut short, all night long" (seed: u32) {
  var app = App.new(seed), session = ui.Session.new((80, 24)), player = random.stream(seed, 1)
  while not app.night.is_over() {
    session.send_keys(["w", "a", "s", "d", " ", "g", "b", "c", "\t"][player.below(9)])
    expect not render(edit session, edit app).contains("…")
  }
}

// The keys that README.md gives for an action.
fn keys_for(action: Action) -> List<Text> {
  match action {
    :gallop(:west) => ["\x1b[D", "a", "h"]
    :gallop(:north) => ["\x1b[A", "w", "k"]
    :gallop(:south) => ["\x1b[B", "s", "j"]
    :gallop(:east) => ["\x1b[C", "d", "l"]
    :kick_gate => [" "]
    :graze => ["g"]
    :bleat => ["b"]
    :chase(way) => keys_for(:gallop(way)).map(key => "c{key}")
  }
}

fn trimmed_lines(text: Str) -> List<Text> { text.lines().map(line => copy line.trim()) }

// What the screen should say of the villager whom Tab has chosen.
fn plain_caption(night: Night, traced: Size?) -> Text {
  slot = traced else return ""
  villager = night.villagers[slot]
  (name, place) = (villager.name, villager.destination.name)
  match model.distance_left(night.glen, villager, night.horse) {
    _ if villager.status is :gone(_) => "{name}'s ride to the {place} has ended"
    some(_) => "{name}'s route to the {place}"
    none => "{name} has no open route to the {place}"
  }
}

fn traced_after(tabs: Int) -> Size? { Size.of(tabs % 6 - 1) }

// The map and the table have tests of their own, so this checks that the screen has them whole.
fn check_board(screen: Str, night: Night, traced: Size?) {
  lines = trimmed_lines(screen)
  (sheep, dawn) = (5 - night.minute % 5, 150 - night.minute)
  expect lines[0].ends_with("Ducked {night.score}   Sheep move in {sheep}   Dawn in {dawn} min")

  var frame = Frame.new((78, 13))
  map.draw(edit frame, night, traced)
  expect lines[1..14] == trimmed_lines(frame.text())
  expect lines[14] == plain_caption(night, traced)

  var session = ui.Session.new((78, 6))
  shown = session.render((edit provider) => with ui.View = edit provider { roster.show(night) })
  expect lines[15..21] == trimmed_lines(shown.text())
}

test "each key does its action, and the screen keeps up, all night long" (seed: u32) {
  var app = App.new(seed), session = ui.Session.new((80, 24))
  var night = Night.new(seed), rng = random.stream(seed, 1), tabs = 0
  while not night.is_over() {
    if rng.chance(0.2) {
      session.send_keys("\t")
      tabs += 1
    }

    check_board(render(edit session, edit app), night, traced_after(tabs))
    action = Player.keen.choose(night, edit rng)
    var keys = rng.choice(keys_for(action)) else panic("each action has a key")

    // With no flock beside the horse, c doesn't ask which way.
    if action is :chase(_) and model.flocks_beside(night.glen, night.horse).is_empty() {
      keys = "c"
    }

    night.act(action) catch _ {}
    session.send_keys(keys)
    while render(edit session, edit app).contains("°") { session.advance(spray_frame_time) }
  }

  at_dawn = render(edit session, edit app)
  expect at_dawn.contains("Night {seed}: you ducked {night.score} villager")
  expect at_dawn.contains(plain_caption(night, traced_after(tabs)))
}

// A row of the table, as far as the end of its column for suspicion.
fn without_turns(row: Str) -> Text {
  row.char_list().first_items(39).map(cell => "{cell}").join("").trim()
}

// A checksum of every screen of a night of random keys, apart from the bottom line, the length that
// a flock shows, and the table's columns for turns at dawn.
fn checksum_of_night(number: u32) -> Int {
  var app = App.new(number), session = ui.Session.new((80, 24)), rng = random.stream(number, 1)
  var checksum: u32 = 0
  while not app.night.is_over() {
    session.send_keys(["w", "a", "s", "d", " ", "g", "\t"][rng.below(7)])
    screen = render(edit session, edit app).replace("ba2", "baa").replace("ba3", "baa")
    var lines = trimmed_lines(screen)
    if app.night.is_over() {
      for row in 15..21 { lines[row] = without_turns(lines[row]) }
    }

    checksum = crc.crc32(checksum, lines[..23].join("\n"))
  }

  checksum
}

// These are the screens from before the horse could work the sheep.
test "a night with no bleat or chase plays as it always has" {
  expect [1, 4, 160, 196].map(number => checksum_of_night(u32(number)))
    == [1421569910, 1767205649, 2233878146, 3132432693]
}
