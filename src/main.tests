// These tests run the real main on a fake terminal. Time is simulated, so waiting takes no time.
import random
import sockets { FakeSignals }
import system { FakeEnv, FakeLog, FakeStdin, FakeStdout }
import unix { FakeTerminal }
import extra/tui
import ./games { grazing, play }

with Env = FakeEnv.new(),
  Log = FakeLog.new(),
  Signals = FakeSignals.new(),
  Stdin = FakeStdin { input: [], stays_open: true },
  Stdout, Console = FakeStdout.new(),
  Terminal = FakeTerminal.new()

// What a terminal would have shown just before the program left the full screen.
fn last_screen() -> Text {
  var screen = tui.Pane.new(80, 24, 0)
  _ = screen.push(Stdout.out.cut_bytes("\x1b[?1049l").0)
  screen.frame(0).text()
}

// What the program printed once it had left the full screen.
fn printed_after_screen() -> Text {
  after = Stdout.out.cut_bytes("\x1b[?1049l").1 else panic("it never left the full screen")
  after.utf8_lossy()
}

// Has main play this night, and types these keys a second after it starts.
fn set_up_night(number: u32, keys: Str) {
  run_as_written()  // If a key were lost, the program would rightly keep running.
  Env.arguments = ["--night", "{number}"]
  Stdin.after(1s, keys)
}

test "q quits, and the terminal is put back" {
  // If the q were lost, the program would rightly keep running.
  run_as_written()
  Stdin.after(1s, "g")
  Stdin.after(2s, "q")
  expect main() == 0 and Terminal.mode is :normal
  expect last_screen().contains("A Perfectly Ordinary Horse")
}

test "before the first action, q quits at once and prints the score" {
  set_up_night(1, "\rq")
  expect main() == 0 and Stdout.out.ends_with("Night 1: you ducked 0 villagers.\n")
}

test "a night goes on after a stray q, until y answers the question" {
  set_up_night(1, each("\radqaqq", "\raqqd"))
  Stdin.after(2s, "qy")
  expect main() == 0 and Stdout.out.ends_with("Night 1: you ducked 1 villager.\n")
}

test "Ctrl-C always ends the game at once, and isn't a success" {
  run_as_written()
  keys: Text = each("", "\rg", "\rgq", "\rg?q", "\r" + grazing(150))
  Stdin.after(1s, "{keys}\x03")
  expect main() == 130
}

test "Ctrl-C prints the night's number and score, once the terminal is put back" {
  set_up_night(1, each("\rad\x03", "\radq\x03", "\rad?\x03"))
  expect main() == 130 and Terminal.mode is :normal
  expect printed_after_screen() == "Night 1: you ducked 1 villager.\n"
}

// Between them, these reach every page and question, and every way of quitting but Ctrl-C.
const stray_keys: List<Text> = [
  "a",
  "w",
  "s",
  "d",
  "ad",
  " ",
  "b",
  "c",
  "\t",
  "?",
  "\r",
  "\r",
  "q",
  "qy",
  "r",
  grazing(150),
]

test "whatever keys end the game, it prints the night's number and score, once" (seed: u32) {
  run_as_written()
  var rng = random.new(seed)
  number = rng.choice([1, 4, seed]) else panic("there are nights")
  Env.arguments = ["--night", "{number}"]
  Terminal.columns = if rng.chance(0.1) { 79 } else { 80 }

  // The same keys are typed into a view with no terminal, to learn how the night stands.
  var game = play(number, size: (Terminal.columns, 24)), typed = "\r"
  for _ in 0..rng.below(12) {
    keys = rng.choice(stray_keys) else panic("there are keys")
    typed += keys
    game.type_keys(keys)
    if game.has_quit() { break }
  }

  Stdin.after(1s, "{typed}\x03")
  expect main() == if game.has_quit() { 0 } else { 130 }
  score = game.night().score
  ducked: Text = if score == 1 { "1 villager" } else { "{score} villagers" }
  expect printed_after_screen() == "Night {number}: you ducked {ducked}.\n"
  expect Terminal.mode is :normal
}

test "a signal prints nothing" {
  set_up_night(1, "\rad")
  Signals.after(2s, each(:term, :int, :hup, :quit))
  _ = main()
  expect printed_after_screen() == ""
}

test "Ctrl-C ends the game while it asks which way to chase" {
  set_up_night(1, "\rsdc")
  Stdin.after(2s, "\x03")
  expect main() == 130 and last_screen().contains("Chase which way?")
}

test "the terminal is put back after SIGTERM" {
  run_as_written()  // If the signal were lost, the program would rightly keep running.
  Signals.after(1s, :term)
  _ = main()
  expect Terminal.mode is :normal and Signals.exit_signal == :term
}

test "it says so if there's no terminal" {
  Terminal.attached = false
  expect main() == 1 and Log.lines.any(line => line.contains("can't use the terminal"))
}

test "--night chooses the night" {
  set_up_night(1, "\ra")
  Stdin.after(2s, "qy")
  expect main() == 0 and last_screen().contains("Chrissie climbs up")
  expect Stdout.out.ends_with("Night 1: you ducked 0 villagers.\n")
}

test "Tab names a villager even under NO_COLOR" {
  Env.vars["NO_COLOR"] = "1"
  set_up_night(1, "\r\t\t")
  Stdin.after(2s, "q")
  expect main() == 0 and last_screen().contains("Bridie's route to the Kirk")
}

test "a night's number has to be in range" {
  Env.arguments = ["--night", each("dark", "-1", "4294967296")]
  expect main() == 2
}

test "the first night and the last both play" {
  number: u32 = each(0, 4294967295)
  set_up_night(number, "\r")
  Stdin.after(2s, "q")
  expect main() == 0 and last_screen().contains("Dawn in 150")
  expect printed_after_screen() == "Night {number}: you ducked 0 villagers.\n"
}
