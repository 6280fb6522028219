// horse [--night N]
//
// Runs the game on the terminal until the player quits.
import cli
import io
import screen_io { ScreenIo }
import terminal
import unix { SignalKind }
import extra/term_ui as ui
import ./app { App, NightNumber, random_night }
import ./view

// A Perfectly Ordinary Horse: give villagers rides as a kelpie, and duck them in the loch.
data Options {
  night: NightNumber?,  // play night N, in place of a random one
}

Options is cli.Cli { night as "--night N" }

// How long the program has to finish after a signal such as SIGTERM.
const time_to_stop = 5s

// Takes over the terminal, runs the view until it ends, and then puts the terminal back.
// Also returns the signal that stopped it, if one did.
fn run_on_screen(edit app: App) -> (ui.Ending, SignalKind?) {
  options = ui.Options { uses_mouse: false, uses_alt: false }
  terminal.full_screen(time_to_stop, screen => with ScreenIo = screen.io() {
    ui.run(edit app, options, (edit draft, edit provider) => with ui.View = edit provider {
      view.show(edit draft)
    })
  })
}

fn main() -> u8 {
  options = cli.read<Options>("horse") catch e { return cli.report(e) }
  var app = App.new(options.night else random_night())
  app.turn_to(:help)
  (ending, received) = run_on_screen(edit app) catch e {
    return io.report(1, "horse: can't use the terminal: {e}")
  }

  // If a signal stopped the program, it exits by that signal once main has returned. Ctrl-C is read
  // as a key, and isn't one.
  match received {
    some(signal) => Signals.exit_with_signal(signal)
    none => Console.print(app.summary())
  }

  match ending {
    :quit => 0
    :interrupted => 130  // as a shell reports Ctrl-C
  }
}
