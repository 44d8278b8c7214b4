// floe
//
// Plays Room on the Floe on the terminal until the player quits.
import cli
import io
import screen_io { ScreenIo }
import terminal
import extra/term_ui as ui
import ./app { App }
import ./keyboard { RxvtKeys }
import ./palette { palette_for }
import ./view

// Room on the Floe: bring a walrus calf to the sunny middle of a tilting floe.
data Options is cli.Cli {}

// How long the program has to finish after a signal such as SIGTERM.
const time_to_stop = 5s

// Takes over the terminal, runs the view until it ends, and then puts the terminal back.
fn run_on_screen(edit app: App) -> ui.Ending {
  (ending, received) = terminal.full_screen(time_to_stop, screen => with ScreenIo = screen.io() {
    palette = palette_for(ScreenIo.palette())

    with ScreenIo = RxvtKeys {} {
      // `ui.run` would copy the whole undo history at each key.
      ui.run_without_undo(keyboard.options, (edit provider) => with ui.View = edit provider {
        view.show(edit app, screen.size(), palette)
      })
    }
  })

  // If a signal stopped the program, it exits by that signal once main has returned.
  if received is some(signal) { Signals.exit_with_signal(signal) }
  ending
}

fn main() -> u8 {
  _ = cli.read<Options>("floe") catch e { return cli.report(e) }
  var app = App.new()
  ending = run_on_screen(edit app) catch e {
    return io.report(1, "floe: can't use the terminal: {e}")
  }

  match ending {
    :quit => 0
    :interrupted => 130  // as a shell reports Ctrl-C
  }
}
