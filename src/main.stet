// never-clear
//
// Plays It'll Never Clear the Loop on the terminal until someone quits.
import cli
import io
import screen_io { ScreenIo }
import terminal
import extra/term_ui as ui
import ./app { App }
import ./players
import ./view

// A bluffing game about a marble run.
//
// Up to four people can share the keyboard, as with --seats Ann,Ada,Bob,Zed.
// Ada, Max and Zed are computers, and any other name is a person. A name is one
// to eight English letters, isn't You, and differs from the others in its first
// three. While two or more people are in, the board is covered. On your turn,
// everyone else looks away, and you press s to see your cards.
data Options {
  seed: Int?,    // deal the same cards as another game with this seed
  seats: Text?,  // the four players, in playing order
}

Options is cli.Cli { seed as "--seed N", seats as "--seats NAMES" }

// How long the program has to finish after a signal such as SIGTERM.
const time_to_stop = 5s

// Takes over the terminal, runs the view until it ends, and then puts the terminal back.
fn run_on_screen(edit state: App) -> ui.Ending {
  (ending, received) = terminal.full_screen(time_to_stop, screen => with ScreenIo = screen.io() {
    options = ui.Options { uses_mouse: false }
    ui.run(edit state, options, (edit draft, edit provider) => with ui.View = edit provider {
      view.show(edit draft)
    })
  })

  // If a signal stopped the program, it exits by that signal once main has returned.
  if received is some(signal) { Signals.exit_with_signal(signal) }
  ending
}

fn Options.players(self) -> players.Players {
  if @seats is some(names) { players.parse(names) } else { players.solo }
}

fn main() -> u8 {
  options = cli.read<Options>("never-clear") catch e { return cli.report(e) }
  seated = options.players() catch e { return cli.report(cli.invalid("never-clear", e.reason)) }
  var state = App.new(options.seed else Random.below(Int.max_value()), seated)
  ending = run_on_screen(edit state) catch e {
    return io.report(1, "never-clear: can't use the terminal: {e}")
  }

  match ending {
    :quit => 0
    :interrupted => 130  // as a shell reports Ctrl-C
  }
}
