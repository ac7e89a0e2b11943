// blight [--case N] [--seed N]
//
// Runs the game on the terminal until the player quits.
import cli
import io
import screen_io { ScreenIo }
import terminal
import extra/term_ui as ui
import ./app { App }
import ./levels { CaseNumber }
import ./view
import ./wording/parting

// Trace the Vineyard Blight: follow a season of loans back to the vineyard where it began.
data Options {
  case: CaseNumber = 1,  // begin at this case
  seed: Int?,            // the same seed and case give the same valley
}

Options is cli.Cli { case as "--case N", seed as "--seed N" }

// A fresh seed is short enough to pass to a friend.
const fresh_seeds = 1_000_000

// How long the program has to finish after a signal such as SIGTERM.
const time_to_stop = 5s

// Takes over the terminal, runs the view until it ends, and then puts the terminal back.
fn run_on_screen(edit app: App) -> ui.Ending {
  options = ui.Options { uses_mouse: false, uses_alt: false }
  (ending, received) = terminal.full_screen(time_to_stop, screen => with ScreenIo = screen.io() {
    ui.run(edit app, options, (edit draft, edit provider) => with ui.View = edit provider {
      view.show(edit draft)
    })
  })

  // If a signal stopped the program, it exits by that signal once main has returned.
  if received is some(signal) { Signals.exit_with_signal(signal) }
  ending
}

fn main() -> u8 {
  options = cli.read<Options>("blight") catch e { return cli.report(e) }
  var app = App.new(options.seed else Random.below(fresh_seeds), options.case)
  ending = run_on_screen(edit app) catch e {
    return io.report(1, "blight: can't use the terminal: {e}")
  }

  if app.game.accused is not none { Console.print(parting.how_to_retry(app.seed, app.number)) }
  (seed, number) = app.next_case()
  Console.print(parting.how_to_carry_on(seed, number))
  match ending {
    :quit => 0
    :interrupted => 130  // as a shell reports Ctrl-C
  }
}
