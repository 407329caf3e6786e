// icebreaker [--seed N] [--voyage N]
//
// Runs the game on the terminal until the player quits.
import cli
import io
import screen_io { ScreenIo }
import terminal
import extra/term_ui as ui
import ./app { App }
import ./cards
import ./passage { Passage }
import ./view

type VoyageNumber = Int where 1 <= it <= 4

// Lead a convoy of freighters through the ice to harbor.
data Options is cli.Cli {
  seed: u32?,                // sail the same seas again
  voyage: VoyageNumber = 1,  // start at this voyage of the season
}

// How long the program has to finish after a signal such as SIGTERM.
const time_to_stop = 5s

// Takes over the terminal, runs the view until it ends, and then puts the terminal back.
fn run_on_screen(edit app: App) -> ui.Ending {
  (ending, received) = terminal.full_screen(time_to_stop, screen => with ScreenIo = screen.io() {
    ui.run(
      edit app,
      ui.Options { uses_mouse: false },
      (edit draft, edit provider) => with ui.View = edit provider { view.show(edit draft) },
    )
  })

  // If a signal stopped the program, it exits by that signal once main has returned.
  if received is some(signal) { Signals.exit_with_signal(signal) }
  ending
}

fn main() -> u8 {
  options = cli.read<Options>("icebreaker") catch e { return cli.report(e) }
  seed = options.seed else u32(Random.below(1_000_000))
  var app = App.new(seed, Passage.all[options.voyage - 1])
  ending = run_on_screen(edit app) catch e {
    return io.report(1, "icebreaker: can't use the terminal: {e}")
  }

  standing = app.standing()
  Console.print(
    "You delivered {standing.tons.with_commas()} tons. {cards.same_seas(standing.seed)}"
  )
  match ending {
    :quit => 0
    :interrupted => 130  // as a shell reports Ctrl-C
  }
}
