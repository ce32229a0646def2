// mite [NUMBER]
//
// Plays Mite on a Peach on the terminal until the player quits.
import cli
import io
import screen_io { ScreenIo }
import semaphore { Semaphore }
import system
import tasks
import terminal
import extra/term_ui as ui
import ./app { App }
import ./keeper
import ./view

// Plant rival molds on a peach, so that the borders between them join your nest to the wells.
data Options {
  // which peach to play (if left out, the last game if it hasn't settled, or a random one)
  number: u32?,
}

Options is cli.Cli { number as "NUMBER" }

// A random peach gets a number that's short enough to pass on to a friend.
const random_numbers = 100_000

// How long the program has to finish after a signal such as SIGTERM.
const time_to_stop = 5s

// Takes over the terminal, runs the view until it ends, and then puts the terminal back.
fn run_on_screen(edit app: App) -> ui.Ending {
  (ending, received) = terminal.full_screen(time_to_stop, screen => with ScreenIo = screen.io() {
    tasks.cancel_when(
      () => ui.run(
        edit app,
        ui.Options { uses_mouse: false },
        (edit draft, edit provider) => with ui.View = edit provider { view.show(edit draft) },
      ),
      keeper.keep_syncing,
    )
  })

  // If a signal stopped the program, it exits by that signal once main has returned.
  if received is some(signal) { Signals.exit_with_signal(signal) }
  ending
}

pub fn main() -> u8 {
  options = cli.read<Options>("mite") catch e { return cli.report(e) }
  with keeper.Turns = Semaphore.new(1) { play(options.number) }
}

fn play(number: u32?) -> u8 {
  var app = keeper.start_on(number else keeper.unfinished() else u32(Random.below(random_numbers)))
  ending = run_on_screen(edit app) catch e {
    return io.report(1, "mite: can't use the terminal: {e}")
  }

  keeper.sync()
  if keeper.trouble() is some(trouble) {
    Log.line("mite: the notebook isn't saving: {system.unquoted_line(trouble.message)}")
  }

  match ending {
    :quit => 0
    :interrupted => 130  // as a shell reports Ctrl-C
  }
}
