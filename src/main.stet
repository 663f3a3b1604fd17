// gather
//
// Runs the puzzle on the terminal until the player quits.
import cli
import io
import screen_io { ScreenIo }
import terminal
import extra/term_ui as ui
import ./app { App }
import ./levels { Level }
import ./view

// Every robot obeys the same arrow key. Use the walls to bring all twelve together on one square.
data Options {
  level: FirstLevel = 1,  // start at this level
  seed: u64?,             // get the same mazes each time
}

Options is cli.Cli { level as "--level N", seed as "--seed N" }

type FirstLevel = Int where 1 <= it <= levels.hardest_level

// How long the program has to finish after a signal such as SIGTERM.
const time_to_stop = 5s

// Takes over the terminal, runs the view until it ends, and then puts the terminal back.
fn play(seed: u64, level: Level) -> ui.Ending {
  (ending, received) = terminal.full_screen(time_to_stop, screen => with ScreenIo = screen.io() {
    (width, height) = screen.size()
    var state = App.new(seed, level, view.room_in(width, height))
    ui.run(
      edit state,
      ui.Options { uses_mouse: false },
      (edit draft, edit provider) => with ui.View = edit provider { view.show(edit draft) },
    )
  })

  // If a signal stopped the program, it exits by that signal once main has returned.
  if received is some(signal) { Signals.exit_with_signal(signal) }
  ending
}

fn main() -> u8 {
  options = cli.read<Options>("gather") catch e { return cli.report(e) }
  seed = options.seed else Random.bytes(8).load_le64(0)
  ending = play(seed, options.level) catch e {
    return io.report(1, "gather: can't use the terminal: {e}")
  }

  match ending {
    :quit => 0
    :interrupted => 130  // as a shell reports Ctrl-C
  }
}
