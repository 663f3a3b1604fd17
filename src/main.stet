// gather
//
// Runs the puzzle on the terminal until the player quits, and keeps their game between runs.
import cli
import io
import screen_io { ScreenIo }
import settings
import terminal
import extra/term_ui as ui
import ./app { App }
import ./keeper { Keeper }
import ./levels
import ./save_file { SaveFile, Trouble }
import ./view

// Every robot obeys the same arrow key. Use the walls to bring all twelve together on one square.
// With no options, you play your saved game. Without --save, --level or --seed means practice,
// which isn't saved.
data Options {
  save: cli.File?,     // keep the game in this file
  level: FirstLevel?,  // start a new game at this level
  seed: u64?,          // get the same mazes each time
}

Options is cli.Cli {
  save as "--save FILE", level as "--level N", seed as "--seed N"
}

type FirstLevel = Int where 1 <= it <= levels.hardest_level

// How long the program has to finish after a signal such as SIGTERM.
const time_to_stop = 5s

fn Options.describes_new_game(self) -> Bool { @level is not none or @seed is not none }

// If it can't be looked at, opening it will say why.
fn is_there(path: Path) -> Bool {
  (io.stat(path) catch _ { none }) is not none
}

fn keeper_for(options: Options) -> Keeper {
  if options.save is some(file) { return :file(SaveFile.new(file.path())) }
  if options.describes_new_game() { return :practice }
  folder = settings.path("XDG_STATE_HOME/gather")
    else settings.path("HOME/.local/state/gather")
    else return :nowhere
  :file(SaveFile.new("{folder}/game", folder))
}

// Takes over the terminal, runs the view until it ends, and then puts the terminal back. Fails with
// a Trouble if the game is left unsaved.
fn play(edit kept: Keeper, resumed: App?, options: Options) -> ui.Ending {
  var unsaved: Trouble? = none
  (ending, received) = terminal.full_screen(time_to_stop, screen => with ScreenIo = screen.io() {
    (width, height) = screen.size()
    var state = resumed else App.new(
      options.seed else Random.bytes(8).load_le64(0),
      options.level else 1,
      view.room_in(width, height),
    )

    // Another game may have taken the file since it was found to be missing.
    if kept.save(state) is some(trouble) and trouble.is_taken { fail trouble }

    ending = ui.run(
      edit state,
      ui.Options { uses_mouse: false },
      (edit draft, edit provider) => with ui.View = edit provider { view.show(edit draft) },
    )
    unsaved = kept.save(state)
    ending
  })

  // If a signal stopped the program, it exits by that signal once main has returned.
  if received is some(signal) { Signals.exit_with_signal(signal) }
  if unsaved is some(trouble) {
    fail Trouble { message: "your game wasn't saved: {trouble.message}" }
  }

  ending
}

pub fn main() -> u8 {
  options = cli.read<Options>("gather") catch e { return cli.report(e) }
  if options.save is some(file) and options.describes_new_game() and is_there(file.path()) {
    problem: LogLine = "{file} already exists, and --level and --seed are only for a new game"
    return cli.report(cli.invalid("gather", problem))
  }

  var kept = keeper_for(options)
  ending = play(edit kept, kept.open(), options) catch e {
    return match e {
      Trouble(trouble) => io.report(1, "gather: {trouble.message}")
      else => io.report(1, "gather: can't use the terminal: {e}")
    }
  }

  match ending {
    :quit => 0
    :interrupted => 130  // as a shell reports Ctrl-C
  }
}
