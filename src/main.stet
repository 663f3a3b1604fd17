// gather
//
// Runs the puzzle on the terminal until the player quits, and keeps their game between runs.
import cli
import io
import screen_io { ScreenIo }
import settings
import tasks
import terminal
import extra/term_ui as ui
import ./app { App }
import ./keeper { Autosave, Backlog, Keeper }
import ./levels
import ./save_file { SaveFile, Trouble }
import ./save_format
import ./view

// Every robot obeys the same arrow key. Use the walls to bring all twelve together on one square.
// With no options, you play your saved game. Without --save, --level or --seed means practice,
// which isn't saved.
data Options {
  save: cli.File?,     // keep the game in this file
  level: FirstLevel?,  // start a new game at this level
  seed: u64?,          // get the same mazes each time
}

Options is cli.Cli {
  save as "--save FILE", level as "--level N", seed as "--seed N"
}

type FirstLevel = Int where 1 <= it <= levels.hardest_level

// How long the program has to finish after a signal such as SIGTERM.
const time_to_stop = 5s

fn Options.describes_new_game(self) -> Bool { @level is not none or @seed is not none }

// If it can't be looked at, opening it will say why.
fn is_there(path: Path) -> Bool {
  (io.stat(path) catch _ { none }) is not none
}

fn keeper_for(options: Options) -> Keeper {
  if options.save is some(file) { return :file(SaveFile.new(file.path())) }
  if options.describes_new_game() { return :practice }
  folder = settings.path("XDG_STATE_HOME/gather")
    else settings.path("HOME/.local/state/gather")
    else return :nowhere
  :file(SaveFile.new("{folder}/game", folder))
}

// Returns how the view ended, and the game as it was then.
fn run_view(take state: App) -> (ui.Ending, App) {
  options = ui.Options { uses_mouse: false, redraw_on: keeper.unsaved_changed }
  ending = ui.run(edit state, options, (edit draft, edit provider) => with ui.View = edit provider {
    ui.intercept_keys(event => {
      // Ctrl-Z stops the saving too, and a game that's suspended may never run again.
      if event is :key(:char('z'), :ctrl) { keeper.catch_up(1s) }

      // A flood of keys that each make a maze would leave the saving too little time.
      if Autosave.is_overdue(Clock.monotonic()) { keeper.catch_up(100ms) }
      false
    })

    view.show(edit draft, Autosave.is_unsaved())
    Autosave.offer(save_format.encode(draft), Clock.monotonic())
  })

  (ending, state)
}

// Takes over the terminal, runs the view until it ends, and then puts the terminal back. Fails with
// a Trouble if the game is left unsaved.
fn play(edit kept: Keeper, resumed: App?, options: Options) -> ui.Ending {
  var unsaved: Trouble? = none
  (ending, received) = terminal.full_screen(time_to_stop, screen => {
    (width, height) = screen.size()
    first = resumed else App.new(
      options.seed else Random.bytes(8).load_le64(0),
      options.level else 1,
      view.room_in(width, height),
    )

    contents = save_format.encode(first)
    unsaved = kept.save(contents)

    // Another game may have taken the file since it was found to be missing.
    if unsaved is some(trouble) and trouble.is_taken { fail trouble }

    (_, (ending, last)) = with Autosave = Backlog.new(contents, unsaved is not none) {
      tasks.race(() => kept.keep_saving(), () => with ScreenIo = screen.io() { run_view(first) })
    }

    unsaved = kept.save(save_format.encode(last))
    ending
  })

  // If a signal stopped the program, it exits by that signal once main has returned.
  if received is some(signal) { Signals.exit_with_signal(signal) }
  if unsaved is some(trouble) {
    fail Trouble { message: "your game wasn't saved: {trouble.message}" }
  }

  ending
}

pub fn main() -> u8 {
  options = cli.read<Options>("gather") catch e { return cli.report(e) }
  if options.save is some(file) and options.describes_new_game() and is_there(file.path()) {
    problem: LogLine = "{file} already exists, and --level and --seed are only for a new game"
    return cli.report(cli.invalid("gather", problem))
  }

  var kept = keeper_for(options)
  ending = play(edit kept, kept.open(), options) catch e {
    return match e {
      Trouble(trouble) => io.report(1, "gather: {trouble.message}")
      else => io.report(1, "gather: can't use the terminal: {e}")
    }
  }

  match ending {
    :quit => 0
    :interrupted => 130  // as a shell reports Ctrl-C
  }
}
