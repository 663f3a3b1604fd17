// gather
//
// Runs the puzzle on the terminal until the player quits, and keeps their game between runs.
import cli
import io
import screen_io { ScreenIo }
import settings
import tasks
import terminal
import extra/term_ui as ui
import ./app { App }
import ./keeper { Autosave, Backlog, Keeper }
import ./levels
import ./save_file { SaveFile, Trouble }
import ./save_format
import ./view

// Every robot obeys the same arrow key. Use the walls to bring all twelve together on one square.
// With no options, you play your saved game. Without --save, --level or --seed means practice,
// which isn't saved.
data Options {
  save: cli.File?,     // keep the game in this file
  level: FirstLevel?,  // start a new game at this level
  seed: u64?,          // get the same mazes each time
}

Options is cli.Cli {
  save as "--save FILE", level as "--level N", seed as "--seed N"
}

type FirstLevel = Int where 1 <= it <= levels.hardest_level

// How long the last save may take after a signal such as SIGTERM.
const time_to_stop = 30s

fn Options.describes_new_game(self) -> Bool { @level is not none or @seed is not none }

// If it can't be looked at, opening it will say why.
fn is_there(path: Path) -> Bool {
  (io.stat(path) catch _ { none }) is not none
}

fn keeper_for(options: Options) -> Keeper {
  if options.save is some(file) { return :file(SaveFile.new(file.path())) }
  if options.describes_new_game() { return :practice }
  file = settings.path("XDG_STATE_HOME/gather/game")
    else settings.path("HOME/.local/state/gather/game")
    else return :nowhere
  folder = settings.path("XDG_STATE_HOME/gather") else settings.path("HOME/.local/state/gather")
  :file(SaveFile.new(file, folder))
}

// Returns how the view ended, and the game as it was then.
fn run_view(take state: App) -> (ui.Ending, App) {
  options = ui.Options { uses_mouse: false, redraw_on: keeper.backlog_changed }
  ending = ui.run(edit state, options, (edit draft, edit provider) => with ui.View = edit provider {
    ui.intercept_keys(event => {
      Autosave.note_key(Clock.monotonic())

      // Ctrl-Z stops the saving too, and a game that's suspended may never run again.
      if event is :key(:char('z'), :ctrl) {
        keeper.catch_up(1s)
        if time_until_warning() is not none {
          Log.line("gather: Not saved. Resume the game to save it.")
        }
      }

      // A flood of keys that each make a maze would leave the saving too little time. But nothing
      // is drawn during this wait, so it mustn't hold up the warning.
      if Autosave.lag(Clock.monotonic()) > 250ms and time_until_warning() is some(left) {
        keeper.catch_up(min(100ms, left))
      }

      false
    })

    is_unsaved = time_until_warning() == 0s
    view.show(edit draft, is_unsaved)
    Autosave.offer(save_format.encode(draft))

    // This makes the view run again when the warning is due, without a key.
    if not is_unsaved and time_until_warning() is some(left) { _ = ui.every("warning", left) }
  })

  (ending, state)
}

fn time_until_warning() -> Duration? { Autosave.time_until_warning(Clock.monotonic()) }

// Waits for the last save. If that's late, the game stays on show with its warning, and takes no
// keys.
fn close(take last: App) {
  Autosave.close(save_format.encode(last), Clock.monotonic())
  if keeper.wait_for_end(time_until_warning() else 0s) { return }
  tasks.cancel_when(
    () => {
      _ = ui.run(
        edit last,
        ui.Options { uses_mouse: false },
        (edit draft, edit provider) => with ui.View = edit provider {
          view.show_unsaved_and_still(draft)
        },
      )
    },
    () => { keeper.wait_for_end(forever) },
  )
}

fn show_game(take first: App) -> ui.Ending {
  // The first save may yet find that the file is another game's.
  keeper.catch_up(250ms)
  (ending, last) = run_view(first)
  tasks.uncanceled(forever, () => close(last))
  ending
}

// Takes over the terminal, runs the view until it ends, and then puts the terminal back. Fails with
// a Trouble if the game is left unsaved.
fn play(edit kept: Keeper, resumed: App?, options: Options) -> ui.Ending {
  var unsaved: Trouble? = none
  (ending, received) = terminal.full_screen(time_to_stop, screen => {
    (width, height) = screen.size()
    first = resumed else App.new(
      options.seed else Random.bytes(8).load_le64(0),
      options.level else 1,
      view.room_in(width, height),
    )

    (_, ending) = with Autosave = Backlog.new(save_format.encode(first), Clock.monotonic()) {
      tasks.race(
        () => { unsaved = kept.keep_saving() },
        () => with ScreenIo = screen.io() { show_game(first) },
      )
    }

    ending
  })

  // If a signal stopped the program, it exits by that signal once main has returned.
  if received is some(signal) { Signals.exit_with_signal(signal) }
  if unsaved is some(trouble) { fail trouble }
  ending
}

pub fn main() -> u8 {
  options = cli.read<Options>("gather") catch e { return cli.report(e) }
  if options.save is some(file) and options.describes_new_game() and is_there(file.path()) {
    problem: LogLine = "{file} already exists, and --level and --seed are only for a new game"
    return cli.report(cli.invalid("gather", problem))
  }

  var kept = keeper_for(options)
  ending = play(edit kept, kept.open(), options) catch e {
    return match e {
      Trouble(trouble) => io.report(1, "gather: {trouble.message}")
      else => io.report(1, "gather: can't use the terminal: {e}")
    }
  }

  match ending {
    :quit => 0
    :interrupted => 130  // as a shell reports Ctrl-C
  }
}
