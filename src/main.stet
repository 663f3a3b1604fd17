// gather
//
// Runs the puzzle on the terminal until the player quits, and keeps their game between runs.
import cli
import io
import screen_io { ScreenIo }
import tasks
import terminal
import extra/term_ui as ui
import ./app { App }
import ./autosave { Autosave, Backlog }
import ./keeper { Keeper }
import ./levels
import ./save_file { SaveFile, Trouble }
import ./view

// Every robot obeys the same arrow key. Use the walls to bring all twelve together on one square.
// With no options, you play your saved game. Without --save, --level or --seed means practice,
// which isn't saved.
data Options {
  save: cli.File?,     // keep the game in this file
  level: FirstLevel?,  // start a new game at this level
  seed: u64?,          // get the same mazes each time
}

Options is cli.Cli {
  save as "--save FILE", level as "--level N", seed as "--seed N"
}

type FirstLevel = Int where 1 <= it <= levels.hardest_level

fn Options.describes_new_game(self) -> Bool { @level is not none or @seed is not none }

pub fn main() -> u8 {
  options = cli.read<Options>("gather") catch e { return cli.report(e) }
  if options.save is some(file) and options.describes_new_game() and is_there(file.path()) {
    problem: LogLine = "{file} already exists, and --level and --seed are only for a new game"
    return cli.report(cli.invalid("gather", problem))
  }

  var kept = keeper_for(options)
  ending = take_over_terminal(edit kept, kept.open(), options) catch e {
    return match e {
      Trouble(trouble) => io.report(1, "gather: {trouble.message}")
      else => io.report(1, "gather: can't use the terminal: {e}")
    }
  }

  match ending {
    :quit => 0
    :interrupted => 130  // as a shell reports Ctrl-C
  }
}

// If it can't be looked at, opening it will say why.
fn is_there(path: Path) -> Bool {
  (io.stat(path) catch _ { none }) is not none
}

fn keeper_for(options: Options) -> Keeper {
  if options.save is some(file) { return :file(SaveFile.new(file.path())) }
  if options.describes_new_game() { :practice } else { Keeper.usual() }
}

// Runs two tasks, one that saves and one that has the screen, and then puts the terminal back.
// Fails with a Trouble if the game is left unsaved.
fn take_over_terminal(edit kept: Keeper, resumed: App?, options: Options) -> ui.Ending {
  var unsaved: Trouble? = none
  (ending, received) = terminal.full_screen(autosave.time_to_stop, screen => {
    (width, height) = screen.size()
    first = resumed else App.new(
      options.seed else Random.bytes(8).load_le64(0),
      options.level else 1,
      view.room_in(width, height),
    )

    (_, ending) = with Autosave = Backlog.new(first, Clock.monotonic()) {
      tasks.race(
        () => { unsaved = autosave.keep_saving(edit kept) },
        () => with ScreenIo = screen.io() { run_screen_task(first) },
      )
    }

    ending
  })

  // If a signal stopped the program, it exits by that signal once main has returned.
  if received is some(signal) { Signals.exit_with_signal(signal) }
  if unsaved is some(trouble) { fail trouble }
  ending
}

// The screen's task lasts from the first save to the last, even if a signal ends the play.
fn run_screen_task(take state: App) -> ui.Ending {
  autosave.wait_for_first_save()
  ending = play(edit state)
  tasks.uncanceled(forever, () => {
    if not autosave.end_play(state) { show_unsaved_until_last_save(state) }
  })

  ending
}

// Shows the game and takes its keys, until the player quits or a signal comes.
fn play(edit state: App) -> ui.Ending {
  options = ui.Options { uses_mouse: false, redraw_on: autosave.backlog_changed }
  ui.run(edit state, options, (edit draft, edit provider) => with ui.View = edit provider {
    autosave.pace_keys()
    is_warning_due = autosave.is_warning_due()
    view.show(edit draft, is_warning_due)
    autosave.offer(draft)
    if not is_warning_due { autosave.set_warning_timer() }
  })
}

// While the last save is late, the game stays on show with its warning, and takes no keys.
fn show_unsaved_until_last_save(take last: App) {
  tasks.cancel_when(
    () => {
      _ = ui.run(
        edit last,
        ui.Options { uses_mouse: false },
        (edit draft, edit provider) => with ui.View = edit provider {
          view.show_unsaved_and_still(draft)
        },
      )
    },
    () => autosave.wait_for_last_save(),
  )
}
