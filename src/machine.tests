// Runs the real main as processes that share a simulated machine and its disk, for the other tests.
import extra/tui
import server/scenarios { HostProcess, read_file_bytes, start_command, wait }
import ./helpers { typed }
import ./main
import ./save_format

pub fn on_a_machine(scene: fn()) {
  scenarios.run(main.main, autostart: false, settings: ["COLORTERM=truecolor"], scene)
}

pub fn start(arguments: Str) -> HostProcess {
  game = start_command(arguments, has_terminal: true)
  wait(200ms)
  game
}

pub fn frame_of(game: HostProcess) -> tui.Frame {
  var screen = tui.Pane.new(80, 24, 0)
  _ = screen.push(game.terminal_output().bytes)
  screen.frame(0)
}

pub fn send(game: HostProcess, keys: Str) { game.type_text(typed(keys)) }

// Returns the text on the screen after these keys are typed, once the robots have come to rest.
pub fn press(game: HostProcess, keys: Str) -> ignorable Text {
  send(game, keys)
  wait(200ms)
  frame_of(game).text()
}

pub fn quit(game: HostProcess) {
  send(game, "q")
  expect game.wait_for_exit(1s) == 0
}

// Returns what it printed once it had put the terminal back.
pub fn last_words(game: HostProcess) -> Text {
  (game.terminal_output().cut_text("\x1b[?1049l").1 else panic("it's still on show")).trim()
}

// Expects a run to end at once with this code, and returns the one line that it printed.
pub fn refusal(arguments: Str, exit_code: Int) -> Text {
  game = start(arguments)
  expect game.exit_code() == exit_code
  game.terminal_output().trim()
}

pub type Stop = quit | ctrl_c | hangup | sigterm | quit_then_hangup | end_of_input

// Returns the exit code that's due.
pub fn stop_by(game: HostProcess, stop: Stop) -> Int {
  match stop {
    :quit => send(game, "q")
    :ctrl_c => send(game, "\x03")
    :hangup => game.signal(:hup)
    :sigterm => game.signal(:term)
    :end_of_input => game.close_input()
    :quit_then_hangup => {
      send(game, "q")
      if game.wait_for_exit(1ms) is not none { return 0 }
      game.signal(:hup)
    }
  }

  match stop {
    :quit => 0
    :ctrl_c | :end_of_input => 130
    :hangup | :quit_then_hangup => 129
    :sigterm => 143
  }
}

// Leaves a game in F with 2 moves, which `the_seven` finish with three stars.
pub fn save_two_moves() {
  game = start("--save F --seed 1")
  press(game, "LD")
  quit(game)
}

pub const the_seven = "LDLLLLD"

pub fn moves_in_file() -> Int {
  state = save_format.decode(read_file_bytes("F") else []) catch _ { panic("it doesn't open") }
  state.game.moves.size
}
