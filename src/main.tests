// These tests run the real main on a fake terminal. Time is simulated, so waiting takes no time.
import sockets { FakeSignals }
import system { FakeDisk, FakeEnv, FakeLog, FakeStdin, FakeStdout }
import unix { FakeTerminal }
import extra/tui
import ./helpers { the_nine, the_ten, typed }
import ./picture { Picture }

fn env_with_home() -> FakeEnv {
  var env = FakeEnv.new()
  env.vars["HOME"] = "/home/ann"
  env
}

with Env = env_with_home(),
  Fs, Disk, FileInfo, FileControl = FakeDisk.new(),
  Log = FakeLog.new(),
  Signals = FakeSignals.new(),
  Stdin = FakeStdin { input: [], stays_open: true },
  Stdout, Console = FakeStdout.new(),
  Terminal = FakeTerminal.new()

// Returns all that one run draws before it's told to quit.
fn output_with(arguments: List<Text>, keys: Str = "") -> List<u8> {
  Env.arguments = arguments
  Stdout.out.clear()
  if not keys.is_empty() { Stdin.after(500ms, typed(keys)) }
  Stdin.after(1s, "q")
  expect main() == 0
  Stdout.out
}

// The last screen is the one before the program puts the terminal back.
fn last_screen(output: [u8]) -> tui.Pane {
  var screen = tui.Pane.new(Terminal.columns, Terminal.rows, 0)
  _ = screen.push(output.cut_bytes("\x1b[?1049l").0)
  screen
}

test "q quits, and the terminal is put back" {
  // If the q were lost, the program would rightly keep running.
  run_as_written()
  Stdin.after(2s, "q")
  expect main() == 0 and Terminal.mode is :normal
  expect Stdout.out.contains("█")
}

test "Ctrl-C isn't a success" {
  run_as_written()
  Stdin.after(1s, "\x03")
  expect main() == 130
}

test "the terminal is put back after SIGTERM" {
  run_as_written()  // If the signal were lost, the program would rightly keep running.
  Signals.after(1s, :term)
  _ = main()
  expect Terminal.mode is :normal and Signals.exit_signal == :term
}

test "it says so if there's no terminal" {
  Terminal.attached = false
  expect main() == 1 and Log.lines.any(line => line.contains("can't use the terminal"))
  expect Fs.files.is_empty()
}

test "each practice has a fresh maze, unless it's given a seed" {
  run_as_written()
  expect output_with(["--level", "1"]) != output_with(["--level", "1"])
  expect output_with(["--seed", "5"]) == output_with(["--seed", "5"])
  expect output_with(["--seed", "5"]) != output_with(["--seed", "5", "--level", "2"])
}

test "the first maze is of the level that's asked for, and fits the terminal" {
  run_as_written()
  (Terminal.columns, Terminal.rows) = (45, 14)

  // A Picture counts squares by the floor's colors, and without these there are none.
  Env.vars = Map.of_pairs([("TERM", "xterm-256color"), ("COLORTERM", "truecolor")])
  screen = last_screen(output_with(["--level", "9"]))
  seen = Picture(screen.frame(0))
  expect (seen.columns, seen.rows, seen.stacks.size) == (11, 5, 12)
  expect screen.frame(0).text().contains("Level 9   Moves 0")
}

test "a level that doesn't exist is refused" {
  Env.arguments = ["--level", each("0", "15", "x")]
  expect main() == 2
}

test "the labels aren't dark blue on black where there are only 16 colors" {
  run_as_written()
  Env.vars["TERM"] = each("linux", "screen", "xterm")
  screen = last_screen(output_with([]))
  label =
    screen.row(0).first_where(run => run.text.contains("To beat")) else panic("there's no score")
  expect (label.style.color, label.style.background) != (:blue, :black)
}

test "Backspace undoes a move, whichever byte the terminal sends for it" {
  run_as_written()
  Env.vars["TERM"] = each("vt100", "xterm-256color")
  for (keys, moves) in [("LD\x08", 1), ("LD\x08\x7f", 0)] {
    screen = last_screen(output_with(["--seed", "1"], keys)).frame(0).text()
    expect screen.contains("Moves {moves} ") and not screen.contains("Hint")
  }
}

test "practice reads and writes no file" {
  run_as_written()
  Fs.files["/home/ann/.local/state/gather/game"] = copy "hello".bytes
  Env.arguments = each(["--seed", "1"], ["--level", "2"])
  Stdin.after(1s, typed("{the_ten}rh{the_nine}nblq"))
  expect main() == 0 and Fs.changes_tried == 0 and Disk.open.calls.is_empty()
}
