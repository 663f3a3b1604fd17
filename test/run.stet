// Plays the built program, PROGRAM, on a terminal of its own. In each level up to the
// hardest, it makes a few moves, restarts, and follows the hints that it reads from the screen.
// It saves in the empty folder that it starts in, and so keeps away from any real saved game.
import exec
import net
import settings
import tasks
import extra/tui

const hardest_level = 14
const arrows = [("up", "\x1b[A"), ("down", "\x1b[B"), ("right", "\x1b[C"), ("left", "\x1b[D")]

// Plays the program's output on `screen`, which is a terminal emulator, until `is_ready` accepts a
// whole frame. Returns that frame's text.
fn wait_for(
  terminal: net.Conn,
  edit screen: tui.Pane,
  is_ready: fn(Str) -> Bool,
) -> ignorable Text {
  loop {
    shown = screen.frame(0).text()
    if not screen.is_updating() and is_ready(shown) { return shown }
    output = tasks.limit_waits(30s, () => terminal.next()) catch _ { none }
    _ = screen.push(output else panic("it stopped at {shown}"))
  }
}

fn follow_hints(terminal: net.Conn, edit screen: tui.Pane) {
  for moves in 1..1000 {
    terminal.add("h".bytes)
    hinted = wait_for(terminal, edit screen, shown => shown.contains("Hint: "))
    (_, key) = arrows.first_where(arrow => hinted.contains("Hint: {arrow.0}"))
      else panic("the hint names no arrow")
    terminal.add(key.bytes)
    moved = wait_for(terminal, edit screen, shown => {
      shown.contains("Moves {moves} ") and not shown.contains("Hint: ")
    })

    if moved.contains("You matched the count.") { return }
  }

  panic("the hints didn't finish")
}

fn main() {
  program = settings.program("PROGRAM") else panic("PROGRAM isn't set")
  options = exec.Start {
    input: :terminal,
    output: :terminal,
    rows: 24,
    columns: 80,
    input_permit: exec.any_input(),
    settings: [exec.EnvVar { name: "XDG_STATE_HOME", value: "." }],
  }

  :started(child) = exec.start(program, options) else panic("it didn't start")
  terminal = Exec.stream(child, :input) else panic("it has no terminal")
  var screen = tui.Pane.new(80, 24, 0)
  for level in 1..=hardest_level {
    wait_for(terminal, edit screen, shown => shown.contains("Level {level}   Moves 0"))
    for (_, key) in arrows { terminal.add(key.bytes) }
    terminal.add("urr".bytes)
    follow_hints(terminal, edit screen)
    terminal.add("\r".bytes)
  }

  terminal.add("q".bytes)

  // Read to the end, since it can't end while the terminal's buffer is full.
  while tasks.limit_waits(30s, () => terminal.next()) is not none {}
  if not exec.wait_for_end(child) is :exited(0) { panic("it didn't end cleanly") }
}
