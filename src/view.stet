// What the screen shows, and what each key does.
import extra/term_ui as ui
import extra/tui { Color, Frame, Key, Run, Style }
import ./app { App }
import ./board { Layout, Slide }
import ./game { Game }
import ./levels { Room }
import ./maze { Direction }
import ./palette

// The score is above the maze, and a message and the keys are below it.
const lines_of_text = 3

const slide_time = 100ms
const celebration_time = 2s
const frame_time = 20ms

table arrow_key(way: Direction) -> Key {
  :left  => :left
  :right => :right
  :up    => :up
  :down  => :down
}

// Returns the largest maze that a terminal of this size can show.
pub fn room_in(width: Int, height: Int) -> Room { board.room_in(width, height - lines_of_text) }

pub fn show(edit state: App) {
  ui.with_size((width, height) => {
    layout = Layout.fit(state.game.puzzle.gaps.maze, width, max(height - lines_of_text, 0))
    if ui.is_pressed(:char('q')) { ui.quit() }
    if ui.is_pressed(:char('n')) { state.ask_for_new_maze(room_in(width, height)) }
    if ui.is_pressed(:enter) { state.next_level(room_in(width, height)) }

    // Nobody should make moves that they can't see.
    if layout is not none { handle_play_keys(edit state) }

    // The timer's only job is to make the view run again, so it stops when nothing is moving.
    now = ui.elapsed()
    if slide_percent(state, now) is not none or celebration_percent(state, now) is not none {
      _ = ui.every("animation", frame_time)
    }

    ui.canvas((edit frame) => draw(edit frame, state, now))
  })
}

fn handle_play_keys(edit state: App) {
  for way in Direction.all {
    if ui.is_pressed(arrow_key(way)) { state.move(way, ui.elapsed()) }
  }

  if ui.is_pressed(:char('u')) or ui.is_pressed(:backspace) { state.undo() }
  if ui.is_pressed(:char('r')) { state.restart() }
  if ui.is_pressed(:char('h')) { state.ask_for_hint(ui.elapsed()) }
}

// Returns how far an animation that began with the last move has got, or none once it's over.
fn percent_of(length: Duration, state: App, now: Duration) -> Int? {
  passed = now - (try state.motion).at
  if passed < length { 100 * passed.ms() / length.ms() } else { none }
}

fn slide_percent(state: App, now: Duration) -> Int? { percent_of(slide_time, state, now) }

fn celebration_percent(state: App, now: Duration) -> Int? {
  if state.game.outcome() is none { none } else { percent_of(celebration_time, state, now) }
}

fn draw(edit frame: Frame, state: App, now: Duration) {
  blank = " ".repeat(frame.columns)
  for line in 0..frame.rows {
    frame.put(0, line, blank, Style { background: palette.night })
  }

  ground = state.game.puzzle.gaps.maze
  fitted = Layout.fit(ground, frame.columns, max(frame.rows - lines_of_text, 0))
    else return draw_too_small(edit frame, state)
  layout = Layout { ..fitted, top: fitted.top + 1 }
  board.draw_maze(edit frame, ground, layout, wall_hue(state, now))
  if state.motion is some(motion) and slide_percent(state, now) is some(percent) {
    board.draw_robots(edit frame, ground, layout, motion.from, Slide { way: motion.way, percent })
  } else {
    board.draw_robots(edit frame, ground, layout, state.game.robots)
  }

  if state.hint is some(hint) {
    board.draw_arrows(edit frame, ground, layout, state.game.robots, hint.way)
  }

  put_centered(edit frame, 0, score(state))
  put_centered(edit frame, frame.rows - 2, [message(state)])
  put_centered(edit frame, frame.rows - 1, key_list(state.game, frame.columns))
}

fn draw_too_small(edit frame: Frame, state: App) {
  offer = if state.is_confirming_new_maze {
    "n again drops this maze"
  } else {
    "n tries a smaller maze"
  }

  lines = ["Enlarge the window", offer, "q quits"]
  for index, line in lines {
    put_centered(edit frame, frame.rows / 2 - 1 + index, [bold(line, palette.text)])
  }
}

// Each level's walls have their own colors, which spin twice around the wheel at a finish.
fn wall_hue(state: App, now: Duration) -> Int {
  110 + 67 * state.level + 720 * (celebration_percent(state, now) else 0) / 100
}

fn score(state: App) -> List<Run> {
  (made, to_beat) = (state.game.moves.size, state.game.puzzle.count_to_beat())
  [
    plain("Level "),
    bold("{state.level}", palette.text),
    plain("   Moves "),
    bold("{made}", if made > to_beat { palette.warning } else { palette.text }),
    plain("   To beat "),
    bold("{to_beat}", palette.gold),
    plain("   Stacks "),
    bold("{state.game.robots.stacks().size}", palette.text),
  ]
}

fn message(state: App) -> Run {
  if verdict(state.game) is some(words) { return bold(words, palette.gold) }
  if state.is_confirming_new_maze {
    return bold("Press n again to drop this maze, or just play on.", palette.warning)
  }

  if state.hint is some(hint) {
    remaining = hint.moves_left.with_noun("move", "moves")
    return bold(
      "Hint: {hint.way.name} {board.arrow(hint.way)}  (h plays it, and hints finish in {remaining})",
      palette.gold,
    )
  }

  plain("Use the walls to bring all twelve robots together on one square.")
}

fn verdict(played: Game) -> Text? {
  (made, to_beat) = (played.moves.size, played.puzzle.count_to_beat())
  comparison = match try played.outcome() {
    :beaten => "You beat the count by {to_beat - made}!"
    :matched => "You matched the count."
    :over => "That's {made - to_beat} over the count."
  }

  "Gathered in {made.with_noun("move", "moves")}! {comparison}"
}

fn key_list(played: Game, width: Size) -> List<Run> {
  var keys: List<(Str, Str)> = if played.outcome() is none {
    [("←↑↓→", "move"), ("h", "hint")]
  } else {
    [("Enter", "next level")]
  }

  keys.extend([("u", "undo"), ("r", "restart"), ("n", "new maze"), ("q", "quit")])
  full = keys.flat_map(((key, action)) => [bold(" {key}", palette.text), plain(" {action} ")])
  if tui.row_width(full) <= width { return full }

  // In a narrow window, a letter just stands out at the start of its action.
  keys.flat_map(((key, action)) => [
    bold(" {key}", palette.text),
    plain(action.strip_prefix(key) else ""),
  ])
}

fn plain(text: Str) -> Run {
  Run { text, style: Style { color: palette.muted, background: palette.night } }
}

fn bold(text: Str, color: Color) -> Run {
  Run { text, style: Style { color, background: palette.night, bold: true } }
}

// A line that's too long loses its end, and not its start.
fn put_centered(edit frame: Frame, line: Int, runs: [Run]) {
  frame.put_row(max((frame.columns - tui.row_width(runs)) / 2, 0), line, runs)
}
