// What the screen shows, and what each key does.
part list_view

import extra/term_ui as ui
import extra/tui { Color, Frame, Key, Run, Style }
import ./app { App, LevelList }
import ./board { Layout, Slide }
import ./game { Finish, Game, max_stars }
import ./levels { Level, Room }
import ./maze { Direction }
import ./palette
import ./progress { Progress }

// The score is above the maze, and a message and the keys are below it.
const lines_of_text = 3

const not_saved = "Not saved"

const slide_time = 100ms
const celebration_time = 2s
const frame_time = 20ms

// Ways to put one line of text, longest first. The last has to fit the narrowest window that can
// show a maze, which is 17 columns.
type Wordings = List<List<Run>>

table arrow_key(way: Direction) -> Key {
  :left  => :left
  :right => :right
  :up    => :up
  :down  => :down
}

// Returns the largest maze that a terminal of this size can show.
pub fn room_in(width: Int, height: Int) -> Room {
  claim result.holds_a_maze() == (width >= 17 and height >= 10)

  board.room_in(width, height - lines_of_text)
}

pub fn show(edit state: App, is_unsaved: Bool) {
  ui.with_size((width, height) => {
    layout = Layout.fit(state.game.puzzle.gaps.maze, width, max(height - lines_of_text, 0))
    room = room_in(width, height)
    if ui.is_pressed(:char('q')) { ui.quit() }
    if state.list is none {
      if ui.is_pressed(:char('n')) { state.ask_for_new_maze(room) }
      if ui.is_pressed(:char('b')) { state.ask_to_go_back(room) }
      if ui.is_pressed(:enter) { state.next_level(room) }
      if ui.is_pressed(:char('l')) { state.open_list(room) }

      // Nobody should make moves that they can't see.
      if layout is not none { handle_play_keys(edit state) }
    } else if room.holds_a_maze() {
      handle_list_keys(edit state, room)
    }

    // The timer's only job is to make the view run again, so it stops when nothing is moving.
    now = ui.elapsed()
    if slide_percent(state, now) is not none or celebration_percent(state, now) is not none {
      _ = ui.every("animation", frame_time)
    }

    ui.canvas((edit frame) => draw(edit frame, state, is_unsaved, now))
  })
}

// Shows a game that has been closed, and is waiting for its last save.
pub fn show_unsaved_and_still(state: App) {
  ui.intercept_keys(_ => true)
  at_rest = (state.motion?.at else 0s) + celebration_time
  ui.canvas((edit frame) => draw(edit frame, state, true, at_rest))
}

fn handle_play_keys(edit state: App) {
  for way in Direction.all {
    if ui.is_pressed(arrow_key(way)) { state.move(way, ui.elapsed()) }
  }

  // Some terminals send Ctrl-H for Backspace.
  is_backspace = ui.is_pressed(:backspace) or ui.is_pressed(:char('h'), :ctrl)
  if ui.is_pressed(:char('u')) or is_backspace { state.undo() }
  if ui.is_pressed(:char('r')) { state.ask_to_restart() }
  if ui.is_pressed(:char('h')) { state.ask_for_hint(ui.elapsed()) }
}

// Returns how far an animation that began with the last move has got, or none once it's over.
fn percent_of(length: Duration, state: App, now: Duration) -> Int? {
  passed = now - (try state.motion).at
  if passed < length { 100 * passed.ms() / length.ms() } else { none }
}

fn slide_percent(state: App, now: Duration) -> Int? { percent_of(slide_time, state, now) }

fn celebration_percent(state: App, now: Duration) -> Int? {
  if state.game.outcome() is none { none } else { percent_of(celebration_time, state, now) }
}

fn draw(edit frame: Frame, state: App, is_unsaved: Bool, now: Duration) {
  blank = " ".repeat(frame.columns)
  for line in 0..frame.rows {
    frame.put(0, line, blank, Style { background: palette.night })
  }

  room = room_in(frame.columns, frame.rows)
  if state.list is some(list) and room.holds_a_maze() {
    return draw_list(edit frame, state.progress, list, is_unsaved)
  }

  ground = state.game.puzzle.gaps.maze
  fitted = Layout.fit(ground, frame.columns, max(frame.rows - lines_of_text, 0))
    else return draw_too_small(edit frame, state, is_unsaved)
  layout = Layout { ..fitted, top: fitted.top + 1 }
  board.draw_maze(edit frame, ground, layout, wall_hue(state, now))
  if state.motion is some(motion) and slide_percent(state, now) is some(percent) {
    board.draw_robots(edit frame, ground, layout, motion.from, Slide { way: motion.way, percent })
  } else {
    board.draw_robots(edit frame, ground, layout, state.game.robots)
  }

  if state.hint is some(hint) {
    board.draw_arrows(edit frame, ground, layout, state.game.robots, hint.way)
  }

  var top = score(state), bottom = key_list(state.game, state.can_go_back(room))
  if state.game.is_hinted { top = noted(top, "Hinted") + top }
  if is_unsaved {
    // The warning is always on show. It comes before the level and the keys, but not the moves.
    warned = noted(top + [moves_of_count(state.game)], not_saved)
    if first_that_fits(warned, frame.columns) is none {
      bottom = all_bold([not_saved], palette.warning)
    } else {
      top = warned
    }
  }

  put_line(edit frame, 0, top)
  put_line(edit frame, frame.rows - 2, message(state, room))
  put_line(edit frame, frame.rows - 1, bottom)
}

fn draw_too_small(edit frame: Frame, state: App, is_unsaved: Bool) {
  var lines = too_small_advice(state, frame.columns, frame.rows)
  if is_unsaved and lines.size < frame.rows { lines.push([not_saved]) }
  top = frame.rows / 2 - lines.size / 2
  for index, texts in lines {
    put_line(edit frame, top + index, all_bold(texts, palette.text))
  }
}

// Returns the ways to put each line, longest first.
fn too_small_advice(state: App, width: Int, height: Int) -> List<List<Text>> {
  enlarge: List<Text> = ["Enlarge the window", "Enlarge window", "Enlarge"]
  quit: List<Text> = ["q quits", "q"]
  if height == 1 {
    return [enlarge.map(request => "{request}  q quits") + ["Enlarge  q", "Enlarge", "q"]]
  }

  if not room_in(width, height).holds_a_maze() { return [enlarge, quit] }

  offer: List<Text> = if state.question == :new_maze {
    ["n again drops this maze", "n again drops it"]
  } else {
    ["n tries a smaller maze", "n: smaller maze"]
  }

  [enlarge, offer, ["l lists levels"], quit]
}

// Each level's walls have their own colors, which spin twice around the wheel at a finish.
fn wall_hue(state: App, now: Duration) -> Int {
  110 + 67 * state.level + 720 * (celebration_percent(state, now) else 0) / 100
}

fn score(state: App) -> Wordings {
  level = bold("{state.level}", palette.text)
  (moves, to_beat) = (moves_made(state.game), count_to_beat(state.game))
  stacks = bold("{state.game.robots.stacks().size}", palette.text)
  [
    [
      plain("Level "),
      level,
      plain("   Moves "),
      moves,
      plain("   To beat "),
      to_beat,
      plain("   Stacks "),
      stacks,
    ],
    [plain("Level "), level, plain("  Moves "), moves, plain("  To beat "), to_beat],
    [plain("Level "), level, plain("  ")] + moves_of_count(state.game),
    [plain("L"), level, plain(" ")] + moves_of_count(state.game),
  ]
}

fn moves_made(played: Game) -> Run {
  made = played.moves.size
  bold("{made}", if made > played.puzzle.count_to_beat() { palette.warning } else { palette.text })
}

fn count_to_beat(played: Game) -> Run { bold("{played.puzzle.count_to_beat()}", palette.gold) }

fn moves_of_count(played: Game) -> List<Run> {
  [moves_made(played), plain("/"), count_to_beat(played)]
}

// Puts a notice after each wording.
fn noted(wordings: Wordings, notice: Str) -> Wordings {
  wordings.flat_map(runs => ["   ", " "].map(gap => runs + [bold(gap + notice, palette.warning)]))
}

fn message(state: App, room: Room) -> Wordings {
  if verdict(state.game) is some(words) { return all_bold(words, palette.gold) }
  if state.question == :new_maze {
    return all_bold(
      [
        "Press n again to drop this maze, or just play on.",
        "Press n again to drop this maze.",
        "n again drops it",
      ],
      palette.warning,
    )
  }

  if state.question == :restart {
    return all_bold(
      [
        "Press r again to restart and lose your moves, or just play on.",
        "Press r again to restart.",
        "r again restarts",
      ],
      palette.warning,
    )
  }

  // Nobody is asked to press a key that would do nothing.
  if state.question == :go_back and state.can_go_back(room) {
    return all_bold(
      [
        "Press b again to go back and lose your moves, or just play on.",
        "Press b again to go back.",
        "b again goes back",
      ],
      palette.warning,
    )
  }

  if state.hint is some(hint) {
    advice = "Hint: {hint.way.name} {board.arrow(hint.way)}"
    remaining = hint.moves_left.with_noun("move", "moves")
    return all_bold(
      ["{advice}  (h plays it, and hints finish in {remaining})", "{advice}  (h plays it)", advice],
      palette.gold,
    )
  }

  [
    [plain("Use the walls to bring all twelve robots together on one square.")],
    [plain("Use the walls to gather the robots.")],
    [plain("Gather the robots")],
  ]
}

fn verdict(played: Game) -> List<Text>? {
  (made, to_beat) = (played.moves.size, played.puzzle.count_to_beat())
  (comparison, brief) = match try played.outcome() {
    :beaten => ("You beat the count by {to_beat - made}!", "Beat it by {to_beat - made}!")
    :matched => ("You matched the count.", "Matched it.")
    :over => ("That's {made - to_beat} over the count.", "{made - to_beat} over.")
  }

  gathered = "Gathered in {made.with_noun("move", "moves")}!"
  stars = star_row((try played.finish()).stars)
  [
    "{gathered} {comparison}",
    "{gathered} {brief}",
    "Gathered! {brief}",
    brief,
    brief.replace(" it by", " by"),
  ].map(words => "{words} {stars}")
}

fn star_row(stars: Int) -> Text { "★".repeat(stars) + "☆".repeat(max_stars - stars) }

fn key_list(played: Game, can_go_back: Bool) -> Wordings {
  var keys: List<(Str, Str)> = if played.outcome() is none {
    [("←↑↓→", "move"), ("h", "hint")]
  } else {
    [("Enter", "next level")]
  }

  keys.extend([("u", "undo"), ("r", "restart"), ("n", "new maze")])
  if can_go_back { keys.push(("b", "back")) }
  keys.extend([("l", "levels"), ("q", "quit")])
  if not can_go_back { return key_wordings(keys) }

  // b is only left out if there's no room for the letters even without a margin.
  letters = keys.map(((key, _)) => key).join(" ")
  key_wordings(keys) + all_bold([letters, letters.replace(" b", "")], palette.text)
}

fn key_wordings(keys: [(Str, Str)]) -> Wordings {
  var wordings: Wordings = [
    keys.flat_map(((key, action)) => [bold(" {key}", palette.text), plain(" {action} ")]),
  ]

  // In a narrow window, a letter just stands out at the start of its action. In a narrower one, the
  // last keys are only their letters.
  for spelled_out in reverse 0..=keys.size {
    var runs = List<Run>()
    for index, (key, action) in keys {
      runs.push(bold(" {key}", palette.text))
      if index < spelled_out and action.strip_prefix(key) is some(rest) { runs.push(plain(rest)) }
    }

    wordings.push(runs)
  }

  wordings
}

fn plain(text: Str) -> Run {
  Run { text, style: Style { color: palette.muted, background: palette.night } }
}

fn bold(text: Str, color: Color) -> Run {
  Run { text, style: Style { color, background: palette.night, bold: true } }
}

fn all_bold(texts: [Text], color: Color) -> Wordings { texts.map(text => [bold(text, color)]) }

// No wording is ever cut off, since part of a number reads as another number.
fn first_that_fits(wordings: [List<Run>], width: Int) -> List<Run>? {
  wordings.first_where(wording => tui.row_width(wording) <= width)
}

// Centers the first wording that fits.
fn put_line(edit frame: Frame, line: Int, wordings: Wordings) {
  runs = first_that_fits(wordings, frame.columns) else return
  frame.put_row((frame.columns - tui.row_width(runs)) / 2, line, runs)
}
