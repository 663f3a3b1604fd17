// The maze: its keys, and its screen with the score, a message and the list of keys.
part of view

// The score is above the maze, and a message and the keys are below it.
const lines_of_text = 3

table arrow_key(way: Direction) -> Key {
  :left  => :left
  :right => :right
  :up    => :up
  :down  => :down
}

fn handle_maze_keys(edit state: App, room: Room) {
  if ui.is_pressed(:char('n')) { state.ask_for_new_maze(room) }
  if ui.is_pressed(:char('b')) { state.ask_to_go_back(room) }
  if ui.is_pressed(:enter) { state.next_level(room) }
  if ui.is_pressed(:char('l')) { state.open_list(room) }

  // Nobody should make moves that they can't see.
  if room.holds(state.game.puzzle.gaps.maze) { handle_play_keys(edit state) }
}

fn handle_play_keys(edit state: App) {
  for way in Direction.all {
    if ui.is_pressed(arrow_key(way)) { state.move(way, ui.elapsed()) }
  }

  // Some terminals send Ctrl-H for Backspace.
  is_backspace = ui.is_pressed(:backspace) or ui.is_pressed(:char('h'), :ctrl)
  if ui.is_pressed(:char('u')) or is_backspace { state.undo() }
  if ui.is_pressed(:char('r')) { state.ask_to_restart() }
  if ui.is_pressed(:char('h')) { state.ask_for_hint(ui.elapsed()) }
}

// Places the maze between the lines of text, or returns none if it doesn't fit.
fn maze_layout(ground: Maze, width: Size, height: Size) -> Layout? {
  // So the keys that play work exactly when the maze is drawn.
  claim (result is not none) == room_in(width, height).holds(ground)

  fitted = try Layout.fit(ground, width, max(height - lines_of_text, 0))
  Layout { ..fitted, top: fitted.top + 1 }
}

// Inlining this takes about 2% off the instructions for a move.
inline fn draw_board(edit frame: Frame, state: App, layout: Layout, now: Duration) {
  ground = state.game.puzzle.gaps.maze
  board.draw_maze(edit frame, ground, layout, wall_hue(state, now))
  if state.motion is some(motion) and animation.slide_percent(state, now) is some(percent) {
    board.draw_robots(edit frame, ground, layout, motion.from, Slide { way: motion.way, percent })
  } else {
    board.draw_robots(edit frame, ground, layout, state.game.robots)
  }

  if state.hint is some(hint) {
    board.draw_arrows(edit frame, ground, layout, state.game.robots, hint.way)
  }
}

// Each level's walls have their own colors, which spin twice around the wheel at a finish.
fn wall_hue(state: App, now: Duration) -> Int {
  110 + 67 * state.level + 720 * (animation.celebration_percent(state, now) else 0) / 100
}

fn draw_text(edit frame: Frame, state: App, room: Room, is_unsaved: Bool) {
  var top = score(state), bottom = key_list(state.game, state.can_go_back(room))
  if state.game.is_hinted { top = noted(top, "Hinted") + top }
  if is_unsaved {
    // The warning is always on show. It comes before the level and the keys, but not the moves.
    warned = noted(top + [moves_of_count(state.game)], not_saved)
    if first_that_fits(warned, frame.columns) is none {
      bottom = all_bold([not_saved], palette.warning)
    } else {
      top = warned
    }
  }

  put_line(edit frame, 0, top)
  put_line(edit frame, frame.rows - 2, message(state, room))
  put_line(edit frame, frame.rows - 1, bottom)
}

fn score(state: App) -> Wordings {
  level = bold("{state.level}", palette.text)
  (moves, to_beat) = (styled_moves(state.game), styled_count(state.game))
  stacks = bold("{state.game.robots.stacks().size}", palette.text)
  [
    [
      plain("Level "),
      level,
      plain("   Moves "),
      moves,
      plain("   To beat "),
      to_beat,
      plain("   Stacks "),
      stacks,
    ],
    [plain("Level "), level, plain("  Moves "), moves, plain("  To beat "), to_beat],
    [plain("Level "), level, plain("  ")] + moves_of_count(state.game),
    [plain("L"), level, plain(" ")] + moves_of_count(state.game),
  ]
}

fn styled_moves(played: Game) -> Run {
  made = played.moves.size
  bold("{made}", if made > played.puzzle.count_to_beat() { palette.warning } else { palette.text })
}

fn styled_count(played: Game) -> Run { bold("{played.puzzle.count_to_beat()}", palette.gold) }

fn moves_of_count(played: Game) -> List<Run> {
  [styled_moves(played), plain("/"), styled_count(played)]
}

// Puts a notice after each wording.
fn noted(wordings: Wordings, notice: Str) -> Wordings {
  wordings.flat_map(runs => ["   ", " "].map(gap => runs + [bold(gap + notice, palette.warning)]))
}

fn message(state: App, room: Room) -> Wordings {
  if verdict(state.game) is some(words) { return all_bold(words, palette.gold) }
  if question_on_show(state, room) is some(question) {
    return all_bold(question_texts(question), palette.warning)
  }

  if state.hint is some(hint) {
    advice = "Hint: {hint.way.name} {board.arrow(hint.way)}"
    remaining = hint.moves_left.with_noun("move", "moves")
    return all_bold(
      ["{advice}  (h plays it, and hints finish in {remaining})", "{advice}  (h plays it)", advice],
      palette.gold,
    )
  }

  [
    [plain("Use the walls to bring all twelve robots together on one square.")],
    [plain("Use the walls to gather the robots.")],
    [plain("Gather the robots")],
  ]
}

// Nobody is asked to press a key that would do nothing.
fn question_on_show(state: App, room: Room) -> Question? {
  if state.question == :go_back and not state.can_go_back(room) { none } else { state.question }
}

fn question_texts(question: Question) -> List<Text> {
  match question {
    :new_maze => [
      "Press n again to drop this maze, or just play on.",
      "Press n again to drop this maze.",
      "n again drops it",
    ]
    :restart => [
      "Press r again to restart and lose your moves, or just play on.",
      "Press r again to restart.",
      "r again restarts",
    ]
    :go_back => [
      "Press b again to go back and lose your moves, or just play on.",
      "Press b again to go back.",
      "b again goes back",
    ]
  }
}

fn verdict(played: Game) -> List<Text>? {
  finish = try played.finish()
  margin = (finish.to_beat - finish.moves).abs()
  (full, brief, briefest) = match try played.outcome() {
    :beaten => ("You beat the count by {margin}!", "Beat it by {margin}!", "Beat by {margin}!")
    :matched => ("You matched the count.", "Matched it.", "Matched it.")
    :over => ("That's {margin} over the count.", "{margin} over.", "{margin} over.")
  }

  gathered = "Gathered in {finish.moves.with_noun("move", "moves")}!"
  stars = star_row(finish.stars)
  texts: List<Text> = [
    "{gathered} {full}",
    "{gathered} {brief}",
    "Gathered! {brief}",
    brief,
    briefest,
  ]
  texts.map(words => "{words} {stars}")
}

fn key_list(played: Game, can_go_back: Bool) -> Wordings {
  without_back = maze_keys(played, has_back: false)
  if not can_go_back { return key_wordings(without_back) }

  // b is only left out if there's no room for the letters even without a margin.
  keys = maze_keys(played, has_back: true)
  key_wordings(keys) + all_bold([bare_keys(keys), bare_keys(without_back)], palette.text)
}

// Returns each key with its action.
fn maze_keys(played: Game, has_back: Bool) -> List<(Str, Str)> {
  var keys: List<(Str, Str)> = if played.outcome() is none {
    [("←↑↓→", "move"), ("h", "hint")]
  } else {
    [("Enter", "next level")]
  }

  keys.extend([("u", "undo"), ("r", "restart"), ("n", "new maze")])
  if has_back { keys.push(("b", "back")) }
  keys.extend([("l", "levels"), ("q", "quit")])
  keys
}

fn bare_keys(keys: [(Str, Str)]) -> Text { keys.map(((key, _)) => key).join(" ") }
