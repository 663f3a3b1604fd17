// The list of levels: its keys and its screen.
part of view

// The total and a line for "Not saved" are above the rows, and a message and the keys are below
// them.
const lines_around_rows = 4

fn handle_list_keys(edit state: App, room: Room) {
  ui.intercept_keys(event => {
    if event is :key(_, _) and event != :key(:enter, :plain) { state.cancel_list_question() }
    false
  })

  if ui.is_pressed(:up) { state.select(-1) }
  if ui.is_pressed(:down) { state.select(1) }
  if ui.is_pressed(:enter) { state.ask_for_selected_level(room) }
  if ui.is_pressed(:char('l')) or ui.is_pressed(:escape) { state.close_list() }
}

fn draw_list(edit frame: Frame, reached: Progress, list: LevelList, is_unsaved: Bool) {
  total = bold("{reached.total_stars()}", palette.gold)
  put_line(edit frame, 0, [
    [bold("Levels", palette.text), plain("   Total stars "), total],
    [plain("Total stars "), total],
    [plain("Total "), total],
  ])

  if is_unsaved {
    put_line(edit frame, 1, all_bold([not_saved], palette.warning))
  }

  draw_rows(edit frame, reached, list.selected)
  put_line(edit frame, frame.rows - 2, list_message(list))
  put_line(edit frame, frame.rows - 1, key_wordings([
    ("↑↓", "select"),
    ("Enter", "play"),
    ("l", "close"),
    ("q", "quit"),
  ]))
}

// Returns the first and last of the levels on show. The selection is as near the middle as can be.
fn levels_on_show(selected: Level, furthest: Level, lines: Int) -> (Level, Level) {
  require selected <= furthest, lines >= 1

  claim result.0 <= selected <= result.1 <= furthest
  claim result.1 - result.0 + 1 == min(lines, furthest)

  count = min(lines, furthest)
  first = (selected - count / 2).clamp(1, furthest - count + 1)
  (first, first + count - 1)
}

fn draw_rows(edit frame: Frame, reached: Progress, selected: Level) {
  (first, last) = levels_on_show(selected, reached.furthest, frame.rows - lines_around_rows)
  rows = List.filled_by(last - first + 1, passed => {
    level = first + passed
    row_wordings(level, reached.best.get(level), level == selected)
  })

  // The rows are worded alike. Only one that's too long even for the tightest wording does without
  // its moves and count.
  var wording = 0
  while wording < tightest_wording
      and rows.any(row => tui.row_width(row[wording]) > frame.columns) {
    wording += 1
  }

  fitted = rows.map(row => first_that_fits(row[wording..], frame.columns) else [])
  width = fitted.map(runs => tui.row_width(runs)).max() else panic("the selected row is on show")
  for index, runs in fitted { frame.put_row((frame.columns - width) / 2, 2 + index, runs) }
}

// The last of a row's wordings that has all of its numbers.
const tightest_wording = 2

fn row_wordings(level: Level, best: Finish?, is_selected: Bool) -> Wordings {
  marker = if is_selected { ">" } else { " " }
  stars = star_row(best?.stars else 0)
  moves = best.map(finish => "{finish.moves}/{finish.to_beat}") else ""
  [
    "{marker} Level {level}  {stars}  {moves}",
    "{marker} L{level}  {stars}  {moves}",
    "{marker}L{level} {stars} {moves}",
    "{marker}L{level} {stars}",
  ].map(text => row_runs(text.trim_end(), is_selected))
}

fn row_runs(text: Str, is_selected: Bool) -> List<Run> {
  color = if is_selected { palette.gold } else { palette.text }
  [Run { text, style: Style { color, background: palette.night, reverse: is_selected } }]
}

fn list_message(list: LevelList) -> Wordings {
  if not list.is_confirming { return [] }
  all_bold(
    ["Press Enter again to drop your maze.", "Enter again drops your maze", "Enter again drops"],
    palette.warning,
  )
}
