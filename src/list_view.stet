// The list of levels: its keys and its screen.
part of view

// The total and a line for "Not saved" are above the rows, and a message and the keys are below
// them.
const lines_around_rows = 4

fn handle_list_keys(edit state: App, room: Room) {
  ui.intercept_keys(event => {
    if event is :key(_, _) and event != :key(:enter, :plain) { state.cancel_list_question() }
    false
  })

  if ui.is_pressed(:up) { state.select(-1) }
  if ui.is_pressed(:down) { state.select(1) }
  if ui.is_pressed(:enter) { state.ask_for_selected_level(room) }
  if ui.is_pressed(:char('l')) or ui.is_pressed(:escape) { state.close_list() }
}

fn draw_list(edit frame: Frame, reached: Progress, list: LevelList, is_unsaved: Bool) {
  total = bold("{reached.total_stars()}", palette.gold)
  put_line(edit frame, 0, [
    [bold("Levels", palette.text), plain("   Total stars "), total],
    [plain("Total stars "), total],
    [plain("Total "), total],
  ])

  if is_unsaved {
    put_line(edit frame, 1, all_bold([not_saved], palette.warning))
  }

  draw_rows(edit frame, reached, list.selected)
  put_line(edit frame, frame.rows - 2, list_message(list))
  put_line(edit frame, frame.rows - 1, key_wordings([
    ("↑↓", "select"),
    ("Enter", "play"),
    ("l", "close"),
    ("q", "quit"),
  ]))
}

// Returns the first and last of the levels on show. The selection is as near the middle as can be.
fn levels_on_show(selected: Level, furthest: Level, lines: Int) -> (Level, Level) {
  require selected <= furthest, lines >= 1

  claim result.0 <= selected <= result.1 <= furthest
  claim result.1 - result.0 + 1 == min(lines, furthest)

  count = min(lines, furthest)
  first = (selected - count / 2).clamp(1, furthest - count + 1)
  (first, first + count - 1)
}

// `moves` is the best result's moves and count, as in "9/10", or empty if there's no result.
data Row { level: Level, stars: Text, moves: Text, is_selected: Bool }

type RowWording = full | short | tight | only_stars

fn draw_rows(edit frame: Frame, reached: Progress, selected: Level) {
  (first, last) = levels_on_show(selected, reached.furthest, frame.rows - lines_around_rows)
  rows = List.filled_by(last - first + 1, passed => {
    level = first + passed
    Row.new(level, reached.best.get(level), level == selected)
  })

  // The rows are worded alike. Only one that's still too long does without its moves and count.
  wording = shared_wording(rows, frame.columns)
  fitted = rows.map(
    row => first_that_fits([row.runs(wording), row.runs(:only_stars)], frame.columns) else []
  )
  width = fitted.map(runs => tui.row_width(runs)).max() else panic("the selected row is on show")
  for index, runs in fitted { frame.put_row((frame.columns - width) / 2, 2 + index, runs) }
}

fn shared_wording(rows: [Row], width: Int) -> RowWording {
  for wording in [RowWording.full, :short] {
    if rows.all(row => tui.row_width(row.runs(wording)) <= width) { return wording }
  }

  :tight
}

fn Row.new(level: Level, best: Finish?, is_selected: Bool) -> Row {
  moves = best.map(finish => "{finish.moves}/{finish.to_beat}") else ""
  Row { level, stars: star_row(best?.stars else 0), moves, is_selected }
}

fn Row.runs(self, wording: RowWording) -> List<Run> {
  marker = if @is_selected { ">" } else { " " }
  text = match wording {
    :full => "{marker} Level {@level}  {@stars}  {@moves}"
    :short => "{marker} L{@level}  {@stars}  {@moves}"
    :tight => "{marker}L{@level} {@stars} {@moves}"
    :only_stars => "{marker}L{@level} {@stars}"
  }

  color = if @is_selected { palette.gold } else { palette.text }
  style = Style { color, background: palette.night, reverse: @is_selected }
  [Run { text: text.trim_end(), style }]
}

fn list_message(list: LevelList) -> Wordings {
  if not list.is_confirming { return [] }
  all_bold(
    ["Press Enter again to drop your maze.", "Enter again drops your maze", "Enter again drops"],
    palette.warning,
  )
}
