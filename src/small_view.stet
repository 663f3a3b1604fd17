// The screen for a window that's too small for the maze.
part of view

fn draw_too_small(edit frame: Frame, state: App, is_unsaved: Bool) {
  var lines = too_small_advice(state, frame.columns, frame.rows)
  if is_unsaved and lines.size < frame.rows { lines.push([not_saved]) }
  top = frame.rows / 2 - lines.size / 2
  for index, texts in lines {
    put_line(edit frame, top + index, all_bold(texts, palette.text))
  }
}

// Returns the ways to put each line, longest first.
fn too_small_advice(state: App, width: Int, height: Int) -> List<List<Text>> {
  enlarge: List<Text> = ["Enlarge the window", "Enlarge window", "Enlarge"]
  quit: List<Text> = ["q quits", "q"]
  if height == 1 {
    return [enlarge.map(request => "{request}  q quits") + ["Enlarge  q", "Enlarge", "q"]]
  }

  if not room_in(width, height).holds_a_maze() { return [enlarge, quit] }

  offer: List<Text> = if state.question == :new_maze {
    ["n again drops this maze", "n again drops it"]
  } else {
    ["n tries a smaller maze", "n: smaller maze"]
  }

  [enlarge, offer, ["l lists levels"], quit]
}
