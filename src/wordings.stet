// Lines of text that have shorter wordings for narrower windows. Every screen uses them.
part of view

// Ways to put one line of text, longest first. The last has to fit the narrowest window that can
// show a maze, which is 17 columns.
type Wordings = List<List<Run>>

const not_saved = "Not saved"

fn plain(text: Str) -> Run {
  Run { text, style: Style { color: palette.muted, background: palette.night } }
}

fn bold(text: Str, color: Color) -> Run {
  Run { text, style: Style { color, background: palette.night, bold: true } }
}

fn all_bold(texts: [Text], color: Color) -> Wordings { texts.map(text => [bold(text, color)]) }

fn star_row(stars: Int) -> Text { "★".repeat(stars) + "☆".repeat(max_stars - stars) }

fn key_wordings(keys: [(Str, Str)]) -> Wordings {
  var wordings: Wordings = [
    keys.flat_map(((key, action)) => [bold(" {key}", palette.text), plain(" {action} ")]),
  ]

  // In a narrow window, a letter just stands out at the start of its action. In a narrower one, the
  // last keys are only their letters.
  for spelled_out in reverse 0..=keys.size {
    var runs = List<Run>()
    for index, (key, action) in keys {
      runs.push(bold(" {key}", palette.text))
      if index < spelled_out and action.strip_prefix(key) is some(rest) { runs.push(plain(rest)) }
    }

    wordings.push(runs)
  }

  wordings
}

// No wording is ever cut off, since part of a number reads as another number.
fn first_that_fits(wordings: [List<Run>], width: Int) -> List<Run>? {
  wordings.first_where(wording => tui.row_width(wording) <= width)
}

// Centers the first wording that fits.
fn put_line(edit frame: Frame, line: Int, wordings: Wordings) {
  runs = first_that_fits(wordings, frame.columns) else return
  frame.put_row((frame.columns - tui.row_width(runs)) / 2, line, runs)
}
