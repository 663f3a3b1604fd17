// Plays the view with no terminal, and reads its text back, for the other tests.
import extra/term_ui as ui
import extra/tui { Frame }
import ./animation { slide_time }
import ./app { App }
import ./helpers { letter_of, letters_of, typed }
import ./levels { Level }
import ./maze { Direction }
import ./picture { Picture }
import ./view

pub data Player { state: App, session: ui.Session, is_unsaved: Bool = false }

pub fn Player.new(level: Level = 1, size: (Int, Int) = (80, 24), seed: u64 = 1) -> Player {
  Player {
    state: App.new(seed, level, view.room_in(size.0, size.1)),
    session: ui.Session.new(size),
  }
}

pub fn Player.look(edit self, after: Duration) -> ignorable Frame {
  @session.advance(after)
  @session.render((edit provider) => with ui.View = edit provider {
    view.show(edit @state, @is_unsaved)
  })
}

pub fn Player.send(edit self, keys: Str) { @session.send_keys(typed(keys)) }

// Returns the text on the screen after these keys are typed, once the robots have come to rest.
pub fn Player.press(edit self, keys: Str) -> ignorable Text {
  @send(keys)
  @look(0s)
  @look(slide_time).text()
}

pub fn Player.picture(edit self) -> Picture { Picture(@look(0s)) }

pub fn Player.solution_keys(self) -> Text { letters_of(@state.game.puzzle.solution) }

pub const five_moves = [Direction.left, :up, :right, :down, :left]

pub fn five_moves_into_level_14() -> Player {
  var player = Player.new(level: 14)
  for way in five_moves { player.press(letter_of(way)) }
  player
}

pub fn lines_with_text(screen: Str) -> List<Str> {
  screen.lines().map(line => line.trim()).filter(line => not line.is_empty())
}

// Returns the rows of the list of levels.
pub fn rows_in(screen: Str) -> List<Str> {
  lines_with_text(screen).filter(line => line.contains("★") or line.contains("☆"))
}

pub fn numbers_in(line: Str) -> List<Int> {
  line.char_list()
    .split_where(char => not char.is_digit())
    .filter_map(digits => digits.map(digit => "{digit}").join("").to_int())
}

pub fn keys_on_show(frame: Frame) -> Text {
  frame.runs()[frame.rows - 1].filter(run => run.style.bold).map(run => run.text).join("").trim()
}

pub fn hinted_way(screen: Str) -> Direction? {
  Direction.all.first_where(way => screen.contains("Hint: {way.name}"))
}
