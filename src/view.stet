// What the screen shows, and what each key does. This picks the screen, and each has a part.
part maze_view, list_view, small_view, wordings

import extra/term_ui as ui
import extra/tui { Color, Frame, Key, Run, Style }
import ./animation
import ./app { App, LevelList, Question }
import ./board { Layout, Slide }
import ./game { Finish, Game, max_stars }
import ./levels { Level, Room }
import ./maze { Direction, Maze }
import ./palette
import ./progress { Progress }

// Returns the largest maze that a terminal of this size can show.
pub fn room_in(width: Int, height: Int) -> Room {
  claim result.holds_a_maze() == (width >= 17 and height >= 10)

  board.room_in(width, height - lines_of_text)
}

pub fn show(edit state: App, is_unsaved: Bool) {
  ui.with_size((width, height) => {
    room = room_in(width, height)
    if ui.is_pressed(:char('q')) { ui.quit() }
    if state.list is none {
      handle_maze_keys(edit state, room)
    } else if room.holds_a_maze() {
      handle_list_keys(edit state, room)
    }

    // The timer's only job is to make the view run again, so it stops when nothing is moving.
    now = ui.elapsed()
    if animation.is_running(state, now) { _ = ui.every("animation", animation.frame_time) }

    ui.canvas((edit frame) => draw(edit frame, state, is_unsaved, now))
  })
}

// Shows a game whose play has ended, while it waits for its last save.
pub fn show_unsaved_and_still(state: App) {
  ui.intercept_keys(_ => true)
  ui.canvas((edit frame) => draw(edit frame, state, true, animation.time_at_rest(state)))
}

fn draw(edit frame: Frame, state: App, is_unsaved: Bool, now: Duration) {
  blank = " ".repeat(frame.columns)
  for line in 0..frame.rows {
    frame.put(0, line, blank, Style { background: palette.night })
  }

  room = room_in(frame.columns, frame.rows)
  if state.list is some(list) and room.holds_a_maze() {
    draw_list(edit frame, state.progress, list, is_unsaved)
  } else if maze_layout(state.game.puzzle.gaps.maze, frame.columns, frame.rows) is some(layout) {
    draw_board(edit frame, state, layout, now)
    draw_text(edit frame, state, room, is_unsaved)
  } else {
    draw_too_small(edit frame, state, is_unsaved)
  }
}
