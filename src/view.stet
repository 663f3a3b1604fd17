// What the screen shows, and what each key does.
import extra/term_ui as ui
import ./board { Layout }
import ./maze { Maze }

pub fn show(shown: Maze) {
  ui.canvas((edit frame) => {
    layout = Layout.fit(shown, frame.columns, frame.rows) else return
    board.draw_maze(edit frame, shown, layout, 180)
  })

  if ui.is_pressed(:char('q'), help: "quit") { ui.quit() }
  ui.key_help()
}
