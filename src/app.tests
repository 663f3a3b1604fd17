import ./game { Finish }
import ./levels
import ./maze

const room = Room { columns: 19, rows: 10 }

fn App.play_solution(edit self) {
  for way in copy @game.puzzle.solution { @move(way, 0s) }
}

test "each level that's won opens a harder one, up to the hardest" {
  var state = App.new(1, 1, room)
  for level in 2..=levels.hardest_level {
    before = state.game.puzzle.count_to_beat()
    state.play_solution()
    state.next_level(room)
    expect state.level == level and state.game.puzzle.count_to_beat() > before
  }
}

test "a new maze is never one that was offered before" {
  var state = App.new(1, 4, room), offered = List<maze.Maze>()
  for _ in 0..6 {
    expect not offered.has(state.game.puzzle.gaps.maze)
    offered.push(state.game.puzzle.gaps.maze)
    state.ask_for_new_maze(room)
  }
}

test "a result is recorded at the finishing move, and nothing takes it back" {
  var state = App.new(1, 1, room)
  state.play_solution()
  state.undo()
  state.ask_to_restart()
  state.ask_to_restart()
  state.ask_for_new_maze(room)
  expect state.progress.best == Map.of_pairs([(1, Finish { stars: 2, moves: 10, to_beat: 10 })])
  expect state.progress.furthest == 2
}
