import ./app { SavedLeftMaze }
import ./game { Finish }
import ./helpers { at, robots_on }
import ./levels { Room }
import ./maze { Direction, Maze }

const room = Room { columns: 5, rows: 3 }

type Step =
  | go(Direction)
  | undo
  | restart
  | hint
  | new_maze
  | back
  | finish
  | next_level
  | first_level

type Steps = List<Step> where it.size <= 12

fn play(edit state: App, step: Step) {
  match step {
    :go(way) => state.move(way, 0s)
    :undo => state.undo()
    :restart => for _ in 0..2 { state.ask_to_restart() }
    :hint => state.ask_for_hint(0s)
    :new_maze => for _ in 0..2 { state.ask_for_new_maze(room) }
    :back => for _ in 0..(if state.game.is_under_way() { 2 } else { 1 }) {
      state.ask_to_go_back(room)
    }
    :finish => while state.game.hint() is some(way) { state.move(way, 0s) }
    :next_level => state.next_level(room)
    :first_level => {
      state.open_list(room)
      state.select(-state.level)
      for _ in 0..2 { state.ask_for_selected_level(room) }
    }
  }
}

fn expect_same_game(a: App, b: App) {
  expect a.level == b.level and a.progress.furthest == b.progress.furthest
  expect a.progress.best == b.progress.best
  expect a.game.puzzle.gaps.maze == b.game.puzzle.gaps.maze
  expect a.game.puzzle.start == b.game.puzzle.start and a.game.robots == b.game.robots
  expect a.game.puzzle.solution == b.game.puzzle.solution
  expect a.game.moves == b.game.moves and a.game.is_hinted == b.game.is_hinted
}

test "a game that's saved and opened after every step goes on like one that never was" (
  seed: u64,
  steps: Steps,
) {
  var kept = App.new(seed, 1, room), reopened = copy kept
  for step in steps + [:next_level, :restart, :back] {
    // A hint on show isn't saved, and a second h would play it.
    if step is :hint and kept.hint is not none { continue }
    play(edit kept, step)
    play(edit reopened, step)
    reopened = decode(encode(reopened))
    expect_same_game(kept, reopened)
  }
}

fn well_played() -> App {
  var state = App.new(1, 1, room)
  for step in [Step.finish, :next_level, :hint, :go(:left)] { play(edit state, step) }

  state
}

test "a hint, a question or the list on show isn't saved" {
  var state = well_played()
  match each(0..3) {
    0 => state.ask_for_hint(0s)
    1 => state.ask_for_new_maze(room)
    else => state.ask_to_go_back(room)
  }

  state.open_list(room)
  expect encode(state) == encode(well_played())
}

test "a save that's cut short, made longer or has any one byte changed is refused" {
  whole = encode(well_played())
  expect decode(whole + [0]) fails :damaged
  for place in 0..whole.size {
    problem = if place < heading.size { Problem.not_a_saved_game } else { Problem.damaged }
    expect problem_with(whole[..place]) == problem
    for flipped in [u8(1), 128, 255] {
      var changed = copy whole
      changed[place] ^= flipped
      expect problem_with(changed) == problem
    }
  }
}

fn problem_with(contents: [u8]) -> Problem? {
  _ = decode(contents) catch problem { return problem }
  none
}

test "a game that can't have been played is refused, even with the right checksum" {
  fair = well_played().saved()
  left = fair.left else panic("level 1 was left")
  forged = each(
    Saved { ..fair, level: 3 },
    Saved { ..fair, ground: Maze.new(5, 3) },
    Saved { ..fair, start: robots_on([at(0, 0), at(5, 0)]) },
    Saved { ..fair, level: 1, start: robots_on([at(0, 0)]) },
    Saved { ..fair, moves: well_played().game.puzzle.solution },
    Saved { ..fair, left: SavedLeftMaze { ..left, level: 3 } },
    Saved { ..fair, left: SavedLeftMaze { ..left, ground: Maze.new(5, 3) } },
    Saved { ..fair, left: SavedLeftMaze { ..left, start: robots_on([at(0, 0), at(5, 0)]) } },
    Saved { ..fair, left: SavedLeftMaze { ..left, start: robots_on([at(0, 0)]) } },
  )
  var contents = concat([heading, bytes.encode(forged)])
  contents.put_le32(crc.crc32(0, contents))
  expect decode(contents) fails :damaged
}

// The first version that saved wrote this, after seed 1's level 1, a hint and a move. The count to
// beat isn't in it, so a change to the hints could change a saved game's.
const first_format: [u8] = embed "fixtures/first_format.game"

test "a game from the first version that saved is still the same game" {
  state = decode(first_format)
  expect (state.level, state.game.puzzle.count_to_beat()) == (2, 14)
  expect state.game.moves == [:left] and state.game.is_hinted and state.left is none
  expect state.progress.best.get(1) == Finish { stars: 3, moves: 9, to_beat: 10 }
}
