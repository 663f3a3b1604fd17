// What's kept of the game between runs, and how it's opened again.
part of app

// The count to beat and the robots' places are worked out again from this.
pub data Saved {
  level: Level,
  progress: Progress,
  ground: Maze,
  start: Robots,
  moves: List<Direction>,
  is_hinted: Bool,
  rng: Rng,
  left: SavedLeftMaze? = none,
}

pub data SavedLeftMaze { level: Level, ground: Maze, start: Robots, is_hinted: Bool }

pub Saved is Bytes { is_saved = true }

pub fn App.saved(self) -> Saved {
  Saved {
    level: @level,
    progress: @progress,
    ground: @game.puzzle.gaps.maze,
    start: @game.puzzle.start,
    moves: @game.moves,
    is_hinted: @game.is_hinted,
    rng: @rng,
    left: @left.map(left => SavedLeftMaze {
      level: left.level,
      ground: left.puzzle.gaps.maze,
      start: left.puzzle.start,
      is_hinted: left.is_hinted,
    }),
  }
}

// Returns none for a game that this program can't have saved.
pub fn App.resume(saved: Saved) -> App? {
  game = Game.resume(try solve_again(saved.ground, saved.start), saved.moves, saved.is_hinted)
  furthest = saved.progress.furthest
  if saved.level > furthest or (saved.level == furthest and game.robots.are_gathered()) {
    return none
  }

  var left: LeftMaze? = none
  if saved.left is some(kept) {
    if kept.level > furthest { return none }
    solved = try solve_again(kept.ground, kept.start)
    left = LeftMaze { level: kept.level, puzzle: solved, is_hinted: kept.is_hinted }
  }

  App { level: saved.level, game, progress: saved.progress, left, rng: saved.rng }
}

fn solve_again(ground: Maze, start: Robots) -> Puzzle? {
  if not start.are_in(ground) or start.are_gathered() { return none }
  Puzzle.solved(ground, start)
}

// Whatever game is saved, it opens again, and all is as it was but for what was on show.
pub proof fn coming_back_changes_nothing(before: App) {
  claim if App.resume(before.saved()) returns opened {
    opened is some(back)
      and back.level == before.level
      and identical(back.game, before.game)
      and identical(back.progress, before.progress)
      and identical(back.left, before.left)
      and identical(back.rng, before.rng)
      and back.has_no_prompt()
      and back.list is none
  }
}
