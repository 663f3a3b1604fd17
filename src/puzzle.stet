// A maze with its robots. The only way to make one is to solve it.
import ./gaps { Gaps }
import ./hints
import ./maze { Direction, Maze }
import ./robots { Robots }

// The gaps are frozen because the screen's event loop copies the whole state at each key.
pub type Puzzle {
  pub readonly gaps: Frozen<Gaps>,
  pub readonly start: Robots,
  pub readonly solution: List<Direction>,
}
  claim @start.are_in(@gaps.maze)
  claim @start.after(@gaps.maze, @solution).are_gathered()
  claim hints.is_hinted_solution(@gaps, @start, @solution)

  // Solving it again, as opening a saved game does, gives the same puzzle.
  claim Gaps.measure(@gaps.maze) is some(measured) and identical(Frozen.of(measured), @gaps)
  claim @solution == hints.solve(@gaps, @start)

  // The count to beat isn't padded, by moves after the finish or by moves that walls stop.
  claim every made, way in @solution {
    is_real_move(@gaps.maze, @start.after(@gaps.maze, @solution[..made]), way)
  }

spec fn is_real_move(ground: Maze, standing: Robots, way: Direction) -> Bool {
  not standing.are_gathered() and standing.moved(ground, way) != standing
}

// Returns none if the maze has two squares whose robots could never meet.
pub fn Puzzle.solved(take ground: Maze, start: Robots) -> Puzzle? {
  require start.are_in(ground)

  claim (result is none) == (Gaps.measure(ground) is none)
  claim if result is some(made) { made.gaps.maze == ground and made.start == start }

  gaps = try Gaps.measure(ground)
  solution = hints.solve(gaps, start)
  Puzzle { gaps: Frozen.of(gaps), start, solution }
}

pub fn Puzzle.count_to_beat(self) -> Size {
  claim result == @solution.size

  @solution.size
}
