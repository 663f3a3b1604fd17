// One attempt at a puzzle: the moves so far, and where they've left the robots.
import ./hints
import ./maze { Direction }
import ./puzzle { Puzzle }
import ./robots { Robots }

pub type Game {
  pub readonly puzzle: Puzzle,
  pub readonly moves: List<Direction>,
  pub readonly robots: Robots,
  pub readonly is_hinted: Bool = false,
}
  // The moves that are counted are exactly those that lead to what the player sees.
  claim @robots == @puzzle.start.after(@puzzle.gaps.maze, @moves)

  // Nothing that's done in a maze takes back a hint.
  claim every method {
    if old @is_hinted { @is_hinted }
  }

pub type Outcome = beaten | matched | over

pub const max_stars = 3
pub type Stars = Int where 1 <= it <= max_stars

// What a finish earned, in how many moves, and its maze's count to beat.
pub data Finish { stars: Stars, moves: Size, to_beat: Size }

pub fn Game.new(take offered: Puzzle) -> Game {
  claim identical(result.puzzle, offered) and result.moves.is_empty() and not result.is_hinted

  Game { robots: offered.start, puzzle: offered, moves: [] }
}

pub fn Game.resume(take played: Puzzle, take moves: List<Direction>, is_hinted: Bool) -> Game {
  claim identical(result.puzzle, played) and result.moves == moves and result.is_hinted == is_hinted

  Game { robots: replay(played, moves), puzzle: played, moves, is_hinted }
}

// Returns whether the move counted. It doesn't if the puzzle is finished, or walls stop everyone.
pub fn Game.move(edit self, way: Direction) -> Bool {
  spec before = old @robots
  claim result
    == (not before.are_gathered()
      and any square in before.squares { not @puzzle.gaps.maze.has_wall(square, way) })
  claim @moves == if result { old @moves + [way] } else { old @moves }
  claim @robots == if before.are_gathered() { before } else { before.moved(@puzzle.gaps.maze, way) }
  claim identical(@puzzle, old @puzzle)

  next = @robots.moved(@puzzle.gaps.maze, way)
  if @robots.are_gathered() or next == @robots { return false }
  @moves.push(way)
  @robots = next
  true
}

pub fn Game.undo(edit self) {
  claim @moves == (old @moves)[..max(old @moves.size - 1, 0)]
  claim identical(@puzzle, old @puzzle)

  // A merge forgets where its robots came from, so the remaining moves are played again.
  _ = @moves.pop()
  @robots = replay(@puzzle, @moves)
}

fn replay(played: Puzzle, moves: [Direction]) -> Robots {
  claim result == played.start.after(played.gaps.maze, moves)

  var walked = played.start
  for way in moves { walked = walked.moved(played.gaps.maze, way) }

  walked
}

pub fn Game.restart(edit self) {
  claim @moves.is_empty() and @robots == @puzzle.start
  claim identical(@puzzle, old @puzzle)

  @moves.clear()
  @robots = @puzzle.start
}

pub fn Game.hint(self) -> Direction? {
  claim never panics
  claim result == hints.hint(@puzzle.gaps, @robots)

  hints.hint(@puzzle.gaps, @robots)
}

pub fn Game.is_under_way(self) -> Bool { not @moves.is_empty() and not @robots.are_gathered() }

pub fn Game.mark_hinted(edit self) { @is_hinted = true }

// How many hints it would take to finish from here.
pub fn Game.hints_to_finish(self) -> Size {
  claim any rest: List<Direction> {
    hints.is_hinted_solution(@puzzle.gaps, @robots, rest) and rest.size == result
  }

  hints.solve(@puzzle.gaps, @robots).size
}

// Returns none until the robots are gathered.
pub fn Game.outcome(self) -> Outcome? {
  // Nobody is told that they've won unless their own moves gather the robots.
  claim (result is not none) == @puzzle.start.after(@puzzle.gaps.maze, @moves).are_gathered()
  claim if result is some(outcome) {
    (outcome is :beaten) == (@moves.size < @puzzle.solution.size)
      and (outcome is :matched) == (@moves.size == @puzzle.solution.size)
  }

  if not @robots.are_gathered() { return none }
  to_beat = @puzzle.count_to_beat()
  if @moves.size < to_beat { :beaten } else if @moves.size == to_beat { :matched } else { :over }
}

// Returns none until the robots are gathered.
pub fn Game.finish(self) -> Finish? {
  claim (result is not none) == @puzzle.start.after(@puzzle.gaps.maze, @moves).are_gathered()
  claim if result is some(finish) {
    finish.moves == @moves.size
      and finish.to_beat == @puzzle.solution.size
      and (finish.stars == 3) == (not @is_hinted and finish.moves < finish.to_beat)
      and (finish.stars == 2) == (not @is_hinted and finish.moves == finish.to_beat)
  }

  stars = stars_for(try @outcome(), @is_hinted)
  Finish { stars, moves: @moves.size, to_beat: @puzzle.count_to_beat() }
}

table stars_for(outcome: Outcome, is_hinted: Bool) -> Stars {
  :beaten  | false => 3
  :matched | false => 2
  _        | _     => 1
}
