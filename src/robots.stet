// Where the twelve robots stand, and how they move. A stack is just the robots that share a square.
import random { Rng }
import ./maze { Direction, Maze, Square }

pub const robot_count = 12

pub data Robots { squares: [Square; robot_count] }

// `leader` is the lowest number among the stack's robots.
pub data Stack { square: Square, leader: Size, count: Size }

// Puts each robot on a square of its own.
pub fn Robots.scattered(edit rng: Rng, ground: Maze) -> Robots {
  require ground.columns * ground.rows >= robot_count

  claim result.are_in(ground) and result.squares.all_distinct(square => square)

  chosen = rng.sample(ground.squares(), robot_count)
  var squares = [chosen[0]; robot_count]
  for robot in 0..robot_count { squares[robot] = chosen[robot] }
  Robots { squares }
}

pub fn Robots.are_in(self, ground: Maze) -> Bool { @squares.all(square => ground.has(square)) }

pub fn Robots.are_gathered(self) -> Bool {
  claim result == every a in @squares {
    every b in @squares { a == b }
  }

  @squares.all(square => square == @squares[0])
}

pub fn Robots.moved(self, ground: Maze, direction: Direction) -> Robots {
  // Each robot goes where it would if it were alone, so none ever blocks another.
  claim every robot in 0..robot_count {
    result.squares[robot] == ground.step(@squares[robot], direction)
  }

  // A stack never splits, and nobody leaves the maze.
  claim every a in 0..robot_count {
    every b in 0..robot_count {
      if @squares[a] == @squares[b] { result.squares[a] == result.squares[b] }
    }
  }

  claim if @are_in(ground) { result.are_in(ground) }

  var squares = @squares
  for edit square in squares { square = ground.step(square, direction) }
  Robots { squares }
}

// Where the robots stand after these moves.
pub spec fn Robots.after(self, ground: Maze, moves: [Direction]) -> Robots {
  claim if @are_in(ground) { result.are_in(ground) }

  last = moves.last() else return self
  @after(ground, moves[..moves.size - 1]).moved(ground, last)
}

pub fn Robots.stacks(self) -> List<Stack> {
  // Each square in use has one stack, which holds just the robots that stand there.
  claim every square in @squares {
    any stack in result { stack.square == square }
  }

  claim result.all_distinct(stack => stack.square)
  claim every stack in result {
    stack.count == @squares.count_of(stack.square) and stack.count > 0
  }

  // A stack's leader is one of its own robots.
  claim every stack in result { @squares.get(stack.leader) == some(stack.square) }

  // No robot is lost or shown twice.
  claim result.sum(stack => stack.count) == 12
  claim (result.size == 1) == @are_gathered()

  var stacks = List<Stack>()
  for leader, square in @squares {
    // The stacks so far are on just the squares of the robots so far.
    invariant every stack in stacks { @squares[..leader].has(stack.square) }

    // None of those squares is left without a stack.
    invariant every done in @squares[..leader] {
      any stack in stacks { stack.square == done }
    }

    invariant stacks.sum(stack => stack.count)
      == @squares.count(other => @squares[..leader].has(other))

    if not @squares[..leader].has(square) {
      stacks.push(Stack { square, leader, count: @squares.count(other => other == square) })
    }
  }

  stacks
}
