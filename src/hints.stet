// Finds a good move from any position, and solves a puzzle by following such moves.
//
// A hint depends only on where the robots stand. Each one merges two stacks, or else narrows the
// smallest gap. That can't go on forever, and it can't lead back to an earlier position.
part reshuffling

import ./gaps { Gaps }
import ./maze { Direction, Square }
import ./robots { Robots, robot_count }

type Robot = Int where 0 <= it < robot_count
data Pair { a: Robot, b: Robot }

const pairs: List<Pair> = list_pairs()

fn list_pairs() -> List<Pair> {
  var found = List<Pair>()
  for b in 0..robot_count {
    for a in 0..b { found.push(Pair { a, b }) }
  }

  found
}

fn Pair.is_apart(self, robots: Robots) -> Bool { robots.squares[@a] != robots.squares[@b] }

fn Pair.gap(self, gaps: Gaps, robots: Robots) -> Int {
  gaps.between(robots.squares[@a], robots.squares[@b])
}

fn pairs_apart(robots: Robots) -> Size { pairs.count(pair => pair.is_apart(robots)) }

fn closest_pair(gaps: Gaps, robots: Robots) -> Pair? {
  claim (result is none) == every pair in pairs { not pair.is_apart(robots) }
  claim if result is some(closest) {
    pairs.has(closest) and closest.is_apart(robots) and every pair in pairs {
      if pair.is_apart(robots) { closest.gap(gaps, robots) <= pair.gap(gaps, robots) }
    }
  }

  pairs.filter(pair => pair.is_apart(robots)).min_by(pair => pair.gap(gaps, robots))
}

// How far the robots are from gathered. One pair fewer outweighs any gap, since a gap is a u16.
fn disorder(gaps: Gaps, robots: Robots) -> Size {
  closest = closest_pair(gaps, robots) else return 0
  pairs_apart(robots) * 65_536 + closest.gap(gaps, robots)
}

// Chooses between moves that are otherwise equally good.
fn total_gap(gaps: Gaps, robots: Robots) -> Int { pairs.sum(pair => pair.gap(gaps, robots)) }

proof fn merging_leaves_fewer_apart(listed: [Pair], before: Robots, after: Robots) {
  require every pair in listed { pair.is_apart(before) or not pair.is_apart(after) }

  spec was = listed.count(pair => pair.is_apart(before))
  spec now = listed.count(pair => pair.is_apart(after))
  claim now <= was
  claim now < was or every pair in listed { pair.is_apart(before) == pair.is_apart(after) }

  if listed.size > 0 {
    merging_leaves_fewer_apart(listed[..listed.size - 1], before, after)
  }
}

proof fn narrowing_lowers_disorder(gaps: Gaps, before: Robots, after: Robots, closest: Pair) {
  require closest_pair(gaps, before) == some(closest)
  require closest.gap(gaps, after) < closest.gap(gaps, before)
  require every pair in pairs { pair.is_apart(before) or not pair.is_apart(after) }

  claim disorder(gaps, after) < disorder(gaps, before)

  merging_leaves_fewer_apart(pairs, before, after)
}

proof fn some_move_helps(gaps: Gaps, robots: Robots) {
  require robots.are_in(gaps.maze), not robots.are_gathered()

  claim any way in Direction.all {
    disorder(gaps, robots.moved(gaps.maze, way)) < disorder(gaps, robots)
  }

  prove every b in 1..robot_count { pairs.has(Pair { a: 0, b }) }
  prove any pair in pairs { pair.is_apart(robots) }

  closest = closest_pair(gaps, robots) else return
  way = gaps.narrowing_move(robots.squares[closest.a], robots.squares[closest.b])
  narrowing_lowers_disorder(gaps, robots, robots.moved(gaps.maze, way), closest)
}

pub fn hint(gaps: Gaps, robots: Robots) -> Direction? {
  require robots.are_in(gaps.maze)

  claim never panics
  claim terminates
  claim (result is none) == robots.are_gathered()
  claim if result is some(way) {
    disorder(gaps, robots.moved(gaps.maze, way)) < disorder(gaps, robots)
  }

  if robots.are_gathered() { return none }
  proof some_move_helps(gaps, robots)
  Direction.all.min_by(way => {
    after = robots.moved(gaps.maze, way)
    (disorder(gaps, after), total_gap(gaps, after))
  })
}

// Where a player ends up by following this many hints, or none if they ran out first.
spec fn after_hints(gaps: Gaps, start: Robots, count: Int) -> Robots? {
  require start.are_in(gaps.maze)

  claim if result is some(robots) {
    robots.are_in(gaps.maze) and disorder(gaps, robots) + max(count, 0) <= disorder(gaps, start)
  }

  claim if result is some(robots) { stay_together(start.squares, robots.squares) }

  if count <= 0 { return start }
  robots = try after_hints(gaps, start, count - 1)
  robots.moved(gaps.maze, try hint(gaps, robots))
}

// Robots that shared a square before still do.
spec fn stay_together(before: [Square], after: [Square]) -> Bool {
  before.size == after.size and every a in 0..before.size {
    every b in 0..before.size {
      if before[a] == before[b] { after[a] == after[b] }
    }
  }
}

// A player can't tell robots apart as the code can, so a position is just the squares in use.
spec fn use_same_squares(before: Robots, after: Robots) -> Bool {
  every square: Square { before.squares.has(square) == after.squares.has(square) }
}

// The hints run out, which they only do when the robots are gathered, and they never circle back.
pub proof fn hints_finish_without_circling(gaps: Gaps, start: Robots, count: Int) {
  require start.are_in(gaps.maze), count > 0

  claim after_hints(gaps, start, disorder(gaps, start) + 1) is none
  claim if after_hints(gaps, start, count) is some(later) { not use_same_squares(start, later) }

  if after_hints(gaps, start, count) is some(later) and use_same_squares(start, later) {
    same_squares_are_no_better(gaps, start, later)
  }
}

// Each of these moves is the hint for the position that it's made in, and the last one gathers the
// robots. Gathered robots get no hint, so there's no move to spare.
pub spec fn is_hinted_solution(gaps: Gaps, start: Robots, moves: [Direction]) -> Bool {
  start.are_in(gaps.maze)
    and start.after(gaps.maze, moves).are_gathered()
    and every made, way in moves {
      hint(gaps, start.after(gaps.maze, moves[..made])) == some(way)
    }
}

// Returns the moves that a player makes by following every hint from here.
pub fn solve(gaps: Gaps, start: Robots) -> List<Direction> {
  require start.are_in(gaps.maze)

  claim terminates
  claim is_hinted_solution(gaps, start, result)

  var moves = List<Direction>(), robots = start
  loop {
    invariant robots == start.after(gaps.maze, moves) and robots.are_in(gaps.maze)
    decreases disorder(gaps, robots)

    way = hint(gaps, robots) else return moves
    robots = robots.moved(gaps.maze, way)
    moves.push(way)
  }
}
