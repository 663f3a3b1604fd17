// The gap between two squares is how many moves it takes to bring robots on them together.
import ./maze { Direction, Maze, Square, max_columns, max_rows }

const max_squares = max_columns * max_rows
const pair_count = max_squares * max_squares

// No gap is longer than the number of pairs, so this is free to mean that none has been found.
const unknown: u16 = 65_535

// A maze in which any two robots can be brought together, with the gap for each pair of squares.
pub type Gaps { pub readonly maze: Maze, lengths: List<u16> }
  claim @lengths.size == pair_count
  claim every a: Square {
    every b: Square {
      if @maze.has(a) and @maze.has(b) and a != b { can_narrow(@maze, @lengths, a, b) }
    }
  }

// Returns none if there are two squares whose robots could never meet.
pub fn Gaps.measure(take ground: Maze) -> Gaps? {
  claim if result is some(gaps) { gaps.maze == ground }

  lengths = search(ground)
  if not all_can_narrow(ground, lengths) { return none }
  Gaps { maze: ground, lengths }
}

pub fn Gaps.between(self, a: Square, b: Square) -> u16 { @lengths[pair_index(a, b)] }

pub proof fn gaps_ignore_order(gaps: Gaps, a: Square, b: Square) {
  claim gaps.between(a, b) == gaps.between(b, a)
}

// Returns a move that narrows the gap between two robots that are apart.
pub spec fn Gaps.narrowing_move(self, a: Square, b: Square) -> Direction {
  require @maze.has(a), @maze.has(b), a != b

  claim @between(@maze.step(a, result), @maze.step(b, result)) < @between(a, b)

  Direction.all.first_where(way => narrows(@maze, @lengths, a, b, way)) else :left
}

// A pair has one entry whichever square comes first, so a gap can't depend on which robot is where.
fn pair_index(a: Square, b: Square) -> Size {
  (first, second) = (a.row * max_columns + a.column, b.row * max_columns + b.column)
  min(first, second) * max_squares + max(first, second)
}

fn narrows(ground: Maze, lengths: [u16], a: Square, b: Square, way: Direction) -> Bool {
  lengths[pair_index(ground.step(a, way), ground.step(b, way))] < lengths[pair_index(a, b)]
}

fn can_narrow(ground: Maze, lengths: [u16], a: Square, b: Square) -> Bool {
  Direction.all.any(way => narrows(ground, lengths, a, b, way))
}

// The hints rest on this check alone, so nothing has to be proved about the search.
fn all_can_narrow(ground: Maze, lengths: [u16]) -> Bool {
  squares = ground.squares()
  squares.all(a => squares.all(b => a == b or can_narrow(ground, lengths, a, b)))
}

// Searches breadth first, backward from the pairs that have already met.
fn search(ground: Maze) -> List<u16> {
  claim result.size == pair_count

  var lengths = List.filled(pair_count, unknown), queue = Deque<(Square, Square)>()
  for square in ground.squares() {
    lengths[pair_index(square, square)] = 0
    queue.push_back((square, square))
  }

  while queue.pop_front() is some((a, b)) {
    for way in Direction.all {
      for from_a in origins(ground, a, way) {
        for from_b in origins(ground, b, way) {
          if lengths[pair_index(from_a, from_b)] == unknown {
            lengths[pair_index(from_a, from_b)] = lengths[pair_index(a, b)] + 1
            queue.push_back((from_a, from_b))
          }
        }
      }
    }
  }

  lengths
}

// Lists the squares from which this move leaves a robot on `square`.
fn origins(ground: Maze, square: Square, way: Direction) -> List<Square> {
  var found = List<Square>()
  if ground.has_wall(square, way) { found.push(square) }
  if not ground.has_wall(square, way.opposite) { found.push(ground.step(square, way.opposite)) }
  found
}
