import random
import ./carve { Shape }
import ./helpers { at, hook, maze_of, reachable_squares }
import ./maze { Columns, Rows }

// Tries every sequence of moves, shortest first.
fn fewest_moves(ground: Maze, a: Square, b: Square) -> Int {
  var pairs = Set.of([(a, b)]), moves = 0
  while not pairs.any(pair => pair.0 == pair.1) {
    pairs = Set.of(pairs.keys().flat_map(pair => {
      Direction.all.map(way => (ground.step(pair.0, way), ground.step(pair.1, way)))
    }))

    moves += 1
  }

  moves
}

test "a gap is counted in moves, and not in squares" {
  gaps = Gaps.measure(hook()) else panic("it's connected")
  expect gaps.between(at(1, 0), at(1, 0)) == 0
  expect gaps.between(at(0, 0), at(1, 0)) == 1
  expect gaps.between(at(0, 0), at(0, 1)) == 3
}

test "a maze in two parts is refused" {
  expect Gaps.measure(maze_of(["+-+-+-+", "|   | |", "+-+-+-+"])) is none
}

test "each gap is the fewest moves that join its pair" (seed: Int, shape: Shape) {
  var rng = random.new(seed)
  ground = carve.random_maze(edit rng, 5, 4, shape)
  gaps = Gaps.measure(ground) else panic("it's connected")
  pair = rng.sample(ground.squares(), 2)
  expect gaps.between(pair[0], pair[1]) == fewest_moves(ground, pair[0], pair[1])
}

test "every carved maze is accepted" (seed: Int, columns: Columns, rows: Rows, shape: Shape) {
  var rng = random.new(seed)
  expect Gaps.measure(carve.random_maze(edit rng, columns, rows, shape)) is not none
}

test "a maze with any walls at all is accepted exactly if it's in one piece" (
  seed: Int,
  columns: Columns,
  rows: Rows,
) {
  var rng = random.new(seed), ground = Maze.new(columns, rows)
  openness = 60 + rng.below(40)
  for square in ground.squares() {
    for side in [Direction.right, Direction.down] {
      if ground.neighbor(square, side) is not none and rng.below(100) < openness {
        ground.remove_wall(square, side)
      }
    }
  }

  is_in_one_piece = reachable_squares(ground) == columns * rows
  expect (Gaps.measure(ground) is not none) == is_in_one_piece
}

test "the largest maze is accepted even if it's one long corridor" {
  var ground = Maze.new(max_columns, max_rows)
  for square in ground.squares() {
    turn = if square.row % 2 == 0 { max_columns - 1 } else { 0 }
    if square.column < max_columns - 1 { ground.remove_wall(square, :right) }
    if square.column == turn and square.row < max_rows - 1 { ground.remove_wall(square, :down) }
  }

  gaps = Gaps.measure(ground) else panic("it's connected")
  (first, last) = (at(0, 0), at(0, max_rows - 1))
  expect gaps.between(first, last) == fewest_moves(ground, first, last)
}
