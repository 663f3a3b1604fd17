import random
import ./carve { Shape }
import ./helpers { at, hook, maze_of }
import ./maze { Columns, Rows }

// Tries every sequence of moves, shortest first.
fn fewest_moves(ground: Maze, a: Square, b: Square) -> Int {
  var pairs = Set.of([(a, b)]), moves = 0
  while not pairs.any(pair => pair.0 == pair.1) {
    pairs = Set.of(pairs.keys().flat_map(pair => {
      Direction.all.map(way => (ground.step(pair.0, way), ground.step(pair.1, way)))
    }))

    moves += 1
  }

  moves
}

test "a gap is counted in moves, and not in squares" {
  gaps = Gaps.measure(hook()) else panic("it's connected")
  expect gaps.between(at(1, 0), at(1, 0)) == 0
  expect gaps.between(at(0, 0), at(1, 0)) == 1
  expect gaps.between(at(0, 0), at(0, 1)) == 3
}

test "a maze in two parts is refused" {
  expect Gaps.measure(maze_of(["+-+-+-+", "|   | |", "+-+-+-+"])) is none
}

test "each gap is the fewest moves that join its pair" (seed: Int, shape: Shape) {
  var rng = random.new(seed)
  ground = carve.random_maze(edit rng, 5, 4, shape)
  gaps = Gaps.measure(ground) else panic("it's connected")
  pair = rng.sample(ground.squares(), 2)
  expect gaps.between(pair[0], pair[1]) == fewest_moves(ground, pair[0], pair[1])
}

test "every carved maze is accepted" (seed: Int, columns: Columns, rows: Rows, shape: Shape) {
  var rng = random.new(seed)
  expect Gaps.measure(carve.random_maze(edit rng, columns, rows, shape)) is not none
}
