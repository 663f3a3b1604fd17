import random
import ./helpers { reachable_squares }

fn wall_count(carved: Maze) -> Int {
  carved.squares().sum(square => Direction.all.count(side => carved.has_wall(square, side)))
}

fn carved_from(seed: Int, shape: Shape) -> Maze {
  var rng = random.new(seed)
  random_maze(edit rng, maze.max_columns, maze.max_rows, shape)
}

test "every square can be reached" (seed: Int, columns: Columns, rows: Rows, shape: Shape) {
  var rng = random.new(seed)
  expect reachable_squares(random_maze(edit rng, columns, rows, shape)) == columns * rows
}

test "a seed repeats its maze, and another seed doesn't" {
  expect carved_from(1, :garden) == carved_from(1, :garden)
  expect carved_from(1, :garden) != carved_from(2, :garden)
}

test "each shape has more walls than the one before it" {
  seed = each(1..4)
  walls = Shape.all.map(shape => wall_count(carved_from(seed, shape)))
  for i in 1..walls.size { expect walls[i - 1] < walls[i] }
}
