import ./helpers { at, hook }

test "a step goes one square, or nowhere if a wall is in the way" {
  expect hook().step(at(0, 0), :right) == at(1, 0)
  expect hook().step(at(2, 0), :left) == at(1, 0)
  expect hook().step(at(2, 0), :down) == at(2, 1)
  expect hook().step(at(2, 1), :up) == at(2, 0)
  expect hook().step(at(1, 0), :down) == at(1, 0)
  expect hook().step(at(1, 1), :up) == at(1, 1)
}

test "the edge of the maze is a wall" {
  expect hook().step(at(0, 0), each(:left, :up)) == at(0, 0)
  expect hook().step(at(2, 1), each(:right, :down)) == at(2, 1)
}

test "removing a wall opens that side and no other" {
  direction = each(Direction.all)
  var cell = Maze.new(3, 3)
  cell.remove_wall(at(1, 1), direction)
  expect Direction.all.filter(side => not cell.has_wall(at(1, 1), side)) == [direction]
}
