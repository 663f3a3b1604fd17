// Helpers that several test files share.
import ./maze { Maze, Square }
import ./robots { Robots, robot_count }

pub fn at(column: Int, row: Int) -> Square { Square { column, row } }

// Reads a maze that's drawn with `|` and `-`, in which each square takes two columns and two lines.
pub fn maze_of(picture: [Str]) -> Maze {
  var built = Maze.new(picture[0].size / 2, picture.size / 2)
  for square in built.squares() {
    (x, y) = (2 * square.column + 1, 2 * square.row + 1)
    if picture[y][x + 1] == ' ' { built.remove_wall(square, :right) }
    if picture[y + 1][x] == ' ' { built.remove_wall(square, :down) }
  }

  built
}

pub fn hook() -> Maze {
  maze_of([
    "+-+-+-+",
    "|     |",
    "+-+-+ +",
    "|     |",
    "+-+-+-+",
  ])
}

// Deals the twelve robots out over these squares.
pub fn robots_on(squares: [Square]) -> Robots {
  var dealt = [squares[0]; robot_count]
  for robot in 0..robot_count { dealt[robot] = squares[robot % squares.size] }
  Robots { squares: dealt }
}
