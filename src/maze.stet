// A grid of squares with walls between them, and where one step leads.
import bytes { Bytes }

// The largest maze just fills a terminal of 80 by 24.
pub const max_columns = 19
pub const max_rows = 10

pub type Columns = Int where 1 <= it <= max_columns
pub type Rows = Int where 1 <= it <= max_rows
type Column = Int where 0 <= it < max_columns
type Row = Int where 0 <= it < max_rows

// (0, 0) is the top left.
pub data Square { column: Column, row: Row }

pub table Direction | across: Int | along: Int | opposite: Direction {
  left              | -1          | 0          | :right
  right             | 1           | 0          | :left
  up                | 0           | -1         | :down
  down              | 0           | 1          | :up
}

// Each square holds its right and bottom sides, so a wall is stored once and blocks both ways.
data Sides { is_right_open: Bool = false, is_bottom_open: Bool = false }

pub type Maze {
  pub readonly columns: Columns,
  pub readonly rows: Rows,
  sides: [[Sides; max_columns]; max_rows],
}

pub Maze is Bytes

// Returns a maze in which every square is walled in.
pub fn Maze.new(columns: Columns, rows: Rows) -> Maze {
  Maze { columns, rows, sides: [[Sides {}; max_columns]; max_rows] }
}

pub fn Maze.has(self, square: Square) -> Bool { square.column < @columns and square.row < @rows }

// Lists the squares in reading order.
pub fn Maze.squares(self) -> List<Square> {
  claim every square: Square { result.has(square) == @has(square) }
  claim result.all_distinct(square => square)

  var squares = List<Square>()
  for row in 0..@rows {
    invariant every listed in squares { listed.row < row }

    for column in 0..@columns { squares.push(Square { column, row }) }
  }

  squares
}

// Returns the next square that way, wall or no wall, or none at the maze's edge.
pub fn Maze.neighbor(self, square: Square, direction: Direction) -> Square? {
  column = square.column + direction.across
  row = square.row + direction.along
  if 0 <= column < @columns and 0 <= row < @rows { Square { column, row } } else { none }
}

pub fn Maze.has_wall(self, square: Square, direction: Direction) -> Bool {
  next = @neighbor(square, direction) else return true
  match direction {
    :left => not @sides[next.row][next.column].is_right_open
    :right => not @sides[square.row][square.column].is_right_open
    :up => not @sides[next.row][next.column].is_bottom_open
    :down => not @sides[square.row][square.column].is_bottom_open
  }
}

pub fn Maze.remove_wall(edit self, square: Square, direction: Direction) {
  next = @neighbor(square, direction) else panic("the outer wall can't be removed")
  match direction {
    :left => @sides[next.row][next.column].is_right_open = true
    :right => @sides[square.row][square.column].is_right_open = true
    :up => @sides[next.row][next.column].is_bottom_open = true
    :down => @sides[square.row][square.column].is_bottom_open = true
  }
}

// Returns where a robot on this square ends up.
pub fn Maze.step(self, square: Square, direction: Direction) -> Square {
  claim if @has(square) { @has(result) }
  claim if @has_wall(square, direction) {
    result == square
  } else {
    match direction {
      :left => result.column == square.column - 1 and result.row == square.row
      :right => result.column == square.column + 1 and result.row == square.row
      :up => result.column == square.column and result.row == square.row - 1
      :down => result.column == square.column and result.row == square.row + 1
    }
  }

  if @neighbor(square, direction) is some(next) and not @has_wall(square, direction) {
    next
  } else {
    square
  }
}

// Nobody is trapped behind a one-way wall: any step can be walked back.
pub proof fn steps_can_be_retraced(maze: Maze, square: Square, direction: Direction) {
  require maze.has(square)

  claim maze.has_wall(square, direction)
    or maze.step(maze.step(square, direction), direction.opposite) == square
}
