// Helpers that several test files share.
import ./game { Game }
import ./maze { Direction, Maze, Square }
import ./robots { Robots, robot_count }

pub fn at(column: Int, row: Int) -> Square { Square { column, row } }

// Reads a maze that's drawn with `|` and `-`, in which each square takes two columns and two lines.
pub fn maze_of(picture: [Str]) -> Maze {
  var built = Maze.new(picture[0].size / 2, picture.size / 2)
  for square in built.squares() {
    (x, y) = (2 * square.column + 1, 2 * square.row + 1)
    if picture[y][x + 1] == ' ' { built.remove_wall(square, :right) }
    if picture[y + 1][x] == ' ' { built.remove_wall(square, :down) }
  }

  built
}

pub fn hook() -> Maze {
  maze_of([
    "+-+-+-+",
    "|     |",
    "+-+-+ +",
    "|     |",
    "+-+-+-+",
  ])
}

// Counts the squares that can be reached from the top left.
pub fn reachable_squares(ground: Maze) -> Size {
  var reached: List<Square> = [Square { column: 0, row: 0 }], done = 0
  while done < reached.size {
    for way in Direction.all { reached.push_unique(ground.step(reached[done], way)) }
    done += 1
  }

  reached.size
}

// Deals the twelve robots out over these squares.
pub fn robots_on(squares: [Square]) -> Robots {
  var dealt = [squares[0]; robot_count]
  for robot in 0..robot_count { dealt[robot] = squares[robot % squares.size] }
  Robots { squares: dealt }
}

// Tries every sequence of moves, shortest first.
pub fn best_finish(start: Game) -> Game {
  var queue = Deque<Game>(), seen = Set<Robots>()
  queue.push_back(start)
  loop {
    game = queue.pop_front() else panic("it has been solved before")
    if game.outcome() is not none { return game }
    for way in Direction.all {
      var next = copy game
      if next.move(way) and not seen.has(next.robots) {
        seen.add(next.robots)
        queue.push_back(next)
      }
    }
  }
}

// The tests write the arrow keys as L, R, U and D. This returns what a terminal sends for them.
pub fn typed(keys: Str) -> Text {
  keys.replace("D", "\x1b[B").replace("L", "\x1b[D").replace("R", "\x1b[C").replace("U", "\x1b[A")
}

pub table letter_of(way: Direction) -> Str {
  :left  => "L"
  :right => "R"
  :up    => "U"
  :down  => "D"
}

pub fn letters_of(ways: [Direction]) -> Text { ways.map(way => letter_of(way)).join("") }

// Each of these gathers the robots of seed 1's first maze, which has 10 to beat.
pub const the_nine = "LDLDLLLLD"
pub const the_ten = "DLLDDLLDLL"
pub const the_eleven = "UDLDLDLLLLD"
