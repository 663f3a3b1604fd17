// The difficulty curve. Mazes grow larger and more winding, and take more moves to solve.
import random { Rng }
import ./carve { Shape }
import ./maze { Columns, Maze, Rows }
import ./puzzle { Puzzle }
import ./robots { Robots }

pub type Level = Int where it >= 1

// Every later level has the same plan as this one.
pub const hardest_level = 14

// The most columns and rows of squares that the screen can show.
pub data Room { columns: Int, rows: Int }

// Twelve robots need twelve squares, however little room there is.
const min_columns = 4
const min_rows = 3

pub fn Room.holds_a_maze(self) -> Bool { @columns >= min_columns and @rows >= min_rows }

pub fn Room.holds(self, ground: Maze) -> Bool {
  ground.columns <= @columns and ground.rows <= @rows
}

// Mazes of one size vary widely, so several are solved, and the one nearest the target is offered.
const candidates = 24

// `target` is the count to beat that the level aims for.
data Plan { columns: Columns, rows: Rows, shape: Shape, target: Int }

table plan(level: Level) -> Plan {
  1    => Plan { columns: 6, rows: 4, shape: :courtyard, target: 10 }
  2    => Plan { columns: 6, rows: 4, shape: :garden, target: 14 }
  3    => Plan { columns: 7, rows: 4, shape: :thicket, target: 18 }
  4    => Plan { columns: 9, rows: 5, shape: :courtyard, target: 22 }
  5    => Plan { columns: 9, rows: 5, shape: :garden, target: 27 }
  6    => Plan { columns: 9, rows: 5, shape: :labyrinth, target: 33 }
  7    => Plan { columns: 13, rows: 6, shape: :thicket, target: 40 }
  8    => Plan { columns: 13, rows: 6, shape: :labyrinth, target: 50 }
  9    => Plan { columns: 19, rows: 10, shape: :thicket, target: 60 }
  10   => Plan { columns: 19, rows: 10, shape: :garden, target: 72 }
  11   => Plan { columns: 19, rows: 10, shape: :labyrinth, target: 85 }
  12   => Plan { columns: 19, rows: 10, shape: :labyrinth, target: 100 }
  13   => Plan { columns: 19, rows: 10, shape: :labyrinth, target: 115 }
  else => Plan { columns: 19, rows: 10, shape: :labyrinth, target: 135 }
}

// The robots start apart, and the maze fits the room, unless that's under 4 by 3 squares.
pub spec fn is_fit_to_offer(offered: Puzzle, room: Room) -> Bool {
  offered.start.squares.all_distinct(square => square)
    and offered.gaps.maze.columns <= max(room.columns, 4)
    and offered.gaps.maze.rows <= max(room.rows, 3)
}

pub fn fresh_puzzle(edit rng: Rng, level: Level, room: Room) -> Puzzle {
  claim is_fit_to_offer(result, room)

  planned = plan(level)
  columns = max(min(planned.columns, room.columns), min_columns)
  rows = max(min(planned.rows, room.rows), min_rows)

  var best = candidate(edit rng, columns, rows, planned.shape)
  for _ in 1..candidates {
    other = candidate(edit rng, columns, rows, planned.shape)
    if planned.miss(other) < planned.miss(best) { best = other }
  }

  best
}

fn Plan.miss(self, offered: Puzzle) -> Int { (offered.count_to_beat() - @target).abs() }

fn candidate(edit rng: Rng, columns: Columns, rows: Rows, shape: Shape) -> Puzzle {
  ground = carve.random_maze(edit rng, columns, rows, shape)
  start = Robots.scattered(edit rng, ground)

  // A carved maze is connected. If one robot chases another along the shortest path, the other
  // can't drift the same way forever, so it hits a wall and the first gains on it.
  Puzzle.solved(ground, start) else panic("any two robots in a connected maze can meet")
}
