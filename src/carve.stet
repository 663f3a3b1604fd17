// Makes random mazes, in which every square can be reached from every other.
import random { Rng }
import ./maze { Columns, Direction, Maze, Rows, Square }

type Percent = Int where 0 <= it <= 100

// `winding` is how often a passage carries on, where a new one could branch off somewhere else.
// `openness` is how many of the inner walls are knocked out afterward, which makes loops and rooms.
pub table Shape | winding: Percent | openness: Percent {
  courtyard     | 50               | 40
  garden        | 80               | 20
  thicket       | 10               | 10
  labyrinth     | 100              | 4
}

pub fn random_maze(edit rng: Rng, columns: Columns, rows: Rows, shape: Shape) -> Maze {
  var carved = Maze.new(columns, rows)
  join_all_squares(edit rng, edit carved, shape.winding)
  knock_out_walls(edit rng, edit carved, shape.openness)
  carved
}

// This is the growing tree algorithm, which leaves exactly one path between any two squares.
fn join_all_squares(edit rng: Rng, edit carved: Maze, winding: Percent) {
  first = Square { column: rng.below(carved.columns), row: rng.below(carved.rows) }
  var joined = Set.of([first]), growing: List<Square> = [first]
  while not growing.is_empty() {
    tip = if rng.below(100) < winding { growing.size - 1 } else { rng.below(growing.size) }
    from = growing[tip]
    ways =
      Direction.all.filter(way => carved.neighbor(from, way) is some(to) and not joined.has(to))
    if rng.choice(ways) is some(way) {
      carved.remove_wall(from, way)
      reached = carved.step(from, way)
      joined.add(reached)
      growing.push(reached)
    } else {
      growing.remove(tip)
    }
  }
}

fn knock_out_walls(edit rng: Rng, edit carved: Maze, openness: Percent) {
  for square in carved.squares() {
    for side in [Direction.right, Direction.down] {
      if carved.neighbor(square, side) is not none and rng.below(100) < openness {
        carved.remove_wall(square, side)
      }
    }
  }
}
