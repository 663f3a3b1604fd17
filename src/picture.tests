// Reads a maze from a frame as a player would, at any size. It knows nothing of the layout or of
// the rules' code, and fails the test if the drawing could be read in two ways.
import extra/tui { Color, Frame, Style }
import ./maze { Direction }

// A column and a row, of squares or of the screen's cells.
pub type Place = (Int, Int)

pub data Cell { char: Char, style: Style }

pub data Picture {
  columns: Int,
  rows: Int,
  walls: Set<(Place, Direction)>,
  stacks: Map<Place, Int>,
  arrows: Set<(Place, Direction)>,
}

// The cells of a frame, and where the maze is among them.
pub data Grid {
  cells: List<List<Cell>>,
  left: Int,
  top: Int,
  pitch_x: Int,
  pitch_y: Int,
  columns: Int,
  rows: Int,
}

pub fn cells_of(frame: Frame) -> List<List<Cell>> {
  frame.runs().map(runs => {
    var line =
      runs.flat_map(run => run.text.char_list().map(char => Cell { char, style: run.style }))
    line.grow_to(frame.columns, Cell { char: ' ', style: Style {} })
    line
  })
}

// The outer wall gives the maze's size, and the checkered floor behind it gives a square's.
pub fn Grid.new(frame: Frame) -> Grid {
  cells = cells_of(frame)
  top = cells.find_where(line => line.any(cell => cell.char == '▄')) else panic("there's no maze")
  left = cells[top].find_where(cell => cell.char == '▄') else panic("it was just found")
  width = cells[top].count(cell => cell.char == '▄') - 1
  height = cells.count(line => line[left].char == '█')

  across = cells[top + height][left + 1..=left + width]
    .chunks_by(cell => cell.style.background)
    .map(run => run.size)
  along = cells[top + 1..=top + height]
    .chunks_by(line => line[left + width].style.background)
    .map(run => run.size)
  expect across.min() == across.max() and along.min() == along.max()
  Grid {
    cells,
    left,
    top,
    pitch_x: across[0],
    pitch_y: along[0],
    columns: across.size,
    rows: along.size,
  }
}

// Returns the cell at a square's top left corner.
pub fn Grid.corner(self, square: Place) -> Place {
  (@left + square.0 * @pitch_x, @top + square.1 * @pitch_y)
}

// Returns the text in a box, given its first cell and its size.
fn Grid.text(self, x: Int, y: Int, width: Int, height: Int) -> Text {
  var text = ""
  for line in @cells[y..y + height] {
    for cell in line[x..x + width] { text.push_char(cell.char) }
  }

  text
}

pub fn Grid.inside(self, square: Place) -> Text {
  (x, y) = @corner(square)
  @text(x + 1, y + 1, @pitch_x - 1, @pitch_y - 1)
}

// Returns the color of the stack on a square, which has to be the same all over.
pub fn Grid.stack_color(self, square: Place) -> Color {
  (x, y) = @corner(square)
  var worn = List<Color>()
  for line in @cells[y + 1..y + @pitch_y] {
    for cell in line[x + 1..x + @pitch_x] {
      if cell.char != ' ' or cell.style.reverse { worn.push_unique(cell.style.color) }
    }
  }

  expect worn.size == 1
  worn[0]
}

// Returns all that's along one side of a square, between its corners.
fn Grid.side(self, square: Place, way: Direction) -> Text {
  (x, y) = @corner(square)
  match way {
    :left => @text(x, y + 1, 1, @pitch_y - 1)
    :right => @text(x + @pitch_x, y + 1, 1, @pitch_y - 1)
    :up => @text(x + 1, y, @pitch_x - 1, 1)
    :down => @text(x + 1, y + @pitch_y, @pitch_x - 1, 1)
  }
}

fn robots_in(inside: Str) -> Int? {
  if inside.is_blank() { return none }
  if inside.contains("•_•") or inside.contains("╰─╯") { return 1 }
  digits = inside.cut_text("×").1 else panic("{inside} isn't a robot")
  digits.first_bytes(2).trim().to_int() else panic("{inside} has no count")
}

pub table arrow_of(way: Direction) -> Str {
  :left  => "←"
  :right => "→"
  :up    => "↑"
  :down  => "↓"
}

pub fn Picture.new(frame: Frame) -> Picture {
  grid = Grid(frame)
  var seen = Picture {
    columns: grid.columns,
    rows: grid.rows,
    walls: Set(),
    stacks: Map(),
    arrows: Set(),
  }

  for row in 0..grid.rows {
    for column in 0..grid.columns {
      square = (column, row)
      if robots_in(grid.inside(square)) is some(count) { seen.stacks[square] = count }
      for way in Direction.all {
        // A side is a wall from end to end, or else a doorway with at most one arrow across it.
        side = grid.side(square, way)
        if side.chars.all(char => char == (if way is :left | :right { '█' } else { '▄' })) {
          seen.walls.add((square, way))
        } else if side.trim() == arrow_of(way) {
          seen.arrows.add((square, way))
        } else {
          expect side.is_blank() or side.trim() == arrow_of(way.opposite)
        }
      }
    }
  }

  // Walls join at a corner, and there's no post where none of them ends.
  for row in 1..grid.rows {
    for column in 1..grid.columns {
      (x, y) = grid.corner((column, row))
      ends = [(x - 1, y), (x + 1, y), (x, y - 1), (x, y + 1)]
      has_wall = ends.any(end => grid.cells[end.1][end.0].char is '█' | '▄')
      expect (grid.cells[y][x].char != ' ') == has_wall
    }
  }

  seen
}

// The rule as the spec gives it: one step that way, unless a wall is in the way.
pub fn Picture.step(self, square: Place, way: Direction) -> Place {
  if @walls.has((square, way)) { return square }
  match way {
    :left => (square.0 - 1, square.1)
    :right => (square.0 + 1, square.1)
    :up => (square.0, square.1 - 1)
    :down => (square.0, square.1 + 1)
  }
}

pub fn Picture.moved(self, way: Direction) -> Picture {
  var stacks = Map<Place, Int>()
  for square, count in @stacks { stacks.get_or_insert(@step(square, way), 0) += count }
  Picture { ..self, stacks, arrows: Set() }
}

// The same picture, with an arrow leading out of each stack that can go this way.
pub fn Picture.hinting(self, way: Direction) -> Picture {
  free = @stacks.keys().filter(square => @step(square, way) != square)
  Picture { ..self, arrows: Set.of(free.map(square => (square, way))) }
}
