// Draws a maze and its robots, as large as its part of the screen allows.
import extra/tui { Color, Frame, Style }
import ./levels { Room }
import ./maze { Direction, Maze, Square }
import ./palette
import ./robots { Robots }
import ./sprites

// The smallest square, with one of its walls, has room for the three characters of "×12".
const min_pitch_x = 4
const min_pitch_y = 2

// Returns the largest maze that fits in a space of this size.
pub fn room_in(width: Int, height: Int) -> Room {
  Room { columns: (width - 1) / min_pitch_x, rows: (height - 1) / min_pitch_y }
}

// Where a maze is on the screen. A pitch is the distance from one wall to the next.
pub data Layout { left: Int, top: Int, pitch_x: Size, pitch_y: Size }

// Centers the maze in a space of this size, or returns none if it doesn't fit.
pub fn Layout.fit(shown: Maze, width: Size, height: Size) -> Layout? {
  // A maze that was made for this space can always be shown in it.
  spec room = room_in(width, height)
  claim (result is not none) == (shown.columns <= room.columns and shown.rows <= room.rows)
  claim if result is some(layout) {
    layout.left >= 0
      and layout.left + layout.pitch_x * shown.columns < width
      and layout.top >= 0
      and layout.top + layout.pitch_y * shown.rows < height
  }

  // The maze fills the space one way or the other, as nearly as whole cells allow.
  claim if result is some(layout) {
    (layout.pitch_x + 1) * shown.columns >= width or (layout.pitch_y + 1) * shown.rows >= height
  }

  // Every square has room for "×12" inside its walls.
  claim if result is some(layout) { layout.pitch_x > 3 and layout.pitch_y > 1 }

  (most_x, most_y) = ((width - 1) / shown.columns, (height - 1) / shown.rows)
  if most_x < min_pitch_x or most_y < min_pitch_y { return none }

  // A character is about twice as tall as it's wide. Squares may stretch, but not into slivers.
  (pitch_x, pitch_y) = (min(most_x, 4 * most_y), min(most_y, most_x))
  Layout {
    left: (width - 1 - pitch_x * shown.columns) / 2,
    top: (height - 1 - pitch_y * shown.rows) / 2,
    pitch_x,
    pitch_y,
  }
}

// Returns the screen position of the corner at a square's top left.
pub fn Layout.corner(self, square: Square) -> (Int, Int) {
  (@left + square.column * @pitch_x, @top + square.row * @pitch_y)
}

// The floor is checkered, to make squares easy to count. A wall is drawn in the last column or the
// lower half of the last line of the square before it.
pub fn Layout.floor_at(self, shown: Maze, x: Int, y: Int) -> Color {
  (column, row) = ((x - @left - 1).floor_div(@pitch_x), (y - @top - 1).floor_div(@pitch_y))
  is_inside = 0 <= column < shown.columns and 0 <= row < shown.rows
  if is_inside { palette.floors[(column + row) % 2] } else { palette.night }
}

// The walls run through a third of the color wheel, which starts at `hue` in the top left.
pub fn draw_maze(edit frame: Frame, shown: Maze, layout: Layout, hue: Int) {
  (width, height) = (shown.columns * layout.pitch_x, shown.rows * layout.pitch_y)
  for down in 0..=height {
    for across in 0..=width {
      (x, y) = (layout.left + across, layout.top + down)
      style = Style {
        color: palette.rainbow(hue + 90 * across / width + 30 * down / height, 50, 170),
        background: layout.floor_at(shown, x, y),
      }

      frame.put(x, y, wall_glyph(shown, layout, across, down), style)
    }
  }
}

// Returns what's drawn this far from the maze's top left corner. Half a line is as thick as a whole
// column, so the walls look equally thick both ways.
fn wall_glyph(shown: Maze, layout: Layout, across: Int, down: Int) -> Str {
  if down == 0 { return "▄" }
  if across == 0 { return "█" }

  square = Square { column: (across - 1) / layout.pitch_x, row: (down - 1) / layout.pitch_y }
  (is_right_side, is_bottom) = (across % layout.pitch_x == 0, down % layout.pitch_y == 0)
  if is_right_side and shown.has_wall(square, :right) { return "█" }
  if is_bottom and shown.has_wall(square, :down) { return "▄" }
  if is_right_side and is_bottom and has_wall_beyond_corner(shown, square) { "▄" } else { " " }
}

// Look from any place inside a square, `x` and `y` from its corner. Nothing is drawn there, and on
// each side there's a wall to see exactly if a robot can't step that way.
pub proof fn walls_are_seen_where_they_stop_robots(
  shown: Maze,
  layout: Layout,
  square: Square,
  x: Int,
  y: Int,
) {
  require shown.has(square), 0 < x < layout.pitch_x, 0 < y < layout.pitch_y

  spec (left, top) = (square.column * layout.pitch_x, square.row * layout.pitch_y)
  spec (right, bottom) = (left + layout.pitch_x, top + layout.pitch_y)
  claim wall_glyph(shown, layout, left + x, top + y) == " "
  claim wall_glyph(shown, layout, left, top + y) == side(shown, square, :left, "█")
  claim wall_glyph(shown, layout, right, top + y) == side(shown, square, :right, "█")
  claim wall_glyph(shown, layout, left + x, top) == side(shown, square, :up, "▄")
  claim wall_glyph(shown, layout, left + x, bottom) == side(shown, square, :down, "▄")
}

spec fn side(shown: Maze, square: Square, way: Direction, wall: Str) -> Str {
  if shown.step(square, way) == square { wall } else { " " }
}

// Returns whether a wall starts at this square's bottom right corner, and runs right or down.
fn has_wall_beyond_corner(shown: Maze, square: Square) -> Bool {
  shown.has_wall(shown.step(square, :right), :down)
    or shown.has_wall(shown.step(square, :down), :right)
}

// How far through a step the robots are.
pub data Slide { way: Direction, percent: Int }

pub fn draw_robots(
  edit frame: Frame,
  shown: Maze,
  layout: Layout,
  standing: Robots,
  slide: Slide? = none,
) {
  (width, height) = (layout.pitch_x - 1, layout.pitch_y - 1)
  for stack in standing.stacks() {
    var (x, y) = layout.corner(stack.square)
    if slide is some(step) and not shown.has_wall(stack.square, step.way) {
      x += step.way.across * layout.pitch_x * step.percent / 100
      y += step.way.along * layout.pitch_y * step.percent / 100
    }

    sprites.draw(
      edit frame,
      stack,
      x + 1,
      y + 1,
      width,
      height,
      (at_x, at_y) => layout.floor_at(shown, at_x, at_y),
    )
  }
}

pub table arrow(way: Direction) -> Str {
  :left  => "←"
  :right => "→"
  :up    => "↑"
  :down  => "↓"
}

// Puts an arrow in the doorway of each stack that would move this way.
pub fn draw_arrows(
  edit frame: Frame,
  shown: Maze,
  layout: Layout,
  standing: Robots,
  way: Direction,
) {
  style = Style { color: palette.gold, background: palette.night, reverse: true, bold: true }
  for stack in standing.stacks() {
    if shown.has_wall(stack.square, way) { continue }
    (x, y) = layout.corner(stack.square)
    frame.put(
      x + ((1 + way.across) * layout.pitch_x + 1) / 2,
      y + ((1 + way.along) * layout.pitch_y + 1) / 2,
      arrow(way),
      style,
    )
  }
}
