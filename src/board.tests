import random
import ./carve { Shape }
import ./contrast
import ./helpers { at, hook, robots_on }
import ./maze { Columns, Rows }
import ./picture { Picture, Place }

test "a maze is drawn with joined walls" {
  var frame = Frame.new((13, 5))
  draw_maze(edit frame, hook(), Layout.fit(hook(), 13, 5) else panic("it fits"), 0)
  expect frame.text().lines() == [
    "▄▄▄▄▄▄▄▄▄▄▄▄▄",
    "█           █",
    "█▄▄▄▄▄▄▄▄   █",
    "█           █",
    "█▄▄▄▄▄▄▄▄▄▄▄█",
  ]
}

test "a maze grows to fill its space, and is never cut off" {
  expect Layout.fit(hook(), 80, 21) == Layout { left: 0, top: 0, pitch_x: 26, pitch_y: 10 }
  expect Layout.fit(hook(), 12, 5) is none
  expect Layout.fit(hook(), 13, 4) is none
}

test "stacks are drawn on their squares" {
  var frame = Frame.new((13, 5))
  layout = Layout.fit(hook(), 13, 5) else panic("it fits")
  draw_maze(edit frame, hook(), layout, 0)
  draw_robots(edit frame, hook(), layout, robots_on([at(0, 0), at(2, 1), at(2, 1)]))
  expect frame.text().lines() == [
    "▄▄▄▄▄▄▄▄▄▄▄▄▄",
    "█×4         █",
    "█▄▄▄▄▄▄▄▄   █",
    "█        ×8 █",
    "█▄▄▄▄▄▄▄▄▄▄▄█",
  ]
}

test "an arrow marks the doorway of each stack that can move" {
  var frame = Frame.new((13, 5))
  layout = Layout.fit(hook(), 13, 5) else panic("it fits")
  standing = robots_on([at(0, 0), at(2, 0)])
  draw_maze(edit frame, hook(), layout, 0)
  for way in Direction.all { draw_arrows(edit frame, hook(), layout, standing, way) }
  expect frame.text().lines() == [
    "▄▄▄▄▄▄▄▄▄▄▄▄▄",
    "█   →   ←   █",
    "█▄▄▄▄▄▄▄▄ ↓ █",
    "█           █",
    "█▄▄▄▄▄▄▄▄▄▄▄█",
  ]
}

test "walls of any hue stand out from the floor" {
  var frame = Frame.new((13, 5))
  draw_maze(edit frame, hook(), Layout.fit(hook(), 13, 5) else panic("it fits"), each(0..360))
  contrast.check(frame)
}

// How many more columns or lines there are than the smallest squares would need.
type Spare = Int where 0 <= it <= 60

fn place(square: Square) -> Place { (square.column, square.row) }

test "a maze, its stacks and a hint can be read back, at any size" (
  seed: Int,
  columns: Columns,
  rows: Rows,
  shape: Shape,
  spare: (Spare, Spare),
  way: Direction,
) {
  var rng = random.new(seed)
  ground = carve.random_maze(edit rng, columns, rows, shape)
  standing = robots_on(rng.sample(ground.squares(), 1 + rng.below(12)))

  var frame = Frame.new((4 * columns + 1 + spare.0, 2 * rows + 1 + spare.1))
  layout = Layout.fit(ground, frame.columns, frame.rows) else panic("it fits")
  draw_maze(edit frame, ground, layout, 0)
  draw_robots(edit frame, ground, layout, standing)
  draw_arrows(edit frame, ground, layout, standing, way)

  var real = Picture { columns, rows, walls: Set(), stacks: Map(), arrows: Set() }
  for square in standing.squares { real.stacks.increment(place(square)) }
  for square in ground.squares() {
    for side in Direction.all {
      if ground.step(square, side) == square { real.walls.add((place(square), side)) }
    }
  }

  expect Picture(frame) == real.hinting(way)
}

// Returns the screen position of the count on the only stack.
fn count_position(layout: Layout, square: Square, slide: Slide?) -> Place {
  var frame = Frame.new((40, 24))
  draw_robots(edit frame, hook(), layout, robots_on([square]), slide)
  for y, line in frame.text().lines() {
    if line.char_list().find('×') is some(x) { return (x, y) }
  }

  panic("there's no stack")
}

test "a stack slides evenly to its next square, and one that a wall holds stays still" {
  (square, way, quarters) = (each(hook().squares()), each(Direction.all), each(0..=4))
  layout = Layout { left: 1, top: 2, pitch_x: 12, pitch_y: 8 }
  from = count_position(layout, square, none)
  to = count_position(layout, hook().step(square, way), none)
  expect count_position(layout, square, Slide { way, percent: 25 * quarters })
    == (from.0 + (to.0 - from.0) * quarters / 4, from.1 + (to.1 - from.1) * quarters / 4)
}
