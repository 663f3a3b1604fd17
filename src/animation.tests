import extra/tui { Frame }
import ./helpers { letter_of }
import ./maze { Direction }
import ./picture { Grid, Picture, Place }
import ./player { Player }

// The cells that the stacks may cover as they slide: the square that each leaves, the doorway, and
// the square that it enters. A stack that a wall holds has none.
fn lanes(frame: Frame, way: Direction) -> Set<Place> {
  (grid, seen) = (Grid(frame), Picture(frame))
  var cells = Set<Place>()
  for square, _ in seen.stacks {
    (from, to) = (grid.corner(square), grid.corner(seen.step(square, way)))
    if from == to { continue }
    for y in min(from.1, to.1) + 1..max(from.1, to.1) + grid.pitch_y {
      for x in min(from.0, to.0) + 1..max(from.0, to.0) + grid.pitch_x { cells.add((x, y)) }
    }
  }

  cells
}

test "robots slide to their squares, and then the screen rests" {
  var player = Player.new()
  start = player.press("")
  player.send("R")
  player.look(0s)
  midway = player.look(slide_time / 2).text()
  expect player.session.next_timeout() is not none

  end = player.look(slide_time / 2).text()
  expect midway.lines()[1..] != start.lines()[1..] and midway != end
  expect player.session.next_timeout() is none
}

test "during a slide, nothing changes outside the paths of the stacks that can move" {
  (level, size) = each((1, (80, 24)), (4, (80, 24)), (1, (25, 12)))
  var player = Player.new(level, size)
  for way in [Direction.left, :up, :right, :down, :down, :left] {
    before = player.look(slide_time)
    (resting, allowed) = (picture.cells_of(before), lanes(before, way))
    player.send(letter_of(way))

    // It starts from where the robots stood.
    expect Picture(player.look(0s)) == Picture(before)
    for _ in 1..slide_time.ms() / frame_time.ms() {
      sliding = picture.cells_of(player.look(frame_time))
      for y in 1..size.1 - 2 {
        for x in 0..size.0 { expect allowed.has((x, y)) or sliding[y][x] == resting[y][x] }
      }
    }
  }
}

test "undo, restart, a new maze and going back cut a slide short" {
  var player = Player.new()
  player.send(each("Ru", "Rrr", "Rnn", "nRbb"))
  at_once = player.look(0s).text()
  expect player.look(slide_time / 2).text() == at_once and player.press("") == at_once
}

test "the walls change color at a finish, and then the screen rests" {
  var player = Player.new()
  player.press(player.solution_keys())
  expect player.look(frame_time).runs() != player.look(frame_time).runs()
  player.look(celebration_time)
  expect player.session.next_timeout() is none
}
