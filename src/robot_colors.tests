// Follows each robot's color on the screen, through slides and merges.
import extra/tui { Color, Frame }
import ./animation { slide_time }
import ./helpers { letter_of }
import ./maze { Direction }
import ./picture { Grid, Picture, Place }
import ./player { Player, five_moves, five_moves_into_level_14 }

// A robot as the eye follows it: where it has got to, and the color that it started with.
data Followed { square: Place, color: Color }

fn robots_at_start(frame: Frame) -> List<Followed> {
  grid = Grid(frame)
  Picture(frame).stacks.keys().map(square => Followed { square, color: grid.stack_color(square) })
}

// The robots' bodies are all that's in reverse video, unless a hint is on show.
fn body_colors(frame: Frame) -> Set<Color> {
  Set.of(
    frame.runs().flat_map(runs => runs.filter(run => run.style.reverse).map(run => run.style.color))
  )
}

// Makes a move, and checks the stacks' colors as they slide and once they've come to rest.
fn Player.follow_colors(edit self, edit robots: List<Followed>, way: Direction) {
  before = @look(0s)
  seen = Picture(before)
  for edit robot in robots { robot.square = seen.step(robot.square, way) }

  @send(letter_of(way))
  @look(0s)
  expect body_colors(@look(slide_time / 2)) == body_colors(before)

  grid = Grid(@look(slide_time))
  for robot in robots {
    (worn, stack) =
      (grid.stack_color(robot.square), robots.filter(other => other.square == robot.square))
    expect if stack.size == 12 {
      worn == :rgb(255, 208, 64)
    } else {
      stack.any(member => member.color == worn)
    }
  }
}

fn play_following_colors(take player: Player, wandering: [Direction]) {
  var robots = robots_at_start(player.look(0s))
  expect Set.of(robots.map(robot => robot.color)).size == 12
  for way in wandering {
    if player.state.game.outcome() is none { player.follow_colors(edit robots, way) }
  }

  while player.state.game.hint() is some(way) { player.follow_colors(edit robots, way) }
  expect robots.all(robot => robot.square == robots[0].square)
}

test "each robot keeps a color of its own, a stack wears one of its robots', and twelve are gold" {
  // None meet in the five moves, so after each of them a robot has exactly its first color.
  expect five_moves_into_level_14().state.game.robots.stacks().size == 12
  play_following_colors(Player.new(level: 14), five_moves)
}

test "robots of every size keep their colors" {
  size = each((25, 12), (37, 16), (49, 20), (61, 24), (85, 32))
  play_following_colors(Player.new(size: size), five_moves)
}
