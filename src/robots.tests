import random
import ./helpers { at, hook, robots_on }

fn counts(robots: Robots) -> List<(Square, Size)> {
  robots.stacks().map(stack => (stack.square, stack.count))
}

test "a robot steps onto a square that another is leaving" {
  after = robots_on([at(0, 0), at(1, 0)]).moved(hook(), :right)
  expect counts(after) == [(at(1, 0), 6), (at(2, 0), 6)]
}

test "a wall holds one stack while another catches up, and then they travel together" {
  met = robots_on([at(1, 0), at(2, 0), at(0, 1)]).moved(hook(), :right)
  expect counts(met) == [(at(2, 0), 8), (at(1, 1), 4)] and not met.are_gathered()

  done = met.moved(hook(), :down).moved(hook(), :right)
  expect counts(done) == [(at(2, 1), 12)] and done.are_gathered()
}

test "the stacks hold twelve robots, and no two share a square" (robots: Robots) {
  stacks = robots.stacks()
  expect stacks.sum(stack => stack.count) == 12
  expect Set.of(stacks.map(stack => stack.square)).size == stacks.size
}

test "scattered robots start apart, even if they fill the maze" (seed: Int) {
  var rng = random.new(seed)
  ground = Maze.new(4, 3)
  robots = Robots.scattered(edit rng, ground)
  expect robots.stacks().size == 12 and robots.are_in(ground)
}
