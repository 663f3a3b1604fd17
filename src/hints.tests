import random
import ./carve { Shape }
import ./helpers { at, hook, robots_on }
import ./maze { Columns, Rows }

fn hook_gaps() -> Gaps { Gaps.measure(hook()) else panic("it's connected") }

test "a hint takes a merge that's one move away" {
  expect hint(hook_gaps(), robots_on([at(0, 0), at(1, 0)])) == :left
  expect hint(hook_gaps(), robots_on([at(1, 1), at(2, 1)])) == :right
}

test "gathered robots need no hint and no moves" {
  expect hint(hook_gaps(), robots_on([at(1, 0)])) is none
  expect solve(hook_gaps(), robots_on([at(1, 0)])).is_empty()
}

test "robots that mirror each other are still brought together" {
  expect solve(hook_gaps(), robots_on([at(0, 0), at(0, 1)])).size == 3
}

test "hints finish from anywhere, and never repeat a position" (
  seed: Int,
  columns: Columns,
  rows: Rows,
  shape: Shape,
) {
  var rng = random.new(seed)
  ground = carve.random_maze(edit rng, columns, rows, shape)
  gaps = Gaps.measure(ground) else panic("it's connected")
  var robots = robots_on(rng.sample(ground.squares(), 1 + rng.below(12)))

  // A player can't tell robots apart as the code can, so a position is just the squares in use.
  var seen = Set<List<(Int, Int)>>()
  while hint(gaps, robots) is some(way) {
    position =
      robots.stacks().map(stack => (Int(stack.square.column), Int(stack.square.row))).sorted()
    expect not seen.has(position)
    seen.add(position)
    robots = robots.moved(ground, way)
  }

  expect robots.stacks().size == 1
}
