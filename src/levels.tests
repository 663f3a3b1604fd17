import random

const plenty = Room { columns: 100, rows: 100 }

fn puzzle_from(seed: Int, level: Level, room: Room) -> Puzzle {
  var rng = random.new(seed)
  fresh_puzzle(edit rng, level, room)
}

test "every level offers twelve separate robots, and a solution that gathers them" {
  offered = puzzle_from(7, each(1..=hardest_level), plenty)
  var walked = offered.start
  for way in offered.solution {
    expect walked.stacks().size > 1
    walked = walked.moved(offered.gaps.maze, way)
  }

  expect offered.start.stacks().size == 12 and walked.stacks().size == 1
}

test "the count to beat rises from level to level" {
  counts =
    List.filled_by(hardest_level, passed => puzzle_from(1, passed + 1, plenty).count_to_beat())
  for i in 1..counts.size { expect counts[i - 1] < counts[i] }
}

test "a maze shrinks to the room that there is, as long as the robots fit" {
  small = puzzle_from(1, Int.max_value(), Room { columns: 9, rows: 4 }).gaps.maze
  expect (small.columns, small.rows) == (9, 4)

  tiny = puzzle_from(1, 5, Room { columns: 0, rows: -1 }).gaps.maze
  expect (tiny.columns, tiny.rows) == (4, 3)
}

test "each maze is a new one" {
  var rng = random.new(1)
  first = fresh_puzzle(edit rng, 1, plenty)
  expect fresh_puzzle(edit rng, 1, plenty).gaps.maze != first.gaps.maze
}

expect plan(hardest_level - 1) != plan(hardest_level) and plan(hardest_level) == plan(1000)
