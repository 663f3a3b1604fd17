import ./helpers { at, hook, robots_on }
import ./maze { Direction }
import ./puzzle { Puzzle }

// Plays these moves with robots in the top left and `apart` squares to its right, which is also the
// count to beat.
fn played(apart: Int, moves: [Direction], is_hinted: Bool = false) -> Game {
  var game = Game.new(
    Puzzle.solved(hook(), robots_on([at(0, 0), at(apart, 0)])) else panic("it's connected")
  )
  if is_hinted { game.mark_hinted() }
  for way in moves { expect game.move(way) }

  game
}

fn best_of(games: [Game]) -> Finish? {
  var progress = Progress.new(1)
  for game in games { progress.record(1, game) }

  progress.best.get(1)
}

test "more stars win, and then the larger count minus moves, in either order" {
  (matched, over) = (played(1, [:left]), played(1, [:right, :right]))
  hinted = played(2, [:left, :left], is_hinted: true)
  (better, worse) = each((matched, over), (matched, hinted), (hinted, over))
  expect best_of([better, worse]) == better.finish() and best_of([worse, better]) == better.finish()
}

test "a tie keeps the earlier result" {
  (short, long) = (played(1, [:left]), played(2, [:left, :left]))
  expect best_of([short, long]) == Finish { stars: 2, moves: 1, to_beat: 1 }
  expect best_of([long, short]) == Finish { stars: 2, moves: 2, to_beat: 2 }
}

test "only a finish unlocks a level, even past the hardest, and each level's stars count once" {
  var progress = Progress.new(14)
  progress.record(14, played(2, [:left]))
  expect (progress.furthest, progress.total_stars()) == (14, 0)
  for level in [14, 15, 15, 1] { progress.record(level, played(1, [:left])) }
  expect (progress.furthest, progress.total_stars()) == (16, 6)
}
