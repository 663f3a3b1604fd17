import random
import ./helpers { at, best_finish, hook, robots_on }
import ./levels { Room }
import ./maze { Square }

fn game_on(squares: [Square]) -> Game {
  Game.new(Puzzle.solved(hook(), robots_on(squares)) else panic("it's connected"))
}

fn fresh_game(seed: Int) -> Game {
  var rng = random.new(seed)
  Game.new(levels.fresh_puzzle(edit rng, 2, Room { columns: 5, rows: 3 }))
}

fn Game.follow_hints(edit self) {
  while @hint() is some(way) { expect @move(way) }
}

test "a move that walls stop for everyone isn't counted" {
  var game = game_on([at(0, 0), at(0, 1)])
  expect not game.move(each(:left, :up, :down)) and game.moves.is_empty()
  expect game.move(:right) and game.moves == [:right]
}

test "the last stack stays put, but its merge can be undone" {
  var game = game_on([at(0, 0), at(1, 0)])
  expect game.move(:left) and game.outcome() == :matched
  expect not game.move(:right)
  game.undo()
  expect game.robots == game.puzzle.start and game.outcome() is none
}

test "following hints from the start matches the count to beat" (seed: Int) {
  var game = fresh_game(seed)
  game.follow_hints()
  expect game.moves == game.puzzle.solution and game.outcome() == :matched
}

test "a longer way round is over the count" {
  var game = game_on([at(0, 0), at(1, 0)])
  for way in [Direction.right, Direction.right] { _ = game.move(way) }
  expect game.outcome() == :over
}

type Action = go(Direction) | undo | restart

test "undo and restart agree with a list of positions, and hints still finish" (
  seed: Int,
  actions: List<Action>,
) {
  var game = fresh_game(seed)
  var positions: List<Robots> = [game.robots]
  for action in actions {
    match action {
      :go(way) => if game.move(way) { positions.push(game.robots) }
      :undo => {
        game.undo()
        positions.truncate(max(positions.size - 1, 1))
      }
      :restart => {
        game.restart()
        positions.truncate(1)
      }
    }

    expect positions.last() == game.robots and game.moves.size == positions.size - 1
  }

  promised = game.moves.size + game.hints_to_finish()
  game.follow_hints()
  expect game.outcome() is not none and game.moves.size == promised
}

test "a shorter solution than the program's beats the count" {
  expect best_finish(fresh_game(each(1..4))).outcome() == :beaten
}
