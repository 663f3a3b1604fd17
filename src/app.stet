// The state of the interface, and what the player can do to it. There are no ports here.
import random { Rng }
import ./game { Game }
import ./levels { Level, Room }
import ./maze { Direction }

// `moves_left` is how many hints it would take to finish, including this one.
pub data Hint { way: Direction, moves_left: Size }

pub type App {
  pub readonly level: Level,
  pub readonly game: Game,
  pub readonly hint: Hint? = none,
  rng: Rng,
}
  // A hint is never left over from another position.
  claim if @hint is some(shown) { some(shown.way) == @game.hint() }

pub fn App.new(seed: u64, level: Level, room: Room) -> App {
  var rng = random.new(seed)
  offered = levels.fresh_puzzle(edit rng, level, room)
  App { level, game: Game.new(offered), rng }
}

pub fn App.move(edit self, way: Direction) {
  _ = @game.move(way)
  @hint = none
}

pub fn App.undo(edit self) {
  @game.undo()
  @hint = none
}

pub fn App.restart(edit self) {
  @game.restart()
  @hint = none
}

// Shows a hint, or plays the one that's already on show.
pub fn App.ask_for_hint(edit self) {
  if @hint is some(shown) { return @move(shown.way) }
  way = @game.hint() else return
  @hint = Hint { way, moves_left: @game.hints_to_finish() }
}
