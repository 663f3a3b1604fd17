// The state of the interface, and what the player can do to it. There are no ports here.
import random { Rng }
import ./game { Game }
import ./levels { Level, Room }
import ./maze { Direction }

pub type App { pub readonly level: Level, pub readonly game: Game, rng: Rng }

pub fn App.new(seed: u64, level: Level, room: Room) -> App {
  var rng = random.new(seed)
  offered = levels.fresh_puzzle(edit rng, level, room)
  App { level, game: Game.new(offered), rng }
}

pub fn App.move(edit self, way: Direction) { _ = @game.move(way) }

pub fn App.undo(edit self) { @game.undo() }

pub fn App.restart(edit self) { @game.restart() }
