// The state of the interface, and what the player can do to it. There are no ports here.
import random { Rng }
import ./game { Game }
import ./levels { Level, Room }
import ./maze { Direction }

// `moves_left` is how many hints it would take to finish, including this one.
pub data Hint { way: Direction, moves_left: Size }

pub type App {
  pub readonly level: Level,
  pub readonly game: Game,
  pub readonly hint: Hint? = none,
  pub readonly is_confirming_new_maze: Bool = false,
  rng: Rng,
}
  // A hint is never left over from another position.
  claim if @hint is some(shown) { some(shown.way) == @game.hint() }

pub fn App.new(seed: u64, level: Level, room: Room) -> App {
  var rng = random.new(seed)
  offered = levels.fresh_puzzle(edit rng, level, room)
  App { level, game: Game.new(offered), rng }
}

pub fn App.move(edit self, way: Direction) {
  @clear_prompts()
  _ = @game.move(way)
}

pub fn App.undo(edit self) {
  @clear_prompts()
  @game.undo()
}

pub fn App.restart(edit self) {
  @clear_prompts()
  @game.restart()
}

// Shows a hint, or plays the one that's already on show.
pub fn App.ask_for_hint(edit self) {
  if @hint is some(shown) { return @move(shown.way) }
  way = @game.hint() else return
  @is_confirming_new_maze = false
  @hint = Hint { way, moves_left: @game.hints_to_finish() }
}

pub fn App.next_level(edit self, room: Room) {
  if @game.outcome() is not none { @begin(@level + 1, room) }
}

// Undo can't bring a maze back, so one that's under way is only dropped at the second request.
pub fn App.ask_for_new_maze(edit self, room: Room) {
  is_under_way = not @game.moves.is_empty() and @game.outcome() is none
  if is_under_way and not @is_confirming_new_maze {
    (@hint, @is_confirming_new_maze) = (none, true)
  } else {
    @begin(@level, room)
  }
}

fn App.begin(edit self, level: Level, room: Room) {
  @clear_prompts()
  @level = level
  @game = Game.new(levels.fresh_puzzle(edit @rng, level, room))
}

fn App.clear_prompts(edit self) { (@hint, @is_confirming_new_maze) = (none, false) }
