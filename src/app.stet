// The state of the interface, and what the player can do to it. There are no ports here.
import random { Rng }
import ./game { Game }
import ./levels { Level, Room }
import ./maze { Direction }
import ./robots { Robots }

// `moves_left` is how many hints it would take to finish, including this one.
pub data Hint { way: Direction, moves_left: Size }

// The latest move, for animating it. `at` is the time since the program started.
pub data Motion { from: Robots, way: Direction, at: Duration }

pub type App {
  pub readonly level: Level,
  pub readonly game: Game,
  pub readonly hint: Hint? = none,
  pub readonly is_confirming_new_maze: Bool = false,
  pub readonly motion: Motion? = none,
  rng: Rng,
}
  // A hint is never left over from another position.
  claim if @hint is some(shown) { some(shown.way) == @game.hint() }

pub fn App.new(seed: u64, level: Level, room: Room) -> App {
  var rng = random.new(seed)
  offered = levels.fresh_puzzle(edit rng, level, room)
  App { level, game: Game.new(offered), rng }
}

pub fn App.move(edit self, way: Direction, now: Duration) {
  @clear_prompts()
  from = @game.robots
  if @game.move(way) { @motion = Motion { from, way, at: now } }
}

pub fn App.undo(edit self) {
  @clear_prompts()
  @motion = none
  @game.undo()
}

pub fn App.restart(edit self) {
  @clear_prompts()
  @motion = none
  @game.restart()
}

// Shows a hint, or plays the one that's already on show.
pub fn App.ask_for_hint(edit self, now: Duration) {
  if @hint is some(shown) { return @move(shown.way, now) }
  way = @game.hint() else return
  @is_confirming_new_maze = false
  @hint = Hint { way, moves_left: @game.hints_to_finish() }
}

pub fn App.next_level(edit self, room: Room) {
  if @game.outcome() is not none { @begin(@level + 1, room) }
}

// Undo can't bring a maze back, so one that's under way is only dropped at the second request.
pub fn App.ask_for_new_maze(edit self, room: Room) {
  is_under_way = not @game.moves.is_empty() and @game.outcome() is none
  if is_under_way and not @is_confirming_new_maze {
    (@hint, @is_confirming_new_maze) = (none, true)
  } else {
    @begin(@level, room)
  }
}

fn App.begin(edit self, level: Level, room: Room) {
  @clear_prompts()
  @motion = none
  @level = level
  @game = Game.new(levels.fresh_puzzle(edit @rng, level, room))
}

fn App.clear_prompts(edit self) { (@hint, @is_confirming_new_maze) = (none, false) }
