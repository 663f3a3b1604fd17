// The state of the interface, and what the player can do to it. There are no ports here.
part app_saved

import bytes { Bytes }
import random { Rng }
import ./game { Game }
import ./levels { Level, Room }
import ./maze { Direction, Maze }
import ./progress { Progress }
import ./puzzle { Puzzle }
import ./robots { Robots }

// `moves_left` is how many hints it would take to finish, including this one.
pub data Hint { way: Direction, moves_left: Size }

// The latest move, for animating it. `at` is the time since the program started.
pub data Motion { from: Robots, way: Direction, at: Duration }

// What has been asked for once, and has to be asked for again because my maze is under way.
pub type Question = restart | new_maze | go_back

// A maze that I've left. Its moves are gone, but a hint's cost stays with it.
pub data LeftMaze { level: Level, puzzle: Puzzle, is_hinted: Bool }

// `is_confirming` is whether the list has asked for Enter again. That isn't a Question, since it
// mustn't replace one, or a hint: closing the list brings those back.
pub data LevelList { selected: Level, is_confirming: Bool = false }

pub type App {
  pub readonly level: Level,
  pub readonly game: Game,
  pub readonly progress: Progress,
  pub readonly hint: Hint? = none,
  pub readonly left: LeftMaze? = none,
  pub readonly question: Question? = none,
  pub readonly motion: Motion? = none,
  pub readonly list: LevelList? = none,
  rng: Rng,
}
  // No maze is finished before it's played.
  claim not @game.puzzle.start.are_gathered()
  claim if @left is some(left) { not left.puzzle.start.are_gathered() }

  // The current level is open, and a finish has always unlocked the next.
  claim @level <= @progress.furthest
  claim not @game.robots.are_gathered() or @level < @progress.furthest
  claim if @list is some(open) { open.selected <= @progress.furthest }
  claim if @left is some(left) { left.level <= @progress.furthest }

  // Whatever the player does, no result gets worse.
  claim every method { @progress.keeps(old @progress) }

  // A result only changes to the finish that's on the board, at the level that's being played.
  claim every method {
    every level: Level {
      @progress.best.get(level) == (old @progress).best.get(level)
        or (level == @level and @progress.best.get(level) == @game.finish())
    }
  }

  // No one action loses my maze or its hint's cost. I'm still in it, or it's the one that I left.
  claim every method {
    @has_left(old self)
      or (@level == old @level
        and identical(@game.puzzle, old @game.puzzle)
        and (@game.is_hinted or not old @game.is_hinted)
        and identical(@left, old @left))
  }

  // Unless I've been asked, no action takes more than my last move from an unfinished maze. The two
  // helpers that are excepted are covered through the actions that call them.
  claim every method except [begin, switch_to] {
    if (old self).has_work_to_lose() and not (old self).is_asking() {
      identical(@game.puzzle, old @game.puzzle) and @game.moves.size >= old @game.moves.size - 1
    }
  }

  // A hint is never left over from another position.
  claim if @hint is some(shown) { some(shown.way) == @game.hint() }
  claim if @hint is some(shown) { shown.moves_left == @game.hints_to_finish() }

  // No hint is shown for free.
  claim @hint is none or @game.is_hinted

  // A hint and a question share a line, so neither may hide the other.
  claim @hint is none or @question is none

  // An animation is always of the last counted move, and ends where the robots really are.
  claim if @motion is some(last) {
    @game.moves.last() == some(last.way)
      and last.from
        == @game.puzzle.start.after(@game.puzzle.gaps.maze, @game.moves[..@game.moves.size - 1])
  }

// It's still the same puzzle at the same level, and these are the moves that count. It's hinted
// exactly if it was before, or a hint is on show. The maze that I left and those to come are kept.
spec fn App.continues(self, before: App, moves: [Direction]) -> Bool {
  @level == before.level
    and identical(@game.puzzle, before.game.puzzle)
    and @game.moves == moves
    and @game.is_hinted == (before.game.is_hinted or @hint is not none)
    and identical(@left, before.left)
    and identical(@rng, before.rng)
}

// The maze to go back to is the one that was being played.
spec fn App.has_left(self, before: App) -> Bool {
  @left is some(left)
    and left.level == before.level
    and identical(left.puzzle, before.game.puzzle)
    and left.is_hinted == before.game.is_hinted
}

// A puzzle has just begun at this level.
spec fn App.begins(self, level: Int, room: Room) -> Bool {
  @level == level
    and @game.moves.is_empty()
    and not @game.is_hinted
    and levels.is_fit_to_offer(@game.puzzle, room)
}

// The claims don't use `Game.is_under_way`, so that they'd catch a slip in it.
spec fn App.has_work_to_lose(self) -> Bool {
  @game.moves.size > 0 and not @game.robots.are_gathered()
}

spec fn App.must_ask(self, question: Question) -> Bool {
  @has_work_to_lose() and @question != question
}

// The game is as it was, and this question is on show in place of any hint.
spec fn App.has_only_asked(self, before: App, question: Question) -> Bool {
  @continues(before, before.game.moves) and @question == question and @hint is none
}

spec fn App.is_asking(self) -> Bool {
  @question is not none or (@list is some(open) and open.is_confirming)
}

spec fn App.has_no_prompt(self) -> Bool { @hint is none and @question is none }

// Nothing differs but the list: not the maze, a hint or a question on show, or the mazes to come.
spec fn App.differs_only_in_list(self, before: App) -> Bool {
  identical(self, App { ..before, list: @list })
}

pub fn App.new(seed: u64, level: Level, room: Room) -> App {
  claim result.begins(level, room) and result.has_no_prompt() and result.left is none
  claim result.progress.furthest == level and result.progress.best.is_empty()

  var rng = random.new(seed)
  offered = levels.fresh_puzzle(edit rng, level, room)
  App { level, game: Game.new(offered), progress: Progress.new(level), rng }
}

pub fn App.move(edit self, way: Direction, now: Duration) {
  spec before = old self
  spec ground = before.game.puzzle.gaps.maze
  spec counts = not before.game.robots.are_gathered()
    and any square in before.game.robots.squares { not ground.has_wall(square, way) }
  claim @continues(before, if counts { before.game.moves + [way] } else { before.game.moves })
  claim before.game.robots.are_gathered() or @game.robots == before.game.robots.moved(ground, way)
  claim @has_no_prompt()

  // A result is recorded at the finishing move.
  claim if counts and @game.finish() is some(finish) {
    @progress.best.get(@level) == some(progress.better_of(before.progress.best.get(@level), finish))
  } else {
    identical(@progress, before.progress)
  }

  @clear_prompts()
  from = @game.robots
  if not @game.move(way) { return }
  @motion = Motion { from, way, at: now }
  @progress.record(@level, @game)
}

pub fn App.undo(edit self) {
  claim @continues(old self, (old @game.moves)[..max(old @game.moves.size - 1, 0)])
  claim @has_no_prompt()

  @clear_prompts()
  @motion = none
  @game.undo()
}

// Shows a hint, or plays the one that's already on show.
pub fn App.ask_for_hint(edit self, now: Duration) {
  claim if old @hint is some(shown) {
    @continues(old self, old @game.moves + [shown.way]) and @has_no_prompt()
  } else {
    @continues(old self, old @game.moves) and (@hint is none) == @game.robots.are_gathered()
  }

  if @hint is some(shown) { return @move(shown.way, now) }
  way = @game.hint() else return
  @game.mark_hinted()
  @question = none
  @hint = Hint { way, moves_left: @game.hints_to_finish() }
}

pub fn App.next_level(edit self, room: Room) {
  claim if room.holds_a_maze() and (old @game.robots).are_gathered() {
    @begins(old @level + 1, room) and @has_left(old self) and @has_no_prompt()
  } else {
    identical(self, old self)
  }

  if room.holds_a_maze() and @game.outcome() is not none { @begin(@level + 1, room) }
}

// Nothing brings back a maze's moves, so those of one that's under way are only dropped at the
// second request. Returns whether to go ahead, and puts the question on show if not.
fn App.confirm(edit self, question: Question) -> Bool {
  if not @game.is_under_way() or @question == question { return true }
  (@hint, @question) = (none, question)
  false
}

pub fn App.ask_to_restart(edit self) {
  claim if (old self).must_ask(:restart) {
    @has_only_asked(old self, :restart)
  } else {
    @continues(old self, []) and @game.robots == @game.puzzle.start and @has_no_prompt()
  }

  if not @confirm(:restart) { return }
  @clear_prompts()
  @motion = none
  @game.restart()
}

pub fn App.ask_for_new_maze(edit self, room: Room) {
  claim if not room.holds_a_maze() {
    identical(self, old self)
  } else if (old self).must_ask(:new_maze) {
    @has_only_asked(old self, :new_maze)
  } else {
    @begins(old @level, room) and @has_left(old self) and @has_no_prompt()
  }

  if room.holds_a_maze() and @confirm(:new_maze) { @begin(@level, room) }
}

pub fn App.can_go_back(self, room: Room) -> Bool {
  claim result
    == (@left is some(kept)
      and @list is none
      and room.columns >= max(4, max(@game.puzzle.gaps.maze.columns, kept.puzzle.gaps.maze.columns))
      and room.rows >= max(3, max(@game.puzzle.gaps.maze.rows, kept.puzzle.gaps.maze.rows)))

  left = @left else return false
  @list is none
    and room.holds_a_maze()
    and room.holds(@game.puzzle.gaps.maze)
    and room.holds(left.puzzle.gaps.maze)
}

pub fn App.ask_to_go_back(edit self, room: Room) {
  claim if not (old self).can_go_back(room) {
    identical(self, old self)
  } else if (old self).must_ask(:go_back) {
    @has_only_asked(old self, :go_back)
  } else {
    old @left is some(wanted)
      and @level == wanted.level
      and identical(@game.puzzle, wanted.puzzle)
      and @game.is_hinted == wanted.is_hinted
      and @game.moves.is_empty()
      and @game.robots == wanted.puzzle.start
      and @has_left(old self)
      and @has_no_prompt()
  }

  // Going back deals no maze, and earns nothing.
  claim identical(@rng, old @rng) and identical(@progress, old @progress)

  if @can_go_back(room) and @confirm(:go_back) and @left is some(left) {
    @switch_to(left.level, Game.resume(left.puzzle, [], left.is_hinted))
  }
}

pub fn App.open_list(edit self, room: Room) {
  claim @differs_only_in_list(old self)
  claim @list == if room.holds_a_maze() { some(LevelList { selected: @level }) } else { old @list }

  if room.holds_a_maze() { @list = LevelList { selected: @level } }
}

pub fn App.close_list(edit self) {
  claim @differs_only_in_list(old self) and @list is none

  @list = none
}

pub fn App.cancel_list_question(edit self) {
  claim @differs_only_in_list(old self)

  if @list is some(open) { @list = LevelList { selected: open.selected } }
}

// Moves the selection by this many levels, stopping at the ends.
pub fn App.select(edit self, step: Int) {
  claim @differs_only_in_list(old self)

  open = @list else return
  @list = LevelList { selected: (open.selected + step).clamp(1, @progress.furthest) }
}

// This asks first as `confirm` does, but with the list's own question.
pub fn App.ask_for_selected_level(edit self, room: Room) {
  claim if room.holds_a_maze() and old @list is some(was) {
    if (old self).has_work_to_lose() and not was.is_confirming {
      @differs_only_in_list(old self) and @list == LevelList { ..was, is_confirming: true }
    } else {
      @begins(was.selected, room) and @has_left(old self) and @has_no_prompt() and @list is none
    }
  } else {
    identical(self, old self)
  }

  if not room.holds_a_maze() { return }
  open = @list else return
  if @game.is_under_way() and not open.is_confirming {
    @list = LevelList { ..open, is_confirming: true }
  } else {
    @list = none
    @begin(open.selected, room)
  }
}

fn App.begin(edit self, level: Level, room: Room) {
  proved require room.holds_a_maze() and level <= @progress.furthest

  claim @begins(level, room) and @has_left(old self) and @has_no_prompt()
  claim identical(@progress, old @progress) and @list == old @list

  // Nobody gives up their maze for one that they can't see.
  claim @game.puzzle.gaps.maze.columns <= room.columns and @game.puzzle.gaps.maze.rows <= room.rows

  @switch_to(level, Game.new(levels.fresh_puzzle(edit @rng, level, room)))
}

// Every change of maze comes through here, so the one that's left is always remembered.
fn App.switch_to(edit self, level: Level, take next: Game) {
  proved require level <= @progress.furthest
  proved require not next.puzzle.start.are_gathered() and next.moves.is_empty()

  @clear_prompts()
  @motion = none
  @left = LeftMaze { level: @level, puzzle: @game.puzzle, is_hinted: @game.is_hinted }
  @level = level
  @game = next
}

fn App.clear_prompts(edit self) { (@hint, @question) = (none, none) }
