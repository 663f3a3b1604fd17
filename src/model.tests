// Compares the screen, after each key, with a model that's written from the rules alone.
import extra/tui { Frame }
import ./actions { Action, Actions, Window, key_for, size_of }
import ./helpers { best_finish }
import ./maze { Direction }
import ./picture { Grid, Picture }
import ./player { Player, keys_on_show, numbers_in, rows_in }

// The rules

data Earned { stars: Int, moves: Int, to_beat: Int }
data Left { level: Int, to_beat: Int, start: Picture, is_hinted: Bool }

// What a player expects, from the rules alone. `trail` has the start, and one picture for each
// move.
type Model {
  window: (Int, Int),
  level: Int,
  to_beat: Int,
  trail: List<Picture>,
  hint: Direction? = none,
  asked: Char? = none,  // the key that has to be pressed again
  is_hinted: Bool = false,
  left: Left? = none,
  finishes: List<(Int, Earned)> = [],  // every finish so far, with its level
  selected: Int? = none,               // none unless the list is open
  is_asked_in_list: Bool = false,
}

fn Model.now(self) -> Picture { @trail[@trail.size - 1] }

fn Model.is_gathered(self) -> Bool { @now().stacks.size == 1 }

// A square takes at least 4 columns and 2 lines. The rest is one outer wall and 3 lines of text.
fn Model.fits(self, shown: Picture) -> Bool {
  4 * shown.columns + 1 <= @window.0 and 2 * shown.rows + 4 <= @window.1
}

fn Model.can_see(self) -> Bool { @fits(@now()) }

fn Model.can_see_both(self) -> Bool { @can_see() and @left is some(left) and @fits(left.start) }

fn Model.can_see_any_maze(self) -> Bool { @window.0 >= 17 and @window.1 >= 10 }

// Takes in a new maze, which has to fit the window once that's at least 17 by 10.
fn Model.new(edit player: Player, window: (Int, Int), level: Int) -> Model {
  player.session.resize((max(window.0, 17), max(window.1, 10)))
  start = player.picture()
  player.session.resize(window)
  expect start.stacks.values() == List.filled(12, 1)
  Model { window, level, to_beat: player.state.game.puzzle.solution.size, trail: [start] }
}

fn Model.begin(edit self, edit player: Player, level: Int) {
  self = Model { ..Model(edit player, @window, level), finishes: @finishes, left: @as_left() }
}

fn Model.as_left(self) -> Left {
  Left { level: @level, to_beat: @to_beat, start: @trail[0], is_hinted: @is_hinted }
}

// This takes nothing from the program, so the maze has to be the one that was seen before.
fn Model.return_to(edit self, left: Left) {
  self = Model {
    window: @window,
    level: left.level,
    to_beat: left.to_beat,
    trail: [left.start],
    is_hinted: left.is_hinted,
    left: @as_left(),
    finishes: @finishes,
  }
}

fn Model.furthest(self) -> Int { @finishes.map(((level, _)) => level + 1).max() else 1 }

// The sort is stable, so of equal finishes the earliest comes first.
fn Model.best(self, level: Int) -> Earned? {
  @finishes
    .filter(finish => finish.0 == level)
    .map(finish => finish.1)
    .sorted_by(earned => (-earned.stars, earned.moves - earned.to_beat))
    .first()
}

fn Model.move(edit self, way: Direction) {
  next = @now().moved(way)
  if not @is_gathered() and next != @now() {
    @trail.push(next)
    if @is_gathered() { @finishes.push((@level, @earned())) }
  }

  (@hint, @asked) = (none, none)
}

fn Model.rewind(edit self, moves: Int) {
  @trail.truncate(max(moves, 0) + 1)
  (@hint, @asked) = (none, none)
}

// There's nothing to lose, or I've already been asked.
fn Model.may_drop_moves(self, was_asked: Bool) -> Bool {
  @trail.size == 1 or @is_gathered() or was_asked
}

fn Model.goes_ahead_or_asks(edit self, key: Char) -> Bool {
  goes_ahead = @may_drop_moves(@asked == key)
  if not goes_ahead { (@hint, @asked) = (none, key) }
  goes_ahead
}

// Does it in both the program and the model, and compares them.
fn Model.act(edit self, edit player: Player, action: Action) {
  if key_for(action) is some(key) { player.press(key) }
  match action {
    :resize(window) => {
      @window = size_of(window)
      player.session.resize(@window)
    }
    :follow_hints => while @can_see()
        and @selected is none
        and player.state.game.hint() is some(way) {
      @act(edit player, :arrow(way))
    }
    else => if @selected is some(selected) {
      if @can_see_any_maze() { @act_in_list(edit player, action, selected) }
    } else {
      @act_in_maze(edit player, action)
    }
  }

  @check(player.look(0s), player.state.game.hints_to_finish())
  expect player.state.game.moves.size == @trail.size - 1
}

fn Model.act_in_list(edit self, edit player: Player, action: Action, selected: Int) {
  was_asked = replace(edit @is_asked_in_list, false)
  match action {
    :arrow(:up) => if selected > 1 { @selected = selected - 1 }
    :arrow(:down) => if selected < @furthest() { @selected = selected + 1 }
    :list | :escape => @selected = none
    :enter => if @may_drop_moves(was_asked) {
      @begin(edit player, selected)
    } else {
      @is_asked_in_list = true
    }
    else => {}
  }
}

fn Model.act_in_maze(edit self, edit player: Player, action: Action) {
  match action {
    :arrow(way) => if @can_see() { @move(way) }
    :undo => if @can_see() { @rewind(@trail.size - 2) }
    :restart => if @can_see() and @goes_ahead_or_asks('r') { @rewind(0) }
    :hint => if @can_see() and not @is_gathered() {
      if @hint is some(way) {
        @move(way)
      } else {
        (@hint, @asked, @is_hinted) = (player.state.game.hint(), none, true)
      }
    }
    :new_maze => if @can_see_any_maze() and @goes_ahead_or_asks('n') { @begin(edit player, @level) }
    :back => if @can_see_both() and @goes_ahead_or_asks('b') and @left is some(left) {
      @return_to(left)
    }
    :enter => if @can_see_any_maze() and @is_gathered() { @begin(edit player, @level + 1) }
    :list => if @can_see_any_maze() { @selected = @level }
    :escape | :other_key | :resize(_) | :follow_hints => {}
  }
}

// What the screen has to show

// A line is given in full if there's room. However it's shortened, it keeps the words that matter,
// and shows no number but the true ones.
fn Model.check_line(self, shown: Str, full: Str, needed: [Str]) {
  if full.char_count() <= @window.0 { expect shown.trim() == full }
  for words in needed { expect shown.lower_ascii().contains(words) }
  expect numbers_in(shown).all(number => numbers_in(full).has(number))
}

fn Model.check(self, frame: Frame, hints_to_finish: Int) {
  if not @can_see_any_maze() { return check_no_room(frame) }
  if @selected is some(selected) { return @check_list(frame, selected) }
  if not @can_see() { return @check_too_small(frame) }
  expect Picture(frame) == if @hint is some(way) { @now().hinting(way) } else { @now() }

  // Larger squares wouldn't fit, either across the window or between the lines of text.
  grid = Grid(frame)
  expect (grid.pitch_x + 1) * grid.columns + 1 > @window.0
    or (grid.pitch_y + 1) * grid.rows + 4 > @window.1

  lines = frame.text().lines()
  (moves, stacks) = (@trail.size - 1, @now().stacks.size)
  full = "Level {@level}   Moves {moves}   To beat {@to_beat}   Stacks {stacks}"
  @check_line(lines[0], if @is_hinted { "{full}   Hinted" } else { full }, [])
  expect lines[0].contains("Hinted")
    == (@is_hinted and "L{@level} {moves}/{@to_beat} Hinted".size <= @window.0)
  expect numbers_in(lines[0]).first_items(3) == [@level, moves, @to_beat]

  @check_message(lines[@window.1 - 2], hints_to_finish)

  first_keys = if @is_gathered() { "Enter u r n" } else { "←↑↓→ h u r n" }
  has_b = @can_see_both() and "{first_keys} b l q".char_count() <= @window.0
  expect keys_on_show(frame) == if has_b { "{first_keys} b l q" } else { "{first_keys} l q" }
}

fn Model.check_list(self, frame: Frame, selected: Int) {
  screen = frame.text()
  (lines, rows) = (screen.lines(), rows_in(screen))
  total = List.filled_by(@furthest(), passed => @best(passed + 1)?.stars else 0).sum()
  @check_line(lines[0], "Levels   Total stars {total}", ["total", " {total}"])

  expect rows.size == min(@furthest(), @window.1 - 4)
  expect rows.filter(row => row.starts_with(">")).map(row => numbers_in(row)[0]) == [selected]
  for passed, row in rows {
    level = numbers_in(rows[0])[0] + passed
    best = @best(level)
    moves = best.map(earned => "{earned.moves}/{earned.to_beat}") else ""
    stars = drawn_stars(best?.stars else 0)
    expect level <= @furthest() and numbers_in(row) == [level] + numbers_in(moves)
    expect row.ends_with("{stars}  {moves}".trim()) or row.ends_with("{stars} {moves}")
    if @window.0 >= 26 {
      expect row.ends_with("Level {level}  {stars}  {moves}".trim())
    }
  }

  if @is_asked_in_list {
    @check_line(lines[@window.1 - 2], "Press Enter again to drop your maze.", ["enter again"])
  } else {
    expect lines[@window.1 - 2].is_blank()
  }

  expect keys_on_show(frame) == "↑↓ Enter l q"
}

fn Model.check_too_small(self, frame: Frame) {
  lines = frame.text().lines().filter(line => not line.is_blank())
  expect lines.size == 4
  @check_line(lines[0], "Enlarge the window", ["enlarge", "window"])
  if @asked == 'n' {
    @check_line(lines[1], "n again drops this maze", ["n again drops"])
  } else {
    @check_line(lines[1], "n tries a smaller maze", ["smaller maze"])
  }

  @check_line(lines[2], "l lists levels", [])
  @check_line(lines[3], "q quits", [])
}

// The screen asks for a larger window and says how to quit, as far as that fits, and says no more.
fn check_no_room(frame: Frame) {
  said = frame.text().words().list().join(" ")
  expect said == words_without_room(frame.columns, frame.rows)
}

table words_without_room(width: Int, height: Int) -> Str {
  0       | _ => ""
  _       | 0 => ""
  1..=6   | _ => "q"
  7..=9   | 1 => "Enlarge"
  10..=15 | 1 => "Enlarge q"
  16..=22 | 1 => "Enlarge q quits"
  23..=26 | 1 => "Enlarge window q quits"
  7..=13  | _ => "Enlarge q quits"
  14..=17 | _ => "Enlarge window q quits"
  _       | _ => "Enlarge the window q quits"
}

fn Model.check_message(self, shown: Str, hints_to_finish: Int) {
  if @is_gathered() {
    @check_verdict(shown)
  } else if @asked == 'n' {
    @check_line(shown, "Press n again to drop this maze, or just play on.", ["n again", "drop"])
  } else if @asked == 'r' {
    full = "Press r again to restart and lose your moves, or just play on."
    @check_line(shown, full, ["r again", "restart"])
  } else if @asked == 'b' and @can_see_both() {
    full = "Press b again to go back and lose your moves, or just play on."
    @check_line(shown, full, ["b again", "back"])
  } else if @hint is some(way) {
    (hint, left) =
      ("{way.name} {picture.arrow_of(way)}", hints_to_finish.with_noun("move", "moves"))
    @check_line(shown, "Hint: {hint}  (h plays it, and hints finish in {left})", ["hint: {hint}"])
  } else {
    @check_line(shown, "Use the walls to bring all twelve robots together on one square.", [
      "robots",
    ])
  }
}

fn Model.earned(self) -> Earned {
  moves = @trail.size - 1
  stars = if @is_hinted or moves > @to_beat { 1 } else if moves == @to_beat { 2 } else { 3 }
  Earned { stars, moves, to_beat: @to_beat }
}

fn drawn_stars(stars: Int) -> Str { ["☆☆☆", "★☆☆", "★★☆", "★★★"][stars] }

fn Model.check_verdict(self, shown: Str) {
  (moves, stars) = (@trail.size - 1, drawn_stars(@earned().stars))
  (gathered, over) = ("Gathered in {moves.with_noun("move", "moves")}!", moves - @to_beat)
  if over > 0 {
    @check_line(shown, "{gathered} That's {over} over the count. {stars}", ["{over} over", stars])
  } else if over == 0 {
    @check_line(shown, "{gathered} You matched the count. {stars}", ["matched", stars])
  } else {
    @check_line(shown, "{gathered} You beat the count by {-over}! {stars}", [
      "beat",
      "by {-over}",
      stars,
    ])
  }
}

// The tests

fn play_against_model(seed: u64, window: Window, actions: [Action]) {
  var player = Player.new(size: size_of(window), seed: seed)
  var model = Model(edit player, size_of(window), 1)
  for action in actions { model.act(edit player, action) }
}

test "the screen agrees with a model after every key" (
  seed: u64,
  window: Window,
  actions: Actions,
) {
  play_against_model(seed, window, actions)
}

test "the screen agrees with the model when each key is pressed in each state" {
  lead_in: List<Action> = each(
    [],
    [:arrow(:right), :arrow(:down)],
    [:arrow(:right), :hint],
    [:arrow(:right), :new_maze],
    [:follow_hints],
    [:arrow(:right), :arrow(:left), :arrow(:right), :arrow(:left), :follow_hints],
  )
  key: Action = each(:arrow(:left), :undo, :restart, :hint, :new_maze, :enter, :list, :other_key)
  window: Window = each(:usual, :short, :large, :too_small, :too_narrow(16))
  play_against_model(1, :usual, lead_in + [:resize(window), key, :resize(:usual)])
}

test "the screen agrees with the model when b is pressed in each state" {
  lead_in: List<Action> = each(
    [],
    [:hint, :new_maze],
    [:new_maze, :arrow(:right), :hint],
    [:new_maze, :arrow(:right), :new_maze],
    [:new_maze, :arrow(:right), :back],
    [:new_maze, :follow_hints],
    [:follow_hints, :enter],
    [:follow_hints, :enter, :list, :arrow(:up), :enter],
    [:new_maze, :arrow(:right), :back, :list, :enter],
    [:resize(:smallest), :new_maze, :arrow(:right)],
  )
  window: Window = each(:usual, :smallest, :too_small)
  play_against_model(1, :usual, lead_in + [:resize(window), :back, :resize(:usual), :back, :back])
}

test "the screen agrees with the model when each key is pressed at b's or r's question" {
  key: Action = each(
    :arrow(:left),
    :undo,
    :restart,
    :hint,
    :new_maze,
    :back,
    :enter,
    :list,
    :escape,
    :other_key,
  )
  window: Window = each(:usual, :smallest, :too_small)
  asking: Action = each(:back, :restart)
  asked: List<Action> = [:new_maze, :arrow(:right), asking]
  play_against_model(1, :usual, asked + [:resize(window), key, :resize(:usual), :escape, asking])
}

test "the screen agrees with the model when each key is pressed in the list" {
  lead_in: List<Action> = each(
    [:follow_hints, :list],
    [:follow_hints, :enter, :hint, :list],
    [:follow_hints, :enter, :arrow(:left), :new_maze, :list, :arrow(:up), :enter],
  )
  key: Action =
    each(:arrow(:up), :arrow(:down), :undo, :restart, :hint, :new_maze, :enter, :list, :escape)
  window: Window = each(:usual, :smallest, :too_small)
  play_against_model(1, :usual, lead_in + [:resize(window), key, :resize(:usual), :list])
}

test "no window too small for any maze offers one, or lets a key change the game" {
  lead_in: Text = each("", "R", "Rh", "Rn", "Rr", "hh".repeat(10), "Rl\r", "n", "nRb")
  var player = Player.new(), never_shrunk = Player.new()
  before = player.press(lead_in)
  never_shrunk.press(lead_in)
  for width in 0..=28 {
    for height in 0..=(if width < 17 { 11 } else { 9 }) {
      player.session.resize((width, height))
      player.press("n\rRhurnbl")
      check_no_room(player.look(0s))
    }
  }

  player.session.resize((80, 24))
  expect player.press("") == before
  expect player.press("nn") == never_shrunk.press("nn")
  expect player.press("\r\r") == never_shrunk.press("\r\r")
}

test "the score, the message and the keys are true and complete at every width" {
  shortcut = best_finish(Player.new(size: size_of(:smallest)).state.game)
  expect shortcut.outcome() == :beaten

  pacing: List<Action> =
    List.filled_by(120, made => :arrow(if made % 2 == 0 { :left } else { :right }))
  lead_in: List<Action> = each(
    [],
    [:hint],
    [:arrow(:right), :restart],
    [:arrow(:right), :new_maze],
    [:new_maze, :arrow(:right), :back],
    [:follow_hints],
    [:new_maze, :follow_hints],
    shortcut.moves.map(way => Action.arrow(way)),
    pacing + [:follow_hints],
    [:hint] + pacing + [:follow_hints],
    pacing + [:follow_hints, :enter, :hint, :hint, :list, :enter],
  )
  widths: List<Action> = List.filled_by(64, extra => :resize(:strip(17 + extra)))
  play_against_model(1, :smallest, lead_in + widths)
}
