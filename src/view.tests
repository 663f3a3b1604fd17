// A Session runs the view with no terminal.
import random
import ./helpers { best_finish }
import ./picture { Picture }

const right = "\x1b[C"

table arrow_bytes(way: Direction) -> Str {
  :up    => "\x1b[A"
  :down  => "\x1b[B"
  :right => "\x1b[C"
  :left  => "\x1b[D"
}

type Player { state: App, session: ui.Session }

fn Player.new(level: levels.Level = 1, size: (Int, Int) = (80, 24), seed: u64 = 1) -> Player {
  Player { state: App.new(seed, level, room_in(size.0, size.1)), session: ui.Session.new(size) }
}

fn Player.look(edit self, after: Duration) -> ignorable Frame {
  @session.advance(after)
  @session.render((edit provider) => with ui.View = edit provider { show(edit @state) })
}

// Returns the text on the screen after these keys are typed, once the robots have come to rest.
fn Player.press(edit self, keys: Str) -> ignorable Text {
  @session.send_keys(keys)
  @look(0s)
  @look(slide_time).text()
}

fn Player.picture(edit self) -> Picture { Picture(@look(0s)) }

fn Player.solution_keys(self) -> Text {
  @state.game.puzzle.solution.map(way => arrow_bytes(way)).join("")
}

test "a new puzzle shows twelve robots, the score and the keys" {
  var player = Player.new()
  screen = player.press("")
  expect screen.count("╰─╯") == 12
  expect screen.contains("Level 1   Moves 0   To beat 10   Stacks 12")
  expect screen.contains("u undo  r restart")
}

test "each arrow moves the robots its way" {
  way = each(Direction.all)
  var player = Player.new()
  expect player.press(arrow_bytes(way)).contains("Moves 1") and player.state.game.moves == [way]
}

test "undo and restart bring back earlier screens" {
  var player = Player.new()
  start = player.press("")
  after_one = player.press(right)
  expect player.press(right) != after_one
  expect player.press(each("u", "\x7f")) == after_one
  expect player.press("{right}r") == start
  expect player.press("u") == start
}

test "a finish is compared with the count to beat" {
  var player = Player.new()
  screen = player.press(player.solution_keys())
  expect screen.contains("Gathered in 10 moves! You matched the count.") and screen.contains("×12")
}

test "the verdict says by how much the count was beaten or missed" {
  var player = Player.new()
  player.press("{right}\x1b[D".repeat(6))
  player.press("hh".repeat(player.state.game.hints_to_finish()))
  made = player.state.game.moves.size
  expect player.press("").contains("Gathered in {made} moves! That's {made - 10} over the count.")

  player.press("r")
  best = best_finish(player.state.game).moves
  screen = player.press(best.map(way => arrow_bytes(way)).join(""))
  expect screen.contains("You beat the count by {10 - best.size}!")
}

test "a window that's too small says so, and takes no moves until it grows" {
  var player = Player.new()
  start = player.press("")
  player.session.resize((40, 8))
  expect player.press(right).contains("Enlarge the window")
  player.session.resize((80, 24))
  expect player.press("") == start
}

test "a screen of any size can be drawn, and q quits it" (width: u8, height: u8) {
  var player = Player.new(size: (Int(width), Int(height)))
  player.press("")
  player.press("q")
  expect player.session.has_quit()
}

fn hinted_way(screen: Str) -> Direction? {
  Direction.all.first_where(way => screen.contains("Hint: {way.name}"))
}

test "a hint is shown without moving, and asking again plays it" {
  var player = Player.new()
  screen = player.press("h")
  expect screen.contains("Moves 0") and screen.contains("hints finish in 10 moves")
  way = hinted_way(screen) else panic("there's no hint")
  expect hinted_way(player.press("h")) is none and player.state.game.moves == [way]
}

test "a hint goes away when the robots move" {
  var player = Player.new()
  expect hinted_way(player.press("{right}h")) is not none
  expect hinted_way(player.press(each(right, "u", "r"))) is none
}

test "after wandering, the hints on the screen count down to a finish" (wandering: [Direction; 8]) {
  var player = Player.new(size: (40, 12))
  player.press(wandering.map(way => arrow_bytes(way)).join(""))
  for left in reverse 1..=player.state.game.hints_to_finish() {
    way = hinted_way(player.press("h")) else panic("there's no hint")
    expect player.state.hint?.moves_left == left
    player.press(arrow_bytes(way))
  }

  expect player.press("h").contains("Gathered in")
}

test "Enter opens the next level, but only after a finish" {
  var player = Player.new()
  expect player.press("\r").contains("Level 1")
  expect player.press("{player.solution_keys()}").contains("Enter next level")
  expect player.press("\r").contains("Level 2   Moves 0   To beat 14   Stacks 12")
}

test "n gives another maze of the same level" {
  var player = Player.new(level: 3)
  start = player.press("")
  other = player.press("n")
  expect other != start and other.contains("Level 3   Moves 0")
}

test "a maze that's under way is only dropped by two presses of n" {
  var player = Player.new()
  expect player.press("{right}n").contains("Press n again")
  expect player.press("{right}n").contains("Moves 2")
  expect player.press("n").contains("Moves 0")
}

test "after the window shrinks, n gives a maze that fits" {
  var player = Player.new(level: 8)
  player.session.resize((30, 10))
  expect player.press("").contains("n tries a smaller maze")
  expect player.press("n").count("•_•") == 12
}

test "robots slide to their squares, and then the screen rests" {
  var player = Player.new()
  start = player.press("")
  player.session.send_keys(right)
  player.look(0s)
  midway = player.look(slide_time / 2).text()
  expect player.session.next_timeout() is not none

  end = player.look(slide_time / 2).text()
  expect midway.lines()[1..] != start.lines()[1..] and midway != end
  expect player.session.next_timeout() is none
}

test "the walls change color at a finish, and then the screen rests" {
  var player = Player.new()
  player.press(player.solution_keys())
  expect player.look(frame_time).runs() != player.look(frame_time).runs()
  player.look(celebration_time)
  expect player.session.next_timeout() is none
}

test "a narrow window still lists every key" {
  var player = Player.new(size: (40, 12))
  expect player.press("").contains("←↑↓→ hint undo restart new maze quit")
}

test "each move does what the walls on the screen say, all the way to a finish" {
  (level, size) = each(
    (1, (80, 24)),
    (4, (80, 24)),
    (7, (120, 40)),
    (2, (17, 10)),
    (9, (77, 24)),
    (10, (77, 24)),
    (11, (77, 24)),
  )
  var player = Player.new(level, size), rng = random.new(1)
  var seen = player.picture()
  while seen.stacks.size > 1 {
    is_wandering = player.state.game.moves.size < 30
    way = (if is_wandering { rng.choice(Direction.all) } else { player.state.game.hint() })
      else panic("there's no move")
    expected = seen.moved(way)
    player.press(arrow_bytes(way))
    seen = player.picture()
    expect seen == expected and seen.stacks.values().sum() == 12
  }

  expect player.press("").contains("Gathered in")
}
