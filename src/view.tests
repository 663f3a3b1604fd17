// A Session runs the view with no terminal.
import random
import ./animation { celebration_time, frame_time, slide_time }
import ./contrast
import ./helpers { best_finish, letter_of, letters_of, the_eleven, the_nine, the_ten, typed }
import ./picture { Grid, Picture, Place }

type Player { state: App, session: ui.Session, is_unsaved: Bool = false }

fn Player.new(level: levels.Level = 1, size: (Int, Int) = (80, 24), seed: u64 = 1) -> Player {
  Player { state: App.new(seed, level, room_in(size.0, size.1)), session: ui.Session.new(size) }
}

fn Player.look(edit self, after: Duration) -> ignorable Frame {
  @session.advance(after)
  @session.render((edit provider) => with ui.View = edit provider {
    show(edit @state, @is_unsaved)
  })
}

fn Player.send(edit self, keys: Str) { @session.send_keys(typed(keys)) }

// Returns the text on the screen after these keys are typed, once the robots have come to rest.
fn Player.press(edit self, keys: Str) -> ignorable Text {
  @send(keys)
  @look(0s)
  @look(slide_time).text()
}

fn Player.picture(edit self) -> Picture { Picture(@look(0s)) }

fn Player.solution_keys(self) -> Text { letters_of(@state.game.puzzle.solution) }

test "a new puzzle shows twelve robots, the score and the keys" {
  var player = Player.new()
  screen = player.press("")
  expect screen.count("╰─╯") == 12
  expect screen.contains("Level 1   Moves 0   To beat 10   Stacks 12")
  expect screen.contains("u undo  r restart")
}

test "each arrow moves the robots its way" {
  way = each(Direction.all)
  var player = Player.new()
  expect player.press(letter_of(way)).contains("Moves 1") and player.state.game.moves == [way]
}

test "undo and restart bring back earlier screens" {
  var player = Player.new()
  start = player.press("")
  after_one = player.press("R")
  expect player.press("R") != after_one
  expect player.press(each("u", "\x7f")) == after_one
  expect player.press("Rrr") == start
  expect player.press("u") == start
}

test "a finish is compared with the count to beat" {
  var player = Player.new()
  screen = player.press(player.solution_keys())
  expect screen.contains("Gathered in 10 moves! You matched the count.") and screen.contains("×12")
}

test "the verdict says by how much the count was beaten or missed" {
  var player = Player.new()
  player.press("RL".repeat(6))
  player.press("hh".repeat(player.state.game.hints_to_finish()))
  made = player.state.game.moves.size
  expect player.press("").contains("Gathered in {made} moves! That's {made - 10} over the count.")

  player.press("r")
  best = best_finish(player.state.game).moves
  screen = player.press(letters_of(best))
  expect screen.contains("You beat the count by {10 - best.size}!")
}

test "a window that's too small says so, and takes no moves until it grows" {
  var player = Player.new()
  start = player.press("")
  player.session.resize((40, 8))
  expect player.press("R").contains("Enlarge the window")
  player.session.resize((80, 24))
  expect player.press("") == start
}

test "a screen of any size can be drawn, and q quits it" (width: u8, height: u8) {
  var player = Player.new(size: (Int(width), Int(height)))
  player.press("")
  player.press("q")
  expect player.session.has_quit()
}

test "the robots can be moved exactly if the window is at least 17 by 10" {
  (width, height) = (each(0, 1, 16, 17, 80), each(0, 1, 9, 10, 24))
  var player = Player.new(size: (width, height))
  player.press("hh")
  expect player.state.game.moves.size == (if width >= 17 and height >= 10 { 1 } else { 0 })
}

test "the move count turns to a warning once it's over the count to beat" {
  var player = Player.new()
  for made in 1..=12 {
    expect player.press(if made % 2 == 1 { "R" } else { "L" }).contains("Moves {made} ")
    warnings = player.look(0s).runs()[0].filter(run => run.style.color == palette.warning)
    expect warnings.map(run => run.text).join("") == (if made > 10 { "{made}" } else { "" })
  }
}

fn hinted_way(screen: Str) -> Direction? {
  Direction.all.first_where(way => screen.contains("Hint: {way.name}"))
}

test "a hint is shown without moving, and asking again plays it" {
  var player = Player.new()
  screen = player.press("h")
  expect screen.contains("Moves 0") and screen.contains("hints finish in 10 moves")
  way = hinted_way(screen) else panic("there's no hint")
  expect hinted_way(player.press("h")) is none and player.state.game.moves == [way]
}

test "a hint goes away when the robots move" {
  var player = Player.new()
  expect hinted_way(player.press("Rh")) is not none
  expect hinted_way(player.press(each("R", "u", "r"))) is none
}

test "after wandering, the hints on the screen count down to a finish" (wandering: [Direction; 8]) {
  var player = Player.new(size: (40, 12))
  player.press(letters_of(wandering))
  for left in reverse 1..=player.state.game.hints_to_finish() {
    way = hinted_way(player.press("h")) else panic("there's no hint")
    expect player.state.hint?.moves_left == left
    player.session.resize((80, 12))
    expect player.press("").contains("hints finish in {left} move")
    player.session.resize((40, 12))
    player.press(letter_of(way))
  }

  expect player.press("h").contains("Gathered in")
}

test "a finish earns three stars under the count, two at it and one over it" {
  var player = Player.new()
  expect player.press(the_eleven).contains("That's 1 over the count. ★☆☆")
  expect player.press("r{the_ten}").contains("You matched the count. ★★☆")
  expect player.press("r{the_nine}").contains("You beat the count by 1! ★★★")
}

test "after a hint, every finish of that maze earns one star, and the next maze starts clean" {
  var player = Player.new()
  expect player.press(each("hr", "hhu", "Rhnrr")).contains("Hinted")
  for (keys, verdict) in [(the_nine, "by 1! ★☆☆"), (the_ten, "matched the count. ★☆☆")] {
    screen = player.press("r{keys}")
    expect screen.contains(verdict) and screen.contains("Hinted")
  }

  expect not player.press(each("n", "\r")).contains("Hinted")
}

test "h costs nothing when it shows no hint" {
  var player = Player.new()
  player.session.resize((17, 10))
  player.press("h")
  player.session.resize((80, 24))
  screen = player.press("{the_nine}hr{the_nine}")
  expect screen.contains("★★★") and not screen.contains("Hinted")
}

test "a margin of two digits and its stars fit the narrowest window" {
  var player = Player.new(level: 14, size: (17, 24))
  expect player.press("RURDRUURULLDRDLLDDDLRDDLD").contains("Beat by 13! ★★★")
}

test "Enter opens the next level, but only after a finish" {
  var player = Player.new()
  expect player.press("\r").contains("Level 1")
  expect player.press(player.solution_keys()).contains("Enter next level")
  expect player.press("\r").contains("Level 2   Moves 0   To beat 14   Stacks 12")
}

test "n gives another maze of the same level" {
  var player = Player.new(level: 3)
  start = player.press("")
  other = player.press("n")
  expect other != start and other.contains("Level 3   Moves 0")
}

test "a maze that's under way is only dropped by two presses of n" {
  var player = Player.new()
  expect player.press("Rn").contains("Press n again")
  expect player.press("Rn").contains("Moves 2")
  expect player.press("n").contains("Moves 0")
}

test "r asks before it drops my moves, and r and n replace each other's question" {
  var player = Player.new(level: 14)
  start = player.press("")
  asked = player.press("LURDLr")
  expect asked.contains("Moves 5 ") and asked.contains("Press r again")
  undone = player.press("u")
  expect undone.contains("Moves 4 ") and not undone.contains("again")
  for key in ["r", "n", "r"] {
    screen = player.press(key)
    expect screen.contains("Press {key} again") and screen.contains("Moves 4   To beat 139")
  }

  expect player.press("r") == start
}

test "one r is enough with no moves or after a finish, and a small window hides its question" {
  var player = Player.new()
  start = player.press("")
  expect player.press("r") == start and player.press("{the_nine}r") == start
  asked = player.press("Lr")
  expect asked.contains("Moves 1 ") and asked.contains("Press r again")

  player.session.resize(each((16, 9), (17, 10)))
  expect not player.press("rr").contains("again")
  player.session.resize((80, 24))
  expect player.press("") == asked and player.press("r") == start
}

test "a new maze is as large as its level and the present window allow" {
  (window, columns, rows) =
    each(((80, 24), 9, 5), ((36, 24), 8, 5), ((80, 13), 9, 4), ((17, 10), 4, 3))
  (level, key) = each((3, "\r"), (4, "n"))
  var player = Player.new(level, size: (29, 12))
  player.press(player.solution_keys())
  player.session.resize(window)
  player.press(key)
  expect (player.picture().columns, player.picture().rows) == (columns, rows)
  player.session.resize((80, 24))
  expect player.press("").contains("Level 4   Moves 0")
}

test "after the window shrinks, n gives a maze that fits" {
  var player = Player.new(level: 8)
  player.session.resize((30, 10))
  expect player.press("").contains("n tries a smaller maze")
  expect player.press("n").count("•_•") == 12
}

const five_moves = [Direction.left, :up, :right, :down, :left]

fn five_moves_into_level_14() -> Player {
  var player = Player.new(level: 14)
  for way in five_moves { player.press(letter_of(way)) }
  player
}

fn lines_with_text(screen: Str) -> List<Str> {
  screen.lines().map(line => line.trim()).filter(line => not line.is_empty())
}

test "a window too small for any maze doesn't offer n, and n keeps the maze that's under way" {
  var player = five_moves_into_level_14()
  before = player.press("")
  player.session.resize((80, 9))
  screens = [player.press(""), player.press("n"), player.press("n")]
  player.session.resize((80, 24))
  expect player.press("").contains("Moves 5   To beat 139") and player.press("") == before
  expect player.press("u").contains("Moves 4 ")
  expect lines_with_text(screens[0]) == ["Enlarge the window", "q quits"]
  expect screens.all(screen => screen == screens[0])
}

test "in a window too small for any maze, n keeps an untouched maze, and the seed's next one" {
  var player = Player.new(level: 14), never_shrunk = Player.new(level: 14)
  before = player.press("")
  player.session.resize((16, 24))
  player.press("nnn")
  player.session.resize((80, 24))
  expect player.press("") == before and before.contains("To beat 139")
  next = player.press("n")
  expect next == never_shrunk.press("n") and next.contains("To beat 137")
}

test "in a window too small for any maze, Enter and n keep a finished maze" {
  var player = Player.new(level: 8)
  before = player.press("hh".repeat(50))
  expect before.contains("Level 8 ") and before.contains("Gathered in 50 moves!")
  player.session.resize((80, 9))
  player.press("\rn")
  player.session.resize((80, 24))
  expect player.press("") == before
  expect player.press("\r").contains("Level 9   Moves 0   To beat 59 ")
}

test "in a window too small for any maze, n doesn't answer the question that was on show" {
  var player = five_moves_into_level_14()
  player.press("n")
  player.session.resize((80, 9))
  player.press("n")
  player.session.resize((80, 24))
  screen = player.press("")
  expect screen.contains("Moves 5 ")
  expect screen.contains("Press n again to drop this maze, or just play on.")
  expect player.press("n").contains("Moves 0   To beat 137")
}

test "a window of exactly 17 by 10 offers a smaller maze, and n gives it" {
  var player = five_moves_into_level_14()
  player.session.resize((17, 10))
  expect player.press("").contains("n: smaller maze")
  expect player.press("nn").lines()[0].trim() == "Level 14  0/16"
  expect (player.picture().columns, player.picture().rows) == (4, 3)
}

fn rows_in(screen: Str) -> List<Str> {
  lines_with_text(screen).filter(line => line.contains("★") or line.contains("☆"))
}

test "the list keeps the best result, whatever the last verdict was" {
  var player = Player.new()
  expect player.press("{the_eleven}r{the_ten}r{the_nine}ur{the_eleven}").contains("★☆☆")
  screen = player.press("l")
  expect rows_in(screen) == ["> Level 1  ★★★  9/10", "Level 2  ☆☆☆"]
  expect screen.contains("Total stars 3")
}

test "a hinted finish in fewer moves doesn't replace an unaided one" {
  var player = Player.new()
  expect rows_in(player.press("{the_ten}rh{the_nine}l"))[0] == "> Level 1  ★★☆  10/10"
}

test "the game's keys do nothing in the list, and Enter asks before it drops my maze" {
  var player = Player.new()
  before = player.press("{the_nine}\rL")
  expect before.contains("Level 2   Moves 1 ") and not before.contains("Hinted")
  expect rows_in(player.press("l"))[1] == "> Level 2  ☆☆☆"
  expect player.press("Rurhn{each("l", "\x1b")}") == before

  asked = player.press("lUU\r")
  expect asked.contains("Press Enter again") and rows_in(asked)[0].starts_with("> Level 1 ")
  fresh = player.press("\r")
  expect fresh.contains("Level 1   Moves 0") and fresh != Player.new().look(0s).text()
  expect rows_in(player.press("l")) == ["> Level 1  ★★★  9/10", "Level 2  ☆☆☆"]
}

test "any other key cancels the list's question" {
  var player = Player.new()
  expect player.press("Rl\r").contains("Enter again")
  key = each("U", "D", "R", "x", "n", "b", "\t", "\x7f", "\x1b[5~", "ll")
  expect not player.press(key).contains("Enter again")
  expect player.press("\r").contains("Enter again") and player.state.game.moves.size == 1
}

test "the list doesn't answer the question of r, n or b, nor they the list's" {
  var player = Player.new()
  player.press(each("Rrl\r", "Rl\rlr", "Rnl\r", "Rl\rln", "nRbl\r", "nRl\rlb"))
  expect player.state.game.moves.size == 1
}

test "q quits from the list" {
  var player = Player.new()
  player.press(each("lq", "Rl\rq"))
  expect player.session.has_quit()
}

test "the list scrolls in the smallest window" {
  var player = Player.new(level: 14, size: (17, 10))
  var screen = player.press("lD")
  for selected in reverse 1..=14 {
    levels_shown = rows_in(screen).flat_map(row => numbers_in(row))
    expect rows_in(screen).has("> Level {selected}  ☆☆☆")
    expect levels_shown == List.filled_by(6, passed => levels_shown[0] + passed)
    screen = player.press("U")
  }

  expect rows_in(screen)[0] == "> Level 1  ☆☆☆"
}

test "the list goes on past level 14, and long results are shortened but never cut" {
  var player = Player.new(level: 14, size: (17, 24))
  for moves_wasted in [100, 1000, 100_000] {
    for _ in 0..moves_wasted / 2 {
      for way in [Direction.left, :right] { player.state.move(way, 0s) }
    }

    while player.state.game.hint() is some(way) { player.state.move(way, 0s) }
    player.press("\r")
  }

  expect rows_in(player.press("l")).last_items(4)
    == ["L14 ★☆☆ 138/38", "L15 ★☆☆ 1033/44", "L16 ★☆☆", ">L17 ☆☆☆"]
  player.session.resize((80, 24))
  last = player.state.progress.best.get(16) else panic("it was finished")
  expect rows_in(player.press("")).last_items(4) == [
    "Level 14  ★☆☆  138/38",
    "Level 15  ★☆☆  1033/44",
    "Level 16  ★☆☆  {last.moves}/{last.to_beat}",
    "> Level 17  ☆☆☆",
  ]
}

test "b gives me another go at the maze that I left, and then the one that I pressed it in" {
  var player = Player.new()
  first = player.picture()
  expect player.press("") == player.press("b")
  expect player.press(the_eleven).contains("★☆☆")
  second = player.press("\r")
  expect second.contains("Level 2   Moves 0   To beat 14")

  expect player.press("b").contains("Level 1   Moves 0   To beat 10") and player.picture() == first
  expect player.press(the_nine).contains("★★★")
  expect rows_in(player.press("l"))[0] == "> Level 1  ★★★  9/10"
  expect player.press("lb") == second
}

test "only the last maze is remembered, and going back uses up none of those to come" {
  var player = Player.new(level: 14)
  for (key, to_beat) in [("n", 137), ("b", 139), ("b", 137), ("b", 139), ("n", 131), ("b", 139)] {
    expect player.press(key).contains("Moves 0   To beat {to_beat}")
  }
}

test "b asks before it leaves a maze that's under way, and b and n replace each other's question" {
  var player = Player.new(level: 14)
  player.press("nL")
  under_way = player.picture()
  for key in ["b", "n", "b"] {
    screen = player.press(key)
    expect screen.contains("Press {key} again") and screen.contains("Moves 1   To beat 137")
    expect player.picture() == under_way
  }

  expect player.press("b").contains("Moves 0   To beat 139")
  expect player.press("b").contains("Moves 0   To beat 137")
}

test "b does nothing in the list, and brings back the maze that I left by it" {
  var player = Player.new()
  second = player.press("{the_nine}\r")
  expect player.press("l") == player.press("b")
  expect player.press("U\r").contains("Level 1   Moves 0")
  expect player.press("b") == second and second.contains("Level 2   Moves 0   To beat 14")
}

test "b does nothing in a window that's too small for either maze" {
  var player = Player.new(level: 14)
  player.session.resize((40, 12))
  small = player.press("n")
  expect small.contains("To beat 36") and player.press("b") == small
  player.session.resize((80, 24))
  large = player.press("b")
  expect large.contains("To beat 139")

  player.session.resize((40, 12))
  player.press("b")
  player.session.resize((80, 24))
  expect player.press("") == large
}

test "b's question is hidden and can't be answered while the maze that I left doesn't fit" {
  var player = Player.new(level: 14)
  player.session.resize((40, 12))
  unasked = player.press("nR")
  player.session.resize((80, 24))
  asked = player.press("b")
  player.session.resize((40, 12))
  expect player.press("") == unasked and player.press("b") == unasked
  player.session.resize((80, 24))
  expect player.press("") == asked and asked.contains("Press b again")
}

test "going back doesn't win back the stars that a hint cost, or charge them to the other maze" {
  var player = Player.new()
  expect not player.press(each("hn", "hhnn", "hl\r", "nbhb", "h{the_nine}\r")).contains("Hinted")
  expect player.press("b").contains("Hinted") and hinted_way(player.press("")) is none
  expect not player.press("b").contains("Hinted")
  expect player.press("b{the_nine}").contains("You beat the count by 1! ★☆☆")
}

test "Not saved is on every screen, and hides neither my moves nor the count to beat" {
  var player = Player.new(level: 14, size: (17, 10))
  player.is_unsaved = true
  (moves, to_beat) = (each(0, 100, 10_000), player.state.game.puzzle.solution.size)
  for made in 0..moves {
    player.state.move(if made % 2 == 0 { :left } else { :right }, 0s)
  }

  player.press(each("", "h", "hl"))
  for width in 17..=80 {
    player.session.resize((width, 10))
    screen = player.press("")
    expect screen.count("Not saved") == 1
    if player.state.list is none {
      numbers = numbers_in(screen.lines()[0])
      expect numbers == [moves, to_beat] or numbers.first_items(3) == [14, moves, to_beat]
    }
  }

  expect player.press("").contains("Hinted")
    == (player.state.game.is_hinted and player.state.list is none)
}

test "a window that's too small says Not saved too, if it has a line to spare" {
  var player = Player.new()
  player.is_unsaved = true
  size = each((17, 10), (16, 24), (80, 3), (80, 2), (80, 1))
  player.session.resize(size)
  screen = player.press("")
  expect screen.contains("Enlarge") and screen.contains("q quits")
  expect screen.contains("Not saved") == (size.1 >= 3)
}

test "robots slide to their squares, and then the screen rests" {
  var player = Player.new()
  start = player.press("")
  player.send("R")
  player.look(0s)
  midway = player.look(slide_time / 2).text()
  expect player.session.next_timeout() is not none

  end = player.look(slide_time / 2).text()
  expect midway.lines()[1..] != start.lines()[1..] and midway != end
  expect player.session.next_timeout() is none
}

// The cells that the stacks may cover as they slide: the square that each leaves, the doorway, and
// the square that it enters. A stack that a wall holds has none.
fn lanes(frame: Frame, way: Direction) -> Set<Place> {
  (grid, seen) = (Grid(frame), Picture(frame))
  var cells = Set<Place>()
  for square, _ in seen.stacks {
    (from, to) = (grid.corner(square), grid.corner(seen.step(square, way)))
    if from == to { continue }
    for y in min(from.1, to.1) + 1..max(from.1, to.1) + grid.pitch_y {
      for x in min(from.0, to.0) + 1..max(from.0, to.0) + grid.pitch_x { cells.add((x, y)) }
    }
  }

  cells
}

test "during a slide, nothing changes outside the paths of the stacks that can move" {
  (level, size) = each((1, (80, 24)), (4, (80, 24)), (1, (25, 12)))
  var player = Player.new(level, size)
  for way in [Direction.left, :up, :right, :down, :down, :left] {
    before = player.look(slide_time)
    (resting, allowed) = (picture.cells_of(before), lanes(before, way))
    player.send(letter_of(way))

    // It starts from where the robots stood.
    expect Picture(player.look(0s)) == Picture(before)
    for _ in 1..slide_time.ms() / frame_time.ms() {
      sliding = picture.cells_of(player.look(frame_time))
      for y in 1..size.1 - 2 {
        for x in 0..size.0 { expect allowed.has((x, y)) or sliding[y][x] == resting[y][x] }
      }
    }
  }
}

test "undo, restart, a new maze and going back cut a slide short" {
  var player = Player.new()
  player.send(each("Ru", "Rrr", "Rnn", "nRbb"))
  at_once = player.look(0s).text()
  expect player.look(slide_time / 2).text() == at_once and player.press("") == at_once
}

test "the walls change color at a finish, and then the screen rests" {
  var player = Player.new()
  player.press(player.solution_keys())
  expect player.look(frame_time).runs() != player.look(frame_time).runs()
  player.look(celebration_time)
  expect player.session.next_timeout() is none
}

test "every screen can be read, whether the terminal has 16 colors or millions" {
  var player = Player.new(size: each((80, 24), (25, 12), (16, 9)))
  for keys in ["", "h", "R", "n", "LR".repeat(6), "hh".repeat(30), "l", "\rRl\r"] {
    player.press(keys)
    contrast.check(player.look(0s))
  }
}

test "a narrow window still lists every key" {
  (width, last_keys) = each((44, "levels quit"), (40, "l q"))
  var player = Player.new(size: (width, 12))
  expect player.press("").contains("←↑↓→ hint undo restart new maze {last_keys}")
}

test "b back is among the keys exactly when it works" {
  var player = Player.new(level: 14)
  expect player.press("").contains("n new maze  l levels")
  player.session.resize((40, 12))
  player.press("n")
  expect keys_on_show(player.look(0s)) == "←↑↓→ h u r n l q"
  player.session.resize((80, 24))
  expect player.press("").contains("n new maze  b back  l levels  q quit")
  expect not player.press("l").contains("back")
}

test "b is only left out of the keys where even its letter doesn't fit" {
  (width, is_finished, keys) = each(
    (18, false, "←↑↓→ h u r n b l q"),
    (17, false, "←↑↓→ h u r n l q"),
    (17, true, "Enter u r n b l q"),
  )
  var player = Player.new(size: (width, 10))
  player.press("n")
  if is_finished { player.press(player.solution_keys()) }
  expect keys_on_show(player.look(0s)) == keys
}

fn numbers_in(line: Str) -> List<Int> {
  line.char_list()
    .split_where(char => not char.is_digit())
    .filter_map(digits => digits.map(digit => "{digit}").join("").to_int())
}

test "a narrow window shows the whole of the count to beat, and of the margin" {
  var player = Player.new(size: (30, 12))
  player.press("RL".repeat(10))
  lines = player.press("hh".repeat(player.state.game.hints_to_finish())).lines()
  expect (player.state.game.moves.size, player.state.game.puzzle.count_to_beat()) == (29, 10)
  expect numbers_in(lines[0]) == [1, 29, 10]
  expect numbers_in(lines[10]).last() == 19
}

test "each move does what the walls on the screen say, all the way to a finish" {
  (level, size) = each(
    (1, (80, 24)),
    (4, (80, 24)),
    (7, (120, 40)),
    (2, (17, 10)),
    (9, (77, 24)),
    (10, (77, 24)),
    (11, (77, 24)),
  )
  var player = Player.new(level, size), rng = random.new(1)
  var seen = player.picture()
  while seen.stacks.size > 1 {
    is_wandering = player.state.game.moves.size < 30
    way = (if is_wandering { rng.choice(Direction.all) } else { player.state.game.hint() })
      else panic("there's no move")
    expected = seen.moved(way)
    player.press(letter_of(way))
    seen = player.picture()
    expect seen == expected and seen.stacks.values().sum() == 12
  }

  player.session.resize((80, 24))
  expect player.press("").contains("Gathered in")
}

// A robot as the eye follows it: where it has got to, and the color that it started with.
data Followed { square: Place, color: Color }

fn robots_at_start(frame: Frame) -> List<Followed> {
  grid = Grid(frame)
  Picture(frame).stacks.keys().map(square => Followed { square, color: grid.stack_color(square) })
}

// The robots' bodies are all that's in reverse video, unless a hint is on show.
fn body_colors(frame: Frame) -> Set<Color> {
  Set.of(
    frame.runs().flat_map(runs => runs.filter(run => run.style.reverse).map(run => run.style.color))
  )
}

// Makes a move, and checks the stacks' colors as they slide and once they've come to rest.
fn Player.follow_colors(edit self, edit robots: List<Followed>, way: Direction) {
  before = @look(0s)
  seen = Picture(before)
  for edit robot in robots { robot.square = seen.step(robot.square, way) }

  @send(letter_of(way))
  @look(0s)
  expect body_colors(@look(slide_time / 2)) == body_colors(before)

  grid = Grid(@look(slide_time))
  for robot in robots {
    (worn, stack) =
      (grid.stack_color(robot.square), robots.filter(other => other.square == robot.square))
    expect if stack.size == 12 {
      worn == :rgb(255, 208, 64)
    } else {
      stack.any(member => member.color == worn)
    }
  }
}

fn play_following_colors(take player: Player, wandering: [Direction]) {
  var robots = robots_at_start(player.look(0s))
  expect Set.of(robots.map(robot => robot.color)).size == 12
  for way in wandering {
    if player.state.game.outcome() is none { player.follow_colors(edit robots, way) }
  }

  while player.state.game.hint() is some(way) { player.follow_colors(edit robots, way) }
  expect robots.all(robot => robot.square == robots[0].square)
}

test "each robot keeps a color of its own, a stack wears one of its robots', and twelve are gold" {
  // None meet in the five moves, so after each of them a robot has exactly its first color.
  expect five_moves_into_level_14().state.game.robots.stacks().size == 12
  play_following_colors(Player.new(level: 14), five_moves)
}

test "robots of every size keep their colors" {
  size = each((25, 12), (37, 16), (49, 20), (61, 24), (85, 32))
  play_following_colors(Player.new(size: size), five_moves)
}

type Width = Int where 17 <= it <= 80
type TooFewColumns = Int where 0 <= it < 17
type TooFewLines = Int where 0 <= it < 10

type Window =
  | too_small
  | smallest
  | narrow
  | short
  | usual
  | large
  | strip(Width)
  | too_narrow(TooFewColumns)
  | too_short(TooFewLines)

table size_of(window: Window) -> (Int, Int) {
  :too_small         => (24, 9)
  :smallest          => (17, 10)
  :narrow            => (22, 30)
  :short             => (80, 10)
  :usual             => (80, 24)
  :large             => (110, 34)
  :strip(width)      => (width, 12)
  :too_narrow(width) => (width, 24)
  :too_short(height) => (80, height)
}

type Action =
  | arrow(Direction)
  | undo
  | restart
  | hint
  | new_maze
  | back
  | enter
  | list
  | escape
  | other_key
  | resize(Window)
  | follow_hints

type Actions = List<Action> where it.size <= 24

data Earned { stars: Int, moves: Int, to_beat: Int }
data Left { level: Int, to_beat: Int, start: Picture, is_hinted: Bool }

// What a player expects, from the rules alone. `trail` has the start, and one picture for each
// move.
type Model {
  window: (Int, Int),
  level: Int,
  to_beat: Int,
  trail: List<Picture>,
  hint: Direction? = none,
  asked: Char? = none,  // the key that has to be pressed again
  is_hinted: Bool = false,
  left: Left? = none,
  finishes: List<(Int, Earned)> = [],  // every finish so far, with its level
  selected: Int? = none,               // none unless the list is open
  is_asked_in_list: Bool = false,
}

fn Model.now(self) -> Picture { @trail[@trail.size - 1] }

fn Model.is_gathered(self) -> Bool { @now().stacks.size == 1 }

// A square takes at least 4 columns and 2 lines. The rest is one outer wall and 3 lines of text.
fn Model.fits(self, shown: Picture) -> Bool {
  4 * shown.columns + 1 <= @window.0 and 2 * shown.rows + 4 <= @window.1
}

fn Model.can_see(self) -> Bool { @fits(@now()) }

fn Model.can_see_both(self) -> Bool { @can_see() and @left is some(left) and @fits(left.start) }

fn Model.can_see_any_maze(self) -> Bool { @window.0 >= 17 and @window.1 >= 10 }

// Takes in a new maze, which has to fit the window once that's at least 17 by 10.
fn Model.new(edit player: Player, window: (Int, Int), level: Int) -> Model {
  player.session.resize((max(window.0, 17), max(window.1, 10)))
  start = player.picture()
  player.session.resize(window)
  expect start.stacks.values() == List.filled(12, 1)
  Model { window, level, to_beat: player.state.game.puzzle.solution.size, trail: [start] }
}

fn Model.begin(edit self, edit player: Player, level: Int) {
  self = Model { ..Model(edit player, @window, level), finishes: @finishes, left: @as_left() }
}

fn Model.as_left(self) -> Left {
  Left { level: @level, to_beat: @to_beat, start: @trail[0], is_hinted: @is_hinted }
}

// This takes nothing from the program, so the maze has to be the one that was seen before.
fn Model.return_to(edit self, left: Left) {
  self = Model {
    window: @window,
    level: left.level,
    to_beat: left.to_beat,
    trail: [left.start],
    is_hinted: left.is_hinted,
    left: @as_left(),
    finishes: @finishes,
  }
}

fn Model.furthest(self) -> Int { @finishes.map(((level, _)) => level + 1).max() else 1 }

// The sort is stable, so of equal finishes the earliest comes first.
fn Model.best(self, level: Int) -> Earned? {
  @finishes
    .filter(finish => finish.0 == level)
    .map(finish => finish.1)
    .sorted_by(earned => (-earned.stars, earned.moves - earned.to_beat))
    .first()
}

fn Model.move(edit self, way: Direction) {
  next = @now().moved(way)
  if not @is_gathered() and next != @now() {
    @trail.push(next)
    if @is_gathered() { @finishes.push((@level, @earned())) }
  }

  (@hint, @asked) = (none, none)
}

fn Model.rewind(edit self, moves: Int) {
  @trail.truncate(max(moves, 0) + 1)
  (@hint, @asked) = (none, none)
}

// Does it in both the program and the model, and compares them.
fn Model.act(edit self, edit player: Player, action: Action) {
  if @selected is some(selected) and key_for(action) is some(key) {
    player.press(key)
    if @can_see_any_maze() { @act_in_list(edit player, action, selected) }
  } else {
    @act_in_maze(edit player, action)
  }

  @check(player.look(0s), player.state.game.hints_to_finish())
  expect player.state.game.moves.size == @trail.size - 1
}

fn key_for(action: Action) -> Str? {
  match action {
    :arrow(way) => letter_of(way)
    :undo => "u"
    :restart => "r"
    :hint => "h"
    :new_maze => "n"
    :back => "b"
    :enter => "\r"
    :list => "l"
    :escape => "\x1b"
    :other_key => "x \t"
    :resize(_) | :follow_hints => none
  }
}

fn Model.act_in_list(edit self, edit player: Player, action: Action, selected: Int) {
  was_asked = replace(edit @is_asked_in_list, false)
  match action {
    :arrow(:up) => if selected > 1 { @selected = selected - 1 }
    :arrow(:down) => if selected < @furthest() { @selected = selected + 1 }
    :list | :escape => @selected = none
    :enter => if @trail.size == 1 or @is_gathered() or was_asked {
      @begin(edit player, selected)
    } else {
      @is_asked_in_list = true
    }
    else => {}
  }
}

fn Model.act_in_maze(edit self, edit player: Player, action: Action) {
  match action {
    :arrow(way) => {
      player.press(letter_of(way))
      if @can_see() { @move(way) }
    }
    :undo => {
      player.press("u")
      if @can_see() { @rewind(@trail.size - 2) }
    }
    :restart => {
      player.press("r")
      if @can_see() {
        if @trail.size == 1 or @is_gathered() or @asked == 'r' {
          @rewind(0)
        } else {
          (@hint, @asked) = (none, 'r')
        }
      }
    }
    :hint => {
      player.press("h")
      if @can_see() and not @is_gathered() {
        if @hint is some(way) {
          @move(way)
        } else {
          (@hint, @asked, @is_hinted) = (player.state.game.hint(), none, true)
        }
      }
    }
    :new_maze => {
      player.press("n")
      if @can_see_any_maze() {
        if @trail.size == 1 or @is_gathered() or @asked == 'n' {
          @begin(edit player, @level)
        } else {
          (@hint, @asked) = (none, 'n')
        }
      }
    }
    :back => {
      player.press("b")
      if @can_see_both() and @left is some(left) {
        if @trail.size == 1 or @is_gathered() or @asked == 'b' {
          @return_to(left)
        } else {
          (@hint, @asked) = (none, 'b')
        }
      }
    }
    :enter => {
      player.press("\r")
      if @can_see_any_maze() and @is_gathered() { @begin(edit player, @level + 1) }
    }
    :list => {
      player.press("l")
      if @can_see_any_maze() { @selected = @level }
    }
    :escape => player.press("\x1b")
    :other_key => player.press("x \t")
    :resize(window) => {
      @window = size_of(window)
      player.session.resize(@window)
    }
    :follow_hints => while @can_see()
        and @selected is none
        and player.state.game.hint() is some(way) {
      @act(edit player, :arrow(way))
    }
  }
}

// A line is given in full if there's room. However it's shortened, it keeps the words that matter,
// and shows no number but the true ones.
fn Model.check_line(self, shown: Str, full: Str, needed: [Str]) {
  if full.char_count() <= @window.0 { expect shown.trim() == full }
  for words in needed { expect shown.lower_ascii().contains(words) }
  expect numbers_in(shown).all(number => numbers_in(full).has(number))
}

fn Model.check(self, frame: Frame, hints_to_finish: Int) {
  if not @can_see_any_maze() { return check_no_room(frame) }
  if @selected is some(selected) { return @check_list(frame, selected) }
  if not @can_see() { return @check_too_small(frame) }
  expect Picture(frame) == if @hint is some(way) { @now().hinting(way) } else { @now() }

  // Larger squares wouldn't fit, either across the window or between the lines of text.
  grid = Grid(frame)
  expect (grid.pitch_x + 1) * grid.columns + 1 > @window.0
    or (grid.pitch_y + 1) * grid.rows + 4 > @window.1

  lines = frame.text().lines()
  (moves, stacks) = (@trail.size - 1, @now().stacks.size)
  full = "Level {@level}   Moves {moves}   To beat {@to_beat}   Stacks {stacks}"
  @check_line(lines[0], if @is_hinted { "{full}   Hinted" } else { full }, [])
  expect lines[0].contains("Hinted")
    == (@is_hinted and "L{@level} {moves}/{@to_beat} Hinted".size <= @window.0)
  expect numbers_in(lines[0]).first_items(3) == [@level, moves, @to_beat]

  @check_message(lines[@window.1 - 2], hints_to_finish)

  first_keys = if @is_gathered() { "Enter u r n" } else { "←↑↓→ h u r n" }
  has_b = @can_see_both() and "{first_keys} b l q".char_count() <= @window.0
  expect keys_on_show(frame) == if has_b { "{first_keys} b l q" } else { "{first_keys} l q" }
}

fn keys_on_show(frame: Frame) -> Text {
  frame.runs()[frame.rows - 1].filter(run => run.style.bold).map(run => run.text).join("").trim()
}

fn Model.check_list(self, frame: Frame, selected: Int) {
  screen = frame.text()
  (lines, rows) = (screen.lines(), rows_in(screen))
  total = List.filled_by(@furthest(), passed => @best(passed + 1)?.stars else 0).sum()
  @check_line(lines[0], "Levels   Total stars {total}", ["total", " {total}"])

  expect rows.size == min(@furthest(), @window.1 - 4)
  expect rows.filter(row => row.starts_with(">")).map(row => numbers_in(row)[0]) == [selected]
  for passed, row in rows {
    level = numbers_in(rows[0])[0] + passed
    best = @best(level)
    moves = best.map(earned => "{earned.moves}/{earned.to_beat}") else ""
    stars = drawn_stars(best?.stars else 0)
    expect level <= @furthest() and numbers_in(row) == [level] + numbers_in(moves)
    expect row.ends_with("{stars}  {moves}".trim()) or row.ends_with("{stars} {moves}")
    if @window.0 >= 26 {
      expect row.ends_with("Level {level}  {stars}  {moves}".trim())
    }
  }

  if @is_asked_in_list {
    @check_line(lines[@window.1 - 2], "Press Enter again to drop your maze.", ["enter again"])
  } else {
    expect lines[@window.1 - 2].is_blank()
  }

  expect keys_on_show(frame) == "↑↓ Enter l q"
}

fn Model.check_too_small(self, frame: Frame) {
  lines = frame.text().lines().filter(line => not line.is_blank())
  expect lines.size == 4
  @check_line(lines[0], "Enlarge the window", ["enlarge", "window"])
  if @asked == 'n' {
    @check_line(lines[1], "n again drops this maze", ["n again drops"])
  } else {
    @check_line(lines[1], "n tries a smaller maze", ["smaller maze"])
  }

  @check_line(lines[2], "l lists levels", [])
  @check_line(lines[3], "q quits", [])
}

// The screen asks for a larger window and says how to quit, as far as that fits, and says no more.
fn check_no_room(frame: Frame) {
  said = frame.text().words().list().join(" ")
  expect said == words_without_room(frame.columns, frame.rows)
}

table words_without_room(width: Int, height: Int) -> Str {
  0       | _ => ""
  _       | 0 => ""
  1..=6   | _ => "q"
  7..=9   | 1 => "Enlarge"
  10..=15 | 1 => "Enlarge q"
  16..=22 | 1 => "Enlarge q quits"
  23..=26 | 1 => "Enlarge window q quits"
  7..=13  | _ => "Enlarge q quits"
  14..=17 | _ => "Enlarge window q quits"
  _       | _ => "Enlarge the window q quits"
}

fn Model.check_message(self, shown: Str, hints_to_finish: Int) {
  if @is_gathered() {
    @check_verdict(shown)
  } else if @asked == 'n' {
    @check_line(shown, "Press n again to drop this maze, or just play on.", ["n again", "drop"])
  } else if @asked == 'r' {
    full = "Press r again to restart and lose your moves, or just play on."
    @check_line(shown, full, ["r again", "restart"])
  } else if @asked == 'b' and @can_see_both() {
    full = "Press b again to go back and lose your moves, or just play on."
    @check_line(shown, full, ["b again", "back"])
  } else if @hint is some(way) {
    (hint, left) =
      ("{way.name} {picture.arrow_of(way)}", hints_to_finish.with_noun("move", "moves"))
    @check_line(shown, "Hint: {hint}  (h plays it, and hints finish in {left})", ["hint: {hint}"])
  } else {
    @check_line(shown, "Use the walls to bring all twelve robots together on one square.", [
      "robots",
    ])
  }
}

fn Model.earned(self) -> Earned {
  moves = @trail.size - 1
  stars = if @is_hinted or moves > @to_beat { 1 } else if moves == @to_beat { 2 } else { 3 }
  Earned { stars, moves, to_beat: @to_beat }
}

fn drawn_stars(stars: Int) -> Str { ["☆☆☆", "★☆☆", "★★☆", "★★★"][stars] }

fn Model.check_verdict(self, shown: Str) {
  (moves, stars) = (@trail.size - 1, drawn_stars(@earned().stars))
  (gathered, over) = ("Gathered in {moves.with_noun("move", "moves")}!", moves - @to_beat)
  if over > 0 {
    @check_line(shown, "{gathered} That's {over} over the count. {stars}", ["{over} over", stars])
  } else if over == 0 {
    @check_line(shown, "{gathered} You matched the count. {stars}", ["matched", stars])
  } else {
    @check_line(shown, "{gathered} You beat the count by {-over}! {stars}", [
      "beat",
      "by {-over}",
      stars,
    ])
  }
}

fn play_against_model(seed: u64, window: Window, actions: [Action]) {
  var player = Player.new(size: size_of(window), seed: seed)
  var model = Model(edit player, size_of(window), 1)
  for action in actions { model.act(edit player, action) }
}

test "the screen agrees with a model after every key" (
  seed: u64,
  window: Window,
  actions: Actions,
) {
  play_against_model(seed, window, actions)
}

test "the screen agrees with the model when each key is pressed in each state" {
  lead_in: List<Action> = each(
    [],
    [:arrow(:right), :arrow(:down)],
    [:arrow(:right), :hint],
    [:arrow(:right), :new_maze],
    [:follow_hints],
    [:arrow(:right), :arrow(:left), :arrow(:right), :arrow(:left), :follow_hints],
  )
  key: Action = each(:arrow(:left), :undo, :restart, :hint, :new_maze, :enter, :list, :other_key)
  window: Window = each(:usual, :short, :large, :too_small, :too_narrow(16))
  play_against_model(1, :usual, lead_in + [:resize(window), key, :resize(:usual)])
}

test "the screen agrees with the model when b is pressed in each state" {
  lead_in: List<Action> = each(
    [],
    [:hint, :new_maze],
    [:new_maze, :arrow(:right), :hint],
    [:new_maze, :arrow(:right), :new_maze],
    [:new_maze, :arrow(:right), :back],
    [:new_maze, :follow_hints],
    [:follow_hints, :enter],
    [:follow_hints, :enter, :list, :arrow(:up), :enter],
    [:new_maze, :arrow(:right), :back, :list, :enter],
    [:resize(:smallest), :new_maze, :arrow(:right)],
  )
  window: Window = each(:usual, :smallest, :too_small)
  play_against_model(1, :usual, lead_in + [:resize(window), :back, :resize(:usual), :back, :back])
}

test "the screen agrees with the model when each key is pressed at b's or r's question" {
  key: Action = each(
    :arrow(:left),
    :undo,
    :restart,
    :hint,
    :new_maze,
    :back,
    :enter,
    :list,
    :escape,
    :other_key,
  )
  window: Window = each(:usual, :smallest, :too_small)
  asking: Action = each(:back, :restart)
  asked: List<Action> = [:new_maze, :arrow(:right), asking]
  play_against_model(1, :usual, asked + [:resize(window), key, :resize(:usual), :escape, asking])
}

test "the screen agrees with the model when each key is pressed in the list" {
  lead_in: List<Action> = each(
    [:follow_hints, :list],
    [:follow_hints, :enter, :hint, :list],
    [:follow_hints, :enter, :arrow(:left), :new_maze, :list, :arrow(:up), :enter],
  )
  key: Action =
    each(:arrow(:up), :arrow(:down), :undo, :restart, :hint, :new_maze, :enter, :list, :escape)
  window: Window = each(:usual, :smallest, :too_small)
  play_against_model(1, :usual, lead_in + [:resize(window), key, :resize(:usual), :list])
}

test "no window too small for any maze offers one, or lets a key change the game" {
  lead_in: Text = each("", "R", "Rh", "Rn", "Rr", "hh".repeat(10), "Rl\r", "n", "nRb")
  var player = Player.new(), never_shrunk = Player.new()
  before = player.press(lead_in)
  never_shrunk.press(lead_in)
  for width in 0..=28 {
    for height in 0..=(if width < 17 { 11 } else { 9 }) {
      player.session.resize((width, height))
      player.press("n\rRhurnbl")
      check_no_room(player.look(0s))
    }
  }

  player.session.resize((80, 24))
  expect player.press("") == before
  expect player.press("nn") == never_shrunk.press("nn")
  expect player.press("\r\r") == never_shrunk.press("\r\r")
}

test "the score, the message and the keys are true and complete at every width" {
  shortcut = best_finish(Player.new(size: size_of(:smallest)).state.game)
  expect shortcut.outcome() == :beaten

  pacing: List<Action> =
    List.filled_by(120, made => :arrow(if made % 2 == 0 { :left } else { :right }))
  lead_in: List<Action> = each(
    [],
    [:hint],
    [:arrow(:right), :restart],
    [:arrow(:right), :new_maze],
    [:new_maze, :arrow(:right), :back],
    [:follow_hints],
    [:new_maze, :follow_hints],
    shortcut.moves.map(way => Action.arrow(way)),
    pacing + [:follow_hints],
    [:hint] + pacing + [:follow_hints],
    pacing + [:follow_hints, :enter, :hint, :hint, :list, :enter],
  )
  widths: List<Action> = List.filled_by(64, extra => :resize(:strip(17 + extra)))
  play_against_model(1, :smallest, lead_in + widths)
}

test "wherever I've got to, the bytes 8 and 127 do just what u does" (actions: Actions) {
  var by_letter = Player.new(), by_backspace = Player.new()
  backspace = each("\x08", "\x7f")
  for action in [Action.arrow(:right)] + actions + [:undo] {
    if action is :resize(window) {
      by_letter.session.resize(size_of(window))
      by_backspace.session.resize(size_of(window))
    }

    keys = if action is :follow_hints {
      "hh".repeat(by_letter.state.game.hints_to_finish())
    } else {
      "{key_for(action) else ""}"
    }

    expect by_backspace.press(keys.replace("u", backspace)) == by_letter.press(keys)
    expect by_backspace.state.game.moves == by_letter.state.game.moves
  }
}
