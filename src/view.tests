import random
import ./actions { Action, Actions, key_for, size_of }
import ./animation { celebration_time, frame_time, slide_time }
import ./contrast
import ./helpers { best_finish, letter_of, letters_of, the_eleven, the_nine, the_ten }
import ./picture { Grid, Picture, Place }
import ./player {
  Player, five_moves, five_moves_into_level_14, keys_on_show, lines_with_text, numbers_in, rows_in,
}

test "a new puzzle shows twelve robots, the score and the keys" {
  var player = Player.new()
  screen = player.press("")
  expect screen.count("╰─╯") == 12
  expect screen.contains("Level 1   Moves 0   To beat 10   Stacks 12")
  expect screen.contains("u undo  r restart")
}

test "each arrow moves the robots its way" {
  way = each(Direction.all)
  var player = Player.new()
  expect player.press(letter_of(way)).contains("Moves 1") and player.state.game.moves == [way]
}

test "undo and restart bring back earlier screens" {
  var player = Player.new()
  start = player.press("")
  after_one = player.press("R")
  expect player.press("R") != after_one
  expect player.press(each("u", "\x7f")) == after_one
  expect player.press("Rrr") == start
  expect player.press("u") == start
}

test "a finish is compared with the count to beat" {
  var player = Player.new()
  screen = player.press(player.solution_keys())
  expect screen.contains("Gathered in 10 moves! You matched the count.") and screen.contains("×12")
}

test "the verdict says by how much the count was beaten or missed" {
  var player = Player.new()
  player.press("RL".repeat(6))
  player.press("hh".repeat(player.state.game.hints_to_finish()))
  made = player.state.game.moves.size
  expect player.press("").contains("Gathered in {made} moves! That's {made - 10} over the count.")

  player.press("r")
  best = best_finish(player.state.game).moves
  screen = player.press(letters_of(best))
  expect screen.contains("You beat the count by {10 - best.size}!")
}

test "a window that's too small says so, and takes no moves until it grows" {
  var player = Player.new()
  start = player.press("")
  player.session.resize((40, 8))
  expect player.press("R").contains("Enlarge the window")
  player.session.resize((80, 24))
  expect player.press("") == start
}

test "a screen of any size can be drawn, and q quits it" (width: u8, height: u8) {
  var player = Player.new(size: (Int(width), Int(height)))
  player.press("")
  player.press("q")
  expect player.session.has_quit()
}

test "the robots can be moved exactly if the window is at least 17 by 10" {
  (width, height) = (each(0, 1, 16, 17, 80), each(0, 1, 9, 10, 24))
  var player = Player.new(size: (width, height))
  player.press("hh")
  expect player.state.game.moves.size == (if width >= 17 and height >= 10 { 1 } else { 0 })
}

test "the move count turns to a warning once it's over the count to beat" {
  var player = Player.new()
  for made in 1..=12 {
    expect player.press(if made % 2 == 1 { "R" } else { "L" }).contains("Moves {made} ")
    warnings = player.look(0s).runs()[0].filter(run => run.style.color == palette.warning)
    expect warnings.map(run => run.text).join("") == (if made > 10 { "{made}" } else { "" })
  }
}

fn hinted_way(screen: Str) -> Direction? {
  Direction.all.first_where(way => screen.contains("Hint: {way.name}"))
}

test "a hint is shown without moving, and asking again plays it" {
  var player = Player.new()
  screen = player.press("h")
  expect screen.contains("Moves 0") and screen.contains("hints finish in 10 moves")
  way = hinted_way(screen) else panic("there's no hint")
  expect hinted_way(player.press("h")) is none and player.state.game.moves == [way]
}

test "a hint goes away when the robots move" {
  var player = Player.new()
  expect hinted_way(player.press("Rh")) is not none
  expect hinted_way(player.press(each("R", "u", "r"))) is none
}

test "after wandering, the hints on the screen count down to a finish" (wandering: [Direction; 8]) {
  var player = Player.new(size: (40, 12))
  player.press(letters_of(wandering))
  for left in reverse 1..=player.state.game.hints_to_finish() {
    way = hinted_way(player.press("h")) else panic("there's no hint")
    expect player.state.hint?.moves_left == left
    player.session.resize((80, 12))
    expect player.press("").contains("hints finish in {left} move")
    player.session.resize((40, 12))
    player.press(letter_of(way))
  }

  expect player.press("h").contains("Gathered in")
}

test "a finish earns three stars under the count, two at it and one over it" {
  var player = Player.new()
  expect player.press(the_eleven).contains("That's 1 over the count. ★☆☆")
  expect player.press("r{the_ten}").contains("You matched the count. ★★☆")
  expect player.press("r{the_nine}").contains("You beat the count by 1! ★★★")
}

test "after a hint, every finish of that maze earns one star, and the next maze starts clean" {
  var player = Player.new()
  expect player.press(each("hr", "hhu", "Rhnrr")).contains("Hinted")
  for (keys, verdict) in [(the_nine, "by 1! ★☆☆"), (the_ten, "matched the count. ★☆☆")] {
    screen = player.press("r{keys}")
    expect screen.contains(verdict) and screen.contains("Hinted")
  }

  expect not player.press(each("n", "\r")).contains("Hinted")
}

test "h costs nothing when it shows no hint" {
  var player = Player.new()
  player.session.resize((17, 10))
  player.press("h")
  player.session.resize((80, 24))
  screen = player.press("{the_nine}hr{the_nine}")
  expect screen.contains("★★★") and not screen.contains("Hinted")
}

test "a margin of two digits and its stars fit the narrowest window" {
  var player = Player.new(level: 14, size: (17, 24))
  expect player.press("RURDRUURULLDRDLLDDDLRDDLD").contains("Beat by 13! ★★★")
}

test "Enter opens the next level, but only after a finish" {
  var player = Player.new()
  expect player.press("\r").contains("Level 1")
  expect player.press(player.solution_keys()).contains("Enter next level")
  expect player.press("\r").contains("Level 2   Moves 0   To beat 14   Stacks 12")
}

test "n gives another maze of the same level" {
  var player = Player.new(level: 3)
  start = player.press("")
  other = player.press("n")
  expect other != start and other.contains("Level 3   Moves 0")
}

test "a maze that's under way is only dropped by two presses of n" {
  var player = Player.new()
  expect player.press("Rn").contains("Press n again")
  expect player.press("Rn").contains("Moves 2")
  expect player.press("n").contains("Moves 0")
}

test "r asks before it drops my moves, and r and n replace each other's question" {
  var player = Player.new(level: 14)
  start = player.press("")
  asked = player.press("LURDLr")
  expect asked.contains("Moves 5 ") and asked.contains("Press r again")
  undone = player.press("u")
  expect undone.contains("Moves 4 ") and not undone.contains("again")
  for key in ["r", "n", "r"] {
    screen = player.press(key)
    expect screen.contains("Press {key} again") and screen.contains("Moves 4   To beat 139")
  }

  expect player.press("r") == start
}

test "one r is enough with no moves or after a finish, and a small window hides its question" {
  var player = Player.new()
  start = player.press("")
  expect player.press("r") == start and player.press("{the_nine}r") == start
  asked = player.press("Lr")
  expect asked.contains("Moves 1 ") and asked.contains("Press r again")

  player.session.resize(each((16, 9), (17, 10)))
  expect not player.press("rr").contains("again")
  player.session.resize((80, 24))
  expect player.press("") == asked and player.press("r") == start
}

test "a new maze is as large as its level and the present window allow" {
  (window, columns, rows) =
    each(((80, 24), 9, 5), ((36, 24), 8, 5), ((80, 13), 9, 4), ((17, 10), 4, 3))
  (level, key) = each((3, "\r"), (4, "n"))
  var player = Player.new(level, size: (29, 12))
  player.press(player.solution_keys())
  player.session.resize(window)
  player.press(key)
  expect (player.picture().columns, player.picture().rows) == (columns, rows)
  player.session.resize((80, 24))
  expect player.press("").contains("Level 4   Moves 0")
}

test "after the window shrinks, n gives a maze that fits" {
  var player = Player.new(level: 8)
  player.session.resize((30, 10))
  expect player.press("").contains("n tries a smaller maze")
  expect player.press("n").count("•_•") == 12
}

test "a window too small for any maze doesn't offer n, and n keeps the maze that's under way" {
  var player = five_moves_into_level_14()
  before = player.press("")
  player.session.resize((80, 9))
  screens = [player.press(""), player.press("n"), player.press("n")]
  player.session.resize((80, 24))
  expect player.press("").contains("Moves 5   To beat 139") and player.press("") == before
  expect player.press("u").contains("Moves 4 ")
  expect lines_with_text(screens[0]) == ["Enlarge the window", "q quits"]
  expect screens.all(screen => screen == screens[0])
}

test "in a window too small for any maze, n keeps an untouched maze, and the seed's next one" {
  var player = Player.new(level: 14), never_shrunk = Player.new(level: 14)
  before = player.press("")
  player.session.resize((16, 24))
  player.press("nnn")
  player.session.resize((80, 24))
  expect player.press("") == before and before.contains("To beat 139")
  next = player.press("n")
  expect next == never_shrunk.press("n") and next.contains("To beat 137")
}

test "in a window too small for any maze, Enter and n keep a finished maze" {
  var player = Player.new(level: 8)
  before = player.press("hh".repeat(50))
  expect before.contains("Level 8 ") and before.contains("Gathered in 50 moves!")
  player.session.resize((80, 9))
  player.press("\rn")
  player.session.resize((80, 24))
  expect player.press("") == before
  expect player.press("\r").contains("Level 9   Moves 0   To beat 59 ")
}

test "in a window too small for any maze, n doesn't answer the question that was on show" {
  var player = five_moves_into_level_14()
  player.press("n")
  player.session.resize((80, 9))
  player.press("n")
  player.session.resize((80, 24))
  screen = player.press("")
  expect screen.contains("Moves 5 ")
  expect screen.contains("Press n again to drop this maze, or just play on.")
  expect player.press("n").contains("Moves 0   To beat 137")
}

test "a window of exactly 17 by 10 offers a smaller maze, and n gives it" {
  var player = five_moves_into_level_14()
  player.session.resize((17, 10))
  expect player.press("").contains("n: smaller maze")
  expect player.press("nn").lines()[0].trim() == "Level 14  0/16"
  expect (player.picture().columns, player.picture().rows) == (4, 3)
}

test "the list keeps the best result, whatever the last verdict was" {
  var player = Player.new()
  expect player.press("{the_eleven}r{the_ten}r{the_nine}ur{the_eleven}").contains("★☆☆")
  screen = player.press("l")
  expect rows_in(screen) == ["> Level 1  ★★★  9/10", "Level 2  ☆☆☆"]
  expect screen.contains("Total stars 3")
}

test "a hinted finish in fewer moves doesn't replace an unaided one" {
  var player = Player.new()
  expect rows_in(player.press("{the_ten}rh{the_nine}l"))[0] == "> Level 1  ★★☆  10/10"
}

test "the game's keys do nothing in the list, and Enter asks before it drops my maze" {
  var player = Player.new()
  before = player.press("{the_nine}\rL")
  expect before.contains("Level 2   Moves 1 ") and not before.contains("Hinted")
  expect rows_in(player.press("l"))[1] == "> Level 2  ☆☆☆"
  expect player.press("Rurhn{each("l", "\x1b")}") == before

  asked = player.press("lUU\r")
  expect asked.contains("Press Enter again") and rows_in(asked)[0].starts_with("> Level 1 ")
  fresh = player.press("\r")
  expect fresh.contains("Level 1   Moves 0") and fresh != Player.new().look(0s).text()
  expect rows_in(player.press("l")) == ["> Level 1  ★★★  9/10", "Level 2  ☆☆☆"]
}

test "any other key cancels the list's question" {
  var player = Player.new()
  expect player.press("Rl\r").contains("Enter again")
  key = each("U", "D", "R", "x", "n", "b", "\t", "\x7f", "\x1b[5~", "ll")
  expect not player.press(key).contains("Enter again")
  expect player.press("\r").contains("Enter again") and player.state.game.moves.size == 1
}

test "the list doesn't answer the question of r, n or b, nor they the list's" {
  var player = Player.new()
  player.press(each("Rrl\r", "Rl\rlr", "Rnl\r", "Rl\rln", "nRbl\r", "nRl\rlb"))
  expect player.state.game.moves.size == 1
}

test "q quits from the list" {
  var player = Player.new()
  player.press(each("lq", "Rl\rq"))
  expect player.session.has_quit()
}

test "the list scrolls in the smallest window" {
  var player = Player.new(level: 14, size: (17, 10))
  var screen = player.press("lD")
  for selected in reverse 1..=14 {
    levels_shown = rows_in(screen).flat_map(row => numbers_in(row))
    expect rows_in(screen).has("> Level {selected}  ☆☆☆")
    expect levels_shown == List.filled_by(6, passed => levels_shown[0] + passed)
    screen = player.press("U")
  }

  expect rows_in(screen)[0] == "> Level 1  ☆☆☆"
}

test "the list goes on past level 14, and long results are shortened but never cut" {
  var player = Player.new(level: 14, size: (17, 24))
  for moves_wasted in [100, 1000, 100_000] {
    for _ in 0..moves_wasted / 2 {
      for way in [Direction.left, :right] { player.state.move(way, 0s) }
    }

    while player.state.game.hint() is some(way) { player.state.move(way, 0s) }
    player.press("\r")
  }

  expect rows_in(player.press("l")).last_items(4)
    == ["L14 ★☆☆ 138/38", "L15 ★☆☆ 1033/44", "L16 ★☆☆", ">L17 ☆☆☆"]
  player.session.resize((80, 24))
  last = player.state.progress.best.get(16) else panic("it was finished")
  expect rows_in(player.press("")).last_items(4) == [
    "Level 14  ★☆☆  138/38",
    "Level 15  ★☆☆  1033/44",
    "Level 16  ★☆☆  {last.moves}/{last.to_beat}",
    "> Level 17  ☆☆☆",
  ]
}

test "b gives me another go at the maze that I left, and then the one that I pressed it in" {
  var player = Player.new()
  first = player.picture()
  expect player.press("") == player.press("b")
  expect player.press(the_eleven).contains("★☆☆")
  second = player.press("\r")
  expect second.contains("Level 2   Moves 0   To beat 14")

  expect player.press("b").contains("Level 1   Moves 0   To beat 10") and player.picture() == first
  expect player.press(the_nine).contains("★★★")
  expect rows_in(player.press("l"))[0] == "> Level 1  ★★★  9/10"
  expect player.press("lb") == second
}

test "only the last maze is remembered, and going back uses up none of those to come" {
  var player = Player.new(level: 14)
  for (key, to_beat) in [("n", 137), ("b", 139), ("b", 137), ("b", 139), ("n", 131), ("b", 139)] {
    expect player.press(key).contains("Moves 0   To beat {to_beat}")
  }
}

test "b asks before it leaves a maze that's under way, and b and n replace each other's question" {
  var player = Player.new(level: 14)
  player.press("nL")
  under_way = player.picture()
  for key in ["b", "n", "b"] {
    screen = player.press(key)
    expect screen.contains("Press {key} again") and screen.contains("Moves 1   To beat 137")
    expect player.picture() == under_way
  }

  expect player.press("b").contains("Moves 0   To beat 139")
  expect player.press("b").contains("Moves 0   To beat 137")
}

test "b does nothing in the list, and brings back the maze that I left by it" {
  var player = Player.new()
  second = player.press("{the_nine}\r")
  expect player.press("l") == player.press("b")
  expect player.press("U\r").contains("Level 1   Moves 0")
  expect player.press("b") == second and second.contains("Level 2   Moves 0   To beat 14")
}

test "b does nothing in a window that's too small for either maze" {
  var player = Player.new(level: 14)
  player.session.resize((40, 12))
  small = player.press("n")
  expect small.contains("To beat 36") and player.press("b") == small
  player.session.resize((80, 24))
  large = player.press("b")
  expect large.contains("To beat 139")

  player.session.resize((40, 12))
  player.press("b")
  player.session.resize((80, 24))
  expect player.press("") == large
}

test "b's question is hidden and can't be answered while the maze that I left doesn't fit" {
  var player = Player.new(level: 14)
  player.session.resize((40, 12))
  unasked = player.press("nR")
  player.session.resize((80, 24))
  asked = player.press("b")
  player.session.resize((40, 12))
  expect player.press("") == unasked and player.press("b") == unasked
  player.session.resize((80, 24))
  expect player.press("") == asked and asked.contains("Press b again")
}

test "going back doesn't win back the stars that a hint cost, or charge them to the other maze" {
  var player = Player.new()
  expect not player.press(each("hn", "hhnn", "hl\r", "nbhb", "h{the_nine}\r")).contains("Hinted")
  expect player.press("b").contains("Hinted") and hinted_way(player.press("")) is none
  expect not player.press("b").contains("Hinted")
  expect player.press("b{the_nine}").contains("You beat the count by 1! ★☆☆")
}

test "Not saved is on every screen, and hides neither my moves nor the count to beat" {
  var player = Player.new(level: 14, size: (17, 10))
  player.is_unsaved = true
  (moves, to_beat) = (each(0, 100, 10_000), player.state.game.puzzle.solution.size)
  for made in 0..moves {
    player.state.move(if made % 2 == 0 { :left } else { :right }, 0s)
  }

  player.press(each("", "h", "hl"))
  for width in 17..=80 {
    player.session.resize((width, 10))
    screen = player.press("")
    expect screen.count("Not saved") == 1
    if player.state.list is none {
      numbers = numbers_in(screen.lines()[0])
      expect numbers == [moves, to_beat] or numbers.first_items(3) == [14, moves, to_beat]
    }
  }

  expect player.press("").contains("Hinted")
    == (player.state.game.is_hinted and player.state.list is none)
}

test "a window that's too small says Not saved too, if it has a line to spare" {
  var player = Player.new()
  player.is_unsaved = true
  size = each((17, 10), (16, 24), (80, 3), (80, 2), (80, 1))
  player.session.resize(size)
  screen = player.press("")
  expect screen.contains("Enlarge") and screen.contains("q quits")
  expect screen.contains("Not saved") == (size.1 >= 3)
}

test "robots slide to their squares, and then the screen rests" {
  var player = Player.new()
  start = player.press("")
  player.send("R")
  player.look(0s)
  midway = player.look(slide_time / 2).text()
  expect player.session.next_timeout() is not none

  end = player.look(slide_time / 2).text()
  expect midway.lines()[1..] != start.lines()[1..] and midway != end
  expect player.session.next_timeout() is none
}

// The cells that the stacks may cover as they slide: the square that each leaves, the doorway, and
// the square that it enters. A stack that a wall holds has none.
fn lanes(frame: Frame, way: Direction) -> Set<Place> {
  (grid, seen) = (Grid(frame), Picture(frame))
  var cells = Set<Place>()
  for square, _ in seen.stacks {
    (from, to) = (grid.corner(square), grid.corner(seen.step(square, way)))
    if from == to { continue }
    for y in min(from.1, to.1) + 1..max(from.1, to.1) + grid.pitch_y {
      for x in min(from.0, to.0) + 1..max(from.0, to.0) + grid.pitch_x { cells.add((x, y)) }
    }
  }

  cells
}

test "during a slide, nothing changes outside the paths of the stacks that can move" {
  (level, size) = each((1, (80, 24)), (4, (80, 24)), (1, (25, 12)))
  var player = Player.new(level, size)
  for way in [Direction.left, :up, :right, :down, :down, :left] {
    before = player.look(slide_time)
    (resting, allowed) = (picture.cells_of(before), lanes(before, way))
    player.send(letter_of(way))

    // It starts from where the robots stood.
    expect Picture(player.look(0s)) == Picture(before)
    for _ in 1..slide_time.ms() / frame_time.ms() {
      sliding = picture.cells_of(player.look(frame_time))
      for y in 1..size.1 - 2 {
        for x in 0..size.0 { expect allowed.has((x, y)) or sliding[y][x] == resting[y][x] }
      }
    }
  }
}

test "undo, restart, a new maze and going back cut a slide short" {
  var player = Player.new()
  player.send(each("Ru", "Rrr", "Rnn", "nRbb"))
  at_once = player.look(0s).text()
  expect player.look(slide_time / 2).text() == at_once and player.press("") == at_once
}

test "the walls change color at a finish, and then the screen rests" {
  var player = Player.new()
  player.press(player.solution_keys())
  expect player.look(frame_time).runs() != player.look(frame_time).runs()
  player.look(celebration_time)
  expect player.session.next_timeout() is none
}

test "every screen can be read, whether the terminal has 16 colors or millions" {
  var player = Player.new(size: each((80, 24), (25, 12), (16, 9)))
  for keys in ["", "h", "R", "n", "LR".repeat(6), "hh".repeat(30), "l", "\rRl\r"] {
    player.press(keys)
    contrast.check(player.look(0s))
  }
}

test "a narrow window still lists every key" {
  (width, last_keys) = each((44, "levels quit"), (40, "l q"))
  var player = Player.new(size: (width, 12))
  expect player.press("").contains("←↑↓→ hint undo restart new maze {last_keys}")
}

test "b back is among the keys exactly when it works" {
  var player = Player.new(level: 14)
  expect player.press("").contains("n new maze  l levels")
  player.session.resize((40, 12))
  player.press("n")
  expect keys_on_show(player.look(0s)) == "←↑↓→ h u r n l q"
  player.session.resize((80, 24))
  expect player.press("").contains("n new maze  b back  l levels  q quit")
  expect not player.press("l").contains("back")
}

test "b is only left out of the keys where even its letter doesn't fit" {
  (width, is_finished, keys) = each(
    (18, false, "←↑↓→ h u r n b l q"),
    (17, false, "←↑↓→ h u r n l q"),
    (17, true, "Enter u r n b l q"),
  )
  var player = Player.new(size: (width, 10))
  player.press("n")
  if is_finished { player.press(player.solution_keys()) }
  expect keys_on_show(player.look(0s)) == keys
}

test "a narrow window shows the whole of the count to beat, and of the margin" {
  var player = Player.new(size: (30, 12))
  player.press("RL".repeat(10))
  lines = player.press("hh".repeat(player.state.game.hints_to_finish())).lines()
  expect (player.state.game.moves.size, player.state.game.puzzle.count_to_beat()) == (29, 10)
  expect numbers_in(lines[0]) == [1, 29, 10]
  expect numbers_in(lines[10]).last() == 19
}

test "each move does what the walls on the screen say, all the way to a finish" {
  (level, size) = each(
    (1, (80, 24)),
    (4, (80, 24)),
    (7, (120, 40)),
    (2, (17, 10)),
    (9, (77, 24)),
    (10, (77, 24)),
    (11, (77, 24)),
  )
  var player = Player.new(level, size), rng = random.new(1)
  var seen = player.picture()
  while seen.stacks.size > 1 {
    is_wandering = player.state.game.moves.size < 30
    way = (if is_wandering { rng.choice(Direction.all) } else { player.state.game.hint() })
      else panic("there's no move")
    expected = seen.moved(way)
    player.press(letter_of(way))
    seen = player.picture()
    expect seen == expected and seen.stacks.values().sum() == 12
  }

  player.session.resize((80, 24))
  expect player.press("").contains("Gathered in")
}

// A robot as the eye follows it: where it has got to, and the color that it started with.
data Followed { square: Place, color: Color }

fn robots_at_start(frame: Frame) -> List<Followed> {
  grid = Grid(frame)
  Picture(frame).stacks.keys().map(square => Followed { square, color: grid.stack_color(square) })
}

// The robots' bodies are all that's in reverse video, unless a hint is on show.
fn body_colors(frame: Frame) -> Set<Color> {
  Set.of(
    frame.runs().flat_map(runs => runs.filter(run => run.style.reverse).map(run => run.style.color))
  )
}

// Makes a move, and checks the stacks' colors as they slide and once they've come to rest.
fn Player.follow_colors(edit self, edit robots: List<Followed>, way: Direction) {
  before = @look(0s)
  seen = Picture(before)
  for edit robot in robots { robot.square = seen.step(robot.square, way) }

  @send(letter_of(way))
  @look(0s)
  expect body_colors(@look(slide_time / 2)) == body_colors(before)

  grid = Grid(@look(slide_time))
  for robot in robots {
    (worn, stack) =
      (grid.stack_color(robot.square), robots.filter(other => other.square == robot.square))
    expect if stack.size == 12 {
      worn == :rgb(255, 208, 64)
    } else {
      stack.any(member => member.color == worn)
    }
  }
}

fn play_following_colors(take player: Player, wandering: [Direction]) {
  var robots = robots_at_start(player.look(0s))
  expect Set.of(robots.map(robot => robot.color)).size == 12
  for way in wandering {
    if player.state.game.outcome() is none { player.follow_colors(edit robots, way) }
  }

  while player.state.game.hint() is some(way) { player.follow_colors(edit robots, way) }
  expect robots.all(robot => robot.square == robots[0].square)
}

test "each robot keeps a color of its own, a stack wears one of its robots', and twelve are gold" {
  // None meet in the five moves, so after each of them a robot has exactly its first color.
  expect five_moves_into_level_14().state.game.robots.stacks().size == 12
  play_following_colors(Player.new(level: 14), five_moves)
}

test "robots of every size keep their colors" {
  size = each((25, 12), (37, 16), (49, 20), (61, 24), (85, 32))
  play_following_colors(Player.new(size: size), five_moves)
}

test "wherever I've got to, the bytes 8 and 127 do just what u does" (actions: Actions) {
  var by_letter = Player.new(), by_backspace = Player.new()
  backspace = each("\x08", "\x7f")
  for action in [Action.arrow(:right)] + actions + [:undo] {
    if action is :resize(window) {
      by_letter.session.resize(size_of(window))
      by_backspace.session.resize(size_of(window))
    }

    keys = if action is :follow_hints {
      "hh".repeat(by_letter.state.game.hints_to_finish())
    } else {
      "{key_for(action) else ""}"
    }

    expect by_backspace.press(keys.replace("u", backspace)) == by_letter.press(keys)
    expect by_backspace.state.game.moves == by_letter.state.game.moves
  }
}
