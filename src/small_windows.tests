// Examples of windows that are too small for the maze, or too narrow for the full text.
import ./player { Player, five_moves_into_level_14, lines_with_text, numbers_in }

// Too small for the maze

test "a window that's too small says so, and takes no moves until it grows" {
  var player = Player.new()
  start = player.press("")
  player.session.resize((40, 8))
  expect player.press("R").contains("Enlarge the window")
  player.session.resize((80, 24))
  expect player.press("") == start
}

test "a screen of any size can be drawn, and q quits it" (width: u8, height: u8) {
  var player = Player.new(size: (Int(width), Int(height)))
  player.press("")
  player.press("q")
  expect player.session.has_quit()
}

test "the robots can be moved exactly if the window is at least 17 by 10" {
  (width, height) = (each(0, 1, 16, 17, 80), each(0, 1, 9, 10, 24))
  var player = Player.new(size: (width, height))
  player.press("hh")
  expect player.state.game.moves.size == (if width >= 17 and height >= 10 { 1 } else { 0 })
}

test "a new maze is as large as its level and the present window allow" {
  (window, columns, rows) =
    each(((80, 24), 9, 5), ((36, 24), 8, 5), ((80, 13), 9, 4), ((17, 10), 4, 3))
  (level, key) = each((3, "\r"), (4, "n"))
  var player = Player.new(level, size: (29, 12))
  player.press(player.solution_keys())
  player.session.resize(window)
  player.press(key)
  expect (player.picture().columns, player.picture().rows) == (columns, rows)
  player.session.resize((80, 24))
  expect player.press("").contains("Level 4   Moves 0")
}

test "after the window shrinks, n gives a maze that fits" {
  var player = Player.new(level: 8)
  player.session.resize((30, 10))
  expect player.press("").contains("n tries a smaller maze")
  expect player.press("n").count("•_•") == 12
}

test "a window too small for any maze doesn't offer n, and n keeps the maze that's under way" {
  var player = five_moves_into_level_14()
  before = player.press("")
  player.session.resize((80, 9))
  screens = [player.press(""), player.press("n"), player.press("n")]
  player.session.resize((80, 24))
  expect player.press("").contains("Moves 5   To beat 139") and player.press("") == before
  expect player.press("u").contains("Moves 4 ")
  expect lines_with_text(screens[0]) == ["Enlarge the window", "q quits"]
  expect screens.all(screen => screen == screens[0])
}

test "in a window too small for any maze, n keeps an untouched maze, and the seed's next one" {
  var player = Player.new(level: 14), never_shrunk = Player.new(level: 14)
  before = player.press("")
  player.session.resize((16, 24))
  player.press("nnn")
  player.session.resize((80, 24))
  expect player.press("") == before and before.contains("To beat 139")
  next = player.press("n")
  expect next == never_shrunk.press("n") and next.contains("To beat 137")
}

test "in a window too small for any maze, Enter and n keep a finished maze" {
  var player = Player.new(level: 8)
  before = player.press("hh".repeat(50))
  expect before.contains("Level 8 ") and before.contains("Gathered in 50 moves!")
  player.session.resize((80, 9))
  player.press("\rn")
  player.session.resize((80, 24))
  expect player.press("") == before
  expect player.press("\r").contains("Level 9   Moves 0   To beat 59 ")
}

test "in a window too small for any maze, n doesn't answer the question that was on show" {
  var player = five_moves_into_level_14()
  player.press("n")
  player.session.resize((80, 9))
  player.press("n")
  player.session.resize((80, 24))
  screen = player.press("")
  expect screen.contains("Moves 5 ")
  expect screen.contains("Press n again to drop this maze, or just play on.")
  expect player.press("n").contains("Moves 0   To beat 137")
}

test "a window of exactly 17 by 10 offers a smaller maze, and n gives it" {
  var player = five_moves_into_level_14()
  player.session.resize((17, 10))
  expect player.press("").contains("n: smaller maze")
  expect player.press("nn").lines()[0].trim() == "Level 14  0/16"
  expect (player.picture().columns, player.picture().rows) == (4, 3)
}

// Too narrow for the full text

test "a narrow window still lists every key" {
  (width, last_keys) = each((44, "levels quit"), (40, "l q"))
  var player = Player.new(size: (width, 12))
  expect player.press("").contains("←↑↓→ hint undo restart new maze {last_keys}")
}

test "a narrow window shows the whole of the count to beat, and of the margin" {
  var player = Player.new(size: (30, 12))
  player.press("RL".repeat(10))
  lines = player.press("hh".repeat(player.state.game.hints_to_finish())).lines()
  expect (player.state.game.moves.size, player.state.game.puzzle.count_to_beat()) == (29, 10)
  expect numbers_in(lines[0]) == [1, 29, 10]
  expect numbers_in(lines[10]).last() == 19
}

test "a margin of two digits and its stars fit the narrowest window" {
  var player = Player.new(level: 14, size: (17, 24))
  expect player.press("RURDRUURULLDRDLLDDDLRDDLD").contains("Beat by 13! ★★★")
}

test "Not saved is on every screen, and hides neither my moves nor the count to beat" {
  var player = Player.new(level: 14, size: (17, 10))
  player.is_unsaved = true
  (moves, to_beat) = (each(0, 100, 10_000), player.state.game.puzzle.solution.size)
  for made in 0..moves {
    player.state.move(if made % 2 == 0 { :left } else { :right }, 0s)
  }

  player.press(each("", "h", "hl"))
  for width in 17..=80 {
    player.session.resize((width, 10))
    screen = player.press("")
    expect screen.count("Not saved") == 1
    if player.state.list is none {
      numbers = numbers_in(screen.lines()[0])
      expect numbers == [moves, to_beat] or numbers.first_items(3) == [14, moves, to_beat]
    }
  }

  expect player.press("").contains("Hinted")
    == (player.state.game.is_hinted and player.state.list is none)
}

test "a window that's too small says Not saved too, if it has a line to spare" {
  var player = Player.new()
  player.is_unsaved = true
  size = each((17, 10), (16, 24), (80, 3), (80, 2), (80, 1))
  player.session.resize(size)
  screen = player.press("")
  expect screen.contains("Enlarge") and screen.contains("q quits")
  expect screen.contains("Not saved") == (size.1 >= 3)
}
