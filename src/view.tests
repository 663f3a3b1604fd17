// Examples of playing a maze: moves, hints, verdicts and the next maze.
import random
import ./actions { Action, Actions, key_for, size_of }
import ./contrast
import ./helpers { best_finish, letter_of, letters_of, the_eleven, the_nine, the_ten }
import ./player { Player, hinted_way }

test "a new puzzle shows twelve robots, the score and the keys" {
  var player = Player.new()
  screen = player.press("")
  expect screen.count("╰─╯") == 12
  expect screen.contains("Level 1   Moves 0   To beat 10   Stacks 12")
  expect screen.contains("u undo  r restart")
}

test "each arrow moves the robots its way" {
  way = each(Direction.all)
  var player = Player.new()
  expect player.press(letter_of(way)).contains("Moves 1") and player.state.game.moves == [way]
}

test "undo and restart bring back earlier screens" {
  var player = Player.new()
  start = player.press("")
  after_one = player.press("R")
  expect player.press("R") != after_one
  expect player.press(each("u", "\x7f")) == after_one
  expect player.press("Rrr") == start
  expect player.press("u") == start
}

test "wherever I've got to, the bytes 8 and 127 do just what u does" (actions: Actions) {
  var by_letter = Player.new(), by_backspace = Player.new()
  backspace = each("\x08", "\x7f")
  for action in [Action.arrow(:right)] + actions + [:undo] {
    if action is :resize(window) {
      by_letter.session.resize(size_of(window))
      by_backspace.session.resize(size_of(window))
    }

    keys = if action is :follow_hints {
      "hh".repeat(by_letter.state.game.hints_to_finish())
    } else {
      "{key_for(action) else ""}"
    }

    expect by_backspace.press(keys.replace("u", backspace)) == by_letter.press(keys)
    expect by_backspace.state.game.moves == by_letter.state.game.moves
  }
}

test "a finish is compared with the count to beat" {
  var player = Player.new()
  screen = player.press(player.solution_keys())
  expect screen.contains("Gathered in 10 moves! You matched the count.") and screen.contains("×12")
}

test "the verdict says by how much the count was beaten or missed" {
  var player = Player.new()
  player.press("RL".repeat(6))
  player.press("hh".repeat(player.state.game.hints_to_finish()))
  made = player.state.game.moves.size
  expect player.press("").contains("Gathered in {made} moves! That's {made - 10} over the count.")

  player.press("r")
  best = best_finish(player.state.game).moves
  screen = player.press(letters_of(best))
  expect screen.contains("You beat the count by {10 - best.size}!")
}

test "the move count turns to a warning once it's over the count to beat" {
  var player = Player.new()
  for made in 1..=12 {
    expect player.press(if made % 2 == 1 { "R" } else { "L" }).contains("Moves {made} ")
    warnings = player.look(0s).runs()[0].filter(run => run.style.color == palette.warning)
    expect warnings.map(run => run.text).join("") == (if made > 10 { "{made}" } else { "" })
  }
}

test "a hint is shown without moving, and asking again plays it" {
  var player = Player.new()
  screen = player.press("h")
  expect screen.contains("Moves 0") and screen.contains("hints finish in 10 moves")
  way = hinted_way(screen) else panic("there's no hint")
  expect hinted_way(player.press("h")) is none and player.state.game.moves == [way]
}

test "a hint goes away when the robots move" {
  var player = Player.new()
  expect hinted_way(player.press("Rh")) is not none
  expect hinted_way(player.press(each("R", "u", "r"))) is none
}

test "after wandering, the hints on the screen count down to a finish" (wandering: [Direction; 8]) {
  var player = Player.new(size: (40, 12))
  player.press(letters_of(wandering))
  for left in reverse 1..=player.state.game.hints_to_finish() {
    way = hinted_way(player.press("h")) else panic("there's no hint")
    expect player.state.hint?.moves_left == left
    player.session.resize((80, 12))
    expect player.press("").contains("hints finish in {left} move")
    player.session.resize((40, 12))
    player.press(letter_of(way))
  }

  expect player.press("h").contains("Gathered in")
}

test "a finish earns three stars under the count, two at it and one over it" {
  var player = Player.new()
  expect player.press(the_eleven).contains("That's 1 over the count. ★☆☆")
  expect player.press("r{the_ten}").contains("You matched the count. ★★☆")
  expect player.press("r{the_nine}").contains("You beat the count by 1! ★★★")
}

test "after a hint, every finish of that maze earns one star, and the next maze starts clean" {
  var player = Player.new()
  expect player.press(each("hr", "hhu", "Rhnrr")).contains("Hinted")
  for (keys, verdict) in [(the_nine, "by 1! ★☆☆"), (the_ten, "matched the count. ★☆☆")] {
    screen = player.press("r{keys}")
    expect screen.contains(verdict) and screen.contains("Hinted")
  }

  expect not player.press(each("n", "\r")).contains("Hinted")
}

test "h costs nothing when it shows no hint" {
  var player = Player.new()
  player.session.resize((17, 10))
  player.press("h")
  player.session.resize((80, 24))
  screen = player.press("{the_nine}hr{the_nine}")
  expect screen.contains("★★★") and not screen.contains("Hinted")
}

test "Enter opens the next level, but only after a finish" {
  var player = Player.new()
  expect player.press("\r").contains("Level 1")
  expect player.press(player.solution_keys()).contains("Enter next level")
  expect player.press("\r").contains("Level 2   Moves 0   To beat 14   Stacks 12")
}

test "n gives another maze of the same level" {
  var player = Player.new(level: 3)
  start = player.press("")
  other = player.press("n")
  expect other != start and other.contains("Level 3   Moves 0")
}

test "a maze that's under way is only dropped by two presses of n" {
  var player = Player.new()
  expect player.press("Rn").contains("Press n again")
  expect player.press("Rn").contains("Moves 2")
  expect player.press("n").contains("Moves 0")
}

test "r asks before it drops my moves, and r and n replace each other's question" {
  var player = Player.new(level: 14)
  start = player.press("")
  asked = player.press("LURDLr")
  expect asked.contains("Moves 5 ") and asked.contains("Press r again")
  undone = player.press("u")
  expect undone.contains("Moves 4 ") and not undone.contains("again")
  for key in ["r", "n", "r"] {
    screen = player.press(key)
    expect screen.contains("Press {key} again") and screen.contains("Moves 4   To beat 139")
  }

  expect player.press("r") == start
}

test "one r is enough with no moves or after a finish, and a small window hides its question" {
  var player = Player.new()
  start = player.press("")
  expect player.press("r") == start and player.press("{the_nine}r") == start
  asked = player.press("Lr")
  expect asked.contains("Moves 1 ") and asked.contains("Press r again")

  player.session.resize(each((16, 9), (17, 10)))
  expect not player.press("rr").contains("again")
  player.session.resize((80, 24))
  expect player.press("") == asked and player.press("r") == start
}

test "every screen can be read, whether the terminal has 16 colors or millions" {
  var player = Player.new(size: each((80, 24), (25, 12), (16, 9)))
  for keys in ["", "h", "R", "n", "LR".repeat(6), "hh".repeat(30), "l", "\rRl\r"] {
    player.press(keys)
    contrast.check(player.look(0s))
  }
}

test "each move does what the walls on the screen say, all the way to a finish" {
  (level, size) = each(
    (1, (80, 24)),
    (4, (80, 24)),
    (7, (120, 40)),
    (2, (17, 10)),
    (9, (77, 24)),
    (10, (77, 24)),
    (11, (77, 24)),
  )
  var player = Player.new(level, size), rng = random.new(1)
  var seen = player.picture()
  while seen.stacks.size > 1 {
    is_wandering = player.state.game.moves.size < 30
    way = (if is_wandering { rng.choice(Direction.all) } else { player.state.game.hint() })
      else panic("there's no move")
    expected = seen.moved(way)
    player.press(letter_of(way))
    seen = player.picture()
    expect seen == expected and seen.stacks.values().sum() == 12
  }

  player.session.resize((80, 24))
  expect player.press("").contains("Gathered in")
}
