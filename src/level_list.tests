// Examples of the list of levels: its results, its keys and its rows.
import ./helpers { the_eleven, the_nine, the_ten }
import ./maze { Direction }
import ./player { Player, numbers_in, rows_in }

test "the list keeps the best result, whatever the last verdict was" {
  var player = Player.new()
  expect player.press("{the_eleven}r{the_ten}r{the_nine}ur{the_eleven}").contains("★☆☆")
  screen = player.press("l")
  expect rows_in(screen) == ["> Level 1  ★★★  9/10", "Level 2  ☆☆☆"]
  expect screen.contains("Total stars 3")
}

test "a hinted finish in fewer moves doesn't replace an unaided one" {
  var player = Player.new()
  expect rows_in(player.press("{the_ten}rh{the_nine}l"))[0] == "> Level 1  ★★☆  10/10"
}

test "the game's keys do nothing in the list, and Enter asks before it drops my maze" {
  var player = Player.new()
  before = player.press("{the_nine}\rL")
  expect before.contains("Level 2   Moves 1 ") and not before.contains("Hinted")
  expect rows_in(player.press("l"))[1] == "> Level 2  ☆☆☆"
  expect player.press("Rurhn{each("l", "\x1b")}") == before

  asked = player.press("lUU\r")
  expect asked.contains("Press Enter again") and rows_in(asked)[0].starts_with("> Level 1 ")
  fresh = player.press("\r")
  expect fresh.contains("Level 1   Moves 0") and fresh != Player.new().look(0s).text()
  expect rows_in(player.press("l")) == ["> Level 1  ★★★  9/10", "Level 2  ☆☆☆"]
}

test "any other key cancels the list's question" {
  var player = Player.new()
  expect player.press("Rl\r").contains("Enter again")
  key = each("U", "D", "R", "x", "n", "b", "\t", "\x7f", "\x1b[5~", "ll")
  expect not player.press(key).contains("Enter again")
  expect player.press("\r").contains("Enter again") and player.state.game.moves.size == 1
}

test "the list doesn't answer the question of r, n or b, nor they the list's" {
  var player = Player.new()
  player.press(each("Rrl\r", "Rl\rlr", "Rnl\r", "Rl\rln", "nRbl\r", "nRl\rlb"))
  expect player.state.game.moves.size == 1
}

test "q quits from the list" {
  var player = Player.new()
  player.press(each("lq", "Rl\rq"))
  expect player.session.has_quit()
}

test "the list scrolls in the smallest window" {
  var player = Player.new(level: 14, size: (17, 10))
  var screen = player.press("lD")
  for selected in reverse 1..=14 {
    levels_shown = rows_in(screen).flat_map(row => numbers_in(row))
    expect rows_in(screen).has("> Level {selected}  ☆☆☆")
    expect levels_shown == List.filled_by(6, passed => levels_shown[0] + passed)
    screen = player.press("U")
  }

  expect rows_in(screen)[0] == "> Level 1  ☆☆☆"
}

test "the list goes on past level 14, and long results are shortened but never cut" {
  var player = Player.new(level: 14, size: (17, 24))
  for moves_wasted in [100, 1000, 100_000] {
    for _ in 0..moves_wasted / 2 {
      for way in [Direction.left, :right] { player.state.move(way, 0s) }
    }

    while player.state.game.hint() is some(way) { player.state.move(way, 0s) }
    player.press("\r")
  }

  expect rows_in(player.press("l")).last_items(4)
    == ["L14 ★☆☆ 138/38", "L15 ★☆☆ 1033/44", "L16 ★☆☆", ">L17 ☆☆☆"]
  player.session.resize((80, 24))
  last = player.state.progress.best.get(16) else panic("it was finished")
  expect rows_in(player.press("")).last_items(4) == [
    "Level 14  ★☆☆  138/38",
    "Level 15  ★☆☆  1033/44",
    "Level 16  ★☆☆  {last.moves}/{last.to_beat}",
    "> Level 17  ☆☆☆",
  ]
}
