// Examples of b, which goes back to the maze that I left.
import ./helpers { the_eleven, the_nine }
import ./player { Player, hinted_way, keys_on_show, rows_in }

test "b gives me another go at the maze that I left, and then the one that I pressed it in" {
  var player = Player.new()
  first = player.picture()
  expect player.press("") == player.press("b")
  expect player.press(the_eleven).contains("★☆☆")
  second = player.press("\r")
  expect second.contains("Level 2   Moves 0   To beat 14")

  expect player.press("b").contains("Level 1   Moves 0   To beat 10") and player.picture() == first
  expect player.press(the_nine).contains("★★★")
  expect rows_in(player.press("l"))[0] == "> Level 1  ★★★  9/10"
  expect player.press("lb") == second
}

test "only the last maze is remembered, and going back uses up none of those to come" {
  var player = Player.new(level: 14)
  for (key, to_beat) in [("n", 137), ("b", 139), ("b", 137), ("b", 139), ("n", 131), ("b", 139)] {
    expect player.press(key).contains("Moves 0   To beat {to_beat}")
  }
}

test "b asks before it leaves a maze that's under way, and b and n replace each other's question" {
  var player = Player.new(level: 14)
  player.press("nL")
  under_way = player.picture()
  for key in ["b", "n", "b"] {
    screen = player.press(key)
    expect screen.contains("Press {key} again") and screen.contains("Moves 1   To beat 137")
    expect player.picture() == under_way
  }

  expect player.press("b").contains("Moves 0   To beat 139")
  expect player.press("b").contains("Moves 0   To beat 137")
}

test "b does nothing in the list, and brings back the maze that I left by it" {
  var player = Player.new()
  second = player.press("{the_nine}\r")
  expect player.press("l") == player.press("b")
  expect player.press("U\r").contains("Level 1   Moves 0")
  expect player.press("b") == second and second.contains("Level 2   Moves 0   To beat 14")
}

test "b does nothing in a window that's too small for either maze" {
  var player = Player.new(level: 14)
  player.session.resize((40, 12))
  small = player.press("n")
  expect small.contains("To beat 36") and player.press("b") == small
  player.session.resize((80, 24))
  large = player.press("b")
  expect large.contains("To beat 139")

  player.session.resize((40, 12))
  player.press("b")
  player.session.resize((80, 24))
  expect player.press("") == large
}

test "b's question is hidden and can't be answered while the maze that I left doesn't fit" {
  var player = Player.new(level: 14)
  player.session.resize((40, 12))
  unasked = player.press("nR")
  player.session.resize((80, 24))
  asked = player.press("b")
  player.session.resize((40, 12))
  expect player.press("") == unasked and player.press("b") == unasked
  player.session.resize((80, 24))
  expect player.press("") == asked and asked.contains("Press b again")
}

test "going back doesn't win back the stars that a hint cost, or charge them to the other maze" {
  var player = Player.new()
  expect not player.press(each("hn", "hhnn", "hl\r", "nbhb", "h{the_nine}\r")).contains("Hinted")
  expect player.press("b").contains("Hinted") and hinted_way(player.press("")) is none
  expect not player.press("b").contains("Hinted")
  expect player.press("b{the_nine}").contains("You beat the count by 1! ★☆☆")
}

test "b back is among the keys exactly when it works" {
  var player = Player.new(level: 14)
  expect player.press("").contains("n new maze  l levels")
  player.session.resize((40, 12))
  player.press("n")
  expect keys_on_show(player.look(0s)) == "←↑↓→ h u r n l q"
  player.session.resize((80, 24))
  expect player.press("").contains("n new maze  b back  l levels  q quit")
  expect not player.press("l").contains("back")
}

test "b is only left out of the keys where even its letter doesn't fit" {
  (width, is_finished, keys) = each(
    (18, false, "←↑↓→ h u r n b l q"),
    (17, false, "←↑↓→ h u r n l q"),
    (17, true, "Enter u r n b l q"),
  )
  var player = Player.new(size: (width, 10))
  player.press("n")
  if is_finished { player.press(player.solution_keys()) }
  expect keys_on_show(player.look(0s)) == keys
}
