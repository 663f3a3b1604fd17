import ./helpers { at, hook, robots_on }

test "a maze is drawn with joined walls" {
  var frame = Frame.new((13, 5))
  draw_maze(edit frame, hook(), Layout.fit(hook(), 13, 5) else panic("it fits"), 0)
  expect frame.text().lines() == [
    "▄▄▄▄▄▄▄▄▄▄▄▄▄",
    "█           █",
    "█▄▄▄▄▄▄▄▄   █",
    "█           █",
    "█▄▄▄▄▄▄▄▄▄▄▄█",
  ]
}

test "a maze grows to fill its space, and is never cut off" {
  expect Layout.fit(hook(), 80, 21) == Layout { left: 0, top: 0, pitch_x: 26, pitch_y: 10 }
  expect Layout.fit(hook(), 12, 5) is none
  expect Layout.fit(hook(), 13, 4) is none
}

test "stacks are drawn on their squares" {
  var frame = Frame.new((13, 5))
  layout = Layout.fit(hook(), 13, 5) else panic("it fits")
  draw_maze(edit frame, hook(), layout, 0)
  draw_robots(edit frame, hook(), layout, robots_on([at(0, 0), at(2, 1), at(2, 1)]))
  expect frame.text().lines() == [
    "▄▄▄▄▄▄▄▄▄▄▄▄▄",
    "█×4         █",
    "█▄▄▄▄▄▄▄▄   █",
    "█        ×8 █",
    "█▄▄▄▄▄▄▄▄▄▄▄█",
  ]
}

test "an arrow marks the doorway of each stack that can move" {
  var frame = Frame.new((13, 5))
  layout = Layout.fit(hook(), 13, 5) else panic("it fits")
  standing = robots_on([at(0, 0), at(2, 0)])
  draw_maze(edit frame, hook(), layout, 0)
  for way in Direction.all { draw_arrows(edit frame, hook(), layout, standing, way) }
  expect frame.text().lines() == [
    "▄▄▄▄▄▄▄▄▄▄▄▄▄",
    "█   →   ←   █",
    "█▄▄▄▄▄▄▄▄ ↓ █",
    "█           █",
    "█▄▄▄▄▄▄▄▄▄▄▄█",
  ]
}
