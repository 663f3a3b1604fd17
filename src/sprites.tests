import ./helpers { at }

fn drawn(count: Size, width: Int, height: Int) -> Text {
  var frame = Frame.new((width, height))
  draw(
    edit frame,
    Stack { square: at(0, 0), leader: 0, count },
    0,
    0,
    width,
    height,
    (_, _) => :usual,
  )
  frame.text()
}

test "a stack shows its count at every size" {
  count = each(2..=12)
  (width, height) = each((3, 1), (5, 2), (7, 3), (9, 4), (13, 6), (40, 1), (3, 20))
  expect drawn(count, width, height).contains("×{count}")
}

test "a lone robot has a face and no count" {
  expect drawn(1, 3, 1).trim() == "•_•"
  expect drawn(1, 7, 3).lines() == [" ▄▄█▄▄", "▐ ● ● ▌", "  ╰─╯"]
}

test "every picture is a rectangle" {
  for picture in pictures {
    expect picture.all(line => line.char_count() == picture[0].char_count())
  }
}
