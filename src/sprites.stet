// How a stack of robots looks, at each size that a square can have.
import extra/tui { Color, Frame, Style }
import ./palette
import ./robots { Robots, Stack, robot_count }

// In a picture, a space shows the floor and a block is the robot's outline. Anything else is
// printed on its body, where `.` is blank and `###` is the count, or a lone robot's mouth.
const pictures: List<List<Text>> = [
  [
    "      ▄      ",
    " ▄▄▄▄▄█▄▄▄▄▄ ",
    "▄.(●)...(●).▄",
    "▀...........▀",
    " ....###.... ",
    "  ▄█▄   ▄█▄  ",
  ],
  [
    " ▄▄▄█▄▄▄ ",
    "▐..●.●..▌",
    " ..###.. ",
    " ▀█▀▀▀█▀ ",
  ],
  [
    " ▄▄█▄▄ ",
    "▐.●.●.▌",
    " .###. ",
  ],
  [
    "▐●.●▌",
    "▐###▌",
  ],
  ["###"],
]

// Draws the largest robot that fits, in the middle of a box whose top left is at `x` and `y`.
pub fn draw(
  edit frame: Frame,
  stack: Stack,
  x: Int,
  y: Int,
  width: Int,
  height: Int,
  floor_at: fn(Int, Int) -> Color,
) {
  picture = pictures.first_where(lines => lines[0].char_count() <= width and lines.size <= height)
    else panic("a square has room for the smallest robot")
  left = x + (width - picture[0].char_count() + 1) / 2
  top = y + (height - picture.size + 1) / 2
  label = chest_label(stack.count, picture.size > 1)
  color = body_color(stack)

  for down, line in picture {
    for across, char in line.replace("###", label).char_list() {
      if char == ' ' { continue }

      // The body is in reverse video, so that it still shows on a terminal that has no colors.
      style = if char is '▄' | '▀' | '█' | '▌' | '▐' {
        Style { color, background: floor_at(left + across, top + down) }
      } else {
        Style { color, background: palette.night, reverse: true, bold: true }
      }

      frame.put(left + across, top + down, if char == '.' { " " } else { "{char}" }, style)
    }
  }
}

fn chest_label(count: Size, has_eyes: Bool) -> Text {
  if count > 1 { return "×{count}".pad_end(3, '.') }
  if has_eyes { "╰─╯" } else { "•_•" }
}

// Each robot has a hue of its own, so that the eye can follow it, and a stack wears its leader's.
fn body_color(stack: Stack) -> Color {
  if stack.count == robot_count {
    palette.gold
  } else {
    palette.rainbow(30 * stack.leader, 120, 255)
  }
}

// Wherever the robots stand, the eye can tell any two stacks apart.
pub proof fn no_two_stacks_share_a_color(standing: Robots) {
  claim standing.stacks().all_distinct(stack => body_color(stack))
}
