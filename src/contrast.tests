// Checks that all that's drawn stands out from what's behind it, in the colors that a terminal
// really shows.
import colors { ColorSupport }
import extra/tui { Color, Frame, Run, Style }

// These are WCAG's ratios, from 1 to 21. A solid block needs much less than a letter does.
const least_for_letters = 3.0
const least_for_blocks = 1.5

pub fn check(frame: Frame) {
  var (lettered, solid) = (Set<Style>(), Set<Style>())
  for runs in frame.runs() {
    for run in runs {
      for char in run.text.chars {
        match char {
          ' ' => {}
          '▄' | '▀' | '█' | '▌' | '▐' => solid.add(run.style)
          else => lettered.add(run.style)
        }
      }
    }
  }

  for support in [ColorSupport.true_color, :ansi256, :ansi16] {
    for style in lettered { expect ratio(as_shown(style, support)) >= least_for_letters }
    for style in solid { expect ratio(as_shown(style, support)) >= least_for_blocks }
  }
}

fn as_shown(style: Style, support: ColorSupport) -> Style {
  var screen = tui.Pane.new(2, 1, 0)
  _ = screen.push(tui.format_runs([Run { text: "x", style }], support))
  screen.row(0)[0].style
}

fn ratio(style: Style) -> F64 {
  (front, back) = (luminance(style.color) + 0.05, luminance(style.background) + 0.05)
  if front > back { front / back } else { back / front }
}

fn luminance(color: Color) -> F64 {
  (red, green, blue) = channels(color)
  0.2126 * light(red) + 0.7152 * light(green) + 0.0722 * light(blue)
}

fn light(channel: Int) -> F64 { colors.srgb_to_linear(F64(channel) / 255.0) }

fn channels(color: Color) -> (Int, Int, Int) {
  match color {
    :usual => panic("the terminal's own color could be light or dark")
    :black => numbered(0)
    :red => numbered(1)
    :green => numbered(2)
    :yellow => numbered(3)
    :blue => numbered(4)
    :magenta => numbered(5)
    :cyan => numbered(6)
    :white => numbered(7)
    :numbered(number) => numbered(number)
    :rgb(red, green, blue) => (Int(red), Int(green), Int(blue))
  }
}

// The first 16 are close to the Linux console's. Then come xterm's cube of colors, and its grays.
fn numbered(number: Int) -> (Int, Int, Int) {
  if number < 16 {
    base = 85 * (number / 8)
    (base + 170 * (number % 2), base + 170 * (number / 2 % 2), base + 170 * (number / 4 % 2))
  } else if number < 232 {
    (steps, place) = ([0, 95, 135, 175, 215, 255], number - 16)
    (steps[place / 36], steps[place / 6 % 6], steps[place % 6])
  } else {
    gray = 8 + 10 * (number - 232)
    (gray, gray, gray)
  }
}

test "black and white are as far apart as colors can be" {
  expect ratio(Style { color: :numbered(15), background: :black }).round() == 21.0
  expect ratio(Style { color: :numbered(231), background: :rgb(255, 255, 255) }) == 1.0
}
