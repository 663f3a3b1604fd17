// What a player can do, as values that a test can generate.
import ./helpers { letter_of }
import ./maze { Direction }

pub type Width = Int where 17 <= it <= 80
pub type TooFewColumns = Int where 0 <= it < 17
pub type TooFewLines = Int where 0 <= it < 10

pub type Window =
  | too_small
  | smallest
  | narrow
  | short
  | usual
  | large
  | strip(Width)
  | too_narrow(TooFewColumns)
  | too_short(TooFewLines)

pub table size_of(window: Window) -> (Int, Int) {
  :too_small         => (24, 9)
  :smallest          => (17, 10)
  :narrow            => (22, 30)
  :short             => (80, 10)
  :usual             => (80, 24)
  :large             => (110, 34)
  :strip(width)      => (width, 12)
  :too_narrow(width) => (width, 24)
  :too_short(height) => (80, height)
}

pub type Action =
  | arrow(Direction)
  | undo
  | restart
  | hint
  | new_maze
  | back
  | enter
  | list
  | escape
  | other_key
  | resize(Window)
  | follow_hints

pub type Actions = List<Action> where it.size <= 24

pub fn key_for(action: Action) -> Str? {
  match action {
    :arrow(way) => letter_of(way)
    :undo => "u"
    :restart => "r"
    :hint => "h"
    :new_maze => "n"
    :back => "b"
    :enter => "\r"
    :list => "l"
    :escape => "\x1b"
    :other_key => "x \t"
    :resize(_) | :follow_hints => none
  }
}
