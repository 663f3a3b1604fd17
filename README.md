# Gather the Robots

A puzzle for the terminal. Every robot obeys the same arrow key, so use the walls to bring all
twelve together on one square. Robots that meet merge into a stack, which shows how many it holds.

    stet build
    tmp/main
    tmp/main --level 8 --seed 42    # start further on, and get the same mazes each time

| Key | What it does |
|-|-|
| arrows | Move every robot that has no wall in its way |
| u, Backspace | Undo a move |
| r | Restart this maze |
| h | Show a hint. Press it again to play that move |
| n | Get another maze of this level |
| Enter | Go to the next level, once the robots are gathered |
| q | Quit |

Mazes grow from open courtyards of about 10 moves to labyrinths of about 130 at level 14. The count
to beat is the length of the program's own solution, which is the one that its hints follow. It's
seldom the shortest.

It needs a UTF-8 terminal, and is best at 80 by 24 or larger. A smaller window gets smaller mazes,
so the levels may stop getting harder in a window under 80 by 24. It saves nothing.

## What's proved
Each proof is about calls that return, and stops short of the keyboard and the screen.
- **Moves.** Each robot steps one square, or stays if a wall is in its way, wherever the others
  are. A wall blocks both ways, nobody leaves the maze, and no move splits a stack.
- **Stacks.** The robots start on twelve different squares. Each square in use has one stack, whose
  count is the number of robots there, and the counts add up to twelve. Wherever they stand, the
  colors that are chosen for any two stacks differ.
- **Solved mazes.** A puzzle has the maze and the start that it was made from, and a solution that
  gathers its robots. The count to beat is that solution's length. Its moves are the hints' own,
  each one moves a robot, and none comes after the finish.
- **Hints.** Wherever the robots stand, there's a hint unless they're gathered. Following hints
  always gathers them, and never returns to the same set of squares, even with robots swapped
  around. A hint on show is always the one for the current position, and has the right number of
  hints to go. All this rests on the table check below.
- **The count.** The robots are always where the counted moves lead, and a move counts exactly if
  it moves a robot before the finish. A puzzle is finished exactly when those moves gather the
  robots. The count is beaten exactly when they're fewer than the solution's, and matched exactly
  when they're as many.
- **The actions that the keys call.** Undo drops the last move, and restart drops them all. Asking
  for a hint moves nobody, and asking again plays it. None of those changes the puzzle or the level.
  The next level only opens after a finish, and a maze that's under way is only dropped at a
  second request, with no move, undo, restart or hint in between. A slide is always of the last
  counted move.
- **A window too small for any maze.** A window has room for a maze exactly if it's at least 17 by
  10. Without that room, asking for a new maze or the next level changes nothing at all, not even
  the mazes to come. A maze is only ever replaced by one that fits the room.
- **Walls.** At every size of square, the character that's chosen for a side is a wall exactly if a
  robot can't step that way, and the inside is left clear. A new maze fits the room that it was
  made for, if that's at least 4 by 3 squares, and its layout stays inside the space it's given.
  The layout fills that space across or down, as nearly as whole characters allow.

## What's checked as it runs
- Each maze's table of distances is checked for a move that brings any two robots closer. The search
  that fills the table isn't proved. A maze that failed the check would cause a panic, and wouldn't
  be offered.
- Indexes and arithmetic keep a guard wherever the compiler can't show that they're safe. Only
  finding a hint is proved never to panic.

## What's only tested
- That generated mazes are connected and pass that check, that they're as large as their level and
  the window allow, that each is a new one, and that the levels get harder at 80 by 24.
- Which key calls which action, that the window's real size is passed on, and all that reaches the
  screen: the walls and their corners, the number on each stack, the hint's arrows, the score and
  the messages. Tests read those back from the screen, in windows of many sizes, and compare them
  with a model after each key. The model takes the hint, the number of hints to go and the count to
  beat from the program.
- That a window of any width from 17 columns shows the score, the message and every key, and no
  wrong number.
- That no key changes the game in a window under 17 by 10, and that the screen there only asks for
  a larger window and says how to quit.
- That the words, walls and robots stand out from their background with 16 colors, 256 or millions.
  A terminal's own theme can change the 16.
- That with millions of colors each robot is drawn in a color of its own and keeps it as it moves,
  that a stack wears the color of one of its robots, and that the stack of twelve is gold. With 16
  colors, some robots share one.
- That a sliding stack keeps to its path, and that one which a wall holds stays still.
- The built program, which test/run.stet plays through all 14 levels on a pseudo-terminal.

Which hues the walls and words have, and the look of the larger robots, have almost no check.

## The code
| In src/ | What it has |
|-|-|
| maze, robots | The walls, and how the robots move |
| gaps, hints, reshuffling | How many moves join two squares, and the hints that follow from that, with their proof |
| carve, puzzle, levels | Random mazes, solved puzzles and the difficulty curve |
| game, app | An attempt at one puzzle, and the state of the interface |
| view, board, sprites, palette | The keys and the drawing |
| picture.tests | Reads a maze back from the screen, for the other tests |
| contrast.tests | Checks that a screen's colors can be told apart, for the other tests |
