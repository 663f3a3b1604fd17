# Gather the Robots

A puzzle for the terminal. Every robot obeys the same arrow key, so use the walls to bring all
twelve together on one square. Robots that meet merge into a stack, which shows how many it holds.

    stet build
    tmp/main
    tmp/main --level 8 --seed 42    # start further on, and get the same mazes each time

| Key | What it does |
|-|-|
| arrows | Move every robot that has no wall in its way |
| u, Backspace | Undo a move |
| r | Restart this maze |
| h | Show a hint. Press it again to play that move |
| n | Get another maze of this level |
| Enter | Go to the next level, once the robots are gathered |
| q | Quit |

Mazes grow from open courtyards of about 10 moves to labyrinths of about 130 at level 14. The count
to beat is the length of the program's own solution, which is the one that its hints follow. It's
seldom the shortest.

It needs a UTF-8 terminal, and is best at 80 by 24 or larger. It saves nothing.

## What's proved
- **Moves.** Each robot steps one square, or stays if a wall is in its way, wherever the others
  are. A wall blocks both ways, nobody leaves the maze, and no move splits a stack.
- **Solved mazes.** Every puzzle holds a solution that gathers its robots, and the count to beat is
  that solution's length.
- **Hints.** Wherever the robots stand, there's a hint unless they're gathered. Following hints
  always gathers them, and never brings them all back to where they were. A hint on show is always
  the one for the current position. This rests on a table of distances that's checked each time a
  maze is made, and a maze that failed the check wouldn't be offered.
- **The count.** The robots are always where the counted moves lead. Undo drops the last move, and
  restart drops them all. A puzzle is finished exactly when those moves gather the robots, and the
  count is beaten exactly when they're fewer than the solution's.

## What's only tested
- That generated mazes are connected and pass that check, that the robots start apart, and that the
  levels get harder.
- The keys, and all that's drawn, including the number on each stack. One test reads the walls and
  the robots from the screen, and predicts each move from those alone.
- The built program, which test/run.stet plays through all 14 levels on a pseudo-terminal.

## The code
| In src/ | What it has |
|-|-|
| maze, robots | The walls, and how the robots move |
| gaps, hints | How many moves join two squares, and the hints that follow from that, with their proof |
| carve, puzzle, levels | Random mazes, solved puzzles and the difficulty curve |
| game, app | An attempt at one puzzle, and the state of the interface |
| view, board, sprites, palette | The keys and the drawing |
