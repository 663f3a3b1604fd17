# Gather the Robots

A puzzle for the terminal. Every robot obeys the same arrow key, so use the walls to bring all
twelve together on one square. Robots that meet merge into a stack, which shows how many it holds.

    stet build
    tmp/main                        # play your saved game
    tmp/main --save FILE            # keep a game in another file
    tmp/main --level 8 --seed 42    # practice further on, with the same mazes each time

| Key | What it does |
|-|-|
| arrows | Move every robot that has no wall in its way |
| u, Backspace, Ctrl-H | Undo a move |
| r | Restart this maze |
| h | Show a hint. Press it again to play that move |
| n | Get another maze of this level |
| b | Go back to the start of the maze that you last left |
| Enter | Go to the next level, once the robots are gathered |
| l | Open the list of levels. There, up and down select, Enter plays, and l or Escape closes |
| q | Quit |

r, n, b and Enter in the list ask to be pressed again before they drop an unfinished maze's moves.

Mazes grow from open courtyards of about 10 moves to labyrinths of about 130 at level 14. The count
to beat is the length of the program's own solution, which is the one that its hints follow. It's
seldom the shortest.

It needs a UTF-8 terminal, and is best at 80 by 24 or larger. A smaller window gets smaller mazes,
so the levels may stop getting harder in a window under 80 by 24.

A finish earns ★★★ for beating the count, ★★☆ for matching it and ★☆☆ for going over. Once a hint
has been shown on a maze, it earns ★☆☆, even if you leave it and go back. The list has each level's
best result, and your total.

Your game is saved as you play, in `gather/game` under XDG_STATE_HOME, or else under ~/.local/state.
With `--save FILE`, `--level` and `--seed` say how a new game begins, and are refused with exit 2 if
FILE exists. Without it they mean practice, which uses no file. A file that's damaged, unreadable,
not a saved game or in use is left alone, and the program exits with 1. If saving fails you can play
on, and see "Not saved" until it works. Quitting then says why, and exits with 1.

"Not saved" also shows while a change has waited over a second for a slow disk. Quitting waits for
the last save, and a slow one that succeeds is no error. Either file may be a symbolic link, as to
a synced folder. Your game is saved where it leads, and the link stays.

## Limits
- Closing the terminal or SIGTERM waits up to 30 seconds for the last save, and then gives it up.
- A disk that hangs just as a save renames or closes its file freezes the screen until it answers,
  so "Not saved" can't show meanwhile.
- There's no spare file, so a game that can't be saved ends with the program.
- A relative XDG_STATE_HOME is taken as given, so each folder that you start in has its own game.
- A hard link to your save becomes a separate game at the next save.
- Robots may share a color where there are only 16.

## What's proved
These rules are proved of the game itself. The proofs don't rule out a crash, and the keys, the
screen and the saved file are only tested. So is working out how large a maze your window can show,
which the rules below take as given.
- **Moves.** Each robot steps one square, or stays if a wall is in its way, wherever the others
  are. A wall blocks both ways, nobody leaves the maze, and no move splits a stack.
- **Stacks.** The robots start on twelve different squares. Each square in use has one stack, whose
  count is the number of robots there, and the counts add up to twelve. Wherever they stand, the
  colors that are chosen for any two stacks differ.
- **Solved mazes.** A puzzle has the maze and the start that it was made from, and a solution that
  gathers its robots. The count to beat is that solution's length. Its moves are the hints' own,
  each one moves a robot, and none comes after the finish.
- **Hints.** Wherever the robots stand, there's a hint unless they're gathered. Following hints
  always gathers them, and never returns to the same set of squares, even with robots swapped
  around. A hint on show is always the one for the current position, and has the right number of
  hints to go. All this rests on the table check below.
- **The count.** The robots are always where the counted moves lead, and a move counts exactly if
  it moves a robot before the finish. A puzzle is finished exactly when those moves gather the
  robots. The count is beaten exactly when they're fewer than the solution's, and matched exactly
  when they're as many.
- **Your actions.** Undo drops the last move, and restart drops them all. Asking for a hint moves
  nobody, and asking again plays it. None of those changes the puzzle or the level. Asking for the
  next level only works after a finish. The move that's animated is always the last one that
  counted.
- **Asking first.** Unless a question is pending, no action replaces an unfinished maze that has
  moves, or takes more than one move from it. You have to ask twice to restart it, or twice for a
  new one, with no move, undo or hint in between. Neither answers the other's question, nor that of
  going back or the list.
- **Stars.** A finish has three stars exactly if it's unhinted and under the count, and two exactly
  if it's unhinted and matches it. A maze is hinted from the moment that a hint is on show, and
  stays so, even if you leave it and go back. A freshly dealt maze isn't, whatever its walls.
- **Going back.** Whenever your maze is replaced, it becomes the one to go back to, and nothing else
  changes which that is. Going back gives its walls, start, count, level and hinted mark, with 0
  moves, and changes neither your results nor the mazes to come. If your maze is under way, you have
  to ask twice, and asking for a new maze doesn't count as asking to go back, nor the other way
  round. It does nothing exactly if you've left no maze, the list is open, or the window is too
  small for either maze.
- **Results.** No action makes a level's best result worse or locks a level again. A result only
  changes to the finish that's on the board, at the level being played. A finish unlocks the next
  level, and the better result is kept: more stars, then the larger count minus moves, then the
  earlier one.
- **The list.** Opening it, selecting and closing it change nothing else. The selected level is
  always unlocked, and the list scrolls to include it. Choosing it begins that level, but a maze
  that's under way is only dropped while the list is asking whether to. That up and down move the
  selection, and that other keys cancel the question, is only tested.
- **Saved games.** What's saved of a game is always enough to open it again, with the same level,
  maze, count, robots, moves, hinted mark, results, maze to go back to and mazes to come. That it
  reaches the file, and is read back unchanged, is only tested.
- **Small windows.** A window has room for a maze exactly if it's at least 17 by 10. In a smaller
  one, asking for a new maze, the next level, the list, a level in it or the maze that you left
  changes nothing at all, not even the mazes to come. That moves, undo, restart and hints are
  ignored there is only tested. A maze is only ever replaced by one that fits the window.
- **Walls.** At every size of square, the character that's chosen for a side is a wall exactly if a
  robot can't step that way, and the inside is left clear. A new maze fits the window that it was
  made for, if any maze can. It stays inside its part of the screen, and fills that across or down,
  as nearly as whole characters allow.

## What's checked as it runs
- Each maze's table of distances is checked for a move that brings any two robots closer. The search
  that fills the table isn't proved. A maze that failed the check would cause a panic, and wouldn't
  be offered.
- A saved game's checksum is checked as it's opened, and its mazes are solved again.
- Indexes and arithmetic keep a guard wherever the compiler can't show that they're safe. Only
  finding a hint is proved never to panic.

## What's only tested
- That generated mazes are connected and pass that check, that they're as large as their level and
  the window allow, that each is a new one, and that the levels get harder at 80 by 24.
- Which key calls which action, that the window's real size is passed on, and all that reaches the
  screen: the walls and their corners, the number on each stack, the hint's arrows, the score, the
  messages, the stars and the list with its total. Tests read those back from the screen, in windows
  of many sizes, and compare them with a model after each key. The model takes the hint, the number
  of hints to go and the count to beat from the program.
- That a window of any width from 17 columns shows the score, the message and every key, and no
  wrong number. b is only shown when it works, and at 17 columns only after a finish.
- That no key changes the game in a window under 17 by 10, and that the screen there only asks for
  a larger window, says how to quit, and says "Not saved" if that's so.
- That the words, walls and robots stand out from their background with 16 colors, 256 or millions.
  A terminal's own theme can change the 16.
- That with millions of colors each robot is drawn in a color of its own and keeps it as it moves,
  that a stack wears the color of one of its robots, and that the stack of twelve is gold. With 16
  colors, some robots share one.
- That a sliding stack keeps to its path, and that one which a wall holds stays still.
- That a game's bytes read back, and that a file that's cut short or has a byte changed is refused.
  A game that was saved before there was b still opens.
- Saving: the options, the file's place, that only one game has the file, even a read-only one, "Not
  saved" and the exit codes. On a simulated disk, a crash, a power cut or a failure at any step
  leaves a game that opens. On disks of many speeds, the file is at most a second behind unless "Not
  saved" is on show.
- The built program, on a pseudo-terminal. test/run.stet plays through all 14 levels, and
  test/saving.py kills it, suspends it, closes its terminal and starts rivals while it saves.
  test/slow_disk.py stops it on a slow disk, where there's strace to make one, and test/links.py
  reaches the usual file through links.

Which hues the walls and words have, and the look of the larger robots, have almost no check. That
saving keeps up with a flood of keys was only measured by hand.

## The code
| In src/ | What it has |
|-|-|
| maze, robots | The walls, and how the robots move |
| gaps, hints, reshuffling | How many moves join two squares, and the hints that follow from that, with their proof |
| carve, puzzle, levels | Random mazes, solved puzzles and the difficulty curve |
| game, app | An attempt at one puzzle, and the state of the interface |
| progress | The levels that are open, and their best results |
| view, list_view, board, sprites, palette | The keys and the drawing |
| save_format, save_file, keeper | A game as bytes, its locked file, and the task that saves it |
| saving.tests | Runs main on a simulated machine |
| picture.tests | Reads a maze back from the screen, for the other tests |
| contrast.tests | Checks that a screen's colors can be told apart, for the other tests |
