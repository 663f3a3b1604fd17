# Gather the Robots

This is a puzzle for the terminal. Twelve robots stand in a maze, and they all obey the same arrow
key: each steps one square, unless a wall is in its way. Robots that meet merge into a stack, which
shows how many it holds. Use the walls to bring all twelve together on one square.

## Build it and try it
You need Stet and a UTF-8 terminal. In a window of 80 by 24 or larger, run:

    stet build
    tmp/main --seed 1

This starts a practice maze with a count of 10 moves to beat. Press ← ↓ ← ↓ ← ← ← ← ↓, and you earn:

    Gathered in 9 moves! You beat the count by 1! ★★★

Press Enter for the next level, or q to quit. To play a game that's saved, run `tmp/main` alone.

## How to play
| Key | What it does |
|-|-|
| arrows | Move every robot that has no wall in its way |
| u, Backspace, Ctrl-H | Undo a move |
| r | Restart this maze |
| h | Show a hint. Press it again to play that move |
| n | Get another maze of this level |
| b | Go back to the start of the maze that you last left |
| Enter | Go to the next level, once the robots are gathered |
| l | Open the list of levels. There, up and down select, Enter plays, and l or Escape closes |
| q | Quit |

A key that moves no robot isn't counted as a move, and gathered robots don't move any more. If r, n,
b or Enter in the list would drop an unfinished maze's moves, it asks you to press it again.

Mazes grow from open courtyards of about 10 moves to labyrinths of about 130 at level 14. The count
to beat is the length of the program's own solution, which is the one that its hints follow. It's
seldom the shortest.

A finish earns ★★★ for beating the count, ★★☆ for matching it and ★☆☆ for going over. Once a hint
has been shown on a maze, it earns ★☆☆, even if you leave it and go back. Any finish opens the next
level. The list shows each level's best result, and your total of stars.

## Saving and practice
| Command | What you play |
|-|-|
| `tmp/main` | Your saved game, in `gather/game` under XDG_STATE_HOME, or else under ~/.local/state |
| `tmp/main --save FILE` | The game in FILE, or a new one that's kept there |
| `tmp/main --level 8 --seed 42` | Practice, which uses no file. Either option is enough |

`--level` starts at a level from 1 to 14, and `--seed` gives the same mazes each time. With `--save
FILE`, they say how a new game begins, so they're refused if FILE exists.

Your game is saved as you play, and quitting waits for the last save. The file may be a symbolic
link, as to a synced folder. Your game is then saved where it leads, and the link stays.

You see "Not saved" while saving fails, or while a change has waited over a second for a slow disk.
You can play on, and the warning goes once your game is saved.

| Exit code | What it means |
|-|-|
| 0 | You quit. A slow save that succeeds is no error |
| 1 | The last save failed, there's no terminal, or the file can't be used. The program says why |
| 2 | An option was refused |
| 130 | You pressed Ctrl-C, which saves as q does |

A file can't be used if it's damaged, unreadable, not a saved game or in use. It's left alone.

## Limits
- A window under 80 by 24 gets smaller mazes, so the levels may stop getting harder there, and a
  seed only repeats its mazes at the same size. No maze fits a window under 17 by 10.
- Robots may share a color on a terminal that has only 16.
- Closing the terminal or SIGTERM waits up to 30 seconds for the last save, and then gives it up.
- A disk that hangs just as a save renames or closes its file freezes the screen until it answers,
  so "Not saved" can't show meanwhile.
- There's no spare file, so a game that can't be saved ends with the program.
- A relative XDG_STATE_HOME is taken as given, so each folder that you start in has its own game.
- A hard link to your save becomes a separate game at the next save.

## What's proved
`stet prove` proves these rules of the game itself. The proofs don't rule out a crash, and the keys,
the screen and the saved file are only tested. So is working out how large a maze your window can
show, which the rules take as given.

**The puzzle**
- Each robot steps one square, or stays if a wall is in its way, wherever the others are. A wall
  blocks both ways, nobody leaves the maze, and no move splits a stack.
- The robots start on twelve different squares. Each square in use has one stack, whose count is the
  number of robots there, and the counts add up to twelve.
- Every puzzle has a solution that gathers its robots in its own maze, and the count to beat is that
  solution's length. Its moves are the hints' own, each moves a robot, and none follows the finish.
- Wherever the robots stand, there's a hint unless they're gathered. Following hints always gathers
  them, and never returns to the same set of squares. A hint on show is the one for the current
  position, and has the right number of hints to go. All this rests on the table check below.

**Playing a maze**
- The robots are always where the counted moves lead, and a move counts exactly if it moves a robot
  before the finish. The move that's animated is the last one that counted.
- Undo drops the last move, and restart drops them all. Asking for a hint moves nobody, and asking
  again plays it. None of those changes the puzzle or the level.
- Unless a question is pending, no action replaces an unfinished maze that has moves, or takes more
  than one move from it. Restarting it, getting a new one, going back and choosing from the list
  each ask first, and none answers another's question. A move, an undo or a hint cancels any of the
  first three.

**Stars and results**
- A puzzle is finished exactly when the counted moves gather the robots. The count is beaten exactly
  when they're fewer than the solution's, and matched exactly when they're as many.
- A finish has three stars exactly if it's unhinted and beats the count, and two exactly if it's
  unhinted and matches it. A maze is hinted from the moment that a hint is on show, even if you
  leave it and go back. A freshly dealt maze isn't, whatever its walls.
- A result only changes to the finish that's on the board, at the level being played. The better one
  is kept: more stars, then the larger count minus moves, then the earlier one. No action makes a
  level's best result worse, or locks a level again.

**Changing mazes**
- A finish unlocks the next level, and asking for the next level only works after a finish.
- Opening the list, selecting and closing it change nothing else. The selected level is always
  unlocked, the list scrolls to include it, and choosing it begins that level.
- Whenever your maze is replaced, it becomes the one to go back to, and nothing else changes which
  that is. Going back gives its walls, start, count, level and hinted mark, with 0 moves, and
  changes neither your results nor the mazes to come. It does nothing exactly if you've left no
  maze, the list is open, or the window is too small for either maze.
- What's saved of a game is always enough to open it again, with the same level, maze, count,
  robots, moves, hinted mark, results, maze to go back to and mazes to come.

**The window**
- A window has room for a maze exactly if it's at least 17 by 10. In a smaller one, asking for
  another maze in any way, or for the list, changes nothing, not even the mazes to come.
- A maze is only ever replaced by one that fits the window, and the first one fits if any maze can.
  It stays inside its part of the screen, and fills that across or down, as nearly as whole
  characters allow.
- At every size of square, the character that's chosen for a side is a wall exactly if a robot can't
  step that way, and the inside is left clear. The colors that are chosen for any two stacks differ.

## What's checked as it runs
- Each maze's table of distances is checked for a move that brings any two robots closer. The search
  that fills the table isn't proved. A maze that failed the check would cause a panic, and wouldn't
  be offered.
- A saved game's checksum is checked as it's opened, and its mazes are solved again.
- Indexes and arithmetic keep a guard wherever the compiler can't show that they're safe. Only
  finding a hint is proved never to panic.

## What's only tested
`stet test --scripts` runs these tests.
- **Mazes.** Each is new, is connected and passes the table check, and is as large as its level and
  the window allow. The levels get harder at 80 by 24.
- **Keys.** Each calls the right action. In the list, up and down move the selection, and other keys
  cancel its question. Moves, undo, restart and hints are ignored while the maze doesn't fit.
- **The screen.** Tests read back the walls, the stacks, the hint's arrows, the score, the messages,
  the stars and the list, in windows of many sizes, and compare them with a model after each key.
  The model takes the hint, the number of hints to go and the count to beat from the program. A
  sliding stack keeps to its path, and one that a wall holds stays still.
- **Small windows.** The window's real size is passed on. Any width from 17 columns shows the score,
  the message and the keys, and no wrong number. b is only shown when it works, and at 17 columns
  only after a finish. Under 17 by 10, no key changes the game, and the screen only asks for a
  larger window, says how to quit, and says "Not saved" if that's so.
- **Colors.** The words, walls and robots stand out from their background with 16 colors, 256 or
  millions, though a terminal's own theme can change the 16. With millions, each robot keeps a color
  of its own, a stack wears that of one of its robots, and the stack of twelve is gold.
- **The saved file.** A game reaches its file and reads back unchanged, and older saves still open.
  A file that's cut short or has a byte changed is refused. Only one game has the file, even a
  read-only one. The options, the file's place and the exit codes are as this page says.
- **Failing disks.** On a simulated disk, a crash, a power cut or a failure at any step leaves a
  game that opens. On disks of many speeds, the file is at most a second behind unless "Not saved"
  is on show.
- **The built program.** The scripts in test/ play it on a pseudo-terminal, with a real disk.

Which hues the walls and words have, and the look of the larger robots, have almost no check. That
saving keeps up with a flood of keys was only measured by hand.

## The files
NOTES.md has the rules that must always hold, and the small ones that this page leaves out.

| Code in src/ | What it has |
|-|-|
| maze, robots | The walls, and how the robots move |
| gaps, hints, reshuffling | How many moves join two squares, and the hints that follow from that, with their proof |
| carve, puzzle, levels | Random mazes, solved puzzles and the difficulty curve |
| game, progress | An attempt at one puzzle, and the open levels with their best results |
| app, app_saved | The state of the interface with the player's actions, and what's saved of it |
| view, maze_view, list_view, small_view | The choice of screen, and each screen's keys and text |
| wordings, board, sprites, palette, animation | Text that fits the window, and the drawing of the maze |
| save_format, save_file, keeper | A game as bytes, its locked file, and where this run keeps it |
| autosave | When the game is saved, what waits for that, and when "Not saved" shows |
| main | The options, the terminal, and the tasks for the screen and for saving |

Most modules have a .tests file of the same name. These are the others.

| Tests in src/ | What they have |
|-|-|
| going_back, level_list, small_windows, robot_colors | Examples of one part of the view each |
| model | A model of the rules, which the screen has to match after every key |
| saving | Coming back to a saved game, and who may have its file |
| player, actions, machine | Helpers that play the view with no terminal, and main on a simulated machine |
| picture, contrast, helpers | Helpers that read a maze back from the screen, compare its colors, and make mazes and keys |

| Script in test/ | What it does |
|-|-|
| run.stet | Plays through all 14 levels |
| saving.py | Kills the game, suspends it, closes its terminal and starts rivals while it saves. As root, it needs setpriv |
| slow_disk.py | Stops the game on a slow disk. It skips itself without strace |
| links.py, odd_files.py | Save through links and relative paths, and try a folder and a pipe |
| playing.py | Drives the terminal for the other Python scripts |
