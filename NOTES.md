# Notes

## Open questions
- Is one gap in rule 18 acceptable? "Not saved" can't appear while the disk hangs in renaming or
  closing the file. Under package.stet's limits, Stet makes that rename on the screen's own thread.

## Rules that must always hold
1. When I press an arrow, every robot steps one square that way, unless a wall is in its way.
   Another robot never is.
2. There are always twelve robots. Those that meet stay together, and a stack shows how many it
   holds.
3. Every maze that I'm offered has been solved, and the count to beat is that solution's length. It
   ends with the move that gathers the robots.
4. Wherever I've got the robots to, there's a hint, and following hints finishes the puzzle without
   ever coming back to a position. A position is the squares in use, whichever robots are on them.
5. Undo takes back exactly my last move, restart takes back all of them, and my move count is the
   number of moves that led to what I see.
6. The screen shows the whole maze as it really is: a wall that I see stops a robot, and nothing
   else does.
7. Whenever I can see the maze, I can read my moves and the count to beat, and no number is cut off.
8. In a window too small for any maze, which is under 17 columns or under 10 lines, no key but
   quitting changes my game. When it grows, I find all as I left it, with any hint or question that
   was on show, or the list, and a seed goes on to the same mazes.
9. The screen only offers a smaller maze where one can be shown.
10. With millions of colors, each of the twelve robots has a color of its own, and keeps it as it
    moves. A stack wears the color of one of its robots, and the stack of twelve is gold. So no two
    stacks on the screen have the same color.
11. While saving works, quitting and coming back never changes my game: the level, the maze, its
    count, the robots, my moves, "Hinted", my results, the maze that I left and the mazes to come.
    Ctrl-C loses nothing either. Nor does closing the terminal or SIGTERM, if the disk catches up
    within 30 seconds.
12. A crash never leaves a save that can't be opened.
13. A file that's damaged, unreadable, not a saved game or in use by another game is left alone.
14. A level's best result never gets worse, and comes from a finish that I really played.
15. No keys win back, on the same maze, the stars that a hint cost me. So a hinted maze is still
    hinted when `b` brings it back. A freshly dealt maze is a new one, even if its walls happen to
    match an earlier one's.
16. `b` gives me the very maze that I left, at the level where I played it.
17. Going back deals no maze, so it uses up none of those to come.
18. If a kill would cost my saved game more than its last second, I see "Not saved", wherever that
    fits.
19. No game saves over a file that another running game has open.
20. `r`, `n`, `b` and the list never drop an unfinished maze's moves without asking.

## Other rules
- A key that moves no robot isn't counted as a move.
- Gathered robots don't move any more, but undo and restart still work.
- Undo costs nothing, and a restart can't be undone.
- `n` has to be pressed twice to drop a maze that's under way, and `r` to restart one. Whatever
  cancels one's question cancels the other's, and each of `r`, `n` and `b` replaces another's.
- While the window is too small for the maze, `r` does nothing, and its question is hidden.
- A maze whose count can only be matched is still offered. The count makes no promise either way.
  Matching is a result of its own, and any finish opens the next level.
- Each level picks, from several solved mazes, the one whose count is nearest its target. So counts
  rise with the level as a rule, but not without exception. Levels after 14 are as hard as 14.
- A maze is made small enough for the window, which makes it easier, but never under 4 by 3 squares.
  That needs 17 columns and 10 lines. So a seed only repeats its mazes at the same window size.
  The first maze is made for the window that the program starts in, however small that is.
- A small window gets a smaller maze at every level, and isn't turned away to keep the level hard.
- If the window is too small for just this maze, the program says so, takes no moves and offers `n`
  and `l`. The puzzle is kept until the window grows, or `n`, Enter or the list replaces it with one
  that fits.
- A window too small for any maze asks for a larger one and says how to quit, as far as the words
  fit, and never mentions `n`. If it has only one line, the two share it, and the request is first.
- Text is never cut off. A narrow window gets shorter words, and leaves out the number of stacks and
  of hints to go. In the narrowest, `3/10` is 3 moves with 10 to beat, and keys are just letters.

### Stars and the list
- A finish earns three stars for beating the count, two for matching it and one for going over.
  Once a hint has been shown on a maze, it earns one. `h` after a finish shows none, and is free.
- "Hinted" is on the score's line, so it's only shown with the maze. The score is shortened for it.
- A result is recorded at the finishing move. More stars win, then the larger count minus moves, and
  a tie keeps the earlier one. A small window's maze counts like any other.
- The list runs from level 1 to the highest that I've begun or unlocked, even by `--level`.
- Enter in the list has to be pressed twice to drop a maze that's under way. Any other key cancels
  that question, and then does what it always does there. Those of `r`, `n` and `b` are separate.
- Closing the list brings back any hint or question that was on show.
- A narrow list writes `L1` for `Level 1`. A row that's still too long leaves out its moves and
  count.

### Going back
- `b` opens the maze that I last left, by `n`, Enter, the list or `b`, at its start, with 0 moves.
  Only that one is remembered. It's saved with my game, and an older save has none.
- `b` has to be pressed twice to leave a maze that's under way. Whatever cancels `n`'s question
  cancels this one.
- `b` does nothing if I've left no maze, the list is open, or the window is too small for either
  maze. Any hint or question then stays, except the list's question, which any key cancels.
- `b` is among the keys exactly when it works, unless even its letter doesn't fit.
- While the window is too small for either maze, `b`'s question is hidden, until the window grows.

### Saving
- A new game is saved as soon as it begins. A hint, a question or the list on show isn't saved.
- The folder for the usual file is made if it's missing. The folder for `--save FILE` isn't.
- "Not saved" is on every screen of three lines or more, if it fits. A narrow score drops "Hinted"
  and then the level for it. If even the moves and the count leave no room, it replaces the keys.
- Every change is saved at once. Keys don't wait for that, unless saving falls a quarter of a second
  behind. Then each waits for up to a tenth, until "Not saved" shows.
- While the program waits for its last save, my game stays on show and takes no keys.
- Ctrl-Z waits up to a second for the save. If that's not enough, it prints "Not saved" as it stops.
- Another game is only blamed if there is one.
- A read-only file opens, and shows "Not saved" from the first change until it's writable.
- A second game is refused as in use, whatever the file's mode is or was. If it may not even read
  the file, it says that instead.
- A save that fails is tried again twice a second, and once more at the end.
- If another program puts a different file in my game's place while I play, that's left alone, and I
  see "Not saved". If my file is just removed, it's written again at the next change, or at the end.
- Ctrl-C while unsaved says why and exits with 1, as `q` does. A signal still ends it by that
  signal.
