# Notes

## Rules that must always hold
1. When I press an arrow, every robot steps one square that way, unless a wall is in its way.
   Another robot never is.
2. There are always twelve robots. Those that meet stay together, and a stack shows how many it
   holds.
3. Every maze that I'm offered has been solved, and the count to beat is that solution's length. It
   ends with the move that gathers the robots.
4. Wherever I've got the robots to, there's a hint, and following hints finishes the puzzle without
   ever coming back to a position. A position is the squares in use, whichever robots are on them.
5. Undo takes back exactly my last move, restart takes back all of them, and my move count is the
   number of moves that led to what I see.
6. `r`, `n`, `b` and the list never drop an unfinished maze's moves without asking.
7. `b` gives me the very maze that I left, at the level where I played it. It deals no maze, so it
   uses up none of those to come.
8. No keys win back, on the same maze, the stars that a hint cost me. So a hinted maze is still
   hinted when `b` brings it back. A freshly dealt maze is a new one, even if its walls happen to
   match an earlier one's.
9. A level's best result never gets worse, and comes from a finish that I really played.
10. The screen shows the whole maze as it really is: a wall that I see stops a robot, and nothing
    else does.
11. Whenever I can see the maze, I can read my moves and the count to beat, and no number is cut
    off.
12. With millions of colors, each of the twelve robots has a color of its own, and keeps it as it
    moves. A stack wears the color of one of its robots, and the stack of twelve is gold. So no two
    stacks on the screen have the same color.
13. In a window too small for any maze, which is under 17 columns or under 10 lines, no smaller maze
    is offered, and no key but quitting changes my game. When it grows, I find all as I left it,
    with any hint or question that was on show, or the list, and a seed goes on to the same mazes.
14. While saving works, quitting and coming back never changes my game: the level, the maze, its
    count, the robots, my moves, "Hinted", my results, the maze that I left and the mazes to come.
    Ctrl-C loses nothing either. Nor does closing the terminal or SIGTERM, if the disk catches up
    within 30 seconds.
15. If a kill would cost my saved game more than its last second, I see "Not saved", wherever that
    fits. The one exception is while the disk hangs in renaming or closing the file, which freezes
    the screen.
16. A crash never leaves a save that can't be opened.
17. A file that's damaged, unreadable, not a saved game or in use by another game is left alone. So
    no game saves over a file that another running game has open.

## Other rules

### Playing
- Undo costs nothing, and a restart can't be undone. Both still work once the robots are gathered.
- `h` after a finish shows no hint, and costs nothing.
- Each level picks, from several solved mazes, the one whose count is nearest its target. So counts
  rise with the level as a rule, but not without exception. Levels after 14 are as hard as 14.
- A result is recorded at the finishing move, and a small window's maze counts like any other.
- The list runs from level 1 to the highest that I've begun or unlocked, even by `--level`. Closing
  it brings back any hint or question that was on show.
- An arrow, an undo or a hint cancels the question of `r`, `n` or `b`, and each of those three
  replaces another's. The list's question is separate: any key but Enter cancels it, and then does
  what it always does there.
- `b` is among the keys exactly when it works, unless even its letter doesn't fit. While it doesn't
  work, its question is hidden, and pressing it leaves any hint, and the question of `r`, `n` or
  `b`. A save from before there was `b` has no maze to go back to.

### Small windows
- A maze is made for the window as it is then, but never under 4 by 3 squares. That goes for the
  first maze too, however small the window that the program starts in.
- A window that's too small for just this maze says so, and offers `n` and `l`. Moves, undo, hints
  and `r` do nothing there, and `r`'s question is hidden. The puzzle is kept until the window grows,
  or `n`, Enter or the list replaces it with one that fits.
- A window too small for any maze asks for a larger one and says how to quit, as far as the words
  fit. If it has only one line, the two share it, and the request is first.
- Text is never cut off. A narrow window gets shorter words, and leaves out the number of stacks and
  of hints to go. In the narrowest, `3/10` is 3 moves with 10 to beat, and keys are just letters. A
  narrow list writes `L1` for `Level 1`, and a row that's still too long leaves out its moves and
  count.
- "Hinted" is on the score's line, so it's only shown with the maze. "Not saved" is on every screen
  of three lines or more, if it fits. The score is shortened for either, and drops "Hinted" and then
  the level for "Not saved". If even the moves and the count leave no room, that replaces the keys.

### Saving
- A new game is saved as soon as it begins, and every change at once. A hint, a question or the list
  on show isn't saved.
- Keys don't wait for a save, unless saving falls a quarter of a second behind. Then each waits for
  up to a tenth, until "Not saved" shows.
- A save that fails is tried again twice a second, and once more at the end. Another game is only
  blamed if there is one.
- While the program waits for its last save, my game stays on show and takes no keys. If that save
  fails, Ctrl-C says why and exits with 1, as `q` does, but a signal still ends it by that signal.
- Ctrl-Z waits up to a second for the save. If that's not enough, it prints "Not saved" as it stops.
- The folder for the usual file is made if it's missing. The folder for `--save FILE` isn't.
- A read-only file opens, and shows "Not saved" from the first change until it's writable.
- A second game is refused as in use, whatever the file's mode is or was. If it may not even read
  the file, it says that instead.
- If another program puts a different file in my game's place while I play, that's left alone, and I
  see "Not saved". If my file is just removed, it's written again at the next change, or at the end.
