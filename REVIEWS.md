# Reviews

## 2027-01-06, at 87ad308
I found one small bug, in opening the saved game. I found none in moves, hints, stars, the list or
going back.

### What I tried
All of it was on the built program, on a pseudo-terminal.
- `b` after `n`, Enter, a hint, quitting, resizing and both older saves, and the questions of `n`,
  `b` and the list against each other.
- Nine runs of random keys and window sizes, each played both as practice and as a saved game that
  was stopped and reopened, 68 times in all. Their screens always agreed.
- Windows from 0 by 0 to 1000 by 300, four depths of color, level 15, and 5,000 moves at level 14
  followed by undos and hints to the finish.
- Saves with odd names, reached through links, or that were a folder, a pipe or a device. A save
  that was cut short, replaced, moved or removed during play. Missing and odd HOME and
  XDG_STATE_HOME.
- `q`, Ctrl-C, SIGTERM and closing the terminal straight after keys, Ctrl-Z with a resize, and 60
  kills just after keys, each of which left a game that opened. On a slow or stalled terminal, the
  finishing move was still saved within about 30 ms.

I didn't try a file that I have no right to read or write, since I ran as root.

### Bugs
1. **My saved game won't open if its usual file is a link to another folder.**
   - Input: with XDG_STATE_HOME unset, start with no options, play left and down, and quit. Run
     `mv ~/.local/state/gather/game ~/game` and `ln -s ~/game ~/.local/state/gather/game`, as one
     would to keep the game in a synced folder. Start again with no options.
   - Right answer: my game, with 2 moves. README.md only has a file refused if it's damaged,
     unreadable, not a saved game or in use, and this one is none of those. `--save ~/game` opens
     it, and so does `--save` with a link to it from my home folder.
   - What it did: it exited with 1, and printed two lines. The first begins `Limits: denied a read
     of`, and tells the player to edit package.stet. The second ends `access is denied`. The same
     happens under XDG_STATE_HOME, and with `--save ~/.local/state/gather/game`. Nothing is lost,
     and making the whole `gather` folder a link works.

### For the owner to decide
These break no rule, but could hurt a player.
- **Should `r` ask first?** With `--level 14 --seed 1`, five moves, `r` and `u` leave 0 moves, as
  NOTES.md says. `n`, `b` and the list all ask before they drop those same moves.
- **Should a game that can't be saved go to a spare file?** Play two moves, cut the file short from
  outside, play on and quit. It shows "Not saved", says why and exits with 1, but the only good copy
  of my results ends with it, and the next start refuses the damaged file. They're lost too if the
  file is removed and a second game starts before my next move.
- **Should a relative XDG_STATE_HOME be ignored,** as the XDG standard says? With
  `XDG_STATE_HOME=rel`, starting from another folder begins a new game without a word.
- **Do robots need a mark besides their color?** At level 14 in 80 by 24 they all look alike, and
  have six colors among them with `TERM=xterm`. With 256 colors, all twelve differed.

## 2027-01-06, at ec2c08a
I looked where the review above didn't, and found two small bugs: one in sharing a read-only save,
and one in Backspace. I found none in moves, hints or the drawing.

### What I tried
All of it was on the built program, on a pseudo-terminal or in tmux.
- Read-only and unreadable saves and folders, with the program giving up root's right to ignore
  their modes. Hard, dangling and looping links, names of up to 256 bytes, and the save's folder
  removed, moved or made during play.
- Faults on a real disk, injected by strace: a full disk, failed locks, syncs and renames, slow
  syncs, and kills at a save's write, sync and rename. The game always opened afterward, and its
  next save cleared away any half-written file.
- Keys as other terminals send them, Alt, Caps Lock, pastes, mouse reports, a terminal's replies,
  split sequences and bad UTF-8. Odd options, odd or missing TERM, NO_COLOR, closed and piped
  streams, and `&`, `bg` and `fg` in a shell.
- Levels 1 to 15 in five windows, from 17 by 10 to 160 by 50 and 201 by 11, by random moves and then
  about 3,000 hints in all. After each move, the stacks on the screen were where the walls on the
  screen said they should be, and no hint led back to an earlier position.

### Bugs
1. **A second game can open my save while I play, if it's read-only, and can then take it from me.**
   - Input: start with `--save F --seed 1`, play left and down, and quit. Run `chmod 444 F`. Without
     root's rights, start `--save F`, and then `--save F` in another terminal.
   - Right answer: the second exits with 1, and says that F is in use, as README.md says. NOTES.md
     lets a read-only file open, but its rule 13 makes no exception for one that's in use.
   - What it did: both opened. I then ran `chmod 644 F`, played up in the second and quit it, and it
     saved over F while the first still ran. In the first, L D L L L L D earned ★★★, but it showed
     "Not saved", and quit with `another program has changed it`. The next start had 0 stars.
2. **Backspace doesn't undo on a terminal where that key sends Ctrl-H.**
   - Input: with `TERM=vt100` and the terminal's erase character set to `^H`, start with `--seed 1`,
     play left, and press Backspace, which there is the byte 8.
   - Right answer: 0 moves. README.md says that Backspace undoes a move, and both terminfo and the
     terminal's settings say that this byte is Backspace.
   - What it did: nothing, so there was still 1 move. `u` works, and so does the byte 127.

### For the owner to decide
- **Should "Not saved" show when saving is slow,** and not only when it fails? Rule 11 doesn't hold
  on a very slow disk. With each sync taking 3 s, I played the last seven of the nine moves that win
  `--seed 1`, saw ★★★ with no warning, and sent SIGHUP, as closing the terminal does. The game came
  back with 3 moves. With 0.4 s, a kill 1.1 s after the finish lost the finishing move. `q` lost
  nothing at either speed.
- **Should a hard link to my save stay the same game?** After `ln F H`, `--save H` is refused as in
  use only until the game in F makes a move. From then on H is a separate, older game, without a
  word. That suits a backup, but not a second name.
