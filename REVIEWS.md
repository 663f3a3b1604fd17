# Reviews

## 2027-01-06, at 87ad308
I found one small bug, in opening the saved game. I found none in moves, hints, stars, the list or
going back.

### What I tried
All of it was on the built program, on a pseudo-terminal.
- `b` after `n`, Enter, a hint, quitting, resizing and both older saves, and the questions of `n`,
  `b` and the list against each other.
- Nine runs of random keys and window sizes, each played both as practice and as a saved game that
  was stopped and reopened, 68 times in all. Their screens always agreed.
- Windows from 0 by 0 to 1000 by 300, four depths of color, level 15, and 5,000 moves at level 14
  followed by undos and hints to the finish.
- Saves with odd names, reached through links, or that were a folder, a pipe or a device. A save
  that was cut short, replaced, moved or removed during play. Missing and odd HOME and
  XDG_STATE_HOME.
- `q`, Ctrl-C, SIGTERM and closing the terminal straight after keys, Ctrl-Z with a resize, and 60
  kills just after keys, each of which left a game that opened. On a slow or stalled terminal, the
  finishing move was still saved within about 30 ms.

I didn't try a file that I have no right to read or write, since I ran as root.

### Bugs
1. **My saved game won't open if its usual file is a link to another folder.**
   - Input: with XDG_STATE_HOME unset, start with no options, play left and down, and quit. Run
     `mv ~/.local/state/gather/game ~/game` and `ln -s ~/game ~/.local/state/gather/game`, as one
     would to keep the game in a synced folder. Start again with no options.
   - Right answer: my game, with 2 moves. README.md only has a file refused if it's damaged,
     unreadable, not a saved game or in use, and this one is none of those. `--save ~/game` opens
     it, and so does `--save` with a link to it from my home folder.
   - What it did: it exited with 1, and printed two lines. The first begins `Limits: denied a read
     of`, and tells the player to edit package.stet. The second ends `access is denied`. The same
     happens under XDG_STATE_HOME, and with `--save ~/.local/state/gather/game`. Nothing is lost,
     and making the whole `gather` folder a link works.

### For the owner to decide
These break no rule, but could hurt a player.
- **Should `r` ask first?** With `--level 14 --seed 1`, five moves, `r` and `u` leave 0 moves, as
  NOTES.md says. `n`, `b` and the list all ask before they drop those same moves.
- **Should a game that can't be saved go to a spare file?** Play two moves, cut the file short from
  outside, play on and quit. It shows "Not saved", says why and exits with 1, but the only good copy
  of my results ends with it, and the next start refuses the damaged file. They're lost too if the
  file is removed and a second game starts before my next move.
- **Should a relative XDG_STATE_HOME be ignored,** as the XDG standard says? With
  `XDG_STATE_HOME=rel`, starting from another folder begins a new game without a word.
- **Do robots need a mark besides their color?** At level 14 in 80 by 24 they all look alike, and
  have six colors among them with `TERM=xterm`. With 256 colors, all twelve differed.
