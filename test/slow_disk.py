#!/usr/bin/env python3
# Stops the built program while a real disk is behind. strace makes each sync take 3 s.
import os, shutil, signal, subprocess, sys
from playing import KILLED_IF_SUSPENDED, PATIENCE, Game, expect_saved, save_two_moves

strace = shutil.which("strace")
slowly = [strace, "-Df", "-o", "/dev/null", "-e", "inject=fsync,fdatasync:delay_enter=3s"]
if strace is None or subprocess.run([*slowly, "true"], capture_output=True).stderr:
    with open(os.environ["SKIP_FILE"], "w") as reason:
        reason.write("strace doesn't work here")
    sys.exit()

save_two_moves("closed")
with Game("--save", "closed", under=slowly) as game:
    game.wait_for("Moves 2 ")
    game.press("L")
    game.wait_for("Moves 3 ")
    game.press("DLLLLD")
    game.wait_for("★★★")
    game.wait_for("Not saved")
    game.close_terminal()
    assert game.process.wait(PATIENCE) == -signal.SIGHUP
expect_saved("closed", "Moves 9 ")

# Ctrl-Z takes the game's screen away, so the warning has to be left at the shell.
save_two_moves("suspended")
with Game("--save", "suspended", under=KILLED_IF_SUSPENDED + slowly) as game:
    game.wait_for("Moves 2 ")
    game.press("L\x1a")
    game.exit_code()
    assert b"Not saved" in game.last_words()
