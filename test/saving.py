#!/usr/bin/env python3
# Runs the built program, PROGRAM, on real terminals and a real disk, for what a simulated machine
# can't show: kills, a closed terminal, Ctrl-Z, and locks between processes.
import contextlib, os, random, resource, shutil, time
from playing import KILLED_IF_SUSPENDED, PATIENCE, Game, expect_saved


def kill_after_a_second(game):
    game.read(1)
    game.process.kill()


for name, stop in {
    "quit": lambda game: game.press("q") or game.exit_code(),
    "ctrl-c": lambda game: game.press("\x03") or game.exit_code(),
    "closed": Game.close_terminal,
    "killed": kill_after_a_second,
}.items():
    with Game("--save", name, "--level", "14", "--seed", "1") as game:
        game.wait_for("Moves 0")
        game.press("LURDL")
        game.wait_for("Moves 5")
        stop(game)
        game.process.wait(PATIENCE)
    expect_saved(name, "Moves 5   To beat 139")

# Ctrl-Z saves first, since a game that's suspended may never run again.
with Game("--save", "suspended", "--seed", "1", under=KILLED_IF_SUSPENDED) as game:
    game.wait_for("Moves 0")
    game.press("LD\x1a")
    game.exit_code()
expect_saved("suspended", "Moves 2 ")

# While one game saves as fast as it can, no other gets the file. Whenever it's killed, it opens.
random.seed(1)
for _ in range(10):
    with Game("--save", "busy") as game:
        game.wait_for("Moves ")
        for _ in range(10):
            game.press("LR")
            with Game("--save", "busy") as rival:
                game.press("LR")
                assert rival.exit_code() == 1 and b"in use" in rival.output, rival.output
            game.read(0)
        assert b"Not saved" not in game.output
        game.press("LRLR")
        game.read(random.uniform(0, 0.01))
expect_saved("busy", "Moves ")

# A write that fails leaves the old game, and puts nothing on the screen but the warning.
with Game("--save", "quit") as game:
    game.wait_for("Moves 5")
    soft, hard = resource.prlimit(game.process.pid, resource.RLIMIT_FSIZE)
    resource.prlimit(game.process.pid, resource.RLIMIT_FSIZE, (100, hard))
    game.press("u")
    game.wait_for("Not saved")
    resource.prlimit(game.process.pid, resource.RLIMIT_FSIZE, (soft, hard))
    game.wait_for("Not saved", is_shown=False)
    resource.prlimit(game.process.pid, resource.RLIMIT_FSIZE, (100, hard))
    game.press("uq")
    assert game.exit_code() == 1 and b"your game wasn't saved" in game.output
expect_saved("quit", "Moves 4 ")

# Of games that start together on a read-only file, exactly one gets it. Root ignores a file's mode
# unless it gives up that right.
os.chmod("quit", 0o444)
as_a_user = [shutil.which("setpriv"), "--bounding-set=-dac_override"] if os.getuid() == 0 else []
for _ in range(10):
    with contextlib.ExitStack() as stack:
        games = [stack.enter_context(Game("--save", "quit", under=as_a_user)) for _ in range(3)]
        end = time.monotonic() + PATIENCE
        for game in games:
            while b"in use" not in game.output and b"Moves" not in game.output:
                assert time.monotonic() < end, game.output
                game.read(0.02)
        [winner] = [game for game in games if b"Moves" in game.output]
        assert all(game.exit_code() == 1 for game in games if game is not winner)
        winner.press("u")
        winner.wait_for("Not saved")
