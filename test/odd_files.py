#!/usr/bin/env python3
# Gives the built program a folder, a named pipe, a hard link and a relative path for its save.
import contextlib, os, time
from playing import PATIENCE, Game, expect_saved, save_two_moves


def expect_refused(path, reason):
    with Game("--save", path) as game:
        assert game.exit_code() == 1, game.output
        assert game.output.decode().strip() == f'gather: "{path}": {reason}', game.output


def play_from(folder, moves_at_start, keys):
    with contextlib.chdir(folder), Game(XDG_STATE_HOME="rel") as game:
        game.wait_for(f"Moves {moves_at_start} ")
        game.press(keys + "q")
        assert game.exit_code() == 0


os.mkdir("folder")
expect_refused("folder", "it's a folder")
assert os.listdir("folder") == []

os.mkfifo("pipe")
expect_refused("pipe", "it's a pipe, a socket or a device that can't be used here")

# A hard link is the same game until the next save, and then a separate one.
save_two_moves("F")
os.link("F", "H")
with Game("--save", "F") as game:
    game.wait_for("Moves 2 ")
    expect_refused("H", "it's in use by another game")
    game.press("L")
    end = time.monotonic() + PATIENCE
    while os.path.samefile("F", "H"):
        assert time.monotonic() < end, "the move wasn't saved"
        game.read(0.02)
    # The game lets go of the old file before it takes another key.
    game.press("l")
    game.wait_for("Total stars")
    with Game("--save", "H") as other:
        other.wait_for("Moves 2 ")
        other.press("q")
        assert other.exit_code() == 0
    game.press("q")
    assert game.exit_code() == 0
expect_saved("F", "Moves 3 ")

# With a relative XDG_STATE_HOME, each folder that I start in has its own game.
os.mkdir("A")
os.mkdir("B")
play_from("A", 0, "hh")
assert os.path.isfile("A/rel/gather/game")
play_from("B", 0, "")
play_from("A", 1, "")
