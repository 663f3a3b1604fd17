#!/usr/bin/env python3
# Reaches the usual save through links. Only the built program is held to package.stet's limits.
import os
from playing import Game, expect_saved, save_two_moves


# The game in `real` has 2 moves, and `usual` leads to it.
def check_is_one_game(usual, real, **variables):
    starts = [[], ["--save", usual], ["--save", real]]
    for moves, (arguments, key) in enumerate(zip(starts, "LDL"), start=2):
        with Game(*arguments, **variables) as game:
            game.wait_for(f"Moves {moves} ")
            for others in starts:
                with Game(*others, **variables) as rival:
                    assert rival.exit_code() == 1 and b"in use" in rival.output, rival.output
            game.press(key + "q")
            assert game.exit_code() == 0 and game.last_words() == b"", game.last_words()
    expect_saved(real, "Moves 5 ")
    assert os.path.realpath(usual) == real


home = os.path.realpath("home")
usual, real = f"{home}/.local/state/gather/game", f"{home}/sync/game"
for path in usual, real:
    os.makedirs(os.path.dirname(path))
save_two_moves(real)
os.symlink(real, usual)
check_is_one_game(usual, real, HOME=home)
