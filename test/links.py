#!/usr/bin/env python3
# Reaches the usual save through links. Only the built program is held to package.stet's limits.
import itertools, os, tempfile
from playing import Game, expect_saved, save_two_moves


# The game in `real` has 2 moves, and `usual` leads to it.
def check_is_one_game(usual, real, **variables):
    starts = [[], ["--save", usual], ["--save", real]]
    for moves, (arguments, key) in enumerate(zip(starts, "LDL"), start=2):
        with Game(*arguments, **variables) as game:
            game.wait_for(f"Moves {moves} ")
            for others in starts:
                with Game(*others, **variables) as rival:
                    assert rival.exit_code() == 1 and b"in use" in rival.output, rival.output
            game.press(key + "q")
            assert game.exit_code() == 0 and game.last_words() == b"", game.last_words()
    expect_saved(real, "Moves 5 ")
    assert os.path.realpath(usual) == real


# Moves a file or a folder, and leaves a link to it.
def move_away(path, to, is_relative):
    os.rename(path, to)
    folder = os.path.realpath(os.path.dirname(path))
    os.symlink(os.path.relpath(to, folder) if is_relative else to, path)


def new_folder():
    return os.path.realpath(tempfile.mkdtemp(dir="."))


for variable, below in ("HOME", ".local/state/gather/game"), ("XDG_STATE_HOME", "gather/game"):
    # Each of the file, its folder and the one above may be a link, and the file a link to a link.
    for *links, is_relative in itertools.product((0, 1, 2), (0, 1), (0, 1), (False, True)):
        top = new_folder()
        usual = f"{top}/{below}"
        os.makedirs(os.path.dirname(usual))
        save_two_moves(usual)
        for height in 2, 1, 0:
            path = usual.rsplit("/", height)[0]
            for _ in range(links[height]):
                move_away(os.path.realpath(path), f"{new_folder()}/moved", is_relative)
        check_is_one_game(usual, os.path.realpath(usual), **{variable: top})

    # A new game makes the usual folder, or goes where a link to no file yet leads.
    for is_linked in False, True:
        top = new_folder()
        usual = real = f"{top}/{below}"
        if is_linked:
            real = f"{new_folder()}/game"
            os.makedirs(os.path.dirname(usual))
            os.symlink(real, usual)
        with Game(**{variable: top}) as game:
            game.wait_for("Moves 0 ")
            game.press("hhq")
            assert game.exit_code() == 0 and game.last_words() == b"", game.last_words()
        expect_saved(real, "Moves 1 ")
        assert os.path.realpath(usual) == real and os.listdir(os.path.dirname(real)) == ["game"]
