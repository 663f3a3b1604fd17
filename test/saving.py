#!/usr/bin/env python3
# Runs the built program, PROGRAM, on real terminals and a real disk, for what a simulated machine
# can't show: kills, a closed terminal, Ctrl-Z, and locks between processes.
import fcntl, os, pty, random, re, resource, select, struct, subprocess, termios, time

ARROWS = str.maketrans({"U": "\x1b[A", "D": "\x1b[B", "R": "\x1b[C", "L": "\x1b[D"})
PATIENCE = 30


class Game:
    def __init__(self, *arguments, under=()):
        self.terminal, their_end = pty.openpty()
        fcntl.ioctl(their_end, termios.TIOCSWINSZ, struct.pack("4H", 24, 80, 0, 0))
        self.output = b""
        self.process = subprocess.Popen(
            [*under, os.environ["PROGRAM"], *arguments],
            stdin=their_end, stdout=their_end, stderr=their_end,
            env={"TERM": "xterm"},
            start_new_session=True,
            preexec_fn=lambda: fcntl.ioctl(0, termios.TIOCSCTTY, 0),
        )
        os.close(their_end)

    def __enter__(self):
        return self

    def __exit__(self, *_):
        self.process.kill()
        self.process.wait()
        self.close_terminal()

    def close_terminal(self):
        if self.terminal is not None:
            os.close(self.terminal)
        self.terminal = None

    def press(self, keys):
        os.write(self.terminal, keys.translate(ARROWS).encode())

    def read(self, seconds):
        end = time.monotonic() + seconds
        while select.select([self.terminal], [], [], max(end - time.monotonic(), 0))[0]:
            try:
                self.output += os.read(self.terminal, 65536)
            except OSError:  # The program has ended.
                return

    # Plays the output on a grid. Of the escape sequences, only moving and clearing matter here.
    def screen(self):
        cells, row, column = {}, 1, 1
        text = self.output.decode(errors="replace")
        for numbers, command, char in re.findall(r"\x1b\[([0-?]*)([@-~])|(.)", text):
            if command == "H":
                row, column = map(int, (numbers or "1;1").split(";"))
            elif command == "J":
                cells = {}
            elif char:
                cells[row, column] = char
                column += 1
        rows = ("".join(cells.get((y, x), " ") for x in range(1, 81)) for y in range(1, 25))
        return "\n".join(rows)

    def wait_for(self, words, is_shown=True):
        end = time.monotonic() + PATIENCE
        while (words in self.screen()) != is_shown:
            assert time.monotonic() < end, f"waited for {words!r} at\n{self.screen()}"
            self.read(0.02)

    def exit_code(self):
        self.read(PATIENCE)
        return self.process.wait(PATIENCE)


def expect_saved(path, words):
    with Game("--save", path) as game:
        game.wait_for(words)


def kill_after_a_second(game):
    game.read(1)
    game.process.kill()


for name, stop in {
    "quit": lambda game: game.press("q") or game.exit_code(),
    "ctrl-c": lambda game: game.press("\x03") or game.exit_code(),
    "closed": Game.close_terminal,
    "killed": kill_after_a_second,
}.items():
    with Game("--save", name, "--level", "14", "--seed", "1") as game:
        game.wait_for("Moves 0")
        game.press("LURDL")
        game.wait_for("Moves 5")
        stop(game)
        game.process.wait(PATIENCE)
    expect_saved(name, "Moves 5   To beat 139")

# A shell goes on to its next command when a job is suspended, and this one then kills the job.
shell = ["/bin/sh", "-mc", '"$0" "$@"; kill -9 %1; wait']
with Game("--save", "suspended", "--seed", "1", under=shell) as game:
    game.wait_for("Moves 0")
    game.press("LD\x1a")
    game.exit_code()
expect_saved("suspended", "Moves 2 ")

# While one game saves as fast as it can, no other gets the file. Whenever it's killed, it opens.
random.seed(1)
for _ in range(10):
    with Game("--save", "busy") as game:
        game.wait_for("Moves ")
        for _ in range(10):
            game.press("LR")
            with Game("--save", "busy") as rival:
                game.press("LR")
                assert rival.exit_code() == 1 and b"in use" in rival.output, rival.output
            game.read(0)
        assert b"Not saved" not in game.output
        game.press("LRLR")
        game.read(random.uniform(0, 0.01))
expect_saved("busy", "Moves ")

# A write that fails leaves the old game, and puts nothing on the screen but the warning.
with Game("--save", "quit") as game:
    game.wait_for("Moves 5")
    soft, hard = resource.prlimit(game.process.pid, resource.RLIMIT_FSIZE)
    resource.prlimit(game.process.pid, resource.RLIMIT_FSIZE, (100, hard))
    game.press("u")
    game.wait_for("Not saved")
    resource.prlimit(game.process.pid, resource.RLIMIT_FSIZE, (soft, hard))
    game.wait_for("Not saved", is_shown=False)
    resource.prlimit(game.process.pid, resource.RLIMIT_FSIZE, (100, hard))
    game.press("uq")
    assert game.exit_code() == 1 and b"your game wasn't saved" in game.output
expect_saved("quit", "Moves 4 ")
