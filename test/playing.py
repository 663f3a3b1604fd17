# Plays the built program, PROGRAM, on a real terminal, for the scripts beside this file.
import fcntl, os, pty, re, select, struct, subprocess, termios, time

ARROWS = str.maketrans({"U": "\x1b[A", "D": "\x1b[B", "R": "\x1b[C", "L": "\x1b[D"})
PATIENCE = 30

# A shell goes on to its next command when a job is suspended, and this one then kills the job.
KILLED_IF_SUSPENDED = ["/bin/sh", "-mc", '"$0" "$@"; kill -9 %1; wait']


class Game:
    def __init__(self, *arguments, under=(), **variables):
        self.terminal, their_end = pty.openpty()
        fcntl.ioctl(their_end, termios.TIOCSWINSZ, struct.pack("4H", 24, 80, 0, 0))
        self.output = b""
        self.process = subprocess.Popen(
            [*under, os.environ["PROGRAM"], *arguments],
            stdin=their_end, stdout=their_end, stderr=their_end,
            env={"TERM": "xterm", **variables},
            start_new_session=True,
            preexec_fn=lambda: fcntl.ioctl(0, termios.TIOCSCTTY, 0),
        )
        os.close(their_end)

    def __enter__(self):
        return self

    def __exit__(self, *_):
        self.process.kill()
        self.process.wait()
        self.close_terminal()

    def close_terminal(self):
        if self.terminal is not None:
            os.close(self.terminal)
        self.terminal = None

    def press(self, keys):
        os.write(self.terminal, keys.translate(ARROWS).encode())

    def read(self, seconds):
        end = time.monotonic() + seconds
        while select.select([self.terminal], [], [], max(end - time.monotonic(), 0))[0]:
            try:
                self.output += os.read(self.terminal, 65536)
            except OSError:  # The program has ended.
                return

    # Plays the output on a grid. Of the escape sequences, only moving and clearing matter here.
    def screen(self):
        cells, row, column = {}, 1, 1
        text = self.output.decode(errors="replace")
        for numbers, command, char in re.findall(r"\x1b\[([0-?]*)([@-~])|(.)", text):
            if command == "H":
                row, column = map(int, (numbers or "1;1").split(";"))
            elif command == "J":
                cells = {}
            elif char:
                cells[row, column] = char
                column += 1
        rows = ("".join(cells.get((y, x), " ") for x in range(1, 81)) for y in range(1, 25))
        return "\n".join(rows)

    def wait_for(self, words, is_shown=True):
        end = time.monotonic() + PATIENCE
        while (words in self.screen()) != is_shown:
            assert time.monotonic() < end, f"waited for {words!r} at\n{self.screen()}"
            self.read(0.02)

    # What it printed once it had put the terminal back.
    def last_words(self):
        return self.output.rpartition(b"\x1b[?1049l")[2]

    def exit_code(self):
        self.read(PATIENCE)
        return self.process.wait(PATIENCE)


def expect_saved(path, words):
    with Game("--save", path) as game:
        game.wait_for(words)


def save_two_moves(path):
    with Game("--save", path, "--seed", "1") as game:
        game.wait_for("Moves 0")
        game.press("LDq")
        assert game.exit_code() == 0
