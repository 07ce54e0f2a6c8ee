"""Runs the built program, $PROGRAM, on a pseudo-terminal."""
import fcntl
import os
import pty
import re
import select
import signal
import struct
import subprocess
import termios
import time

# Scripts get a development build, which adds this to standard error if a frame takes 100 ms.
SLOW_FRAME_NOTE = re.compile(
    r"^(A task has held its core .*\n(  .*\n|in a task whose parent is at\n)*|It kept that core .*\n)", re.M
)


def take_the_terminal():
    os.setsid()
    fcntl.ioctl(0, termios.TIOCSCTTY, 0)

    # A script in the background ignores these, and the program would inherit that.
    for stop in [signal.SIGHUP, signal.SIGINT, signal.SIGQUIT]:
        signal.signal(stop, signal.SIG_DFL)


class Window:
    """With `is_own_terminal`, it's started as in a terminal of its own, which also gets its errors."""

    def __init__(self, folder, columns=120, rows=40, is_own_terminal=False):
        self.keyboard, terminal = pty.openpty()
        fcntl.ioctl(terminal, termios.TIOCSWINSZ, struct.pack("4H", rows, columns, 0, 0))
        self.program = subprocess.Popen(
            [os.environ["PROGRAM"], folder],
            stdin=terminal,
            stdout=terminal,
            stderr=terminal if is_own_terminal else subprocess.PIPE,
            preexec_fn=take_the_terminal if is_own_terminal else None,
        )
        os.close(terminal)
        self.output = b""
        self.press("", "unfilled")

    def read(self):
        assert select.select([self.keyboard], [], [], 60)[0], "the program went quiet"
        chunk = os.read(self.keyboard, 1 << 16)
        self.output += chunk
        return chunk

    def press(self, keys, expected):
        started = time.monotonic()
        os.write(self.keyboard, keys.encode())
        output = b""
        while expected.encode() not in output:
            output += self.read()
        print(f"{time.monotonic() - started:.3f} s for {keys!r}")

    def quit(self, is_list_stale=False):
        """Returns all that the program has drawn."""
        os.write(self.keyboard, b"q")
        try:
            while self.read():
                pass
        except OSError:
            pass  # On Linux, this is how a read says that the program has closed the terminal.
        errors = SLOW_FRAME_NOTE.sub("", self.program.stderr.read().decode()).splitlines()
        assert self.program.wait() == 0, errors
        assert ["pages.csv is out of date" in line for line in errors] == [True] * is_list_stale, errors
        os.close(self.keyboard)
        return self.output
