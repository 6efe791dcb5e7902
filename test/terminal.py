"""Runs the built program, $PROGRAM, on a terminal of its own, for the scripts beside this file."""
import contextlib
import fcntl
import os
import pty
import select
import struct
import subprocess
import termios

SECONDS_TO_ANSWER = 30
LEAVES_FULL_SCREEN = b"\x1b[?1049l"


class Run:
    def __init__(self, process, keyboard):
        self.process, self.keyboard = process, keyboard

    def press(self, keys, expected):
        """Types the keys, and waits for the program to write `expected`."""
        os.write(self.keyboard, keys)
        screen = b""
        while expected not in screen:
            assert select.select([self.keyboard], [], [], SECONDS_TO_ANSWER)[0], f"no {expected} after {keys}"
            screen += os.read(self.keyboard, 65536)

    def quit_with(self, keys):
        self.press(keys, LEAVES_FULL_SCREEN)
        assert self.process.wait(SECONDS_TO_ANSWER) == 0


@contextlib.contextmanager
def start(path, columns=80, rows=24):
    keyboard, terminal = pty.openpty()
    fcntl.ioctl(terminal, termios.TIOCSWINSZ, struct.pack("4H", rows, columns, 0, 0))
    process = subprocess.Popen([os.environ["PROGRAM"], path], stdin=terminal, stdout=terminal)
    try:
        yield Run(process, keyboard)
    finally:
        process.kill()
