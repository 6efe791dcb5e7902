#!/usr/bin/env python3
"""Saves a plan in the built program, $PROGRAM, and then takes its file away, in each way that a real
disk allows. Quitting has to ask, with or without a failed save first, and mustn't hang or write."""
import fcntl
import os
import pty
import select
import shutil
import struct
import subprocess
import tempfile
import termios

PLAN = "w/plan.json"


def huge_file(path):
    with open(path, "w") as file:
        file.truncate(1 << 36)


def in_place_of_file(make):
    return lambda: (os.remove(PLAN), make(PLAN))


# Each of these makes a save fail.
BLOCKS = {
    "folder removed": lambda: shutil.rmtree("w"),
    "folder renamed": lambda: os.rename("w", "moved"),
    "folder becomes a file": lambda: (shutil.rmtree("w"), open("w", "w").close()),
    "file becomes a folder": in_place_of_file(os.mkdir),
    "file becomes a pipe": in_place_of_file(os.mkfifo),
    "file becomes a link to itself": in_place_of_file(lambda path: os.symlink("plan.json", path)),
}

CHANGES = {
    "file removed": lambda: os.remove(PLAN),
    "file becomes endless": in_place_of_file(lambda path: os.symlink("/dev/zero", path)),
    "file becomes huge": in_place_of_file(huge_file),
}


def press(keyboard, keys, expected):
    os.write(keyboard, keys)
    screen = b""
    while expected not in screen:
        assert select.select([keyboard], [], [], 30)[0], f"no {expected} after {keys}"
        screen += os.read(keyboard, 65536)


def listing():
    paths = [f"{folder}/{name}" for folder, folders, files in os.walk(".") for name in folders + files]
    return {path: (stat.st_ino, stat.st_mode, stat.st_size) for path in paths for stat in [os.lstat(path)]}


def check(name, spoil, keys):
    print(name, keys, flush=True)
    with tempfile.TemporaryDirectory(dir=top) as folder:
        os.chdir(folder)
        os.mkdir("w")
        keyboard, terminal = pty.openpty()
        fcntl.ioctl(terminal, termios.TIOCSWINSZ, struct.pack("4H", 24, 80, 0, 0))
        program = subprocess.Popen([os.environ["PROGRAM"], PLAN], stdin=terminal, stdout=terminal)
        try:
            press(keyboard, b"", b"sample")
            press(keyboard, b"s", b"Saved")
            spoil()
            before = listing()
            press(keyboard, keys, b"changes?")
            press(keyboard, b"d", b"\x1b[?1049l")
            assert program.wait(30) == 0 and listing() == before
        finally:
            program.kill()


top = os.getcwd()
for name, spoil in BLOCKS.items():
    check(name, spoil, b"sq")
for name, spoil in (BLOCKS | CHANGES).items():
    for keys in (b"q", b"\x03"):
        check(name, spoil, keys)
