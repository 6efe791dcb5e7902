#!/usr/bin/env python3
"""Saves a plan in the built program, $PROGRAM, and then takes its file away, in each way that a real
disk allows. Quitting has to ask, with or without a failed save first, and mustn't hang or write."""
import os
import shutil
import tempfile

import terminal

PLAN = "w/plan.json"


def huge_file(path):
    with open(path, "w") as file:
        file.truncate(1 << 36)


def in_place_of_file(make):
    return lambda: (os.remove(PLAN), make(PLAN))


# Each of these makes a save fail.
BLOCKS = {
    "folder removed": lambda: shutil.rmtree("w"),
    "folder renamed": lambda: os.rename("w", "moved"),
    "folder becomes a file": lambda: (shutil.rmtree("w"), open("w", "w").close()),
    "file becomes a folder": in_place_of_file(os.mkdir),
    "file becomes a pipe": in_place_of_file(os.mkfifo),
    "file becomes a link to itself": in_place_of_file(lambda path: os.symlink("plan.json", path)),
}

CHANGES = {
    "file removed": lambda: os.remove(PLAN),
    "file becomes endless": in_place_of_file(lambda path: os.symlink("/dev/zero", path)),
    "file becomes huge": in_place_of_file(huge_file),
}


def listing():
    paths = [f"{folder}/{name}" for folder, folders, files in os.walk(".") for name in folders + files]
    return {path: (stat.st_ino, stat.st_mode, stat.st_size) for path in paths for stat in [os.lstat(path)]}


def check(name, spoil, keys):
    print(name, keys, flush=True)
    with tempfile.TemporaryDirectory(dir=top) as folder:
        os.chdir(folder)
        os.mkdir("w")
        with terminal.start(PLAN) as run:
            run.press(b"", b"sample")
            run.press(b"s", b"Saved")
            spoil()
            before = listing()
            run.press(keys, b"changes?")
            run.quit_with(b"d")
            assert listing() == before


top = os.getcwd()
for name, spoil in BLOCKS.items():
    check(name, spoil, b"sq")
for name, spoil in (BLOCKS | CHANGES).items():
    for keys in (b"q", b"\x03"):
        check(name, spoil, keys)
