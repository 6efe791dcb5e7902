#!/usr/bin/env python3
"""Opens a large random plan in the built program, $PROGRAM, visits each page, and saves. Then it
checks the saved thresholds against a calculation of its own, at the speeds around each one."""
import fcntl
import json
import os
import pty
import random
import select
import struct
import subprocess
import termios

STREAMS = ["voices", "speaker", "thumbnails", "screen"]
LEVELS = ["high", "medium", "low"]
STEPS, MEETINGS, MARGIN = 500, 50, 17


def random_plan(rng):
    def by_level(make):
        return {level: make() for level in LEVELS}

    def cost():
        return rng.randrange(2**32)

    def cut(at):
        if rng.random() < 0.05:
            return {rng.choice(["detail", "rate"]): rng.choice(LEVELS)}
        return {"keep": rng.randrange(100) + (STEPS - at) * 130}

    return {
        "steps": [{"stream": rng.choice(STREAMS), "cut": cut(at)} for at in range(STEPS)],
        "costs": {
            stream: {"media": by_level(lambda: by_level(cost)), "overhead": by_level(cost)}
            for stream in STREAMS
        },
        "meetings": [
            {"name": f"Room {at}", "counts": {stream: rng.randrange(2**16) for stream in STREAMS}}
            for at in range(MEETINGS)
        ],
        "caution": {"margin_percent": MARGIN, "wait_seconds": 255},
        "conditions": {"peak_kbps": 2**32 - 1, "seed": 2**32 - 1},
    }


def totals(plan, meeting):
    call = {stream: {"keep": meeting["counts"][stream], "detail": 0, "rate": 0} for stream in STREAMS}

    def cost(stream):
        costs, feed = plan["costs"][stream], call[stream]
        detail, rate = LEVELS[feed["detail"]], LEVELS[feed["rate"]]
        return feed["keep"] * (costs["media"][detail][rate] + costs["overhead"][rate])

    yield sum(map(cost, STREAMS))
    for step in plan["steps"]:
        feed = call[step["stream"]]
        [(side, to)] = step["cut"].items()
        feed[side] = min(feed[side], to) if side == "keep" else max(feed[side], LEVELS.index(to))
        yield sum(map(cost, STREAMS))


def press(keyboard, keys, expected):
    os.write(keyboard, keys)
    screen = b""
    while expected not in screen:
        assert select.select([keyboard], [], [], 30)[0], f"no {expected} after {keys}"
        screen += os.read(keyboard, 65536)


def visit_pages_and_save(path):
    keyboard, terminal = pty.openpty()
    fcntl.ioctl(terminal, termios.TIOCSWINSZ, struct.pack("4H", 50, 200, 0, 0))
    program = subprocess.Popen([os.environ["PROGRAM"], path], stdin=terminal, stdout=terminal)
    try:
        press(keyboard, b"", b"match")
        press(keyboard, b"2", b"overhead")
        press(keyboard, b"3", b"rename")
        press(keyboard, b"4", b"unused")
        press(keyboard, b"5", b"faster")
        press(keyboard, b"6", b"tunnels")
        press(keyboard, b"7", b"soon")
        press(keyboard, b"s", b"Saved")
        press(keyboard, b"q", b"\x1b[?1049l")
        assert program.wait(30) == 0
    finally:
        program.kill()


plan = random_plan(random.Random(1))
with open("plan.json", "w") as file:
    json.dump({"plan": plan}, file)
visit_pages_and_save("plan.json")
with open("plan.json") as file:
    saved = json.load(file)

assert saved["plan"] == plan
assert [entry["meeting"] for entry in saved["thresholds"]] == [m["name"] for m in plan["meetings"]]
for meeting, entry in zip(plan["meetings"], saved["thresholds"]):
    expected, rungs = list(totals(plan, meeting)), entry["rungs"]
    for speed in {total - short for total in expected for short in (0, 1)}:
        by_ladder = next((at for at, total in enumerate(expected) if total <= speed), None)
        by_file = next((rung["rung"] for rung in rungs if rung["down_below_kbps"] <= speed), None)
        assert by_file == by_ladder, (meeting, speed)
    for rung in rungs[:-1]:
        assert rung["up_at_kbps"] == -(-rung["down_below_kbps"] * (100 + MARGIN) // 100)
    assert rungs[-1]["up_at_kbps"] == min(expected)
