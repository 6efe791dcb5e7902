#!/usr/bin/env python3
"""Opens a large random plan in the built program, $PROGRAM, visits each page, and saves. Then it
checks the saved thresholds against a calculation of its own, at the speeds around each one. It does
so with full lists of levels, and again with a file in the old form."""
import json
import random

import terminal

STREAMS = ["voices", "speaker", "thumbnails", "screen"]
OLD_LEVELS = ["high", "medium", "low"]
STEPS, MEETINGS, MARGIN = 500, 50, 17


def random_plan(rng, levels):
    """`levels` gives the names in a stream's list of details or rates."""

    def cost():
        return rng.randrange(2**32)

    def costs(details, rates):
        return {
            "details": details,
            "rates": rates,
            "media": {detail: {rate: cost() for rate in rates} for detail in details},
            "overhead": {rate: cost() for rate in rates},
        }

    def step(at):
        stream = rng.choice(STREAMS)
        if rng.random() < 0.05:
            side = rng.choice(["detail", "rate"])
            return {"stream": stream, "cut": {side: rng.choice(levels(stream, side))}}
        return {"stream": stream, "cut": {"keep": rng.randrange(100) + (STEPS - at) * 130}}

    return {
        "steps": [step(at) for at in range(STEPS)],
        "costs": {stream: costs(levels(stream, "detail"), levels(stream, "rate")) for stream in STREAMS},
        "meetings": [
            {"name": f"Room {at}", "counts": {stream: rng.randrange(2**16) for stream in STREAMS}}
            for at in range(MEETINGS)
        ],
        "caution": {"margin_percent": MARGIN, "wait_seconds": 255, "settle_seconds": 255},
        "conditions": {"peak_kbps": 2**32 - 1, "seed": 2**32 - 1},
    }


def ladder(plan, meeting):
    """Yields each rung's total, and what's received there."""
    costs = plan["costs"]
    call = {
        stream: {"count": count, "detail": costs[stream]["details"][0], "rate": costs[stream]["rates"][0]}
        for stream, count in meeting["counts"].items()
    }

    def cost(stream):
        prices, feed = costs[stream], call[stream]
        return feed["count"] * (prices["media"][feed["detail"]][feed["rate"]] + prices["overhead"][feed["rate"]])

    yield sum(map(cost, STREAMS)), call
    for step in plan["steps"]:
        feed = dict(call[step["stream"]])
        [(side, to)] = step["cut"].items()
        if side == "keep":
            feed["count"] = min(feed["count"], to)
        elif feed["count"] > 0:
            feed[side] = max(feed[side], to, key=costs[step["stream"]][side + "s"].index)
        call = {**call, step["stream"]: feed}
        yield sum(map(cost, STREAMS)), call


def visit_pages_and_save(path, notice):
    with terminal.start(path, columns=200, rows=50) as run:
        run.press(b"", notice)
        run.press(b"2", b"overhead")
        run.press(b"3", b"rename")
        run.press(b"4", b"unused")
        run.press(b"5", b"faster")
        run.press(b"6", b"tunnels")
        run.press(b"7", b"soon")
        run.press(b"s", b"Saved")
        run.quit_with(b"q")


def saved_from(plan, notice):
    with open("plan.json", "w") as file:
        json.dump({"plan": plan}, file)
    visit_pages_and_save("plan.json", notice)
    with open("plan.json") as file:
        return json.load(file)


def check_thresholds(plan, thresholds):
    assert [entry["meeting"] for entry in thresholds] == [m["name"] for m in plan["meetings"]]
    for meeting, entry in zip(plan["meetings"], thresholds):
        (expected, calls), rungs = zip(*ladder(plan, meeting)), entry["rungs"]
        for speed in {total - short for total in expected for short in (0, 1)}:
            by_ladder = next((at for at, total in enumerate(expected) if total <= speed), None)
            by_file = next((rung["rung"] for rung in rungs if rung["down_below_kbps"] <= speed), None)
            assert by_file == by_ladder, (meeting, speed)
        for rung in rungs[:-1]:
            assert rung["up_at_kbps"] == -(-rung["down_below_kbps"] * (100 + MARGIN) // 100)
        assert rungs[-1]["up_at_kbps"] == min(expected)
        assert all(rung["receives"] == calls[rung["rung"]] for rung in rungs)


plan = random_plan(random.Random(1), lambda stream, side: [f"{stream[:4]} {side[:3]} {n}" for n in "52817364"])
saved = saved_from(plan, b"match")
assert saved["plan"] == plan
check_thresholds(plan, saved["thresholds"])

# The same draws make the same plan, whatever its levels are called.
old_plan = random_plan(random.Random(1), lambda stream, side: OLD_LEVELS)
for costs in old_plan["costs"].values():
    del costs["details"], costs["rates"]
del old_plan["caution"]["settle_seconds"]
saved = saved_from(old_plan, b"names")
plan = random_plan(random.Random(1), lambda stream, side: saved["plan"]["costs"][stream][side + "s"])
plan["caution"]["settle_seconds"] = 0
assert saved["plan"] == plan
check_thresholds(plan, saved["thresholds"])
