"""Runs the built program, and reads its plans."""

import json
import math
import os
import subprocess

from support.entries import NAMES, TOLERANCE


def run(notes, *args):
    """The notes go to its standard input. It has to print a plan, and no error."""
    ran = subprocess.run([os.environ["PROGRAM"], *args], input=notes, capture_output=True, text=True)
    assert ran.returncode in (0, 1) and not ran.stderr, ran.stderr
    return ran


def plan_of(notes, *args):
    return json.loads(run(notes, "--json", *args).stdout)


def plans(rooms, tape=None):
    """Takes each room's notes, and returns each room's plan."""
    options = ["--tape", str(tape)] if tape else []
    return plan_of(f"tolerance {TOLERANCE}\n" + "".join(rooms), *options)["rooms"]


def point(position):
    return complex(position["x"], position["y"])


def corners_of(room):
    return [point(corner["at"]) for corner in room["corners"]]


def conflicts(room):
    return sum(each["length"]["verdict"] == "conflicting" for each in room["lengths"])


def pairs_in(entries):
    return [tuple(sorted(NAMES.index(each[key]) for key in ("start", "end"))) for each in entries]


def shown_mm(room, pair):
    """To the nearest millimeter, from the printed tenths."""
    a, b = (room["corners"][i]["at"] for i in pair)
    return (math.isqrt(sum(round(10 * (a[axis] - b[axis])) ** 2 for axis in "xy")) + 5) // 10


def is_check(room):
    return any(each["why"].startswith("optional") for each in room["measure_next"])
