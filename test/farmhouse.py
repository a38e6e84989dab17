#!/usr/bin/env python3
"""Measures made-up farmhouses, saves the notes with the Python notebook, and checks the built program's plans.

The checks only use the printed plan and the true house, and none of the program's own geometry.
"""

import itertools
import json
import math
import random
import sys

sys.dont_write_bytecode = True

from support.entries import TOLERANCE
from support.houses import farmhouse, saved
from support.overlapping import check_overlaps
from support.plane import cross, unit
from support.program import point, run



def check_saved(notebook):
    path = saved(notebook)
    before = path.read_bytes()
    ran = run("", "--json", path)
    assert path.read_bytes() == before
    plan = json.loads(ran.stdout)
    conflicts = check(notebook, plan)
    overlaps = check_overlaps(plan)
    is_settled = conflicts == 0 and not overlaps and all(room["status"] == "resolved" for room in plan["rooms"])
    assert ran.returncode == (0 if is_settled else 1)
    return plan, is_settled


def check(notebook, plan):
    """Checks what has to hold for any notes, and returns the number of conflicting lengths."""
    verdicts, openings = [], {}

    def check_length(shown, recorded, distance):
        assert shown["recorded_mm"] == recorded
        if shown["verdict"] == "matched":
            assert abs(distance - recorded) <= TOLERANCE + 0.5
        verdicts.append(shown["verdict"])

    for room, shown in zip(notebook.rooms, plan["rooms"], strict=True):
        at = {corner["name"]: point(corner["at"]) for corner in shown["corners"]}
        outline = [at[name] for name in room.corners]
        area = sum(cross(outline[i - 1], corner) for i, corner in enumerate(outline)) / 2
        assert math.isclose(shown["area_mm2"], area, rel_tol=1e-3)
        for length, line in zip(room.lengths, shown["lengths"], strict=True):
            check_length(line["length"], length.mm, abs(at[length.start] - at[length.end]))
        for door, line in zip(room.doors, shown["doors"], strict=True):
            near = far = beyond = math.nan
            if "opening" in line:
                near, far, beyond = (point(line["opening"][key]) for key in ("near", "far", "beyond"))
                wall = at[door.end] - at[door.start]
                assert all(abs(cross(unit(wall), jamb - at[door.start])) < 0.5 for jamb in (near, far))
                assert abs(far - at[door.start]) < abs(wall) + 0.5
                openings.setdefault(door.name, []).append((shown["group"], near, far, beyond))
            check_length(line["offset"], door.offset, abs(near - at[door.start]))
            check_length(line["width"], door.width, abs(far - near))
            check_length(line["depth"], door.depth, abs(beyond - near))

    for sides in openings.values():
        for (group, _, _, beyond), (other_group, near, far, _) in itertools.permutations(sides, 2):
            assert group == other_group and beyond in (near, far)
    return verdicts.count("conflicting")


def check_honest_house(seed, columns, rows):
    notebook, truth = farmhouse(random.Random(seed), columns, rows)
    plan, is_settled = check_saved(notebook)
    assert is_settled, f"seed {seed}"
    origin, toward = truth["room0.0"][:2]
    for room in plan["rooms"]:
        assert room["group"] == 1 and room["is_position_firm"]
        for corner, true in zip(room["corners"], truth[room["name"]]):
            # The first wall's direction is only known to about 1%, and the whole house turns with it.
            expected = (true - origin) / unit(toward - origin)
            assert abs(point(corner["at"]) - expected) < 30 + abs(expected) / 100, f"seed {seed}"


def check_careless_house(seed):
    rng = random.Random(seed)
    notebook, _ = farmhouse(rng, 3, 2)
    for room in notebook.rooms:
        room.lengths = [length for length in room.lengths if rng.random() < 0.85]
        for length in room.lengths:
            length.mm += rng.choice([0] * 15 + [12, 90, -900])
        for door in room.doors:
            door.offset += rng.choice([0] * 15 + [90, 3000])
            door.width += rng.choice([0] * 30 + [20])
    check_saved(notebook)


if __name__ == "__main__":
    for seed in range(20):
        check_honest_house(seed, 1 + seed % 4, 1 + seed % 3)
        check_careless_house(seed)
    check_honest_house(0, 10, 10)
