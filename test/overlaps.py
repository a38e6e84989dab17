#!/usr/bin/env python3
"""Joins drawn rooms by doors in any place, and works out from each printed plan what overlaps.

It uses exact fractions, and shares no geometry with the program. To try more houses than the gate
does, give a number to multiply them by.
"""

import random
import sys

sys.dont_write_bytecode = True

from support.entries import door_line, length_line, room_line, true_mm
from support.overlapping import check_overlaps
from support.plane import all_pairs, can_measure, is_wall
from support.program import plan_of, run
from support.rooms import draw, plain

HINT = "Check which corner each door was measured from, and that corners run counterclockwise."


def box(rng):
    """A rectangle of round sizes, so that walls and corners of different rooms coincide."""
    scale = rng.choice([500, 1000])
    width, depth = rng.sample([3 * scale, 4 * scale], 2)
    return [0, width, complex(width, depth), depth * 1j]


def jumbled_house(rng, house):
    """Returns each room's notes. Most rooms are resolved and joined in a tree, but some doors make a loop.

    Other doors have just one side, and may run past the end of their wall.
    """
    sketch = rng.choice([plain, plain, box])
    outlines = [draw(rng, sketch, 10) for _ in range(rng.randint(2, 6))]
    rooms = []
    for number, outline in enumerate(outlines):
        notes, has_diagonals = room_line(f"{house}.{number}", outline), rng.random() < 0.93
        for start, end in all_pairs(outline):
            if is_wall(outline, start, end) or has_diagonals and can_measure(outline, start, end):
                notes += length_line(outline, start, end)
        rooms.append(notes)

    joined = [(number, rng.randrange(number)) for number in range(1, len(rooms))]
    joined += [rng.sample(range(len(rooms)), 2)] * (rng.random() < 0.1)
    joined += [[rng.randrange(len(rooms))] for _ in range(rng.randrange(12))]
    rng.shuffle(joined)
    for door, sides in enumerate(joined):
        depth = rng.choice([0, 100])
        for number in sides:
            outline = outlines[number]
            walls = [(i - 1) % len(outline) for i, corner in enumerate(outline) if abs(corner - outline[i - 1]) > 900]
            start = rng.choice(walls)
            start, end = rng.sample([start, (start + 1) % len(outline)], 2)
            offset = rng.randrange(0, true_mm(outline, start, end) - 800, 100)
            offset += rng.randrange(200) if len(sides) == 1 else 0
            rooms[number] += door_line(f"{house}-{door}", start, end, offset, 800, depth)
    return rooms


def check_houses(seed):
    """The rooms of several houses are shuffled together, so the order of the notes isn't that of the groups."""
    rng = random.Random(seed)
    rooms = [room for house in range(20) for room in jumbled_house(rng, house)]
    notes = f"tolerance {rng.choice([2, 5, 10])}\n" + "".join(rng.sample(rooms, len(rooms)))
    lines = check_overlaps(plan_of(notes))

    text = run(notes)
    part = "Overlaps:\n" + "".join(f"  {line}\n" for line in [*lines, HINT])
    assert text.returncode == 1 and text.stdout.split("\n\n")[-2] + "\n" == part, f"seed {seed}"
    return lines


if __name__ == "__main__":
    scale = int(sys.argv[1]) if len(sys.argv) > 1 else 1
    lines = [line for seed in range(10 * scale) for line in check_houses(seed)]
    for kind in "Rooms", "Doors":
        assert sum(line.startswith(kind) for line in lines) > 100 * scale
