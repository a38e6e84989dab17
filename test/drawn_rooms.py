#!/usr/bin/env python3
"""Draws thousands of rooms, misreads some of their lengths, and compares each plan with the drawing.

It shares no geometry with the program. To try more rooms than the gate does, give a number to multiply them by.
"""

import sys
from collections import Counter
from concurrent.futures import ThreadPoolExecutor

sys.dont_write_bytecode = True

from support.judging import check_drawing
from support.program import plans
from support.rooms import barely_measured_room, fussy_room, measure, plain_room, with_doors


def check_rooms(seeds, slips, kind):
    drawings = [measure(seed, slips, kind) for seed in seeds]
    rooms = plans(each.notes for each in drawings)
    return Counter(check_drawing(*pair) for pair in zip(drawings, rooms, strict=True))


def check_doors(seeds):
    rooms = [with_doors(seed) for seed in seeds]
    blamed = [notes for notes, room in zip(rooms, plans(rooms)) if any("conflict" in door for door in room["doors"])]
    assert len(blamed) <= len(rooms) // 10_000, f"{len(blamed)} rooms have a good door blamed, such as\n{blamed[0]}"


# Only 1 fussy room in 4,000 was once resolved to the wrong shape, so these are always tried.
HARD_SEEDS = [9324, 13988, 15420, 16549, 18927, 19408, 25239, 26822]

if __name__ == "__main__":
    scale = int(sys.argv[1]) if len(sys.argv) > 1 else 1
    assert "blamed a good length" not in check_rooms(HARD_SEEDS, 0, fussy_room)
    check_doors(range(1000 * scale))
    batches = [
        (plain_room, 0, 2000, 0.5),
        (plain_room, 1, 3000, 0.12),
        (plain_room, 2, 400, 0.07),
        (fussy_room, 0, 3000, 0.4),
        (barely_measured_room, 0, 600, 0.03),
    ]
    with ThreadPoolExecutor() as pool:
        runs = [pool.submit(check_rooms, range(count * scale), slips, kind) for kind, slips, count, _ in batches]

    for (kind, slips, count, least_resolved), run in zip(batches, runs):
        endings = run.result()
        print(f"{kind.__name__}, {slips} slips: {dict(endings)}")

        # Doubting every room wouldn't pass. README.md says how often the search misses a shape.
        assert endings["resolved"] / (count * scale) >= least_resolved
        assert endings["blamed a good length"] <= count * scale // 10_000
