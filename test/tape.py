#!/usr/bin/env python3
"""Draws rooms and houses, and compares each plan that has --tape with the one that hasn't.

It shares no geometry with the program. To try more rooms than the gate does, give a number to multiply them by.
"""

import random
import sys
from collections import Counter

sys.dont_write_bytecode = True

from support.flexing import checking
from support.houses import farmhouse, saved
from support.plane import all_pairs, can_measure, is_wall
from support.program import corners_of, is_check, pairs_in, plans, shown_mm
from support.rooms import barely_measured_room, fussy_room, measure, plain_room, with_doors

TAPES = [1, 2000, 3500, 5000, 1_000_000]


def check_room(plain, room, tape):
    """Returns what the tape did to the advice."""
    context = f"with a tape of {tape} in {room}"
    assert {**room, "measure_next": None} == {**plain, "measure_next": None}, f"more than the advice changed {context}"

    shown, measured = corners_of(room), pairs_in(room["lengths"])
    unmeasured = [pair for pair in all_pairs(shown) if pair not in measured]
    diagonals = [pair for pair in unmeasured if not is_wall(shown, *pair)]
    too_long = {pair for pair in diagonals if shown_mm(room, pair) > tape}
    asked = pairs_in(room["measure_next"])
    assert not too_long.intersection(asked), f"a diagonal is out of reach {context}"
    if not too_long.intersection(pairs_in(plain["measure_next"])):
        assert room == plain, f"advice that was within reach changed {context}"
        return "unchanged"

    for each, pair in zip(plain["measure_next"], pairs_in(plain["measure_next"])):
        if pair in measured or each["why"].startswith("this wall"):
            assert each in room["measure_next"], f"{each} is left out {context}"

    in_sight = [pair for pair in diagonals if pair not in too_long and can_measure(shown, *pair)]
    if is_check(plain):
        in_sight = checking(len(shown), measured, in_sight)
    assert asked or not in_sight, f"{in_sight} could be taken {context}"
    if is_check(plain) and asked:
        assert is_check(room) and len(asked) == 1 and asked[0] in diagonals, context
        assert all(shown_mm(room, pair) <= shown_mm(room, asked[0]) for pair in in_sight), context
    return "replaced" if asked else "left with none"


def check_rooms(notes):
    endings, plain = Counter(), plans(notes)
    for tape in TAPES:
        endings.update(check_room(*pair, tape) for pair in zip(plain, plans(notes, tape), strict=True))
    return endings


def half_measured_house(seed, side):
    """Its doors bend its rooms, so that they aren't shown as their own lengths would have them."""
    rng = random.Random(seed)
    notebook, _ = farmhouse(rng, side, side)
    for room in notebook.rooms:
        room.lengths = [length for length in room.lengths if rng.random() < 0.8]
    return saved(notebook).read_text().split("\n", 1)[1]  # `plans` gives the tolerance.


if __name__ == "__main__":
    scale = int(sys.argv[1]) if len(sys.argv) > 1 else 1
    endings = check_rooms([with_doors(seed) for seed in range(100 * scale)])
    for kind, slips, count in [
        (plain_room, 0, 300),
        (plain_room, 1, 60),
        (fussy_room, 0, 100),
        (barely_measured_room, 0, 30),
    ]:
        endings += check_rooms([measure(seed, slips, kind).notes for seed in range(count * scale)])
    for seed in range(2 * scale):
        endings += check_rooms([half_measured_house(seed, 3)])

    print(dict(endings))
    assert endings["replaced"] >= 300 * scale and endings["left with none"] >= 300 * scale
