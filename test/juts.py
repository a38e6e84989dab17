#!/usr/bin/env python3
"""Draws rooms, notes their juts rightly or wrongly, and compares each plan with the drawing and with the plan
that has no juts line.

It shares no geometry with the program. To try more rooms than the gate does, give a number to multiply them by.
"""

import random
import sys
from collections import Counter

sys.dont_write_bytecode = True

from support.entries import TOLERANCE, juts_line
from support.judging import check_drawing, check_juts_line
from support.plane import inward
from support.program import conflicts, plans
from support.rooms import barely_measured_room, fussy_room, measure, plain_room, with_doors


def true_juts(rng, outline):
    """A corner that's nearly straight may be noted either way."""
    depths = [inward(outline, i) for i in range(len(outline))]
    juts = {i for i, mm in enumerate(depths) if (mm > 0) != (abs(mm) <= 10 * TOLERANCE and rng.random() < 0.5)}
    return juts if len(outline) - len(juts) >= 3 else {i for i, mm in enumerate(depths) if mm > 0}


def wrong_juts(rng, outline):
    juts = true_juts(rng, outline) ^ set(rng.sample(range(len(outline)), rng.randint(1, 2)))
    return set(sorted(juts)[: len(outline) - 3])


def check_rooms(seeds, slips, kind, note):
    drawings = [measure(seed, slips, kind) for seed in seeds]
    lines = [note(random.Random(seed), drawing.outline) for seed, drawing in zip(seeds, drawings)]
    plain_rooms = plans(each.notes for each in drawings)
    for drawing, juts in zip(drawings, lines):
        drawing.notes += juts_line(juts)

    endings, rooms = Counter(), plans(each.notes for each in drawings)
    for drawing, juts, plain, room in zip(drawings, lines, plain_rooms, rooms, strict=True):
        assert conflicts(room) <= conflicts(plain), f"more lengths conflict for\n{drawing.notes}"
        if check_juts_line(drawing.notes, juts, room):
            # A slip that passes for a good length can bend a room away from its true juts.
            is_excused = note is wrong_juts or conflicts(plain) < len(drawing.misread)
            assert is_excused, f"a good line is blamed in\n{drawing.notes}"
            for key in "corners", "area_mm2", "measure_next":
                assert room[key] == plain[key], f"the line changed {key} for\n{drawing.notes}"
            endings["conflicting"] += 1
        elif note is true_juts:
            endings[check_drawing(drawing, room)] += 1
            endings["settled by the line"] += (plain["status"], room["status"]) == ("unresolved", "resolved")
    return endings


def check_doors(seeds):
    lines = [true_juts(random.Random(seed), measure(seed, 0, plain_room).outline) for seed in seeds]
    rooms = [with_doors(seed) + juts_line(juts) for seed, juts in zip(seeds, lines)]
    for notes, juts, room in zip(rooms, lines, plans(rooms), strict=True):
        assert not check_juts_line(notes, juts, room), f"a good line is blamed in\n{notes}"
        assert not any("conflict" in door for door in room["doors"]), f"a good door is blamed in\n{notes}"


if __name__ == "__main__":
    scale = int(sys.argv[1]) if len(sys.argv) > 1 else 1
    check_doors(range(500 * scale))
    for kind, slips, note, count, ending, least in [
        (plain_room, 0, true_juts, 800, "resolved", 0.5),
        (plain_room, 1, true_juts, 300, "resolved", 0.12),
        (fussy_room, 0, true_juts, 800, "settled by the line", 0.05),
        (barely_measured_room, 0, true_juts, 150, "resolved", 0.03),
        (plain_room, 0, wrong_juts, 120, "conflicting", 0.7),
        (plain_room, 1, wrong_juts, 50, "conflicting", 0.7),
    ]:
        endings = check_rooms(range(count * scale), slips, kind, note)
        print(f"{kind.__name__}, {slips} slips, {note.__name__}: {dict(endings)}")
        assert endings[ending] / (count * scale) >= least and not endings["blamed a good length"]
