#!/usr/bin/env python3
"""Draws rooms with a chimney breast or a bay, and follows the advice in each until it's resolved or there's none.

README.md gives what this prints. To try more rooms than the gate does, give a number to multiply them by.
"""

import math
import random
import sys
from collections import Counter

sys.dont_write_bytecode = True

from support.entries import NAMES, blocked_line, juts_line, length_line, reading, room_line
from support.judging import check_juts_line, is_same_shape
from support.plane import all_pairs, can_measure, inward, is_wall, unit
from support.program import corners_of, pairs_in, plans
from support.rooms import draw
from support.visits import follow_advice


def chimney_breast(rng, width):
    depth = rng.uniform(200, 600) * 1j
    return [0, depth, width + depth, width]


def bay(rng, width):
    depth, slant = rng.uniform(400, 1000) * -1j, rng.choice([0, 0.2, 0.3]) * width
    return [0, slant + depth, width - slant + depth, width]


def parlor(rng):
    """A crooked rectangle with a chimney breast, a bay, or one of each."""
    width, depth = rng.uniform(2800, 6500), rng.uniform(2800, 6500)
    box, outline = [0, width, complex(width, depth), depth * 1j], []
    features = rng.choice([[chimney_breast], [bay], [chimney_breast, bay]])
    feature_by_wall = dict(zip(rng.sample(range(4), len(features)), features))
    for i, corner in enumerate(box):
        wall = box[(i + 1) % 4] - corner
        outline.append(corner)
        if i in feature_by_wall:
            start, end = rng.uniform(0.15, 0.38) * abs(wall), rng.uniform(0.62, 0.85) * abs(wall)
            outline += [corner + unit(wall) * (start + spot) for spot in feature_by_wall[i](rng, end - start)]
    most, first = rng.choice([5, 30, 70]), rng.randrange(len(outline))
    outline = outline[first:] + outline[:first]
    return [corner + complex(rng.uniform(-most, most), rng.uniform(-most, most)) for corner in outline]


class Visit:
    """Starts with a room's walls and its juts. Any reading may be off by the whole tolerance.

    `clutter` is the chance that furniture is in the way of a diagonal. One that proves longer than the `tape` is
    noted as blocked too.
    """

    def __init__(self, seed, clutter, tape):
        self.rng, self.clutter, self.tape = random.Random(seed), clutter, tape or math.inf
        self.outline = draw(self.rng, parlor, 12)
        corners = range(len(self.outline))
        self.juts = {i for i in corners if inward(self.outline, i) > 0}
        self.notes = room_line(seed, self.outline) + juts_line(self.juts)
        self.tried, self.was_blocked, self.rounds = set(), False, 0
        for i in corners:
            self.take(*sorted([i, (i + 1) % len(corners)]))

    def take(self, start, end):
        assert (start, end) not in self.tried, f"{NAMES[start]}-{NAMES[end]} is asked for again in\n{self.notes}"
        self.tried.add((start, end))
        mm = abs(self.outline[start] - self.outline[end])
        is_possible = can_measure(self.outline, start, end) and mm <= self.tape
        if is_wall(self.outline, start, end) or is_possible and self.rng.random() >= self.clutter:
            self.notes += length_line(self.outline, start, end, reading(self.rng, mm))
        else:
            self.notes += blocked_line(start, end)
            self.was_blocked = True

    def follow(self, room):
        """Takes one round of advice, or returns how the visit ends."""
        assert not check_juts_line(self.notes, self.juts, room), f"a good line is blamed in\n{self.notes}"
        if room["status"] == "resolved":
            assert is_same_shape(corners_of(room), self.outline), f"the wrong shape is resolved for\n{self.notes}"
            return "resolved"
        if not room["measure_next"]:
            return "stalled"
        self.rounds += 1
        for pair in pairs_in(room["measure_next"]):
            self.take(*pair)


def share_resolved(count, clutter, tape=None):
    visits = [Visit(seed, clutter, tape) for seed in range(count)]
    endings = follow_advice(visits, tape)
    print(f"{count} rooms, with clutter {clutter} and tape {tape}: {dict(endings)}")
    print(f"  {sum(each.was_blocked for each in visits)} had a diagonal that proved blocked")
    print(f"  rooms by rounds of advice: {dict(sorted(Counter(each.rounds for each in visits).items()))}")
    return endings["resolved"] / count


def share_within_reach(count, tape):
    """Many rooms are too large for a tape, so this takes every diagonal that it can, to see how many are not."""
    visits = [Visit(seed, 0, tape) for seed in range(count)]
    for visit in visits:
        for pair in all_pairs(visit.outline):
            if pair not in visit.tried:
                visit.take(*pair)

    resolved = sum(room["status"] == "resolved" for room in plans(each.notes for each in visits))
    print(f"  taking every diagonal within reach resolved {resolved}")
    return resolved / count


if __name__ == "__main__":
    scale = int(sys.argv[1]) if len(sys.argv) > 1 else 1
    assert share_resolved(500 * scale, clutter=0) == 1
    assert share_resolved(100 * scale, clutter=0.25) >= 0.85
    assert share_resolved(100 * scale, clutter=0, tape=5000) >= 0.95 * share_within_reach(100 * scale, tape=5000)
