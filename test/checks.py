#!/usr/bin/env python3
"""Draws rooms, and works out for itself which optional check each should be offered. Then it misreads a wall, and
takes every check.

It shares no geometry with the program. README.md gives what this prints. To try more rooms than the gate does, give
a number to multiply them by.
"""

import random
import sys
from collections import Counter

sys.dont_write_bytecode = True

from support.entries import blocked_line, length_line, room_line, true_mm
from support.flexing import checking, could_flex, unchecked
from support.plane import all_pairs, can_measure, is_wall
from support.program import corners_of, is_check, pairs_in, plans, shown_mm
from support.rooms import draw, enough_pairs, plain
from support.visits import follow_advice

FIRST = "optional; as yet, no length here is checked by another"
FURTHER = "optional; it would check a length that no other does"


def honest_room(seed):
    """Returns the notes, in which some lengths are taken twice, and the diagonals that are blocked."""
    rng = random.Random(seed)
    outline = draw(rng, plain, 10)
    pairs = enough_pairs(rng, outline)
    pairs = [pair for pair in pairs if rng.random() < 0.93] + rng.sample(pairs, rng.choice([0, 0, 1, 2]))
    diagonals = [pair for pair in all_pairs(outline) if not is_wall(outline, *pair)]
    blocked = [pair for pair in diagonals if rng.random() < 0.15]
    lines = [length_line(outline, *pair) for pair in pairs] + [blocked_line(*pair) for pair in blocked]
    return room_line(seed, outline) + "".join(rng.sample(lines, len(lines))), blocked


def check_offer(notes, blocked, room, tape):
    """Returns the words of the offer, if there is one."""
    if room["status"] != "resolved":
        assert not is_check(room), f"an unresolved room is offered a check in\n{notes}"
        return "unresolved"

    shown, measured = corners_of(room), pairs_in(room["lengths"])
    in_sight = [pair for pair in all_pairs(shown) if pair not in measured + blocked and can_measure(shown, *pair)]
    doubtful, useful = unchecked(len(shown), measured), checking(len(shown), measured, in_sight)
    useful.sort(key=lambda pair: abs(shown[pair[0]] - shown[pair[1]]))
    if tape and useful and not is_wall(shown, *useful[-1]):
        useful = [pair for pair in useful if not is_wall(shown, *pair) and shown_mm(room, pair) <= tape]

    context = f"with a tape of {tape} in\n{notes}"
    if not useful:
        assert not room["measure_next"], f"a check is offered that's of no use, {context}"
        return "none would help" if doubtful else "all checked"

    why = FIRST if len(doubtful) == len(measured) else FURTHER
    assert [each["why"] for each in room["measure_next"]] == [why], f"{useful[-1]} would be a check, {context}"
    (asked,) = pairs_in(room["measure_next"])
    assert asked in useful and shown_mm(room, asked) == shown_mm(room, useful[-1]), f"{asked} is offered {context}"
    return why


def check_offers(count):
    endings, drawn = Counter(), [honest_room(seed) for seed in range(count)]
    for tape in None, 4000:
        rooms = plans((notes for notes, _ in drawn), tape)
        endings.update(check_offer(*each, room, tape) for each, room in zip(drawn, rooms, strict=True))
    print(dict(endings))
    assert all(endings[each] >= count // 10 for each in (FIRST, FURTHER, "all checked", "none would help"))


class Visit:
    """Starts with the walls of a room of six or eight corners, one of which is misread by 100 to 400 mm."""

    def __init__(self, seed):
        rng, self.outline = random.Random(seed), []
        while len(self.outline) not in (6, 8):
            self.outline = draw(rng, plain, 8)
        walls = [pair for pair in all_pairs(self.outline) if is_wall(self.outline, *pair)]
        self.misread, slip = rng.choice(walls), rng.randint(100, 400)
        self.notes = room_line(seed, self.outline)
        for pair in walls:
            self.notes += length_line(self.outline, *pair, true_mm(self.outline, *pair) + slip * (pair == self.misread))

    def follow(self, room):
        """Takes one round of advice, or returns how the visit ends."""
        measured, asked = pairs_in(room["lengths"]), pairs_in(room["measure_next"])
        if set(asked) & set(measured):
            return "noticed"
        for start, end in asked:
            is_clear = can_measure(self.outline, start, end)
            self.notes += length_line(self.outline, start, end) if is_clear else blocked_line(start, end)
        if asked:
            return None
        if room["status"] != "resolved":
            return "unresolved"

        shown = corners_of(room)
        left = [pair for pair in all_pairs(shown) if can_measure(shown, *pair) and can_measure(self.outline, *pair)]
        if self.misread not in unchecked(len(shown), measured):
            return "passed, though it was checked"
        is_checkable = not could_flex(len(shown), set(measured + left) - {self.misread})
        assert not is_checkable, f"{self.misread} is misread, and could still be checked in\n{self.notes}"
        return "passed, as nothing could check it"


def check_slips(count):
    endings = follow_advice([Visit(seed) for seed in range(count)])
    print(f"{count} rooms with a misread wall: {dict(endings)}")
    assert endings["noticed"] >= 0.8 * count


if __name__ == "__main__":
    scale = int(sys.argv[1]) if len(sys.argv) > 1 else 1
    check_offers(400 * scale)
    check_slips(200 * scale)
