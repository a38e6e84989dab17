"""Writes the lines of the notes. A corner is given by its position in its room."""

import math

from support.plane import is_wall

TOLERANCE = 5
NAMES = "ABCDEFGHIJKLMN"


def room_line(name, outline):
    return f"room {name} {' '.join(NAMES[: len(outline)])}\n"


def length_line(outline, start, end, mm=None):
    """A wall or a diagonal, which has its true length unless it's given another."""
    kind = "wall" if is_wall(outline, start, end) else "diagonal"
    return f"{kind} {NAMES[start]} {NAMES[end]} {true_mm(outline, start, end) if mm is None else mm}\n"


def door_line(name, start, end, offset, width, depth):
    return f"door {name} {NAMES[start]} {NAMES[end]} {offset} {width} {depth}\n"


def blocked_line(start, end):
    return f"blocked {NAMES[start]} {NAMES[end]}\n"


def juts_line(juts):
    return " ".join(["juts", *(NAMES[i] for i in sorted(juts))]) + "\n"


def true_mm(outline, start, end):
    return round(abs(outline[start] - outline[end]))


def reading(rng, mm):
    """It may be off by the whole tolerance."""
    return rng.randint(math.ceil(mm - TOLERANCE), math.floor(mm + TOLERANCE))
