"""The scripts' own geometry, which shares nothing with the program's. Points are complex numbers."""

import cmath
import itertools
import math


def unit(vector):
    return vector / abs(vector)


def cross(a, b):
    return (a.conjugate() * b).imag


def all_pairs(outline):
    return list(itertools.combinations(range(len(outline)), 2))


def is_wall(outline, start, end):
    return end - start in (1, len(outline) - 1)


def crosses_a_wall(outline, start, end):
    a, b = outline[start], outline[end]
    walls = [(outline[i - 1], corner) for i, corner in enumerate(outline)]
    return any(
        cross(b - a, c - a) * cross(b - a, d - a) < 0 and cross(d - c, a - c) * cross(d - c, b - c) < 0
        for c, d in walls
        if not {a, b} & {c, d}
    )


def can_measure(outline, start, end):
    if is_wall(outline, start, end):
        return True
    middle = (outline[start] + outline[end]) / 2
    winding = sum(cmath.phase((corner - middle) / (outline[i - 1] - middle)) for i, corner in enumerate(outline))
    return winding > math.pi and not crosses_a_wall(outline, start, end)


def inward(outline, i):
    """How far a corner is inside the line through its neighbors."""
    before, after = outline[i - 1], outline[(i + 1) % len(outline)]
    return cross(unit(after - before), outline[i] - before)
