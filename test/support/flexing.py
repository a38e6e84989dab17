"""Tells whether a room could flex, by the rank of a matrix. A length is a pair of corners."""

import random

from support.entries import NAMES

# Corners in no special position. The arithmetic on them is exact, modulo a prime.
PRIME = 2**61 - 1
SPOTS = [random.Random(name).sample(range(PRIME), 2) for name in NAMES]


def could_flex(corners, pairs):
    """Each length rules out one way to move, and there are always three ways that keep the room's shape."""
    rows = []
    for start, end in pairs:
        row = [0] * (2 * corners)
        for axis in 0, 1:
            row[2 * start + axis] = (SPOTS[start][axis] - SPOTS[end][axis]) % PRIME
            row[2 * end + axis] = PRIME - row[2 * start + axis]
        for column, other in rows:
            if row[column]:
                row = [(a * other[column] - b * row[column]) % PRIME for a, b in zip(row, other)]
        if any(row):
            rows.append((row.index(max(row)), row))
    return len(rows) < 2 * corners - 3


def unchecked(corners, pairs):
    return {pair for i, pair in enumerate(pairs) if could_flex(corners, pairs[:i] + pairs[i + 1 :])}


def checking(corners, measured, candidates):
    """The candidates that would check a reading that's unchecked."""
    without_each = [set(measured) - {pair} for pair in unchecked(corners, measured)]
    return [pair for pair in candidates if any(not could_flex(corners, [pair, *rest]) for rest in without_each)]
