"""Draws crooked farmhouses, whose notes are made and saved by the Python notebook."""

import itertools
import sys
from pathlib import Path

sys.path.insert(0, str(Path(__file__).resolve().parents[2] / "legacy"))

from notebook import Door, Length, Notebook, Room, save
from support.entries import NAMES, TOLERANCE, reading
from support.plane import all_pairs, cross, unit

WALL_DEPTH = 240


def inset(cell):
    """Moves each side of a cell inward by half a wall."""
    corners = []
    for i, corner in enumerate(cell):
        before, after = unit(corner - cell[i - 1]), unit(cell[(i + 1) % 4] - corner)
        corners.append(corner + (after - before) * WALL_DEPTH / 2 / cross(before, after))
    return corners


def farmhouse(rng, columns, rows):
    """Returns the notes and the true corners of a crooked grid of rooms, with a door in every inner wall."""
    grid = {
        (x, y): complex(4000 * x + rng.uniform(-400, 400), 3500 * y + rng.uniform(-400, 400))
        for x in range(columns + 1)
        for y in range(rows + 1)
    }
    rooms, truth = [], {}
    for x, y in itertools.product(range(columns), range(rows)):
        nodes = [(x, y), (x + 1, y), (x + 1, y + 1), (x, y + 1)]
        corners = inset([grid[node] for node in nodes])
        room = Room(f"room{x}.{y}", list(NAMES[:4]))
        for i, j in all_pairs(corners):
            room.lengths.append(Length(NAMES[i], NAMES[j], reading(rng, abs(corners[i] - corners[j]))))
        for i in range(4):
            start, end = rng.sample([i, (i + 1) % 4], 2)
            middle = (grid[nodes[start]] + grid[nodes[end]]) / 2
            offset = ((middle - corners[start]) / unit(corners[end] - corners[start])).real - 400
            name = "door{0[0]}.{0[1]}-{1[0]}.{1[1]}".format(*sorted([nodes[start], nodes[end]]))
            sizes = [reading(rng, mm) for mm in (offset, 800, WALL_DEPTH)]
            room.doors.append(Door(name, NAMES[start], NAMES[end], *sizes))
        rooms.append(room)
        truth[room.name] = corners
    return Notebook(rooms, TOLERANCE), truth


def saved(notebook):
    """Returns the file that it's saved in, which is in the working folder."""
    save(notebook, "notes")
    return Path("notes")
