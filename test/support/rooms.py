"""Draws rooms from seeds, and measures them. A seed has to keep its room, as the scripts name some hard ones."""

import cmath
import math
import random
from dataclasses import dataclass

from support.entries import NAMES, TOLERANCE, door_line, length_line, room_line, true_mm
from support.plane import all_pairs, can_measure, crosses_a_wall, is_wall, unit


def jagged(rng):
    count = rng.randint(3, 9)
    return [cmath.rect(rng.uniform(1000, 4000), math.tau * (i + 0.45 * rng.random()) / count) for i in range(count)]


def notched(rng):
    """A crooked rectangle, in which a corner may be cut out, and a wall may have a chimney or an alcove."""
    width, depth = rng.uniform(1500, 7000), rng.uniform(1500, 7000)
    box, outline = [0, width, complex(width, depth), depth * 1j], []
    for i, corner in enumerate(box):
        ahead, behind, kind = box[(i + 1) % 4] - corner, box[i - 1] - corner, rng.random()
        if kind < 0.12:
            along, inward = rng.uniform(0.1, 0.3) * ahead, rng.uniform(0.1, 0.3) * behind
            outline += [corner + inward, corner + inward + along, corner + along]
        else:
            outline.append(corner)
        if kind > 0.87:
            inward = unit(behind) * rng.uniform(150, 500) * rng.choice([1, 1, -1])
            start, end = corner + rng.uniform(0.33, 0.45) * ahead, corner + rng.uniform(0.55, 0.67) * ahead
            outline += [start, start + inward, end + inward, end]
    most = rng.choice([5, 30, 70])
    return [corner + complex(rng.uniform(-most, most), rng.uniform(-most, most)) for corner in outline]


def fussy(rng):
    """A rectangle with small steps in its corners, and small juts and niches in its walls."""
    width, depth = rng.uniform(1500, 5000), rng.uniform(1500, 5000)
    box, outline = [0, width, complex(width, depth), depth * 1j], []
    for i, corner in enumerate(box):
        wall = box[(i + 1) % 4] - corner
        step, rise, jut = (rng.uniform(62, 160) for _ in range(3))
        rise, jut = rise * 1j, jut * rng.choice([1j, -1j])
        spots = [rise, step + rise, step] if rng.random() < 0.2 else [0]
        feature = rng.choice([[], [], [], [0], [-200, jut, 200], [-200, jut - 200, jut + 200, 200]])
        spots += [abs(wall) / 2 + spot for spot in feature]
        outline += [corner + unit(wall) * (spot + complex(rng.random(), rng.random())) for spot in spots]
    return outline


def plain(rng):
    return jagged(rng) if rng.random() < 0.25 else notched(rng)


def draw(rng, sketch, most_corners):
    while True:
        outline = sketch(rng)
        has_sound_walls = all(
            abs(corner - outline[i - 1]) > 60 and not crosses_a_wall(outline, i - 1, i)
            for i, corner in enumerate(outline)
        )
        if has_sound_walls and len(outline) <= most_corners:
            return outline


@dataclass
class Drawing:
    outline: list[complex]
    notes: str
    misread: set[tuple[str, str]]


def some_pairs(rng, outline, diagonal_chance):
    """Most walls and some diagonals."""
    for start, end in all_pairs(outline):
        chance = 0.92 if is_wall(outline, start, end) else diagonal_chance
        if rng.random() < chance and can_measure(outline, start, end):
            yield start, end


def enough_pairs(rng, outline):
    """Every wall, and enough diagonals to tie each corner to two before it, and a few more."""
    corners = range(len(outline))
    clear = {pair for pair in all_pairs(outline) if can_measure(outline, *pair)}
    taken = {pair for pair in clear if is_wall(outline, *pair)}
    tied, waiting = [0, 1], rng.sample(corners[2:], len(outline) - 2)
    for corner in waiting * len(waiting):
        ties = sorted(clear & {(min(corner, other), max(corner, other)) for other in tied})
        if corner not in tied and len(ties) >= 2:
            rng.shuffle(ties)
            taken.update(sorted(ties, key=lambda pair: pair not in taken)[:2])
            tied.append(corner)
    return sorted(taken.union(rng.sample(sorted(clear), rng.randint(0, len(outline)))))


def plain_room(rng):
    outline = draw(rng, plain, 10)
    return outline, some_pairs(rng, outline, rng.uniform(0.2, 1))


def fussy_room(rng):
    outline = draw(rng, fussy, 10)
    return outline, enough_pairs(rng, outline)


def barely_measured_room(rng):
    outline = draw(rng, fussy, 14)
    return outline, some_pairs(rng, outline, rng.uniform(0.05, 0.35))


def measure(seed, slips, kind):
    """Many readings are off by nearly the whole tolerance."""
    rng = random.Random(seed)
    (outline, taken), lengths = kind(rng), {}
    for start, end in taken:
        mm = abs(outline[start] - outline[end])
        lengths[start, end] = rng.choice([math.ceil(mm - TOLERANCE), round(mm), math.floor(mm + TOLERANCE)])

    pairs = list(lengths)
    rng.shuffle(pairs)
    misread = rng.sample(pairs, min(slips, len(pairs)))
    for pair in misread:
        lengths[pair] = max(1, lengths[pair] + rng.choice([-1, 1]) * round(math.exp(rng.uniform(2.5, 7.7))))

    notes = room_line(seed, outline) + "".join(length_line(outline, *pair, lengths[pair]) for pair in pairs)
    return Drawing(outline, notes, {(NAMES[start], NAMES[end]) for start, end in misread})


def with_doors(seed):
    """Returns the notes of an honest room, with a door at the far end of each wall that has room for one."""
    drawing = measure(seed, 0, plain_room)
    notes, count = drawing.notes, len(drawing.outline)
    for start in range(count):
        end = (start + 1) % count
        offset = true_mm(drawing.outline, start, end) - 800
        if offset >= 0:
            notes += door_line(f"{seed}.{start}", start, end, offset, 800, 100)
    return notes
