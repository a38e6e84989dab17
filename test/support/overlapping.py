"""Works out from a printed plan what overlaps, in exact fractions."""

import itertools
import math
from decimal import ROUND_HALF_UP, Decimal
from fractions import Fraction


def exact(position):
    return Fraction(str(position["x"])), Fraction(str(position["y"]))


def turn(a, b, c):
    return (b[0] - a[0]) * (c[1] - a[1]) - (b[1] - a[1]) * (c[0] - a[0])


def edges(outline):
    return zip(outline, outline[1:] + outline[:1])


def left_part(outline, a, b):
    """Cuts off all that's to the right of the line from a to b."""
    kept = []
    for start, end in edges(outline):
        here, there = turn(a, b, start), turn(a, b, end)
        if here >= 0:
            kept.append(start)
        if here * there < 0:
            kept.append(tuple(p + (q - p) * here / (here - there) for p, q in zip(start, end)))
    return kept


def shared_mm2(first, second):
    """Cuts one room to each triangle of a fan of the other. A triangle that runs clockwise is taken away."""
    own, other = ([exact(corner["at"]) for corner in room["corners"]] for room in (first, second))
    area = 0
    for b, c in zip(other[1:], other[2:]):
        sign = 1 if turn(other[0], b, c) > 0 else -1
        part = own
        for start, end in edges([other[0], b, c][::sign]):
            part = left_part(part, start, end)
        area += sign * sum(turn(other[0], start, end) for start, end in edges(part)) / Fraction(2)
    return math.floor(area + Fraction(1, 2))


def room_overlaps(plan):
    groups, found = {}, []
    for room in plan["rooms"]:
        if room["status"] == "resolved" and room["is_position_firm"]:
            groups.setdefault(room["group"], []).append(room)
    for rooms in groups.values():
        for first, second in itertools.combinations(rooms, 2):
            if (mm2 := shared_mm2(first, second)) > 250_000:
                found.append({"first": first["name"], "second": second["name"], "area_mm2": mm2})
    names = [room["name"] for room in plan["rooms"]]
    return sorted(found, key=lambda pair: (names.index(pair["first"]), names.index(pair["second"])))


def shared_mm(room, first, second):
    """The 28 digits of a Decimal are far more than it takes to tell a half from a near miss."""
    corners = {corner["name"]: exact(corner["at"]) for corner in room["corners"]}
    (x, y), (end_x, end_y) = corners[first["start"]], corners[first["end"]]
    run, rise = int(10 * (end_x - x)), int(10 * (end_y - y))
    jambs = ([exact(door["opening"][jamb]) for jamb in ("near", "far")] for door in (first, second))
    (a, b), (c, d) = (sorted(int(10 * (x * run + y * rise)) for x, y in pair) for pair in jambs)
    tenths = (min(b, d) - max(a, c)) / Decimal(run**2 + rise**2).sqrt()
    return int((tenths / 10).quantize(1, ROUND_HALF_UP))


def door_overlaps(plan):
    return [
        {"room": room["name"], "first": first["name"], "second": second["name"], "mm": mm}
        for room in plan["rooms"]
        if room["status"] == "resolved"
        for first, second in itertools.combinations([door for door in room["doors"] if "opening" in door], 2)
        if {first["start"], first["end"]} == {second["start"], second["end"]}
        if (mm := shared_mm(room, first, second)) > 10 * plan["tolerance_mm"]
    ]


def check_overlaps(plan):
    """Checks that the plan lists just what overlaps, and returns the lines that the text should have for it."""
    rooms, doors = room_overlaps(plan), door_overlaps(plan)
    assert plan["room_overlaps"] == rooms, f"expected {rooms}"
    assert plan["door_overlaps"] == doors, f"expected {doors}"
    lines = []
    for pair in rooms:
        m2 = (Decimal(pair["area_mm2"]) / 1_000_000).quantize(Decimal("0.01"), ROUND_HALF_UP)
        lines.append(f"Rooms {pair['first']} and {pair['second']} share {m2} m² of floor.")
    for pair in doors:
        lines.append("Doors {first} and {second}, in {room}, share {mm} mm of wall.".format(**pair))
    return lines
