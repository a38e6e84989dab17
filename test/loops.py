#!/usr/bin/env python3
"""Draws houses with loops of doors, misreads one door in each, and checks what the plan says of the loops.

It shares no geometry with the program. To try more houses than the gate does, give a number to multiply them by.
"""

import itertools
import random
import re
import sys
from collections import Counter
from dataclasses import dataclass

sys.dont_write_bytecode = True

from support.entries import door_line, juts_line, length_line, room_line
from support.plane import all_pairs, can_measure, inward, is_wall, unit
from support.program import corners_of, plan_of, run

DEPTH, WIDTH, LEAST_SIDE = 200, 800, 1200


def box(low, high):
    return [low, complex(high.real, low.imag), high, complex(low.real, high.imag)]


def floors(rng, low, high, cuts):
    """Divides a rectangle into rooms. One may sit in the corner of another, which is then L-shaped."""
    size, way = high - low, rng.choice([1, 1j])
    spare = complex(size.real - 2 * LEAST_SIDE - DEPTH, size.imag - 2 * LEAST_SIDE - DEPTH)
    if cuts == 0 or max(spare.real, spare.imag) < 0:
        return [box(low, high)]
    if cuts == 1 and min(spare.real, spare.imag) >= 0 and rng.random() < 0.6:
        inner = low + complex(*(LEAST_SIDE + rng.randint(0, int(mm)) for mm in (spare.real, spare.imag)))
        (_, b, c, d), (_, e, f, g) = box(low, high), box(low, inner + DEPTH * (1 + 1j))
        return [box(low, inner), [e, b, c, d, g, f]]
    if (spare / way).real < 0:
        way = 1j if way == 1 else 1
    cut = LEAST_SIDE + rng.randint(0, int((spare / way).real))
    before = high - way * ((size / way).real - cut)
    return floors(rng, low, before, cuts - 1) + floors(rng, low + way * (cut + DEPTH), high, cuts - 1)


def walls(outline):
    return [(i, (i + 1) % len(outline)) for i in range(len(outline))]


def doorways(rng, here, there):
    """Yields a wall of each room, and the middle of a door between them."""
    for own, other in itertools.product(walls(here), walls(there)):
        origin, wall = here[own[0]], here[own[1]] - here[own[0]]
        end, start = ((there[i] - origin) / unit(wall) for i in other)
        first, last = max(start.real, 0) + WIDTH / 2, min(end.real, abs(wall)) - WIDTH / 2
        if start.imag == end.imag == -DEPTH and first <= last and rng.random() < 0.85:
            along = rng.choice([first, last, *(rng.randint(int(first), int(last)) for _ in range(4))])
            yield own, other, origin + unit(wall) * along


def lengths(rng, outline, care):
    """The lines for a room's lengths and juts. With less `care`, more of the rooms are unresolved."""
    is_careful = rng.random() < care
    diagonal_chance, wall_chance = (rng.choice([1, 0.8]), 1) if is_careful else rng.choice([(0, 1), (0.3, 0.8)])
    lines = [juts_line({i for i in range(len(outline)) if inward(outline, i) > 0})] * (len(outline) > 4)
    for start, end in all_pairs(outline):
        chance = wall_chance if is_wall(outline, start, end) else diagonal_chance
        if rng.random() < chance and can_measure(outline, start, end):
            lines.append(length_line(outline, start, end))
    return lines


@dataclass
class House:
    outlines: dict[str, list[complex]]
    rooms_by_door: dict[str, list[str]]  # in the order of the notes
    misread: str
    notes: str


def draw_house(seed):
    rng = random.Random(seed)
    size = complex(rng.randint(5000, 12_000), rng.randint(5000, 12_000))
    drawn = floors(rng, 0j, size, rng.choice([2, 3]))
    outlines = {f"{seed}.{i}": outline for i, outline in enumerate(rng.sample(drawn, len(drawn)))}
    sides = []
    for here, there in itertools.combinations(outlines, 2):
        for own, other, middle in doorways(rng, outlines[here], outlines[there]):
            door = f"{seed}-{len(sides) // 2}"
            sides += [(door, here, own, middle), (door, there, other, middle)]
    if not sides:
        return draw_house(f"{seed}x")

    rng.shuffle(sides)
    care, misread = rng.choice([1, 1, 0.7]), rng.choice(sides)
    slip = rng.choice([-1, 1]) * rng.choice([rng.randint(30, 100), rng.randint(30, 100), rng.randint(100, 600)])
    notes, rooms_by_door = "", {}
    for room, outline in outlines.items():
        notes += room_line(room, outline) + "".join(lengths(rng, outline, care))
        for side in sides:
            door, own_room, wall, middle = side
            if own_room == room:
                start, end = rng.sample(wall, 2)
                offset = round(((middle - outline[start]) / unit(outline[end] - outline[start])).real - WIDTH / 2)
                offset = abs(offset + slip) if side is misread else offset
                notes += door_line(door, start, end, offset, WIDTH, DEPTH)
                rooms_by_door.setdefault(door, []).append(room)
    return House(outlines, rooms_by_door, misread[0], notes)


def planned(notes):
    """Returns each room's plan by its name."""
    return {room["name"]: room for room in plan_of(notes)["rooms"]}


def blamed_doors(rooms):
    return {door["name"]: door["conflict"] for room in rooms for door in room["doors"] if "conflict" in door}


def named_in(message):
    match = re.fullmatch("it doesn't line up with (.+), or with the rooms between", message)
    return match[1].split(", ") if match else []


def with_only(house, doors):
    lines = house.notes.splitlines(keepends=True)
    return "".join(line for line in lines if not line.startswith("door") or line.split()[1] in doors)


def check_names(house, rooms):
    """Returns what became of each door that's blamed. A good one may be, if a room's shape is only a guess."""
    endings = []
    for door, message in blamed_doors(rooms).items():
        named = named_in(message)
        assert named == [each for each in house.rooms_by_door if each in named], f"{named} is out of order"
        if house.misread in [door, *named]:
            endings.append("misread door blamed" if door == house.misread else "misread door named")
            continue

        context = f"{door} is blamed, as {message}, when {house.misread} is misread in\n{house.notes}"
        honest = planned(with_only(house, set(house.rooms_by_door) - {house.misread})).values()
        assert any(room["status"] == "unresolved" for room in rooms) and blamed_doors(honest), context
        endings.append("blamed for a guess")
    return endings


def check_named_alone(houses, plan):
    """Leaves out all but the doors of one message. Each such house gets names of its own, to run them together."""
    trials = [
        (house, [door, *named_in(message)])
        for house in houses
        for door, message in blamed_doors(plan[name] for name in house.outlines).items()
        if named_in(message)
    ]
    texts = (re.sub("(?m)^(room|door) ", rf"\1 {i}_", with_only(*trial)) for i, trial in enumerate(trials))
    alone = planned("".join(texts))
    for i, (house, doors) in enumerate(trials):
        assert blamed_doors(alone[f"{i}_{name}"] for name in house.outlines), f"{doors} do line up in\n{house.notes}"


def placed_doors(house, rooms):
    return {door: ends for door, ends in house.rooms_by_door.items() if door not in blamed_doors(rooms)}


def ways(doors, visited):
    """Yields the rooms and the doors of every way on from the last room visited, that enters no room twice."""
    yield visited, []
    for door, ends in doors.items():
        for here, there in ends, ends[::-1]:
            if here == visited[-1] and there not in visited:
                yield from ((rooms, [door, *rest]) for rooms, rest in ways(doors, [*visited, there]))


def check_firmness(house, rooms):
    """Returns whether the house has both a firm room and a loop that doesn't close."""
    placed, on_open_loops, is_slip_named = placed_doors(house, rooms), set(), False
    for door, message in blamed_doors(rooms).items():
        if named := named_in(message):
            near, far = house.rooms_by_door[door]
            on_open_loops.update(*(way for way, _ in ways(placed, [near]) if way[-1] == far))
            on_open_loops.update(*(house.rooms_by_door[each] for each in named))
            is_slip_named |= house.misread in [door, *named]

    resolved = [room["name"] for room in rooms if room["status"] == "resolved"]
    between_resolved = {door: ends for door, ends in placed.items() if set(ends) <= set(resolved)}
    for room in rooms:
        name, context = room["name"], f"{room['name']} in\n{house.notes}"
        group = [each["name"] for each in rooms if each["group"] == room["group"]]
        anchor = next((each for each in group if each in resolved), None)
        if room["is_position_firm"] and is_slip_named:
            origin, toward = house.outlines[anchor][:2]
            true = [(corner - origin) / unit(toward - origin) for corner in house.outlines[name]]
            gap = max(abs(a - b) for a, b in zip(corners_of(room), true))
            assert gap < 100, f"a firm room is {gap:.0f} mm out: {context}"

        joined = {way[-1] for way, _ in ways(between_resolved, [name])}
        should_be_firm = name in resolved and anchor in joined and not joined & on_open_loops
        assert room["is_position_firm"] == should_be_firm, f"firm should be {should_be_firm} for {context}"
    return bool(on_open_loops) and any(room["is_position_firm"] for room in rooms)


def check_bent_rooms(house, rooms):
    """Returns how many rooms their doors have bent. Only the text has their advice."""
    bent = [room for room in rooms if "if it's bent" in room.get("reason", "")]
    if not bent:
        return 0

    placed, advice = placed_doors(house, rooms), run(house.notes).stdout.split("Measure next:\n")[1].split("\n\n")[0]
    rows = [row.split(maxsplit=2) for row in advice.splitlines()]
    told = [row[0] for row in rows if row[1] == "doors"]
    assert told == [room["name"] for room in bent], f"only {told} are told to measure their doors in\n{house.notes}"
    for room in bent:
        name = room["name"]
        doors = {door["name"] for door in room["doors"]}
        for way, passed in ways(placed, [name]):
            if any({name, way[-1]} == set(ends) and door not in passed for door, ends in placed.items()):
                doors.update(passed)
        listed = ", ".join(door for door in house.rooms_by_door if door in doors)
        own = [row[1:] for row in rows if row[0] == name]
        assert own[-1] == ["doors", f"measure {listed} again, as they only fit if it's bent"], house.notes
        assert all(row[0] != "-" for row in own), house.notes
    return len(bent)


def check_houses(seeds):
    houses, endings = [draw_house(seed) for seed in seeds], Counter()
    plan = planned("".join(house.notes for house in houses))
    check_named_alone(houses, plan)
    for house in houses:
        rooms = [plan[name] for name in house.outlines]
        endings.update(check_names(house, rooms))
        endings["firm beside an open loop"] += check_firmness(house, rooms)
        endings["bent"] += check_bent_rooms(house, rooms)
    return endings


# In the first five, a good door's wall is too short for it as the room is bent. In the last, a door is only blamed
# because of the shape that's guessed for a later one. Each is rarer than 1 house in 3,000.
HARD_SEEDS = [1886, 2395, 4344, 10914, 12208, 7194]

# Only 1 house in 300 has a room that its doors have bent.
BENT_SEEDS = [2289, 2450, 2594, 2639, 2784, 3368, 3476, 3561, 3845, 3866, 3867, 4007, 4822, 5513, 5844, 8070]

if __name__ == "__main__":
    scale = int(sys.argv[1]) if len(sys.argv) > 1 else 1
    batches = [HARD_SEEDS, BENT_SEEDS, *(range(50 * i, 50 * i + 50) for i in range(20 * scale))]
    endings = sum(map(check_houses, batches), Counter())
    print(dict(endings))
    assert endings["misread door named"] >= 200 * scale and endings["blamed for a guess"] <= 2 * scale
    assert endings["firm beside an open loop"] >= 30 * scale and endings["bent"] >= len(BENT_SEEDS)
