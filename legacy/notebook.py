"""The family's measuring notebook: saves the notes, loads them, and reads them as square rooms.

The notes are text, with one entry on each line and every length in whole millimeters:

    tolerance 5                  # how far a reading may be from the truth
    room kitchen A B C D         # its corners, counterclockwise as seen from above
    wall A B 4210
    diagonal A C 5230
    juts C                       # these corners, and no others, jut into the room
    blocked B D                  # something is in the way of this diagonal
    door back B C 600 820 300    # 600 from B toward C, 820 wide, in a wall 300 thick

A comment belongs to the entry beside or below it, and is saved with that entry.
"""

import os
import shutil
from contextlib import suppress
from dataclasses import dataclass, field

DEFAULT_TOLERANCE = 5
MAX_MM = 1_000_000

USAGE = {
    "tolerance": "tolerance MM",
    "room": "room NAME CORNER CORNER CORNER...",
    "wall": "wall CORNER CORNER MM",
    "diagonal": "diagonal CORNER CORNER MM",
    "door": "door NAME CORNER CORNER OFFSET WIDTH DEPTH",
    "juts": "juts CORNER...",
    "blocked": "blocked CORNER CORNER",
}


@dataclass(frozen=True)
class Comments:
    """What was written around an entry. Each comment is as it was written, from its # on."""

    above: tuple[str, ...] = ()
    beside: str = ""

    def around(self, entry):
        return [*self.above, f"{entry}  {self.beside}" if self.beside else entry]


NO_COMMENTS = Comments()


@dataclass
class Length:
    start: str
    end: str
    mm: int
    line: int = field(default=0, compare=False)
    comments: Comments = field(default=NO_COMMENTS, compare=False)


@dataclass
class Door:
    name: str
    start: str
    end: str
    offset: int
    width: int
    depth: int
    line: int = field(default=0, compare=False)
    comments: Comments = field(default=NO_COMMENTS, compare=False)


@dataclass
class Juts:
    corners: list[str]
    line: int = field(default=0, compare=False)
    comments: Comments = field(default=NO_COMMENTS, compare=False)


@dataclass
class Blocked:
    start: str
    end: str
    line: int = field(default=0, compare=False)
    comments: Comments = field(default=NO_COMMENTS, compare=False)


@dataclass
class Room:
    name: str
    corners: list[str]
    lengths: list[Length] = field(default_factory=list)
    doors: list[Door] = field(default_factory=list)
    comments: Comments = field(default=NO_COMMENTS, compare=False)
    juts: Juts | None = None  # None if they weren't noted, which doesn't say that no corner juts.
    blocked: list[Blocked] = field(default_factory=list)

    def is_wall(self, start, end):
        gap = abs(self.corners.index(start) - self.corners.index(end))
        return gap in (1, len(self.corners) - 1)


@dataclass
class Notebook:
    rooms: list[Room] = field(default_factory=list)
    tolerance: int = DEFAULT_TOLERANCE
    tolerance_comments: Comments = field(default=NO_COMMENTS, compare=False)
    closing_comments: tuple[str, ...] = field(default=(), compare=False)  # No entry follows these.


class NotesError(ValueError):
    def __init__(self, line, problem):
        super().__init__(f"line {line}: {problem}")
        self.line, self.problem = line, problem


def dumps(notebook):
    lines = notebook.tolerance_comments.around(f"tolerance {notebook.tolerance}")
    for room in notebook.rooms:
        lines += ["", *room.comments.around(" ".join(["room", room.name, *room.corners]))]
        for length in room.lengths:
            kind = "wall" if room.is_wall(length.start, length.end) else "diagonal"
            lines += length.comments.around(f"{kind} {length.start} {length.end} {length.mm}")
        if room.juts:
            lines += room.juts.comments.around(" ".join(["juts", *room.juts.corners]))
        for blocked in room.blocked:
            lines += blocked.comments.around(f"blocked {blocked.start} {blocked.end}")
        for door in room.doors:
            sizes = f"{door.offset} {door.width} {door.depth}"
            lines += door.comments.around(f"door {door.name} {door.start} {door.end} {sizes}")
    return "\n".join([*lines, *notebook.closing_comments]) + "\n"


def save(notebook, path):
    """Replaces the file in one step, and only with notes that load back unchanged."""
    text = dumps(notebook)
    if loads(text) != notebook:
        raise ValueError("these notes wouldn't load back as they are")
    path = os.path.realpath(path)
    draft = f"{path}.{os.getpid()}.new"
    try:
        with open(draft, "w", encoding="utf-8") as file:
            with suppress(FileNotFoundError):
                shutil.copymode(path, draft)
            file.write(text)
            file.flush()
            os.fsync(file.fileno())
        os.replace(draft, path)
    finally:
        with suppress(FileNotFoundError):
            os.remove(draft)


def load(path):
    with open(path, encoding="utf-8") as file:
        return loads(file.read())


def loads(text):
    loader = _Loader()
    for line in text.removeprefix("\ufeff").replace("\r\n", "\n").replace("\r", "\n").split("\n"):
        entry, mark, comment = line.partition("#")
        loader.read(entry.split(), mark + comment)
    loader.notebook.closing_comments = tuple(loader.waiting_comments)
    return loader.notebook


class _Loader:
    def __init__(self):
        self.notebook = Notebook()
        self.line = 0
        self.has_tolerance = False
        self.room_names = set()
        self.rooms_by_door = {}
        self.waiting_comments = []

    def require(self, condition, problem):
        if not condition:
            raise NotesError(self.line, problem)

    def read(self, words, comment):
        self.line += 1
        self.require(all(word.isprintable() for word in words), "there's a character that can't be printed")
        if not words:
            if comment:
                self.waiting_comments.append(comment)
            return
        comments = NO_COMMENTS
        if comment or self.waiting_comments:
            comments, self.waiting_comments = Comments(tuple(self.waiting_comments), comment), []
        match words:
            case ["tolerance", mm]:
                self.require(not self.has_tolerance, "the tolerance is given twice")
                self.notebook.tolerance, self.has_tolerance = self.millimeters(mm), True
                self.notebook.tolerance_comments = comments
            case ["room", name, *corners] if len(corners) >= 3:
                self.require(name not in self.room_names, f"there's already a room named {name}")
                self.require(len(set(corners)) == len(corners), "two corners have the same name")
                self.room_names.add(name)
                self.notebook.rooms.append(Room(name, corners, comments=comments))
            case ["wall" | "diagonal" as kind, start, end, mm]:
                room = self.room_with(start, end, is_wall=kind == "wall")
                room.lengths.append(Length(start, end, self.millimeters(mm), self.line, comments))
            case ["door", name, start, end, offset, width, depth]:
                room = self.room_with(start, end, is_wall=True)
                rooms = self.rooms_by_door.setdefault(name, [])
                self.require(room.name not in rooms, f"{room.name} already has a door named {name}")
                self.require(len(rooms) < 2, f"the door {name} already joins two rooms")
                rooms.append(room.name)
                sizes = self.millimeters(offset, least=0), self.millimeters(width), self.millimeters(depth, least=0)
                room.doors.append(Door(name, start, end, *sizes, self.line, comments))
            case ["juts", *corners]:
                room = self.current_room(corners)
                self.require(not room.juts, f"{room.name} already has a juts line")
                self.require(len(set(corners)) == len(corners), "a corner is named twice")
                self.require(len(room.corners) - len(corners) >= 3, "a room needs three corners that don't jut")
                room.juts = Juts(corners, self.line, comments)
            case ["blocked", start, end]:
                room = self.room_with(start, end, is_wall=False)
                room.blocked.append(Blocked(start, end, self.line, comments))
            case [keyword, *_]:
                raise NotesError(self.line, "expected " + USAGE.get(keyword, "one of " + ", ".join(USAGE)))

    def millimeters(self, word, least=1):
        is_number = word.isascii() and word.isdigit() and len(word) < 100
        self.require(
            is_number and least <= int(word) <= MAX_MM,
            f"expected whole millimeters from {least} to {MAX_MM}, but found {word}",
        )
        return int(word)

    def current_room(self, corners):
        """Returns the room that's being described, if it has these corners."""
        self.require(self.notebook.rooms, "a measurement has to follow its room")
        room = self.notebook.rooms[-1]
        for corner in corners:
            self.require(corner in room.corners, f"{room.name} has no corner named {corner}")
        return room

    def room_with(self, start, end, is_wall):
        """Returns the room that's being described, if a wall or a diagonal runs between these corners."""
        room = self.current_room((start, end))
        self.require(start != end, "expected two different corners")
        kind = "wall" if room.is_wall(start, end) else "diagonal"
        self.require(room.is_wall(start, end) == is_wall, f"{start} to {end} is a {kind}")
        return room


@dataclass
class SquareRoom:
    corners: list[tuple[int, int]]
    area_mm2: int


def read_square(room):
    """The old reader. It takes every corner for a right angle, and ignores the diagonals.

    Each side is the mean of the readings of two opposite walls. Returns None unless the room has
    four corners and a reading for both sides.
    """
    if len(room.corners) != 4:
        return None
    a, b, c, d = room.corners
    sides = []
    for walls in [{a, b}, {c, d}], [{b, c}, {d, a}]:
        readings = [length.mm for length in room.lengths if {length.start, length.end} in walls]
        if not readings:
            return None
        sides.append((sum(readings) + len(readings) // 2) // len(readings))
    width, depth = sides
    return SquareRoom([(0, 0), (width, 0), (width, depth), (0, depth)], width * depth)
