"""The Python side of notes.stet. The notebook names its corners, and Stet numbers them."""

import notebook
from stet import BadLine, Door, Juts, Length, Notes, Room, SquareRoom


def load(text):
    try:
        loaded = notebook.loads(text)
    except notebook.NotesError as error:
        raise BadLine(error.line, error.problem) from None
    return Notes(loaded.tolerance, [numbered(room) for room in loaded.rooms])


def numbered(room):
    number = room.corners.index
    lengths = [Length(number(each.start), number(each.end), each.mm, each.line) for each in room.lengths]
    doors = [
        Door(each.name, number(each.start), number(each.end), each.offset, each.width, each.depth, each.line)
        for each in room.doors
    ]
    juts = room.juts and Juts(sorted(map(number, room.juts.corners)), room.juts.line)
    blocked = [(number(each.start), number(each.end)) for each in room.blocked]
    return Room(room.name, room.corners, lengths, doors, juts, blocked)


def read_square(room):
    lengths = [notebook.Length(room.corners[each.start], room.corners[each.end], each.mm) for each in room.lengths]
    square = notebook.read_square(notebook.Room(room.name, room.corners, lengths))
    return square and SquareRoom(square.corners, square.area_mm2)
