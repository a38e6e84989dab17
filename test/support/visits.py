"""Takes round after round of the program's advice."""

from collections import Counter

from support.program import plans


def follow_advice(visits, tape=None):
    """Counts how the visits end. Each is to one room, and has its `notes` so far.

    A visit's `follow` is given the room's plan. It adds a round of advice to the notes, or returns an ending.
    """
    endings, waiting = Counter(), visits
    while waiting:
        rooms = plans((each.notes for each in waiting), tape)
        ends = [visit.follow(room) for visit, room in zip(waiting, rooms, strict=True)]
        endings.update(filter(None, ends))
        waiting = [visit for visit, end in zip(waiting, ends) if not end]
    return endings
