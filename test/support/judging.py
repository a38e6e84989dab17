"""Checks a room's plan against its drawing."""

from support.entries import NAMES, TOLERANCE
from support.plane import all_pairs, inward, unit
from support.program import conflicts, corners_of


def is_same_shape(shown, true):
    """The comparison that NOTES.md gives, with half a millimeter for the rounding of the corners shown."""
    start, end = max(all_pairs(shown), key=lambda pair: abs(shown[pair[0]] - shown[pair[1]]))
    limit = max(10 * TOLERANCE, abs(shown[end] - shown[start]) / 100) + 0.5
    laid = ([(corner - each[start]) / unit(each[end] - each[start]) for corner in each] for each in (shown, true))
    return all(max(abs((a - b).real), abs((a - b).imag)) < limit for a, b in zip(*laid))


def check_drawing(drawing, room):
    """Returns what became of the room, or None if a slip passed for a good length, as it may."""
    listed = {(each["start"], each["end"]) for each in room["measure_next"]}
    if conflicts(room) < len(drawing.misread):
        return None

    assert drawing.misread <= listed, f"{drawing.misread} isn't listed for\n{drawing.notes}"
    for each in room["measure_next"]:
        assert "would pass through" not in each["why"], f"every tape was pulled inside\n{drawing.notes}"
    if room["status"] == "resolved":
        assert is_same_shape(corners_of(room), drawing.outline), f"the wrong shape is resolved for\n{drawing.notes}"
    has_false_suspects = not drawing.misread and listed & {(each["start"], each["end"]) for each in room["lengths"]}
    is_good_blamed = conflicts(room) > len(drawing.misread) or has_false_suspects
    return "blamed a good length" if is_good_blamed else room["status"]


def check_juts_line(notes, juts, room):
    """Checks what has to hold for any line, and returns whether it conflicts."""
    shown = corners_of(room)
    depths = [inward(shown, i) for i in range(len(shown))]
    limit = 10 * TOLERANCE + 0.5
    disagreeing = [NAMES[i] for i, mm in enumerate(depths) if (mm > 0) != (i in juts) and abs(mm) >= limit]
    assert room["juts"]["corners"] == [NAMES[i] for i in sorted(juts)], notes
    assert room["juts"]["disagreeing"] == disagreeing, notes
    assert (room.get("reason") == "its lengths disagree with its juts") == bool(disagreeing), notes
    assert not disagreeing or (room["status"], room["is_position_firm"]) == ("unresolved", False), notes
    return bool(disagreeing)
