#!/usr/bin/env python3
"""Tests the Python notebook module by itself. It runs in an empty folder."""

import os
import random
import sys
import unittest
from dataclasses import dataclass, replace
from pathlib import Path

sys.dont_write_bytecode = True
PROJECT = Path(__file__).resolve().parent.parent
sys.path.insert(0, str(PROJECT / "legacy"))

from notebook import Blocked, Door, Juts, Length, Notebook, NotesError, Room, SquareRoom, load, loads, read_square, save

HALL = "room hall A B C D\n"


class Saving(unittest.TestCase):
    def test_saved_notes_load_back(self):
        lengths = [Length("A", "B", 4210), Length("B", "A", 4213), Length("A", "C", 1_000_000)]
        notebook = Notebook([Room("küche", list("ABCD"), lengths, [Door("back", "C", "B", 0, 820, 300)])], 3)
        save(notebook, "saved")
        self.assertEqual(load("saved"), notebook)

    def test_juts_and_blocked_diagonals_load_back(self):
        blocked = [Blocked("C", "A"), Blocked("C", "A")]
        for juts in None, Juts([]), Juts(["E", "B"]):
            notebook = Notebook([Room("snug", list("ABCDE"), juts=juts, blocked=blocked)])
            save(notebook, "saved")
            self.assertEqual(load("saved"), notebook)

    def test_notes_that_would_change_are_not_saved(self):
        for room in Room("back hall", list("ABC")), Room("hall", list("ABC"), [Length("A", "B", 12.5)]):
            self.assertRaises(ValueError, save, Notebook([room]), "refused")
            self.assertFalse(os.path.exists("refused"))

    def test_saving_through_a_link_updates_the_notes_behind_it(self):
        save(Notebook(), "original")
        os.symlink("original", "link")
        save(Notebook(tolerance=7), "link")
        self.assertEqual((load("original").tolerance, os.path.islink("link")), (7, True))

    def test_saving_keeps_who_may_read_and_write_the_notes(self):
        save(Notebook(), "family")
        for mode in 0o600, 0o664:
            os.chmod("family", mode)
            save(Notebook(), "family")
            self.assertEqual(os.stat("family").st_mode & 0o777, mode)

    def test_a_failed_save_leaves_nothing_behind(self):
        os.makedirs("failing/folder")
        self.assertRaises(OSError, save, Notebook(), "failing/folder")
        self.assertEqual(os.listdir("failing"), ["folder"])


@dataclass
class Entry:
    """A line of the notes as the family sees it. The end of the file is one with no words."""

    above: list[str]
    words: list[str]
    beside: str


COMMENTS = ["#", "# again", "#wall A B 1", "## küche # 2", "#\tend  ", "# \x0c\x1b\x85\u2028\ufeff!"]


def drawn_entry(rng, line):
    return Entry(rng.choices(COMMENTS, k=rng.randrange(3)), line.split(), rng.choice(["", *COMMENTS]) if line else "")


def drawn_room(rng, name):
    """Lengths may be repeated exactly, and the other entries come before, between and after them."""
    lines = rng.choices(["wall A B 4000", "wall C B 3000", "diagonal A C 5000"], k=rng.randrange(5))
    lines += [f"door {name}{i} A B 0 700 100" for i in range(rng.randrange(3))]
    lines += rng.choice([[], ["juts"], ["juts C"]]) + rng.choices(["blocked A C", "blocked D B"], k=rng.randrange(3))
    return [drawn_entry(rng, line) for line in [f"room {name} A B C D", *rng.sample(lines, len(lines))]]


def written(rng, entries):
    lines = []
    for entry in entries:
        for line in [*entry.above, " ".join(entry.words) + rng.choice(["", " ", "\t"]) + entry.beside]:
            lines += [""] * rng.randrange(2) + [rng.choice(["", "  "]) + line]
    return rng.choice(["", "\ufeff"]) + rng.choice(["\n", "\r\n", "\r"]).join(lines)


def entries_in(text):
    entries, above = [], []
    for line in text.split("\n"):
        words, mark, comment = line.partition("#")
        if words.split():
            entries.append(Entry(above, words.split(), mark + comment))
            above = []
        elif mark:
            above.append(mark + comment)
    return [*entries, Entry(above, [], "")]


def revise(rng, room, drawn):
    """Edits, removes and adds some of a room's entries. Returns the ones that it should then have."""
    heading, lengths, juts, blocked, doors = drawn[0], [], [], [], []
    for entry in drawn[1:]:
        {"juts": juts, "blocked": blocked, "door": doors}.get(entry.words[0], lengths).append(entry)
    if juts and rng.random() < 0.3:
        room.juts.corners = juts[0].words[1:] = ["D"]
    if blocked and rng.random() < 0.3:
        del room.blocked[0], blocked[0]
    if rng.random() < 0.3:
        room.name = heading.words[1] = room.name.upper()
    for loaded, expected, last_field in (room.lengths, lengths, "mm"), (room.doors, doors, "depth"):
        for at in reversed(range(len(loaded))):
            change = rng.choice(["keep", "keep", "edit", "replace", "remove"])
            if change == "edit":
                setattr(loaded[at], last_field, 77)
                expected[at].words[-1] = "77"
            elif change == "replace":
                loaded[at] = replace(loaded[at], **{last_field: 88})
                expected[at].words[-1] = "88"
            elif change == "remove":
                del loaded[at], expected[at]
    if rng.random() < 0.3:
        at = rng.randint(0, len(lengths))
        room.lengths.insert(at, Length("B", "D", 5001))
        lengths.insert(at, Entry([], "diagonal B D 5001".split(), ""))
    return [heading, *lengths, *juts, *blocked, *doors]


class KeepingComments(unittest.TestCase):
    def saved(self, notebook):
        save(notebook, "commented")
        return Path("commented").read_text(encoding="utf-8")

    def test_the_farmhouse_keeps_its_comments(self):
        example = PROJECT / "examples" / "farmhouse.txt"
        text, notebook = example.read_text(encoding="utf-8"), load(example)
        self.assertEqual(text.count("#"), 4)
        self.assertEqual(self.saved(notebook), text)

        notebook.rooms[2].lengths.append(Length("A", "C", 2343))
        last_wall = "wall D A 1500\n"
        self.assertEqual(self.saved(notebook), text.replace(last_wall, last_wall + "diagonal A C 2343\n"))

    def test_every_comment_stays_with_its_entry(self):
        for seed in range(500):
            rng = random.Random(seed)
            rooms = [drawn_room(rng, name) for name in "xyz"[: rng.randrange(4)]]
            entries, end = sum(rooms, []), drawn_entry(rng, "")
            tolerance = Entry([], ["tolerance", "5"], "")
            if rng.random() < 0.7:
                tolerance = drawn_entry(rng, "tolerance 3")
                entries.insert(rng.randint(0, len(entries)), tolerance)
            Path("by hand").write_bytes(written(rng, [*entries, end]).encode())

            notebook = load("by hand")
            if rng.random() < 0.3:
                notebook.tolerance, tolerance.words[1] = 9, "9"
            if rooms and rng.random() < 0.3:
                at = rng.randrange(len(rooms))
                del notebook.rooms[at], rooms[at]
            revised = [revise(rng, room, drawn) for room, drawn in zip(notebook.rooms, rooms, strict=True)]

            text = self.saved(notebook)
            self.assertEqual(entries_in(text), [tolerance, *sum(revised, []), end], f"seed {seed}")
            self.assertEqual(self.saved(load("commented")), text, f"seed {seed}")


class Loading(unittest.TestCase):
    def test_comments_and_line_endings(self):
        notebook = loads("\ufeff# Monday\r\nroom hall A B C # odd\r\n\r  wall\tC A 900")
        self.assertEqual(notebook, Notebook([Room("hall", list("ABC"), [Length("C", "A", 900)])], 5))
        self.assertEqual(notebook.rooms[0].lengths[0].line, 4)

    def test_each_mistake_is_reported_with_its_line(self):
        door = "door d A B 0 700 0\n"
        for text, message in [
            ("window A B", "line 1: expected one of tolerance, room, wall, diagonal, door, juts, blocked"),
            ("room hall A B", "line 1: expected room NAME CORNER CORNER CORNER..."),
            ("room hall A B A", "line 1: two corners have the same name"),
            ("room h\x1b A B C", "line 1: there's a character that can't be printed"),
            ("wall A B 5", "line 1: a measurement has to follow its room"),
            ("tolerance 0", "line 1: expected whole millimeters from 1 to 1000000, but found 0"),
            ("tolerance 2\ntolerance 2", "line 2: the tolerance is given twice"),
            (HALL + HALL, "line 2: there's already a room named hall"),
            (HALL + "wall A E 5", "line 2: hall has no corner named E"),
            (HALL + "wall A C 5", "line 2: A to C is a diagonal"),
            (HALL + "diagonal D A 5", "line 2: D to A is a wall"),
            (HALL + "diagonal A A 5", "line 2: expected two different corners"),
            (HALL + "wall A B 4.2", "line 2: expected whole millimeters from 1 to 1000000, but found 4.2"),
            (HALL + "wall A B 1000001", "line 2: expected whole millimeters from 1 to 1000000, but found 1000001"),
            (HALL + "door d A C 0 700 0", "line 2: A to C is a diagonal"),
            (HALL + door + door, "line 3: hall already has a door named d"),
            ("".join(f"room {name} A B C\n{door}" for name in "xyz"), "line 6: the door d already joins two rooms"),
            ("juts", "line 1: a measurement has to follow its room"),
            (HALL + "juts E", "line 2: hall has no corner named E"),
            (HALL + "juts C C", "line 2: a corner is named twice"),
            (HALL + "juts\njuts", "line 3: hall already has a juts line"),
            (HALL + "juts A C", "line 2: a room needs three corners that don't jut"),
            ("blocked A C", "line 1: a measurement has to follow its room"),
            (HALL + "blocked A E", "line 2: hall has no corner named E"),
            (HALL + "blocked A A", "line 2: expected two different corners"),
            (HALL + "blocked D A", "line 2: D to A is a wall"),
            (HALL + "blocked A C 5000", "line 2: expected blocked CORNER CORNER"),
        ]:
            with self.assertRaises(NotesError) as raised:
                loads(text)
            self.assertEqual(str(raised.exception), message)


class OldReader(unittest.TestCase):
    def read(self, text):
        return read_square(loads(text).rooms[0])

    def test_opposite_walls_are_averaged_and_diagonals_ignored(self):
        room = self.read(HALL + "wall A B 4000\nwall C D 4101\nwall A D 3000\ndiagonal A C 4500")
        self.assertEqual(room, SquareRoom([(0, 0), (4051, 0), (4051, 3000), (0, 3000)], 12_153_000))

    def test_it_needs_four_corners_and_both_sides(self):
        self.assertIsNone(self.read(HALL + "wall A B 4000\nwall C D 4000"))
        self.assertIsNone(self.read("room attic A B C\nwall A B 3000\nwall B C 4000\nwall C A 5000"))


unittest.main()
