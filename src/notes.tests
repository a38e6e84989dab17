// These tests call the real Python.

test "the notes cross from Python as they were written" {
  notes = Notebook.load("tolerance 3\nroom küche A B C D\nwall B A 4210\ndoor back C B 0 820 300\n")
  expect notes.tolerance == 3
  expect notes.rooms == [
    Room {
      name: "küche",
      corners: ["A", "B", "C", "D"],
      lengths: [Length { start: 1, end: 0, mm: 4210, line: 3 }],
      doors: [Door { name: "back", start: 2, end: 1, offset: 0, width: 820, depth: 300, line: 4 }],
    },
  ]
}

test "juts cross in the room's order, and blocked diagonals as they were written" {
  rooms = Notebook.load("""
    room snug A B C D E
    blocked D A
    juts E B
    blocked A D
    room attic A B C
    juts
    """).rooms

  expect rooms[0].juts == Juts { corners: [1, 4], line: 3 }
  expect rooms[0].blocked == [(3, 0), (0, 3)]
  expect rooms[1].juts == Juts { corners: [], line: 6 }
}

test "a mistake comes back with its line" {
  expect Notebook.load("room hall A B C\nwall A Z 5") fails BadLine {
    line: 2,
    problem: "hall has no corner named Z",
  }
}

test "the old reader squares a room of four corners, and no other" {
  notes = Notebook.load("room hall A B C D\nwall A B 4000\nwall B C 3000\nroom attic A B C")
  corners: List<(Int, Int)> = [(0, 0), (4000, 0), (4000, 3000), (0, 3000)]
  expect Notebook.read_square(notes.rooms[0]) == SquareRoom { corners, area_mm2: 12_000_000 }
  expect Notebook.read_square(notes.rooms[1]) is none
}

test "any text is loaded or refused" (text: Text) {
  _ = Notebook.load(text) catch BadLine(_) {}
}
