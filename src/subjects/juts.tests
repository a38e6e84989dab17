// What a juts line settles, and what happens when it conflicts.
import random
import server/scenarios { CommandResult, run_command }
import ../exact { Position }
import ../geometry
import ../main { advice_for, refusal, with_tool }
import ../sample_notes { box, braced, folding, hall, plan_for }
import ../wild_notes { wild_notes, with_wild_lines }

// D is pushed in by 1000 if A-D is 5100, and stands out as far if it's 6929.
const shallow = """
  room snug A B C D E
  wall A B 4800
  wall B C 5500
  wall C D 2600
  wall D E 2600
  wall E A 5500
  diagonal A C 7300
  diagonal B E 7300
  diagonal A D 5100

  """

test "a second juts line is refused, and so is a blocked wall" with scenarios {
  with_tool(() => {
    expect run_command("", input: "{folding}juts D\njuts D\n")
      == refusal("line 10: snug already has a juts line")
    expect run_command("", input: "{folding}blocked E A\n") == refusal("line 9: E to A is a wall")
  })
}

test "the juts settle which way a corner folds" with scenarios {
  with_tool(() => {
    expect run_command("", input: "{folding}juts D\nblocked A D\n") == CommandResult {
      stdout: """
        snug: 26.40 m², in group 1
          corner       x       y
          A          0.0     0.0
          B       4800.0     0.0
          C       4800.0  6400.0
          D       2400.0  4600.0
          E          0.0  6400.0
          length  recorded  calculated
          A-B         4800        4800
          B-C         6400        6400
          C-D         3000        3000
          D-E         3000        3000
          E-A         6400        6400
          A-C         8000        8000
          B-E         8000        8000
          Juts: D

        Measure next:
          snug  B-D  optional; as yet, no length here is checked by another

        Resolved: 1 of 1 room, with 26.40 m² of floor.
        Conflicting: 0 lengths, at a tolerance of 5 mm.

        """,
    }
  })
}

test "a bare juts line says that none does, and a straight corner agrees either way"
    with scenarios {
  with_tool(() => {
    notes = folding.replace("E\nwall A B", "E\njuts\nwall A B") + """
      blocked A D
      blocked D B
      room hall A B C D E
      wall A B 4000
      wall B C 2250
      wall C D 3000
      wall D E 6250
      wall E A 3000
      diagonal B D 3750
      diagonal B E 5000
      juts B  # barely, if at all
      blocked D A
      blocked D A
      """

    ran = run_command("", input: notes)
    expect ran.exit_code == 0 and ran.stdout.starts_with("snug: 35.04 m², in group 1\n")
    expect ran.stdout.contains("  Juts: none\n\nhall: 18.75 m², in group 2\n")
    expect ran.stdout.ends_with("""
        Juts: B

      Measure next:
        snug  C-E  optional; as yet, no length here is checked by another
        hall  C-E  optional; as yet, no length here is checked by another

      Resolved: 2 of 2 rooms, with 53.79 m² of floor.
      Conflicting: 0 lengths, at a tolerance of 5 mm.

      """)
  })
}

test "the juts settle which reading is wrong" with scenarios {
  with_tool(() => {
    ran = run_command("", input: "{shallow}diagonal A D 6929\njuts D\n")
    expect ran.exit_code == 1 and ran.stdout.starts_with("snug: 24.00 m², in group 1\n")
    expect ran.stdout.ends_with("""
        A-D         5100        5100
        A-D         6929        5100  CONFLICTING (line 10)
        Juts: D

      Measure next:
        snug  A-D  measure it again, as it may be the cause of a conflict

      Resolved: 1 of 1 room, with 24.00 m² of floor.
      Conflicting: 1 length, at a tolerance of 5 mm.

      """)
  })
}

test "the old reader's rectangle gives way to a shape that agrees with the juts" {
  walls = "room hall A B C D\nwall A B 4000\nwall B C 3000\n"
  expect plan_for("{walls}juts").rooms[0].area_mm2 == 12_000_000

  room = plan_for("{walls}juts {each("A", "B", "C", "D")}").rooms[0]
  expect not room.has_juts_conflict() and room.conflicts() == 0 and room.area_mm2 < 12_000_000
}

// E is 50 from the line through D and F, and all of the lengths are exact.
test "a corner that's ten tolerances from straight is left where it is, whichever was noted" {
  notes = """
    room hall A B C D E F G
    wall A B 4800
    wall B C 3200
    wall C D 2280
    wall D E 130
    wall E F 130
    wall F G 2280
    wall G A 3200
    diagonal A C 5769
    diagonal B D 3929
    diagonal A D 4073
    diagonal A E 4040
    diagonal B E 4040
    diagonal A F 3929
    diagonal B F 4073
    diagonal B G 5769
    """

  plain = plan_for(notes).rooms[0]
  room = plan_for("{notes}\njuts {each("D F", "D E F")}").rooms[0]
  expect not room.has_juts_conflict() and room.status == plain.status
  expect (room.area_mm2 - plain.area_mm2).abs() < 1000
}

test "a room whose lengths disagree with its juts is unresolved" with scenarios {
  with_tool(() => {
    notes =
      box("hall", 4000, 3000, ["d D C 500 800 200"]) + "{shallow}door d A B 500 800 200\njuts C\n"

    ran = run_command("", input: notes)
    expect ran.exit_code == 1 and ran.stdout.ends_with("""
      snug: UNRESOLVED, as its lengths disagree with its juts
        One possible shape: 24.00 m², in group 1 (position provisional)
        corner       x       y
        A          0.0  3200.0
        B       4800.0  3200.0
        C       4800.0  8700.0
        D       2400.0  7700.0
        E          0.0  8700.0
        length    recorded  calculated
        A-B           4800        4800
        B-C           5500        5500
        C-D           2600        2600
        D-E           2600        2600
        E-A           5500        5500
        A-C           7300        7300
        B-E           7300        7300
        A-D           5100        5100
        d from A       500         500
        d width        800         800
        d depth        200         200
        Juts: C  CONFLICTING (line 19)
        Door d, to hall: from (500.0, 3200.0) to (1300.0, 3200.0)

      Measure next:
        snug  juts  look again at C, D; if the line is right, measure the room again

      Resolved: 1 of 2 rooms, with 12.00 m² of floor.
      Conflicting: 0 lengths, at a tolerance of 5 mm.

      """)
  })
}

test "in the JSON, only a room that has a juts line ends with it" with scenarios {
  with_tool(() => {
    notes = "{shallow}juts\n{box("hall", 4000, 3000)}juts\n{box("dairy", 4000, 3000)}"
    ran = run_command("--json", input: notes)
    expect ran.exit_code == 1
    for part in [
      `"resolved_area_mm2":24000000,"rooms":[{"name":"snug","status":"unresolved",`,
      `"reason":"its lengths disagree with its juts","area_mm2":24000000,`,
      `"measure_next":[],"juts":{"line":10,"corners":[],"disagreeing":["D"]}},{"name":"hall",`,
      `"measure_next":[],"juts":{"line":18,"corners":[],"disagreeing":[]}},{"name":"dairy",`,
      `"measure_next":[]}],"room_overlaps"`,
    ] {
      expect ran.stdout.contains(part)
    }
  })
}

test "a juts line that conflicts adds a row to the advice, and changes no other" with scenarios {
  with_tool(() => {
    notes = each(
      "{hall}diagonal A C 5000\n",
      "{hall}diagonal A C 5000\nblocked B D\n",
      "{hall}diagonal A C 5000\ndiagonal B D 5200\n",
      "room hall A B C D\nwall A B 4000\nwall B C 3000\nwall C D 2501\nwall D A 2501\n"
        + "diagonal A C 5000\nblocked B D\n",
    )

    first: List<Text> = ["hall juts look again at B; if the line is right, measure the room again"]
    expect advice_for("{notes}juts B") == first + advice_for(notes)
  })
}

test "the juts never make more lengths conflict" with scenarios {
  with_tool(() => {
    // Setting A-D aside would let D stand out. In the second, C-E matches but leaves the room.
    ran = run_command("", input: "{shallow}{each("", "diagonal C E 4800\n")}juts\n")
    expect ran.stdout.starts_with("snug: UNRESOLVED, as its lengths disagree with its juts\n")
    expect ran.stdout.contains("Conflicting: 0 lengths")
  })
}

test "any juts have a plan, and make no more of a lone room's lengths conflict" (seed: u32) {
  var rng = random.new(seed)
  text = wild_notes(edit rng).replace("door", "#")
  plain = plan_for(text)
  for i, room in plan_for(with_wild_lines(edit rng, text)).rooms {
    expect room.conflicts() <= plain.rooms[i].conflicts()
    if room.has_juts_conflict() { expect room.corners == plain.rooms[i].corners }
  }
}

// C-D has no length, so the door stretches it. The porch moves the hall's points along the list.
test "a door never bends a room out of agreement with its juts" {
  notes = """
    room porch A B C
    room hall A B C D
    wall A B 3000
    wall B C 3000
    wall D A 1000
    diagonal B D 2500
    door d C D 3400 800 100
    """

  expect plan_for(notes).rooms[1].conflicts() == 0

  // With D pushed in, it can't be this far from C.
  room = plan_for("{notes}\njuts D").rooms[1]
  expect not room.has_juts_conflict() and room.doors[0].opening is none

  nearer = plan_for("{notes.replace("3400", "1900")}\njuts D").rooms[1]
  expect not nearer.has_juts_conflict() and nearer.conflicts() == 0
}

test "a room that's reached through one whose juts conflict has no firm position" {
  plan = plan_for(
    braced("hall", ["juts B", "door east B C 0 800 100", "door west A D 0 800 100"])
      + braced("snug", ["door east A D 0 800 100"])
      + braced("dairy", ["door west B C 0 800 100"])
  )

  expect plan.rooms.map(room => room.is_position_firm) == [false, true, false]
  expect plan.rooms[1].corners[0].at == Position.near(geometry.point(0.0, 0.0))
  expect plan.resolved_area_mm2 == 24_000_000
}

test "doors only leave a room's juts conflicting if its own lengths do" (seed: u32) {
  var rng = random.new(seed)
  text = with_wild_lines(edit rng, wild_notes(edit rng))
  without_doors = plan_for(text.replace("door", "#"))
  for i, room in plan_for(text).rooms {
    if room.has_juts_conflict() { expect without_doors.rooms[i].has_juts_conflict() }
  }
}
