// A lone room's shape, area and conflicts.
import server/scenarios { CommandResult, run_command }
import ../main { with_tool }
import ../sample_notes { hall }

// This parallelogram has a 3-4-5 slant, so its height is 2400.
test "a crooked room has less floor than its walls suggest" with scenarios {
  with_tool(() => {
    expect run_command("", input: "{hall}diagonal B D 3256") == CommandResult {
      stdout: """
        hall: 9.60 m², in group 1
          corner       x       y
          A          0.0     0.0
          B       4000.0     0.0
          C       5799.8  2400.1
          D       1799.8  2400.1
          length  recorded  calculated
          A-B         4000        4000
          B-C         3000        3000
          C-D         4000        4000
          D-A         3000        3000
          B-D         3256        3256

        Measure next:
          hall  A-C  optional; as yet, no length here is checked by another

        Resolved: 1 of 1 room, with 9.60 m² of floor.
        Conflicting: 0 lengths, at a tolerance of 5 mm.

        """,
    }
  })
}

test "an unresolved room is marked, and left out of the total" with scenarios {
  with_tool(() => {
    ran = run_command("", input: hall)
    expect ran.exit_code == 1 and ran.stdout.starts_with("hall: UNRESOLVED, as too few lengths")
    expect ran.stdout.contains("Resolved: 0 of 1 room, with 0.00 m² of floor.")
  })
}

test "a conflicting length is listed, even in a resolved room" with scenarios {
  with_tool(() => {
    ran = run_command("", input: "{hall}diagonal A C 5000\ndiagonal B D 5000\nwall A B 4400")
    expect ran.exit_code == 1 and ran.stdout.starts_with("hall: 12.00 m²")
    expect ran.stdout.contains("A-B         4400        4000  CONFLICTING (line 8)\n")
    expect ran.stdout.contains("Conflicting: 1 length,")
  })
}

test "the notes can set the tolerance" with scenarios {
  with_tool(() => {
    notes = "{hall}diagonal A C 5000\ndiagonal B D 5040"
    expect run_command("", input: notes).exit_code == 1
    expect run_command("", input: "tolerance 10\n{notes}").exit_code == 0
  })
}

test "a thin triangle is unresolved, though every length matches" with scenarios {
  with_tool(() => {
    notes = "room slot A B C\nwall A B 3968\nwall B C 1985\nwall C A 1985\n"

    expect run_command("", input: notes) == CommandResult {
      exit_code: 1,
      stdout: """
        slot: UNRESOLVED, as the tape's tolerance leaves a corner loose
          One possible shape: 0.12 m², in group 1 (position provisional)
          corner       x     y
          A          0.0   0.0
          B       3968.0   0.0
          C       1984.0  63.0
          length  recorded  calculated
          A-B         3968        3968
          B-C         1985        1985
          C-A         1985        1985

        Measure next:
          slot  -  no other length would help, unless the tolerance is smaller

        Resolved: 0 of 1 room, with 0.00 m² of floor.
        Conflicting: 0 lengths, at a tolerance of 5 mm.

        """,
    }
  })
}
