// These tests run the real main, and the real Python, on a simulated machine.
import server/scenarios { CommandResult, run_command, write_file }

fn with_tool(scene: fn()) { scenarios.run(main, autostart: false, scene) }

fn refusal(message: Str) -> CommandResult {
  CommandResult { exit_code: 2, stderr: "crooked: {message}\n" }
}

test "the notes come from a file or from standard input" with scenarios {
  with_tool(() => {
    write_file("notes", "room attic A B C\n")
    expect run_command("notes").stdout.contains("attic")
    expect run_command("", input: "room attic A B C\n") == run_command("notes")
  })
}

test "notes that can't be read are refused" with scenarios {
  with_tool(() => {
    write_file("latin1", [0xfc])
    expect run_command("latin1") == refusal("the notes aren't UTF-8 text")
    expect run_command("missing") == refusal(`"missing": no such file or folder`)
    expect run_command("", input: "\nwall A B 5")
      == refusal("line 2: a measurement has to follow its room")
  })
}

const hall = "room hall A B C D\nwall A B 4000\nwall B C 3000\nwall C D 4000\nwall D A 3000\n"

// This parallelogram has a 3-4-5 slant, so its height is 2400.
test "a crooked room has less floor than its walls suggest" with scenarios {
  with_tool(() => {
    expect run_command("", input: "{hall}diagonal B D 3256") == CommandResult {
      stdout: """
        hall: 9.60 m², in group 1
          corner       x       y
          A          0.0     0.0
          B       4000.0     0.0
          C       5799.8  2400.1
          D       1799.8  2400.1
          length  recorded  calculated
          A-B         4000        4000
          B-C         3000        3000
          C-D         4000        4000
          D-A         3000        3000
          B-D         3256        3256

        Measure next:
          hall  A-C  optional; as yet, no length here is checked by another

        Resolved: 1 of 1 room, with 9.60 m² of floor.
        Conflicting: 0 lengths, at a tolerance of 5 mm.

        """,
    }
  })
}

test "an unresolved room is marked, and left out of the total" with scenarios {
  with_tool(() => {
    ran = run_command("", input: hall)
    expect ran.exit_code == 1 and ran.stdout.starts_with("hall: UNRESOLVED, as too few lengths")
    expect ran.stdout.contains("Resolved: 0 of 1 room, with 0.00 m² of floor.")
  })
}

test "a conflicting length is listed, even in a resolved room" with scenarios {
  with_tool(() => {
    ran = run_command("", input: "{hall}diagonal A C 5000\ndiagonal B D 5000\nwall A B 4400")
    expect ran.exit_code == 1 and ran.stdout.starts_with("hall: 12.00 m²")
    expect ran.stdout.contains("A-B         4400        4000  CONFLICTING (line 8)\n")
    expect ran.stdout.contains("Conflicting: 1 length,")
  })
}

test "the notes can set the tolerance" with scenarios {
  with_tool(() => {
    notes = "{hall}diagonal A C 5000\ndiagonal B D 5040"
    expect run_command("", input: notes).exit_code == 1
    expect run_command("", input: "tolerance 10\n{notes}").exit_code == 0
  })
}

test "a room that no length could settle says so" with scenarios {
  with_tool(() => {
    ran = run_command("", input: "room slot A B C\nwall A B 4000\nwall B C 2001\nwall C A 2001")
    expect ran.stdout.starts_with("slot: UNRESOLVED, as the tape's tolerance leaves a corner loose")
    expect ran.stdout.contains("slot  -  no other length would help")
  })
}

const snug = "room snug P Q R\nwall P Q 3000\nwall Q R 4000\nwall R P 5000\n"

test "a room is placed beyond the door that it shares" with scenarios {
  with_tool(() => {
    ran = run_command(
      "",
      input: "{hall}diagonal A C 5000\ndoor d B C 500 800 300\n{snug}door d Q P 500 804 300",
    )
    expect ran.exit_code == 0
    expect ran.stdout.contains("""
      snug: 6.00 m², in group 1
        corner       x       y
        P       4300.0  3000.0
        Q       4300.0     0.0
        R       8300.0     0.0
        length    recorded  calculated
        P-Q           3000        3000
        Q-R           4000        4000
        R-P           5000        5000
        d from Q       500         500
        d width        804         802
        d depth        300         300
        Door d, to hall: from (4300.0, 500.0) to (4300.0, 1302.0)
      """)
  })
}

test "a door that can't be placed has its lengths listed as conflicting" with scenarios {
  with_tool(() => {
    ran = run_command("", input: "{snug}door d P Q 2500 800 300")
    expect ran.exit_code == 1 and ran.stdout.contains("Conflicting: 3 lengths")
    expect ran.stdout.contains("d from P      2500           -  CONFLICTING (line 5)\n")
    expect ran.stdout.contains(
      "snug  door d  measure it again, as it runs past the end of a wall\n"
    )
  })
}

test "--compare shows what the old reader made of each room that it can read" with scenarios {
  with_tool(() => {
    notes = "{hall}diagonal B D 3256\n{snug}"
    compared = run_command("--compare", input: notes).stdout
    expect compared.starts_with("hall: 9.60 m², in group 1\n  The old reader gave 12.00 m².\n")
    expect compared.count("old reader") == 1
    expect run_command("--compare --json", input: notes).stdout.contains(`"old_area_mm2":12000000`)
  })
}

test "a plan that's too large to judge exactly is refused" with scenarios {
  var notes = ""
  for i in 0..102 {
    notes.add("room r{i} A B C D\nwall A B 1000000\nwall B C 1000\n")
    notes.add("door d{i} A D 0 800 0\ndoor d{i + 1} B C 0 800 0\n")
  }

  with_tool(() => {
    expect run_command("", input: notes) == refusal("the plan is over 100 km across")
  })
}

test "notes with no rooms are refused, under any options" with scenarios {
  with_tool(() => {
    write_file("notes.txt", "# Upstairs, still to do.\ntolerance 5\n")
    for options in ["", "--json", "--compare", "--compare --json"] {
      expect run_command(options, input: "") == refusal("the notes have no rooms")
      expect run_command("{options} notes.txt") == refusal("the notes have no rooms")
    }

    expect run_command("", input: "tolerance 5\ntolerance 5")
      == refusal("line 2: the tolerance is given twice")
  })
}

test "comments change nothing in a plan" with scenarios {
  with_tool(() => {
    commented = "{hall.replace("\n", " # wall A B 9\n")}#diagonal A C 5000\n"
    options = each("", "--json")
    expect run_command(options, input: commented) == run_command(options, input: hall)
  })
}
