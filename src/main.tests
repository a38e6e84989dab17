// These helpers run the real main, and the real Python, on a simulated machine. The tests here are
// about reading the notes, and those in subjects/ are about what the plan then says.
import server/scenarios { CommandResult, run_command, write_file }
import ./sample_notes { box, hall, parlor, snug, unbraced }

pub fn with_tool(scene: fn()) { scenarios.run(main, autostart: false, scene) }

// Returns the rows under "Measure next", with one space between their words.
pub fn advice_for(notes: Str) -> List<Text> {
  (_, some(rest)) = run_command("", input: notes).stdout.cut_text("Measure next:\n") else return []
  rest.cut_text("\n\n").0.lines().map(row => row.words().list().join(" "))
}

pub fn refusal(message: Str) -> CommandResult {
  CommandResult { exit_code: 2, stderr: "crooked: {message}\n" }
}

test "the notes come from a file or from standard input" with scenarios {
  with_tool(() => {
    write_file("notes", "room attic A B C\n")
    expect run_command("notes").stdout.contains("attic")
    expect run_command("", input: "room attic A B C\n") == run_command("notes")
  })
}

test "notes that can't be read are refused" with scenarios {
  with_tool(() => {
    write_file("latin1", [0xfc])
    expect run_command("latin1") == refusal("the notes aren't UTF-8 text")
    expect run_command("missing") == refusal(`"missing": no such file or folder`)
    expect run_command("", input: "\nwall A B 5")
      == refusal("line 2: a measurement has to follow its room")
  })
}

// This parallelogram has a 3-4-5 slant, so its height is 2400.
test "a crooked room has less floor than its walls suggest" with scenarios {
  with_tool(() => {
    expect run_command("", input: "{hall}diagonal B D 3256") == CommandResult {
      stdout: """
        hall: 9.60 m², in group 1
          corner       x       y
          A          0.0     0.0
          B       4000.0     0.0
          C       5799.8  2400.1
          D       1799.8  2400.1
          length  recorded  calculated
          A-B         4000        4000
          B-C         3000        3000
          C-D         4000        4000
          D-A         3000        3000
          B-D         3256        3256

        Measure next:
          hall  A-C  optional; as yet, no length here is checked by another

        Resolved: 1 of 1 room, with 9.60 m² of floor.
        Conflicting: 0 lengths, at a tolerance of 5 mm.

        """,
    }
  })
}

test "an unresolved room is marked, and left out of the total" with scenarios {
  with_tool(() => {
    ran = run_command("", input: hall)
    expect ran.exit_code == 1 and ran.stdout.starts_with("hall: UNRESOLVED, as too few lengths")
    expect ran.stdout.contains("Resolved: 0 of 1 room, with 0.00 m² of floor.")
  })
}

test "a conflicting length is listed, even in a resolved room" with scenarios {
  with_tool(() => {
    ran = run_command("", input: "{hall}diagonal A C 5000\ndiagonal B D 5000\nwall A B 4400")
    expect ran.exit_code == 1 and ran.stdout.starts_with("hall: 12.00 m²")
    expect ran.stdout.contains("A-B         4400        4000  CONFLICTING (line 8)\n")
    expect ran.stdout.contains("Conflicting: 1 length,")
  })
}

test "the notes can set the tolerance" with scenarios {
  with_tool(() => {
    notes = "{hall}diagonal A C 5000\ndiagonal B D 5040"
    expect run_command("", input: notes).exit_code == 1
    expect run_command("", input: "tolerance 10\n{notes}").exit_code == 0
  })
}

test "a room that no length could settle says so" with scenarios {
  with_tool(() => {
    ran = run_command("", input: "room slot A B C\nwall A B 4000\nwall B C 2001\nwall C A 2001")
    expect ran.stdout.starts_with("slot: UNRESOLVED, as the tape's tolerance leaves a corner loose")
    expect ran.stdout.contains("slot  -  no other length would help")
  })
}

test "--compare shows what the old reader made of each room that it can read" with scenarios {
  with_tool(() => {
    notes = "{hall}diagonal B D 3256\n{snug}"
    compared = run_command("--compare", input: notes).stdout
    expect compared.starts_with("hall: 9.60 m², in group 1\n  The old reader gave 12.00 m².\n")
    expect compared.count("old reader") == 1
    expect run_command("--compare --json", input: notes).stdout.contains(`"old_area_mm2":12000000`)
  })
}

test "a plan that's too large to judge exactly is refused" with scenarios {
  var notes = ""
  for i in 0..102 {
    notes.add("room r{i} A B C D\nwall A B 1000000\nwall B C 1000\n")
    notes.add("door d{i} A D 0 800 0\ndoor d{i + 1} B C 0 800 0\n")
  }

  with_tool(() => {
    expect run_command("", input: notes) == refusal("the plan is over 100 km across")
  })
}

test "notes with no rooms are refused, under any options" with scenarios {
  with_tool(() => {
    write_file("notes.txt", "# Upstairs, still to do.\ntolerance 5\n")
    for options in ["", "--json", "--compare", "--compare --json"] {
      expect run_command(options, input: "") == refusal("the notes have no rooms")
      expect run_command("{options} notes.txt") == refusal("the notes have no rooms")
    }

    expect run_command("", input: "tolerance 5\ntolerance 5")
      == refusal("line 2: the tolerance is given twice")
  })
}

test "comments change nothing in a plan" with scenarios {
  with_tool(() => {
    commented = "{hall.replace("\n", " # wall A B 9\n")}#diagonal A C 5000\n"
    options = each("", "--json")
    expect run_command(options, input: commented) == run_command(options, input: hall)
  })
}

test "a blocked diagonal is never asked for, and changes only the advice" with scenarios {
  with_tool(() => {
    notes = unbraced("dairy", ["blocked D B  # the stove"])
      + unbraced("cellar", ["blocked A C", "blocked B D"])
      + unbraced("pantry", ["blocked A C", "diagonal A C 5000"])
      + unbraced("porch", ["diagonal A C 5000", "blocked B D"])

    ran = run_command("", input: notes)
    (rooms, advice) = ran.stdout.cut_text("Measure next:\n")
    expect run_command("", input: notes.replace("blocked", "#")).stdout.starts_with(rooms)
    expect ran.exit_code == 1 and advice == """
        dairy   A-C  it makes a triangle; if a wall is in the way, take another diagonal
        cellar  -    nothing is left to measure, unless a blocked diagonal can be cleared
        pantry  B-D  optional; as yet, no length here is checked by another

      Resolved: 2 of 4 rooms, with 24.00 m² of floor.
      Conflicting: 0 lengths, at a tolerance of 5 mm.

      """

    expect not run_command("--json", input: notes).stdout.contains("blocked")
  })
}

test "a blocked line has no effect once its diagonal has a reading" with scenarios {
  with_tool(() => {
    notes = each(
      "{hall}diagonal A C 5000\ndiagonal B D 5000\ndiagonal C A 5400\n",
      "tolerance 400\n{hall}diagonal A C 7000\ndiagonal B D 1000\n",
    )

    expect run_command("", input: "{notes}blocked A C\nblocked D B")
      == run_command("", input: notes)
  })
}

const further_check = "optional; it would check a length that no other does"

test "checks are offered until a misread wall shows, and end when all is checked" with scenarios {
  with_tool(() => {
    misread = "{parlor.replace("3142", "3412")}\ndiagonal B F 6731\n"
    ran = run_command("", input: misread)
    expect ran.exit_code == 0 and ran.stdout.starts_with("parlor: 17.69 m², in group 1\n")
    expect advice_for(misread) == ["parlor A-C {further_check}"]
    expect run_command("--json", input: misread).stdout
      .contains(`"measure_next":[{"start":"A","end":"C","why":"` + further_check + `"}]`)
    expect advice_for("{misread}diagonal A C 5562") == ["parlor A-E {further_check}"]

    checked = "{misread}diagonal A C 5562\ndiagonal A E 5289"
    expect run_command("", input: checked).exit_code == 1
    expect advice_for(checked).any(row => row.starts_with("parlor E-F measure it again"))
    expect advice_for(checked.replace("3412", "3142")) == []
  })
}

test "measuring a wall twice doesn't end the offer of a check" with scenarios {
  with_tool(() => {
    expect advice_for("{hall}wall A B 4000\ndiagonal A C 5400") == ["hall B-D {further_check}"]
  })
}

test "a guessed shape isn't taken to show that nothing is left to measure" with scenarios {
  with_tool(() => {
    notes = """
      room t A B C D E F G H
      wall A B 1250
      wall B C 1000
      wall C D 1250
      wall D E 2500
      wall E F 2750
      wall F G 6000
      wall G H 2750
      wall A H 2500
      diagonal A G 3717
      diagonal D F 3717
      blocked B G
      blocked B H
      blocked C E
      blocked C F
      blocked C G
      blocked B F

      """

    expect advice_for(notes) == [
      "t - the other diagonals look hidden, but the shape is a guess; note its juts, or try any that's clear",
    ]

    clear = "diagonal A D 1000\ndiagonal A C 1601\ndiagonal A F 4451"
    expect run_command("", input: notes + clear).stdout.starts_with("t: 17.75 m²")
  })
}
