// These helpers run the real main, and the real Python, on a simulated machine. The tests here are
// about reading the notes, and those in subjects/ are about what the plan then says.
import server/scenarios { CommandResult, run_command, write_file }
import ./sample_notes { box, hall, snug, unbraced }

pub fn with_tool(scene: fn()) { scenarios.run(main, autostart: false, scene) }

// Returns the rows under "Measure next", with one space between their words.
pub fn advice_for(notes: Str) -> List<Text> {
  (_, some(rest)) = run_command("", input: notes).stdout.cut_text("Measure next:\n") else return []
  rest.cut_text("\n\n").0.lines().map(row => row.words().list().join(" "))
}

pub fn refusal(message: Str) -> CommandResult {
  CommandResult { exit_code: 2, stderr: "crooked: {message}\n" }
}

test "the notes come from a file or from standard input" with scenarios {
  with_tool(() => {
    write_file("notes", "room attic A B C\n")
    expect run_command("notes").stdout.contains("attic")
    expect run_command("", input: "room attic A B C\n") == run_command("notes")
  })
}

test "notes that can't be read are refused" with scenarios {
  with_tool(() => {
    write_file("latin1", [0xfc])
    expect run_command("latin1") == refusal("the notes aren't UTF-8 text")
    expect run_command("missing") == refusal(`"missing": no such file or folder`)
    expect run_command("", input: "\nwall A B 5")
      == refusal("line 2: a measurement has to follow its room")
  })
}

// This parallelogram has a 3-4-5 slant, so its height is 2400.
test "a crooked room has less floor than its walls suggest" with scenarios {
  with_tool(() => {
    expect run_command("", input: "{hall}diagonal B D 3256") == CommandResult {
      stdout: """
        hall: 9.60 m², in group 1
          corner       x       y
          A          0.0     0.0
          B       4000.0     0.0
          C       5799.8  2400.1
          D       1799.8  2400.1
          length  recorded  calculated
          A-B         4000        4000
          B-C         3000        3000
          C-D         4000        4000
          D-A         3000        3000
          B-D         3256        3256

        Measure next:
          hall  A-C  optional; as yet, no length here is checked by another

        Resolved: 1 of 1 room, with 9.60 m² of floor.
        Conflicting: 0 lengths, at a tolerance of 5 mm.

        """,
    }
  })
}

test "an unresolved room is marked, and left out of the total" with scenarios {
  with_tool(() => {
    ran = run_command("", input: hall)
    expect ran.exit_code == 1 and ran.stdout.starts_with("hall: UNRESOLVED, as too few lengths")
    expect ran.stdout.contains("Resolved: 0 of 1 room, with 0.00 m² of floor.")
  })
}

test "a conflicting length is listed, even in a resolved room" with scenarios {
  with_tool(() => {
    ran = run_command("", input: "{hall}diagonal A C 5000\ndiagonal B D 5000\nwall A B 4400")
    expect ran.exit_code == 1 and ran.stdout.starts_with("hall: 12.00 m²")
    expect ran.stdout.contains("A-B         4400        4000  CONFLICTING (line 8)\n")
    expect ran.stdout.contains("Conflicting: 1 length,")
  })
}

test "the notes can set the tolerance" with scenarios {
  with_tool(() => {
    notes = "{hall}diagonal A C 5000\ndiagonal B D 5040"
    expect run_command("", input: notes).exit_code == 1
    expect run_command("", input: "tolerance 10\n{notes}").exit_code == 0
  })
}

test "a room that no length could settle says so" with scenarios {
  with_tool(() => {
    ran = run_command("", input: "room slot A B C\nwall A B 4000\nwall B C 2001\nwall C A 2001")
    expect ran.stdout.starts_with("slot: UNRESOLVED, as the tape's tolerance leaves a corner loose")
    expect ran.stdout.contains("slot  -  no other length would help")
  })
}

test "--compare shows what the old reader made of each room that it can read" with scenarios {
  with_tool(() => {
    notes = "{hall}diagonal B D 3256\n{snug}"
    compared = run_command("--compare", input: notes).stdout
    expect compared.starts_with("hall: 9.60 m², in group 1\n  The old reader gave 12.00 m².\n")
    expect compared.count("old reader") == 1
    expect run_command("--compare --json", input: notes).stdout.contains(`"old_area_mm2":12000000`)
  })
}

test "a plan that's too large to judge exactly is refused" with scenarios {
  var notes = ""
  for i in 0..102 {
    notes.add("room r{i} A B C D\nwall A B 1000000\nwall B C 1000\n")
    notes.add("door d{i} A D 0 800 0\ndoor d{i + 1} B C 0 800 0\n")
  }

  with_tool(() => {
    expect run_command("", input: notes) == refusal("the plan is over 100 km across")
  })
}

test "notes with no rooms are refused, under any options" with scenarios {
  with_tool(() => {
    write_file("notes.txt", "# Upstairs, still to do.\ntolerance 5\n")
    for options in ["", "--json", "--compare", "--compare --json"] {
      expect run_command(options, input: "") == refusal("the notes have no rooms")
      expect run_command("{options} notes.txt") == refusal("the notes have no rooms")
    }

    expect run_command("", input: "tolerance 5\ntolerance 5")
      == refusal("line 2: the tolerance is given twice")
  })
}

test "comments change nothing in a plan" with scenarios {
  with_tool(() => {
    commented = "{hall.replace("\n", " # wall A B 9\n")}#diagonal A C 5000\n"
    options = each("", "--json")
    expect run_command(options, input: commented) == run_command(options, input: hall)
  })
}

test "a blocked diagonal is never asked for, and changes only the advice" with scenarios {
  with_tool(() => {
    notes = unbraced("dairy", ["blocked D B  # the stove"])
      + unbraced("cellar", ["blocked A C", "blocked B D"])
      + unbraced("pantry", ["blocked A C", "diagonal A C 5000"])
      + unbraced("porch", ["diagonal A C 5000", "blocked B D"])

    ran = run_command("", input: notes)
    (rooms, advice) = ran.stdout.cut_text("Measure next:\n")
    expect run_command("", input: notes.replace("blocked", "#")).stdout.starts_with(rooms)
    expect ran.exit_code == 1 and advice == """
        dairy   A-C  it makes a triangle; if a wall is in the way, take another diagonal
        cellar  -    nothing is left to measure, unless a blocked diagonal can be cleared
        pantry  B-D  optional; as yet, no length here is checked by another

      Resolved: 2 of 4 rooms, with 24.00 m² of floor.
      Conflicting: 0 lengths, at a tolerance of 5 mm.

      """

    expect not run_command("--json", input: notes).stdout.contains("blocked")
  })
}

test "a blocked line has no effect once its diagonal has a reading" with scenarios {
  with_tool(() => {
    notes = each(
      "{hall}diagonal A C 5000\ndiagonal B D 5000\ndiagonal C A 5400\n",
      "tolerance 400\n{hall}diagonal A C 7000\ndiagonal B D 1000\n",
    )

    expect run_command("", input: "{notes}blocked A C\nblocked D B")
      == run_command("", input: notes)
  })
}

const check = "optional; as yet, no length here is checked by another"

test "a diagonal that's exactly as long as the tape is within reach" with scenarios {
  with_tool(() => {
    notes = "{hall}diagonal A C 5000\n"
    plain = run_command("", input: notes)
    advice = "Measure next:\n  hall  B-D  {check}\n\n"
    expect plain.exit_code == 0 and plain.stdout.contains(advice)
    expect run_command("--tape {each(5000, 1_000_000)}", input: notes) == plain
    expect run_command("--tape {each(1, 4999)}", input: notes)
      == CommandResult { stdout: plain.stdout.replace(advice, "") }
  })
}

const parlor = """
  room parlor A B C D E F
  wall A B 5200
  wall B C 2101
  wall C D 2152
  wall D E 2301
  wall E F 3142
  wall F A 4200
  diagonal D A 3606
  diagonal D B 2973
  diagonal D F 3769
  """

test "the check is the longest diagonal within reach, in the text and the JSON" with scenarios {
  with_tool(() => {
    text = run_command("", input: parlor).stdout
    expect text.contains("  parlor  B-F  {check}\n")
    expect run_command("--tape 6000", input: parlor)
      == CommandResult { stdout: text.replace("B-F", "A-C") }

    json = run_command("--json", input: parlor).stdout
    expect run_command("--json --tape 5400", input: parlor)
      == CommandResult { stdout: json.replace(`"start":"B","end":"F"`, `"start":"A","end":"E"`) }
  })
}

const further_check = "optional; it would check a length that no other does"

test "checks are offered until a misread wall shows, and end when all is checked" with scenarios {
  with_tool(() => {
    misread = "{parlor.replace("3142", "3412")}\ndiagonal B F 6731\n"
    ran = run_command("", input: misread)
    expect ran.exit_code == 0 and ran.stdout.starts_with("parlor: 17.69 m², in group 1\n")
    expect advice_for(misread) == ["parlor A-C {further_check}"]
    expect run_command("--json", input: misread).stdout
      .contains(`"measure_next":[{"start":"A","end":"C","why":"` + further_check + `"}]`)
    expect advice_for("{misread}diagonal A C 5562") == ["parlor A-E {further_check}"]

    checked = "{misread}diagonal A C 5562\ndiagonal A E 5289"
    expect run_command("", input: checked).exit_code == 1
    expect advice_for(checked).any(row => row.starts_with("parlor E-F measure it again"))
    expect advice_for(checked.replace("3412", "3142")) == []
  })
}

test "measuring a wall twice doesn't end the offer of a check" with scenarios {
  with_tool(() => {
    expect advice_for("{hall}wall A B 4000\ndiagonal A C 5400") == ["hall B-D {further_check}"]
  })
}

test "a shorter diagonal is offered in place of one that the tape can't reach" with scenarios {
  with_tool(() => {
    notes = "room dairy A B C D\nwall A B 2500\nwall B C 2000\nwall C D 5600\nwall D A 4500\n"
    plain = run_command("", input: notes).stdout
    expect plain.contains("Measure next:\n  dairy  B-D  it makes a triangle;")
    expect run_command("--tape 5000", input: notes)
      == CommandResult { exit_code: 1, stdout: plain.replace("B-D", "A-C") }
  })
}

test "walls, and lengths to measure again, are asked for however long they are" with scenarios {
  with_tool(() => {
    notes = "room nook A B C\nwall B C 6000\nwall C A 6000\n"
      + "{box("barn", 6000, 4500)}diagonal B D 7050\n"

    ran = run_command("--tape 5000", input: notes)
    expect ran == run_command("", input: notes) and ran.exit_code == 1
    expect ran.stdout.contains("""
      Measure next:
        nook  A-B  this wall has no length yet
        barn  B-D  measure it again, as it may be the cause of a conflict

      """)
  })
}

const look_too_long =
  "the other diagonals look too long, but the shape is a guess; run without --tape to see them"

test "a room that the tape looks too short for says so" with scenarios {
  with_tool(() => {
    ran = run_command("--tape 4999", input: hall + unbraced("dairy", ["blocked A C"]))
    expect ran.exit_code == 1 and ran.stdout.contains("""
      Measure next:
        hall   -  {look_too_long}
        dairy  -  {look_too_long}

      """)

    expect run_command("--json --tape 4999", input: hall).stdout.contains(`"measure_next":[]}`)
  })
}

test "a tape that isn't whole millimeters from 1 to 1,000,000 is refused" with scenarios {
  with_tool(() => {
    for value in ["0", "1000001", "-5", "5m", "5000.0", "99999999999999999999", "", "--json"] {
      ran = run_command("--tape {value}", input: hall)
      expect ran.exit_code == 2 and ran.stdout == "" and ran.stderr.contains("--tape")
    }
  })
}

test "a guessed shape isn't taken to show that nothing is left to measure" with scenarios {
  with_tool(() => {
    notes = """
      room t A B C D E F G H
      wall A B 1250
      wall B C 1000
      wall C D 1250
      wall D E 2500
      wall E F 2750
      wall F G 6000
      wall G H 2750
      wall A H 2500
      diagonal A G 3717
      diagonal D F 3717
      blocked B G
      blocked B H
      blocked C E
      blocked C F
      blocked C G
      blocked B F

      """

    expect advice_for(notes) == [
      "t - the other diagonals look hidden, but the shape is a guess; note its juts, or try any that's clear",
    ]

    clear = "diagonal A D 1000\ndiagonal A C 1601\ndiagonal A F 4451"
    expect run_command("", input: notes + clear).stdout.starts_with("t: 17.75 m²")
  })
}

test "a guessed shape isn't taken to show that only the tape or the tolerance is at fault"
    with scenarios {
  with_tool(() => {
    notes = """
      room kitchen A B C D
      wall A B 3392
      wall B C 3855
      wall C D 3345
      wall D A 3886
      room L A B C D E F
      wall A B 2000
      wall B C 1500
      wall C D 4500
      wall D E 6000
      wall E F 2500
      wall F A 4500
      juts A
      diagonal A C 2500
      diagonal A D 2915
      room barn A B C D
      wall A B 6000
      wall B C 4500
      wall C D 6000
      wall D A 4500
      blocked A C
      """

    expect run_command("--tape 5000", input: notes).stdout.contains("""
      Measure next:
        kitchen  -    {look_too_long}
        L        B-D  it may help a little
        barn     -    {look_too_long}

      """)

    expect run_command("--json --tape 5000", input: notes).stdout
      .contains(`"why":"it may help a little"`)
  })
}
