// The lengths that the text offers next, and what it says when it has none.
import server/scenarios { run_command }
import ../main { advice_for, with_tool }
import ../sample_notes { hall, parlor, unbraced }

const further_check = "optional; it would check a length that no other does"

test "checks are offered until a misread wall shows, and end when all is checked" with scenarios {
  with_tool(() => {
    misread = "{parlor.replace("3142", "3412")}\ndiagonal B F 6731\n"
    ran = run_command("", input: misread)
    expect ran.exit_code == 0 and ran.stdout.starts_with("parlor: 17.69 m², in group 1\n")
    expect advice_for(misread) == ["parlor A-C {further_check}"]
    expect run_command("--json", input: misread).stdout
      .contains(`"measure_next":[{"start":"A","end":"C","why":"` + further_check + `"}]`)
    expect advice_for("{misread}diagonal A C 5562") == ["parlor A-E {further_check}"]

    checked = "{misread}diagonal A C 5562\ndiagonal A E 5289"
    expect run_command("", input: checked).exit_code == 1
    expect advice_for(checked).any(row => row.starts_with("parlor E-F measure it again"))
    expect advice_for(checked.replace("3412", "3142")) == []
  })
}

test "measuring a wall twice doesn't end the offer of a check" with scenarios {
  with_tool(() => {
    expect advice_for("{hall}wall A B 4000\ndiagonal A C 5400") == ["hall B-D {further_check}"]
  })
}

test "a blocked diagonal is never asked for, and changes only the advice" with scenarios {
  with_tool(() => {
    notes = unbraced("dairy", ["blocked D B  # the stove"])
      + unbraced("cellar", ["blocked A C", "blocked B D"])
      + unbraced("pantry", ["blocked A C", "diagonal A C 5000"])
      + unbraced("porch", ["diagonal A C 5000", "blocked B D"])

    ran = run_command("", input: notes)
    (rooms, advice) = ran.stdout.cut_text("Measure next:\n")
    expect run_command("", input: notes.replace("blocked", "#")).stdout.starts_with(rooms)
    expect ran.exit_code == 1 and advice == """
        dairy   A-C  it makes a triangle; if a wall is in the way, take another diagonal
        cellar  -    nothing is left to measure, unless a blocked diagonal can be cleared
        pantry  B-D  optional; as yet, no length here is checked by another

      Resolved: 2 of 4 rooms, with 24.00 m² of floor.
      Conflicting: 0 lengths, at a tolerance of 5 mm.

      """

    expect not run_command("--json", input: notes).stdout.contains("blocked")
  })
}

test "a blocked line has no effect once its diagonal has a reading" with scenarios {
  with_tool(() => {
    notes = each(
      "{hall}diagonal A C 5000\ndiagonal B D 5000\ndiagonal C A 5400\n",
      "tolerance 400\n{hall}diagonal A C 7000\ndiagonal B D 1000\n",
    )

    expect run_command("", input: "{notes}blocked A C\nblocked D B")
      == run_command("", input: notes)
  })
}

test "a room that no length could settle says so" with scenarios {
  with_tool(() => {
    ran = run_command("", input: "room slot A B C\nwall A B 4000\nwall B C 2001\nwall C A 2001")
    expect ran.stdout.starts_with("slot: UNRESOLVED, as the tape's tolerance leaves a corner loose")
    expect ran.stdout.contains("slot  -  no other length would help")
  })
}

test "a guessed shape isn't taken to show that nothing is left to measure" with scenarios {
  with_tool(() => {
    notes = """
      room t A B C D E F G H
      wall A B 1250
      wall B C 1000
      wall C D 1250
      wall D E 2500
      wall E F 2750
      wall F G 6000
      wall G H 2750
      wall A H 2500
      diagonal A G 3717
      diagonal D F 3717
      blocked B G
      blocked B H
      blocked C E
      blocked C F
      blocked C G
      blocked B F

      """

    expect advice_for(notes) == [
      "t - the other diagonals look hidden, but the shape is a guess; note its juts, or try any that's clear",
    ]

    clear = "diagonal A D 1000\ndiagonal A C 1601\ndiagonal A F 4451"
    expect run_command("", input: notes + clear).stdout.starts_with("t: 17.75 m²")
  })
}
