// The lengths that the text offers next, and what it says when it has none.
import server/scenarios { CommandResult, run_command }
import ../main { advice_for, with_tool }
import ../sample_notes { folding, hall, parlor, unbraced }

const further_check = "optional; it would check a length that no other does"

test "checks are offered until a misread wall shows, and end when all is checked" with scenarios {
  with_tool(() => {
    misread = "{parlor.replace("3142", "3412")}\ndiagonal B F 6731\n"
    ran = run_command("", input: misread)
    expect ran.exit_code == 0 and ran.stdout.starts_with("parlor: 17.69 m², in group 1\n")
    expect advice_for(misread) == ["parlor A-C {further_check}"]
    expect run_command("--json", input: misread).stdout
      .contains(`"measure_next":[{"start":"A","end":"C","why":"` + further_check + `"}]`)
    expect advice_for("{misread}diagonal A C 5562") == ["parlor A-E {further_check}"]

    checked = "{misread}diagonal A C 5562\ndiagonal A E 5289"
    expect run_command("", input: checked).exit_code == 1
    expect advice_for(checked).any(row => row.starts_with("parlor E-F measure it again"))
    expect advice_for(checked.replace("3412", "3142")) == []
  })
}

test "measuring a wall twice doesn't end the offer of a check" with scenarios {
  with_tool(() => {
    expect advice_for("{hall}wall A B 4000\ndiagonal A C 5400") == ["hall B-D {further_check}"]
  })
}

test "a blocked diagonal is never asked for, and changes only the advice" with scenarios {
  with_tool(() => {
    notes = unbraced("dairy", ["blocked D B  # the stove"])
      + unbraced("cellar", ["blocked A C", "blocked B D"])
      + unbraced("pantry", ["blocked A C", "diagonal A C 5000"])
      + unbraced("porch", ["diagonal A C 5000", "blocked B D"])

    ran = run_command("", input: notes)
    (rooms, advice) = ran.stdout.cut_text("Measure next:\n")
    expect run_command("", input: notes.replace("blocked", "#")).stdout.starts_with(rooms)
    expect ran.exit_code == 1 and advice == """
        dairy   A-C  it makes a triangle; if a wall is in the way, take another diagonal
        cellar  -    nothing is left to measure, unless a blocked diagonal can be cleared
        pantry  B-D  optional; as yet, no length here is checked by another

      Resolved: 2 of 4 rooms, with 24.00 m² of floor.
      Conflicting: 0 lengths, at a tolerance of 5 mm.

      """

    expect not run_command("--json", input: notes).stdout.contains("blocked")
  })
}

test "a blocked line has no effect once its diagonal has a reading" with scenarios {
  with_tool(() => {
    notes = each(
      "{hall}diagonal A C 5000\ndiagonal B D 5000\ndiagonal C A 5400\n",
      "tolerance 400\n{hall}diagonal A C 7000\ndiagonal B D 1000\n",
    )

    expect run_command("", input: "{notes}blocked A C\nblocked D B")
      == run_command("", input: notes)
  })
}

test "a room that no length could settle says so" with scenarios {
  with_tool(() => {
    ran = run_command("", input: "room slot A B C\nwall A B 4000\nwall B C 2001\nwall C A 2001")
    expect ran.stdout.starts_with("slot: UNRESOLVED, as the tape's tolerance leaves a corner loose")
    expect ran.stdout.contains("slot  -  no other length would help")
  })
}

test "a guessed shape isn't taken to show that nothing is left to measure" with scenarios {
  with_tool(() => {
    notes = """
      room t A B C D E F G H
      wall A B 1250
      wall B C 1000
      wall C D 1250
      wall D E 2500
      wall E F 2750
      wall F G 6000
      wall G H 2750
      wall A H 2500
      diagonal A G 3717
      diagonal D F 3717
      blocked B G
      blocked B H
      blocked C E
      blocked C F
      blocked C G
      blocked B F

      """

    expect advice_for(notes) == [
      "t - the other diagonals look hidden, but the shape is a guess; note its juts, or try any that's clear",
    ]

    clear = "diagonal A D 1000\ndiagonal A C 1601\ndiagonal A F 4451"
    expect run_command("", input: notes + clear).stdout.starts_with("t: 17.75 m²")
  })
}

test "a corner that could fold either way gets a diagonal that isn't blocked" with scenarios {
  with_tool(() => {
    notes = "{folding}blocked B D\n"

    expect run_command("", input: notes) == CommandResult {
      exit_code: 1,
      stdout: """
        snug: UNRESOLVED, as its triangles fit together in more than one way
          One possible shape: 35.04 m², in group 1 (position provisional)
          corner       x       y
          A          0.0     0.0
          B       4800.0     0.0
          C       4800.0  6400.0
          D       2400.0  8200.0
          E          0.0  6400.0
          length  recorded  calculated
          A-B         4800        4800
          B-C         6400        6400
          C-D         3000        3000
          D-E         3000        3000
          E-A         6400        6400
          A-C         8000        8000
          B-E         8000        8000

        Measure next:
          snug  A-D  it differs between the possible shapes

        Resolved: 0 of 1 room, with 0.00 m² of floor.
        Conflicting: 0 lengths, at a tolerance of 5 mm.

        """,
    }
  })
}

test "the JSON doesn't say why a room has nothing to measure" with scenarios {
  with_tool(() => {
    notes = unbraced("hall", ["blocked A C", "blocked B D", "door f A B 3500 800 300"])
    parts: List<Text> = [
      `{"tolerance_mm":5,"resolved_area_mm2":0,"rooms":[{"name":"hall","status":"unresolved",`,
      `"reason":"too few lengths divide it into triangles","area_mm2":12000000,`,
      `"old_area_mm2":12000000,"group":1,"is_position_firm":false,"corners":[{"name":"A",`,
      `"at":{"x":0.0,"y":0.0}},{"name":"B","at":{"x":4000.0,"y":0.0}},{"name":"C",`,
      `"at":{"x":4000.0,"y":3000.0}},{"name":"D","at":{"x":0.0,"y":3000.0}}],`,
      `"lengths":[{"line":2,"start":"A","end":"B","length":{"recorded_mm":4000,`,
      `"calculated_mm":4000,"verdict":"matched"}},{"line":3,"start":"B","end":"C",`,
      `"length":{"recorded_mm":3000,"calculated_mm":3000,"verdict":"matched"}},{"line":4,`,
      `"start":"C","end":"D","length":{"recorded_mm":4000,"calculated_mm":4000,`,
      `"verdict":"matched"}},{"line":5,"start":"D","end":"A","length":{"recorded_mm":3000,`,
      `"calculated_mm":3000,"verdict":"matched"}}],"doors":[{"line":8,"name":"f","start":"A",`,
      `"end":"B","conflict":"it runs past the end of a wall","offset":{"recorded_mm":3500,`,
      `"verdict":"conflicting"},"width":{"recorded_mm":800,"verdict":"conflicting"},`,
      `"depth":{"recorded_mm":300,"verdict":"conflicting"}}],"measure_next":[]}],`,
      `"room_overlaps":[],"door_overlaps":[]}`,
    ]

    expect run_command("--json --compare", input: notes)
      == CommandResult { exit_code: 1, stdout: "{parts.join("")}\n" }
  })
}
