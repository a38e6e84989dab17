// Rooms that are joined at their doors, and what's said when the doors don't fit.
import server/scenarios { CommandResult, run_command }
import ../main { advice_for, refusal, with_tool }
import ../sample_notes { box, braced, hall, snug }

test "a room is placed beyond the door that it shares" with scenarios {
  with_tool(() => {
    ran = run_command(
      "",
      input: "{hall}diagonal A C 5000\ndoor d B C 500 800 300\n{snug}door d Q P 500 804 300",
    )
    expect ran.exit_code == 0
    expect ran.stdout.contains("""
      snug: 6.00 m², in group 1
        corner       x       y
        P       4300.0  3000.0
        Q       4300.0     0.0
        R       8300.0     0.0
        length    recorded  calculated
        P-Q           3000        3000
        Q-R           4000        4000
        R-P           5000        5000
        d from Q       500         500
        d width        804         802
        d depth        300         300
        Door d, to hall: from (4300.0, 500.0) to (4300.0, 1302.0)
      """)
  })
}

test "a door that can't be placed has its lengths listed as conflicting" with scenarios {
  with_tool(() => {
    ran = run_command("", input: "{snug}door d P Q 2500 800 300")
    expect ran.exit_code == 1 and ran.stdout.contains("Conflicting: 3 lengths")
    expect ran.stdout.contains("d from P      2500           -  CONFLICTING (line 5)\n")
    expect ran.stdout.contains(
      "snug  door d  measure it again, as it runs past the end of a wall\n"
    )
  })
}

// Door d is 50 out, and closes its loop by bending the rooms. Then e doesn't fit.
test "the doors that are named include the misread one, and not those that line up" with scenarios {
  with_tool(() => {
    notes = box("hall", 1300, 3400, ["a B C 1000 800 200", "b B C 2300 800 200"])
      + box("parlor", 3400, 3800, ["c B A 400 800 200", "d A B 200 800 200"])
      + box("larder", 1200, 1500, ["e C B 200 800 200", "b A B 300 800 200", "d D C 250 800 200"])
      + box("dairy", 1500, 2000, ["c D A 400 800 200", "e A B 200 800 200", "a B C 200 800 200"])

    row = "door e measure it again, as it doesn't line up with c, d, or with the rooms between"
    expect advice_for(notes).filter(each => each.contains("door"))
      == ["larder {row}", "dairy {row}"]
    expect run_command("", input: notes.replace("D C 250", "D C 200")).exit_code == 0
  })
}

// Both of the hall's doors are in one wall, so no shape of it could close this loop.
test "rooms on a loop that doesn't close are provisional, even if one is unresolved"
    with scenarios {
  with_tool(() => {
    notes = "room hall A B C D\nwall A B 6200\nwall B C 1500\nwall C D 6200\nwall D A 1500\n"
      + "door a A B 1000 800 200\ndoor b A B 4200 800 200\n"
      + box("kitchen", 3000, 4000, ["a D C 1000 800 200", "c B C 1500 800 200"])
      + box("parlor", 3000, 4000, ["b D C 1000 800 200", "c A D 1000 800 200"])

    text = run_command("", input: notes).stdout
    expect text.contains("kitchen: 12.00 m², in group 1 (position provisional)\n")
    expect text.contains("parlor: 12.00 m², in group 1 (position provisional)\n")
    expect run_command("--json", input: notes).stdout.count(`"is_position_firm":false`) == 3

    mended = notes.replace("c B C 1500", "c B C 1000")
    expect run_command("--json", input: mended).stdout.count(`"is_position_firm":true`) == 2
  })
}

// The hall's door c is 100 out, and the loop only closes if the hall is bent.
const bent_house = """
  {box("barn", 5700, 4500, ["a D C 3300 800 200", "b B C 200 800 200"])}
  room hall A B C D E F
  wall A B 1200
  wall B C 5100
  wall C D 7100
  wall D E 2100
  wall E F 5900
  wall F A 3000
  diagonal A C 5239
  diagonal B F 3231
  diagonal C E 7404
  diagonal C F 2419
  diagonal D F 6263
  door a F E 1800 800 200
  door c A B 400 800 200
  {box("larder", 1500, 1200, ["b D C 200 800 200", "c B C 100 800 200"])}
  """

test "a room that its doors bent is told to measure its loop's doors again" with scenarios {
  with_tool(() => {
    ran = run_command("", input: bent_house)
    expect ran.exit_code == 1 and ran.stdout.contains("hall: UNRESOLVED, as its doors only fit if")
    expect advice_for(bent_house).filter(row => row.starts_with("hall"))
      == ["hall doors measure a, b, c again, as they only fit if it's bent"]
    expect run_command("--json", input: bent_house).stdout
      .contains(`"measure_next":[]},{"name":"larder"`)
    expect run_command("", input: bent_house.replace("c A B 400", "c A B 300")).exit_code == 0
  })
}

test "a bent room's doors come after its other advice, with no door that's off its loops"
    with scenarios {
  with_tool(() => {
    notes = bent_house
      .replace("door a D C", "door yard A B 0 800 200\ndoor a D C")
      .replace("door a F E", "door far C D 7000 800 200\ndoor a F E")

    expect advice_for(notes).filter(row => row.starts_with("hall")) == [
      "hall door far measure it again, as it runs past the end of a wall",
      "hall doors measure a, b, far, c again, as they only fit if it's bent",
    ]
  })
}

test "a door past the end of its wall, and one whose sides differ, join nothing" with scenarios {
  with_tool(() => {
    notes = braced("hall", [
      "diagonal B D 5000",
      "door f A B 3216 800 300",
      "door d B C 500 800 300",
    ]) + "room attic A B C\nwall A B 3000\nwall B C 4000\nwall C A 5000\ndoor d A B 500 811 300\n"

    expect run_command("", input: notes) == CommandResult {
      exit_code: 1,
      stdout: """
        hall: 12.00 m², in group 1
          corner       x       y
          A          0.0     0.0
          B       4000.0     0.0
          C       4000.0  3000.0
          D          0.0  3000.0
          length    recorded  calculated
          A-B           4000        4000
          B-C           3000        3000
          C-D           4000        4000
          D-A           3000        3000
          A-C           5000        5000
          B-D           5000        5000
          f from A      3216           -  CONFLICTING (line 8)
          f width        800           -  CONFLICTING (line 8)
          f depth        300           -  CONFLICTING (line 8)
          d from B       500           -  CONFLICTING (line 9)
          d width        800           -  CONFLICTING (line 9)
          d depth        300           -  CONFLICTING (line 9)
          Door f, with no other side: not placed
          Door d, to attic: not placed

        attic: 6.00 m², in group 2
          corner       x       y
          A          0.0     0.0
          B       3000.0     0.0
          C       3000.0  4000.0
          length    recorded  calculated
          A-B           3000        3000
          B-C           4000        4000
          C-A           5000        5000
          d from A       500           -  CONFLICTING (line 14)
          d width        811           -  CONFLICTING (line 14)
          d depth        300           -  CONFLICTING (line 14)
          Door d, to hall: not placed

        Measure next:
          hall   door f  measure it again, as it runs past the end of a wall
          hall   door d  measure it again, as its two sides differ in width or depth
          attic  door d  measure it again, as its two sides differ in width or depth

        Resolved: 2 of 2 rooms, with 18.00 m² of floor.
        Conflicting: 9 lengths, at a tolerance of 5 mm.

        """,
    }
  })
}

test "a door can't be in three rooms" with scenarios {
  with_tool(() => {
    rooms = ["hall", "snug", "dairy"].map(name => "room {name} A B C\ndoor d A B 0 700 100\n")
    expect run_command("", input: rooms.join(""))
      == refusal("line 6: the door d already joins two rooms")
  })
}
