// How --tape changes the advice, and nothing else.
import random
import server/scenarios { CommandResult, run_command }
import ../main { with_tool }
import ../notes { Notebook }
import ../off_limits { TapeLength }
import ../plan { Plan, RoomPlan }
import ../sample_notes { box, hall, parlor, unbraced }
import ../wild_notes { odd_lengths, wild_notes, with_wild_lines }

const check = "optional; as yet, no length here is checked by another"

const look_too_long =
  "the other diagonals look too long, but the shape is a guess; run without --tape to see them"

fn room_with_tape(text: Str, tape: TapeLength?) -> RoomPlan {
  Plan.of(Notebook.load(text), tape: tape).rooms[0]
}

fn RoomPlan.asked(self) -> Text {
  @measure_next.map(next => "{next.start}{next.end}").join(" ")
}

fn Plan.without_advice(self) -> Plan {
  var plan = copy self
  for edit room in plan.rooms {
    room.measure_next = []
    if room.remark is some(:dead_end(_)) { room.remark = none }
  }

  plan
}

test "a tape that isn't whole millimeters from 1 to 1,000,000 is refused" with scenarios {
  with_tool(() => {
    for value in ["0", "1000001", "-5", "5m", "5000.0", "99999999999999999999", "", "--json"] {
      ran = run_command("--tape {value}", input: hall)
      expect ran.exit_code == 2 and ran.stdout == "" and ran.stderr.contains("--tape")
    }
  })
}

test "a diagonal that's exactly as long as the tape is within reach" with scenarios {
  with_tool(() => {
    notes = "{hall}diagonal A C 5000\n"
    plain = run_command("", input: notes)
    advice = "Measure next:\n  hall  B-D  {check}\n\n"
    expect plain.exit_code == 0 and plain.stdout.contains(advice)
    expect run_command("--tape {each(5000, 1_000_000)}", input: notes) == plain
    expect run_command("--tape {each(1, 4999)}", input: notes)
      == CommandResult { stdout: plain.stdout.replace(advice, "") }
  })
}

// Both diagonals are 5000.2 in the first rectangle, and 5000.6 in the second.
test "a diagonal is within reach if it rounds to the tape's length" {
  for (width, depth, mm) in [(4001, 2999, TapeLength(5000)), (4000, 3001, 5001)] {
    notes = hall.replace("4000", "{width}").replace("3000", "{depth}") + "diagonal A C 5000"
    expect room_with_tape(notes, mm).asked() == "BD"
    expect room_with_tape(notes, TapeLength(mm - 1)).asked() == ""
  }
}

// The door only fits if A-B is stretched, which takes the diagonals with it.
test "a diagonal's reach is judged as it's shown, after the room is changed for its doors" {
  walls = "room pantry A B C D\nwall B C 1500\nwall D A 1500\n"
  expect room_with_tape(walls, 2500).measure_next.size == 3
  expect room_with_tape("{walls}door d A B 7000 800 300", 2500).asked() == "AB CD"
}

test "the check is the longest diagonal within reach, in the text and the JSON" with scenarios {
  with_tool(() => {
    text = run_command("", input: parlor).stdout
    expect text.contains("  parlor  B-F  {check}\n")
    expect run_command("--tape 6000", input: parlor)
      == CommandResult { stdout: text.replace("B-F", "A-C") }

    json = run_command("--json", input: parlor).stdout
    expect run_command("--json --tape 5400", input: parlor)
      == CommandResult { stdout: json.replace(`"start":"B","end":"F"`, `"start":"A","end":"E"`) }
  })
}

test "a shorter diagonal is offered in place of one that the tape can't reach" with scenarios {
  with_tool(() => {
    notes = "room dairy A B C D\nwall A B 2500\nwall B C 2000\nwall C D 5600\nwall D A 4500\n"
    plain = run_command("", input: notes).stdout
    expect plain.contains("Measure next:\n  dairy  B-D  it makes a triangle;")
    expect run_command("--tape 5000", input: notes)
      == CommandResult { exit_code: 1, stdout: plain.replace("B-D", "A-C") }
  })
}

test "walls, and lengths to measure again, are asked for however long they are" with scenarios {
  with_tool(() => {
    notes = "room nook A B C\nwall B C 6000\nwall C A 6000\n"
      + "{box("barn", 6000, 4500)}diagonal B D 7050\n"

    ran = run_command("--tape 5000", input: notes)
    expect ran == run_command("", input: notes) and ran.exit_code == 1
    expect ran.stdout.contains("""
      Measure next:
        nook  A-B  this wall has no length yet
        barn  B-D  measure it again, as it may be the cause of a conflict

      """)
  })
}

test "a wall is asked for however long it is, even as the check" {
  expect room_with_tape("room nook A B C\nwall A B 6000\nwall B C 6000", 1).asked() == "AC"

  notes = hall.replace("wall D A 3000", "diagonal A C 5000\ndiagonal B D 5000")
  expect room_with_tape(notes, 1).asked() == "AD"
}

test "a diagonal that was set aside is asked for again, however long it is" {
  notes = "{hall}diagonal C A 9000"
  expect room_with_tape(notes, none).asked() == "AC BD"
  expect room_with_tape(notes, 1).asked() == "AC"
}

test "a room that the tape looks too short for says so" with scenarios {
  with_tool(() => {
    ran = run_command("--tape 4999", input: hall + unbraced("dairy", ["blocked A C"]))
    expect ran.exit_code == 1 and ran.stdout.contains("""
      Measure next:
        hall   -  {look_too_long}
        dairy  -  {look_too_long}

      """)

    expect run_command("--json --tape 4999", input: hall).stdout.contains(`"measure_next":[]}`)
  })
}

test "a guessed shape isn't taken to show that only the tape or the tolerance is at fault"
    with scenarios {
  with_tool(() => {
    notes = """
      room kitchen A B C D
      wall A B 3392
      wall B C 3855
      wall C D 3345
      wall D A 3886
      room L A B C D E F
      wall A B 2000
      wall B C 1500
      wall C D 4500
      wall D E 6000
      wall E F 2500
      wall F A 4500
      juts A
      diagonal A C 2500
      diagonal A D 2915
      room barn A B C D
      wall A B 6000
      wall B C 4500
      wall C D 6000
      wall D A 4500
      blocked A C
      """

    expect run_command("--tape 5000", input: notes).stdout.contains("""
      Measure next:
        kitchen  -    {look_too_long}
        L        B-D  it may help a little
        barn     -    {look_too_long}

      """)

    expect run_command("--json --tape 5000", input: notes).stdout
      .contains(`"why":"it may help a little"`)
  })
}

test "a room with nothing to measure only blames the tape if a longer one would help" {
  expect room_with_tape(hall, 4999).remark == some(:dead_end(:short_tape))
  expect room_with_tape("{hall}blocked A C", 4999).remark == some(:dead_end(:short_tape))
  expect room_with_tape("{hall}blocked A C\nblocked B D", 4999).remark == some(:dead_end(:blocked))

  // B-D is too long, but it's out of sight too.
  dart = """
    room dart A B C D
    wall A B 4000
    wall B C 2001
    wall C D 2001
    wall D A 4000
    diagonal A C 2001
    """

  expect room_with_tape(dart, 1).remark == some(:dead_end(:nothing_helps))
}

test "the tape changes only the advice, whatever the notes" (seed: u32) {
  var rng = random.new(seed)
  var text = wild_notes(edit rng)
  if rng.chance(0.5) { text = with_wild_lines(edit rng, text) }
  notes = Notebook.load(text)
  tape = TapeLength.of(odd_lengths[rng.below(odd_lengths.size)])
  expect Plan.of(notes, tape: tape).without_advice() == Plan.of(notes).without_advice()
}

test "if --tape is given twice, only the last is read" with scenarios {
  with_tool(() => {
    notes = "tolerance 10\n{hall}diagonal A C 5010\n"

    expect run_command("--tape 1 --tape 5000", input: notes) == CommandResult {
      stdout: """
        hall: 12.00 m², in group 1
          corner       x       y
          A          0.0     0.0
          B       4000.0     0.0
          C       4000.0  3000.0
          D          0.0  3000.0
          length  recorded  calculated
          A-B         4000        4000
          B-C         3000        3000
          C-D         4000        4000
          D-A         3000        3000
          A-C         5010        5000

        Measure next:
          hall  B-D  optional; as yet, no length here is checked by another

        Resolved: 1 of 1 room, with 12.00 m² of floor.
        Conflicting: 0 lengths, at a tolerance of 10 mm.

        """,
    }
  })
}
