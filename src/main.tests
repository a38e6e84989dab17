// These helpers run the real main, and the real Python, on a simulated machine. The tests here are
// about reading the notes, and those in subjects/ are about what the plan then says.
import server/scenarios { CommandResult, run_command, write_file }
import ./sample_notes { hall }

pub fn with_tool(scene: fn()) { scenarios.run(main, autostart: false, scene) }

// Returns the rows under "Measure next", with one space between their words.
pub fn advice_for(notes: Str) -> List<Text> {
  (_, some(rest)) = run_command("", input: notes).stdout.cut_text("Measure next:\n") else return []
  rest.cut_text("\n\n").0.lines().map(row => row.words().list().join(" "))
}

pub fn refusal(message: Str) -> CommandResult {
  CommandResult { exit_code: 2, stderr: "crooked: {message}\n" }
}

test "the notes come from a file or from standard input" with scenarios {
  with_tool(() => {
    write_file("notes", "room attic A B C\n")
    expect run_command("notes").stdout.contains("attic")
    expect run_command("", input: "room attic A B C\n") == run_command("notes")
  })
}

test "notes that can't be read are refused" with scenarios {
  with_tool(() => {
    write_file("latin1", [0xfc])
    expect run_command("latin1") == refusal("the notes aren't UTF-8 text")
    expect run_command("missing") == refusal(`"missing": no such file or folder`)
    expect run_command("", input: "\nwall A B 5")
      == refusal("line 2: a measurement has to follow its room")
  })
}

test "a plan that's too large to judge exactly is refused" with scenarios {
  var notes = ""
  for i in 0..102 {
    notes.add("room r{i} A B C D\nwall A B 1000000\nwall B C 1000\n")
    notes.add("door d{i} A D 0 800 0\ndoor d{i + 1} B C 0 800 0\n")
  }

  with_tool(() => {
    expect run_command("", input: notes) == refusal("the plan is over 100 km across")
  })
}

test "notes with no rooms are refused, under any options" with scenarios {
  with_tool(() => {
    write_file("notes.txt", "# Upstairs, still to do.\ntolerance 5\n")
    for options in ["", "--json", "--compare", "--compare --json"] {
      expect run_command(options, input: "") == refusal("the notes have no rooms")
      expect run_command("{options} notes.txt") == refusal("the notes have no rooms")
    }

    expect run_command("", input: "tolerance 5\ntolerance 5")
      == refusal("line 2: the tolerance is given twice")
  })
}

test "comments change nothing in a plan" with scenarios {
  with_tool(() => {
    commented = "{hall.replace("\n", " # wall A B 9\n")}#diagonal A C 5000\n"
    options = each("", "--json")
    expect run_command(options, input: commented) == run_command(options, input: hall)
  })
}
