// These tests run the real main, and the real Python, on a simulated machine.
import server/scenarios { CommandResult, run_command, write_file }

fn with_tool(scene: fn()) { scenarios.run(main, autostart: false, scene) }

fn refusal(message: Str) -> CommandResult {
  CommandResult { exit_code: 2, stderr: "crooked: {message}\n" }
}

test "the notes come from a file or from standard input" with scenarios {
  with_tool(() => {
    write_file("notes", "room attic A B C\n")
    expect run_command("notes").stdout.contains("attic")
    expect run_command("", input: "room attic A B C\n") == run_command("notes")
  })
}

test "notes that can't be read are refused" with scenarios {
  with_tool(() => {
    write_file("latin1", [0xfc])
    expect run_command("latin1") == refusal("the notes aren't UTF-8 text")
    expect run_command("missing") == refusal(`"missing": no such file or folder`)
    expect run_command("", input: "\nwall A B 5")
      == refusal("line 2: a measurement has to follow its room")
  })
}
