// crooked [NOTES]
import cli
import io
import system
import ./notes { Notebook, Notes }

// Works out the true shapes of rooms from their measuring notes.
data Options {
  notes: cli.File?,  // the notes, which are otherwise read from standard input
}

Options is cli.Cli { notes as "NOTES" }

type Failure { message: Text }

fn read_notes(file: cli.File?) -> Notes {
  bytes = io.reader_or_stdin(file?.path()).read_all() catch e { fail Failure { message: "{e}" } }
  text = bytes.utf8() else fail Failure { message: "the notes aren't UTF-8 text" }
  Notebook.load(text) catch e { fail Failure { message: "line {e.line}: {e.problem}" } }
}

fn run(options: Options) -> u8 {
  output = read_notes(options.notes).rooms.map(room => "{room.name}\n").join("")
  io.with_stdout(add => add(output)) catch e {
    fail Failure { message: "the output is incomplete: {e}" }
  }

  0
}

fn main() -> u8 {
  options = cli.read<Options>("crooked") catch e { return cli.report(e) }
  run(options) catch failure {
    io.report(2, "crooked: {system.unquoted_line(failure.message)}")
  }
}
