// crooked [--json] [--compare] [--tape MM] [NOTES]
//
// Exits with 1 if a room is unresolved, a length conflicts or anything overlaps, and with 2 if
// there's no plan.
import cli
import io
import system
import ./notes { Notebook, Notes }
import ./off_limits { TapeLength }
import ./plan { Plan, leaves_nothing_open }
import ./report

// Works out the true shapes of rooms from their measuring notes.
data Options {
  notes: cli.File?,   // the notes, which are otherwise read from standard input
  json: Bool,         // print the plan as JSON
  compare: Bool,      // also show the old reader's areas, which assume right angles
  tape: TapeLength?,  // don't ask for new diagonals that are longer than this, in millimeters
}

Options is cli.Cli { notes as "NOTES", tape as "--tape MM" }

type Failure { message: Text }

fn read_notes(file: cli.File?) -> Notes {
  bytes = io.reader_or_stdin(file?.path()).read_all() catch e { fail Failure { message: "{e}" } }
  text = bytes.utf8() else fail Failure { message: "the notes aren't UTF-8 text" }
  Notebook.load(text) catch e { fail Failure { message: "line {e.line}: {e.problem}" } }
}

fn old_areas(notes: Notes) -> Map<Text, Int> {
  var areas = Map<Text, Int>()
  for room in notes.rooms {
    if Notebook.read_square(room) is some(square) { areas[room.name] = square.area_mm2 }
  }

  areas
}

fn run(options: Options) -> u8 {
  // It prints just the plan of the notes that were loaded, and returns 0 just if that's settled.
  claim if succeeds {
    any Notebook.load(_) returned loaded {
      any Plan.of(notes, _, tape) returned made {
        notes == loaded
          and tape == options.tape
          and result == (if leaves_nothing_open(made) { 0 } else { 1 })
          and io.printed() == some(
            if options.json {
              report.as_json(made).bytes + "\n"
            } else {
              report.as_text(made).bytes
            }
          )
      }
    }
  }

  // Nothing is printed, and so nothing is called settled, unless there's a room to show.
  claim before io.with_stdout(_) {
    any Plan.of(_, _, _) returned made { made.rooms.size > 0 }
  }

  notes = read_notes(options.notes)
  if notes.rooms.is_empty() { fail Failure { message: "the notes have no rooms" } }
  compared = if options.compare { old_areas(notes) } else { Map<Text, Int>() }
  plan = Plan.of(notes, compared, options.tape) catch _ {
    fail Failure { message: "the plan is over 100 km across" }
  }

  output = if options.json { "{report.as_json(plan)}\n" } else { report.as_text(plan) }
  io.with_stdout(add => add(output)) catch e {
    fail Failure { message: "the output is incomplete: {e}" }
  }

  if plan.is_settled() { 0 } else { 1 }
}

fn main() -> u8 {
  // The options aren't read if they're wrong, or if they ask for help.
  claim cli.read failed _
    or (run failed _ and result == 2)
    or any run(_) returned code { result == code }

  options = cli.read<Options>("crooked") catch e { return cli.report(e) }
  run(options) catch failure {
    io.report(2, "crooked: {system.unquoted_line(failure.message)}")
  }
}
