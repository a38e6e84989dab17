// Notes that the tests of several subjects share.
import ./notes { Notebook }
import ./plan { Plan }

fn as_lines(entries: [Str], kind: Str = "") -> Text {
  entries.map(entry => "{kind}{entry}\n").join("")
}

fn rectangle(name: Str, width: Int, depth: Int) -> Text {
  "room {name} A B C D\nwall A B {width}\nwall B C {depth}\nwall C D {width}\nwall D A {depth}\n"
}

// The walls of a room of 4 m by 3 m, which don't settle its shape, and any other entries.
pub fn unbraced(name: Str, entries: [Str] = []) -> Text {
  rectangle(name, 4000, 3000) + as_lines(entries)
}

pub const hall: Text = unbraced("hall")

// The same room, with one diagonal.
pub fn braced(name: Str, entries: [Str] = []) -> Text {
  unbraced(name, ["diagonal A C 5000"]) + as_lines(entries)
}

// A rectangle with both of its diagonals.
pub fn box(name: Str, width: Int, depth: Int, doors: [Str] = []) -> Text {
  diagonal = (width * width + depth * depth).isqrt()
  rectangle(name, width, depth)
    + "diagonal A C {diagonal}\ndiagonal B D {diagonal}\n"
    + as_lines(doors, kind: "door ")
}

pub const snug = "room snug P Q R\nwall P Q 3000\nwall Q R 4000\nwall R P 5000\n"

// D may stand out or be pushed in, by 1800 either way.
pub const folding = """
  room snug A B C D E
  wall A B 4800
  wall B C 6400
  wall C D 3000
  wall D E 3000
  wall E A 6400
  diagonal A C 8000
  diagonal B E 8000

  """

pub const parlor = """
  room parlor A B C D E F
  wall A B 5200
  wall B C 2101
  wall C D 2152
  wall D E 2301
  wall E F 3142
  wall F A 4200
  diagonal D A 3606
  diagonal D B 2973
  diagonal D F 3769
  """

pub fn plan_for(text: Str) -> Plan { Plan.of(Notebook.load(text)) }
