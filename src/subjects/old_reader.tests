// Agreement with the old reader, which takes every corner for a right angle.
import random
import server/scenarios { CommandResult, run_command }
import ../exact { Position }
import ../main { with_tool }
import ../notes { Notebook }
import ../plan { Plan }
import ../sample_notes { hall, snug }
import ../samples

test "--compare shows what the old reader made of each room that it can read" with scenarios {
  with_tool(() => {
    notes = "{hall}diagonal B D 3256\n{snug}"
    compared = run_command("--compare", input: notes).stdout
    expect compared.starts_with("hall: 9.60 m², in group 1\n  The old reader gave 12.00 m².\n")
    expect compared.count("old reader") == 1
    expect run_command("--compare --json", input: notes).stdout.contains(`"old_area_mm2":12000000`)
  })
}

type Side = Int where 500 <= it <= 30_000
type Slip = Int where -2 <= it <= 2

// Without a diagonal the room is unresolved, but the shape that's shown is still the old reader's.
test "a rectangular room is just as the old reader has it" (
  width: Side,
  depth: Side,
  slips: [Slip; 6],
  diagonals: [Bool; 2],
) {
  diagonal = F64(width).hypot(F64(depth)).round().to_int() else panic("too long")
  var text = "room hall A B C D\n"
  for i, wall in ["A B", "C B", "C D", "A D"] {
    text.add("wall {wall} {(if i % 2 == 0 { width } else { depth }) + slips[i]}\n")
  }

  for i, pair in ["A C", "D B"] {
    if diagonals[i] { text.add("diagonal {pair} {diagonal + slips[4 + i] / 2}\n") }
  }

  notes = Notebook.load(text)
  square = Notebook.read_square(notes.rooms[0]) else panic("the old reader has no answer")
  room = Plan.of(notes).rooms[0]
  expect room.area_mm2 == square.area_mm2 and room.conflicts() == 0
  expect room.corners.map(corner => (Int(corner.at.x.units), Int(corner.at.y.units)))
    == square.corners.map(((x, y)) => (10 * x, 10 * y))
  expect (room.status == :resolved) == diagonals.has(true)
}

// Any length may be missing or given twice, and may be off by the whole tolerance.
fn keeps_old_rectangle(seed: Int) -> Bool {
  var rng = random.new(seed), text = "room hall A B C D\n"
  (width, depth) = (rng.between(500, 12_000), rng.between(500, 12_000))
  diagonal = (width * width + depth * depth).isqrt()
  for (entry, mm) in [
    ("wall A B", width),
    ("wall C B", depth),
    ("wall C D", width),
    ("wall A D", depth),
    ("diagonal A C", diagonal),
    ("diagonal D B", diagonal),
  ] {
    for _ in 0..rng.below(3) { text.add("{entry} {mm + rng.below(11) - 5}\n") }
  }

  notes = Notebook.load(text)
  square = Notebook.read_square(notes.rooms[0]) else return false
  outline = samples.outline_of(square.corners)
  is_match = notes.rooms[0].lengths.all(each => {
    (outline[each.start] - outline[each.end]).length().is_near(F64(each.mm), 5.0)
  })

  if not is_match { return false }
  room = Plan.of(notes).rooms[0]
  expect room.area_mm2 == square.area_mm2 and room.conflicts() == 0
  expect room.corners.map(corner => corner.at) == outline.map(corner => Position.near(corner))
  true
}

test "the old reader's rectangle is kept whenever it matches" {
  var kept = 0
  for seed in 0..500 {
    if keeps_old_rectangle(seed) { kept += 1 }
  }

  expect kept > 100
}

test "a rectangle keeps its area when it's turned to meet a crooked room" {
  plan = Plan.of(Notebook.load("""
    room attic A B C
    wall A B 3100
    wall B C 4177
    wall C A 4900
    door d B C 1000 803 200
    room hall A B C D
    wall A B 4001
    wall B C 3003
    wall C D 4001
    wall D A 3003
    diagonal A C 5005
    door d A B 3203 797 206
    """))

  expect plan.is_settled() and plan.rooms[1].group == 1 and plan.rooms[1].area_mm2 == 4001 * 3003
}

// The pantry's wall A-B is guessed too short for the door, and has to be stretched.
test "a rectangle keeps its area when the room next door is bent" {
  plan = Plan.of(Notebook.load("""
    room hall A B C D
    wall A B 4000
    wall B C 3000
    wall C D 4004
    wall D A 3004
    diagonal A C 5007
    door d B C 500 800 300
    room pantry A B C D
    wall B C 1500
    door d A B 1900 800 300
    """))

  expect plan.rooms[0].area_mm2 == 4002 * 3002 and plan.rooms.all(room => room.conflicts() == 0)
}

// A grid of rectangular rooms with a door in every inner wall, so there are loops of them. Opposite
// walls are misread in opposite ways, so the old reader's rectangles are the true rooms, and all of
// the doors fit between those.
fn square_house(edit rng: random.Rng) -> Text {
  widths = List.filled_by(1 + rng.below(3), _ => rng.between(1500, 6000))
  depths = List.filled_by(1 + rng.below(3), _ => rng.between(1500, 6000))
  var text = ""
  for x, width in widths {
    for y, depth in depths {
      (across, along) = (rng.between(-5, 5), rng.between(-5, 5))
      text.add("room r{x}.{y} A B C D\nwall A B {width + across}\nwall C D {width - across}\n")
      text.add("wall B C {depth + along}\nwall D A {depth - along}\n")
      text.add("diagonal A C {(width * width + depth * depth).isqrt() + rng.between(-4, 5)}\n")
      for door in ["s{x}.{y} A B", "s{x}.{y + 1} D C", "w{x}.{y} A D", "w{x + 1}.{y} B C"] {
        sizes = [600, 800, 200].map(mm => "{mm + rng.between(-5, 5)}")
        text.add("door {door} {sizes.join(" ")}\n")
      }
    }
  }

  text
}

// Rooms to build on, whose walls may have to be stretched for their door.
const annexes: List<Text> = [
  "wall B C 1500\ndoor s0.0 A B 1900 800 200",
  "wall A B 2000\nwall B C 2000\nwall C D 2000\nwall D A 2000\ndoor s0.0 A B 1210 800 200",
]

test "rectangles that all of their doors fit are as the old reader has them" (seed: u32) {
  var rng = random.new(seed)
  notes = Notebook.load("{square_house(edit rng)}room annex A B C D\n{annexes[rng.below(2)]}")
  for i, room in Plan.of(notes).rooms {
    expect room.conflicts() == 0 and room.group == 1
    if room.name == "annex" { continue }
    expect Notebook.read_square(notes.rooms[i])?.area_mm2 == some(room.area_mm2)
  }
}

test "the old reader's area is shown under a room's own, and changes no total" with scenarios {
  with_tool(() => {
    notes = """
      room dairy A B C D
      wall A B 2800
      wall B C 3000
      wall C D 2800
      wall D A 3000
      diagonal B D 2600
      room attic A B C
      wall A B 3000
      wall B C 4000
      wall C A 5000

      """

    expect run_command("--compare", input: notes) == CommandResult {
      stdout: """
        dairy: 6.72 m², in group 1
          The old reader gave 8.40 m².
          corner       x       y
          A          0.0     0.0
          B       2800.0     0.0
          C       4600.0  2400.0
          D       1800.0  2400.0
          length  recorded  calculated
          A-B         2800        2800
          B-C         3000        3000
          C-D         2800        2800
          D-A         3000        3000
          B-D         2600        2600

        attic: 6.00 m², in group 2
          corner       x       y
          A          0.0     0.0
          B       3000.0     0.0
          C       3000.0  4000.0
          length  recorded  calculated
          A-B         3000        3000
          B-C         4000        4000
          C-A         5000        5000

        Measure next:
          dairy  A-C  optional; as yet, no length here is checked by another

        Resolved: 2 of 2 rooms, with 12.72 m² of floor.
        Conflicting: 0 lengths, at a tolerance of 5 mm.

        """,
    }
  })
}
