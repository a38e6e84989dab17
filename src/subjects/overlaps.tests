// Rooms that share floor, and doors that share a wall.
import server/scenarios { run_command }
import ../main { with_tool }
import ../sample_notes { box }

// The parlor and the dairy are side by side beyond one wall, and clear of each other from 4400 on.
fn dairy_at(offset: Int, hall_doors: [Str] = []) -> Text {
  to_dairy = "q A B {offset} 800 100"
  var doors: List<Str> = ["p A B 200 800 100", to_dairy]
  doors.extend(hall_doors)
  box("hall", 8000, 6000, doors)
    + box("parlor", 4000, 3000, ["p C D 3000 800 100"])
    + box("dairy", 1500, 2000, ["q C D 300 800 100"])
}

// The larder is in the kitchen's notch, and the attic has an origin of its own.
const notched = """
  room kitchen A B C D E F
  wall A B 8000
  wall B C 3000
  wall C D 4000
  wall D E 3000
  wall E F 4000
  wall F A 6000
  diagonal D A 5000
  diagonal D B 5000
  diagonal D F 5000
  door n D C 500 800 100
  {box("larder", 1500, 2000, ["n A B 400 800 100"])}{box("attic", 4000, 3000)}
  """

test "a room that lies inside another is reported" with scenarios {
  with_tool(() => {
    ran = run_command("", input: dairy_at(2500))
    expect ran.exit_code == 1 and ran.stdout.ends_with("""
        Door q, to hall: from (3300.0, -100.0) to (2500.0, -100.0)

      Overlaps:
        Rooms parlor and dairy share 3.00 m² of floor.
        Check which corner each door was measured from, and that corners run counterclockwise.

      Resolved: 3 of 3 rooms, with 63.00 m² of floor.
      Conflicting: 0 lengths, at a tolerance of 5 mm.

      """)
  })
}

test "rooms may share a quarter of a square meter, and no more" with scenarios {
  with_tool(() => {
    at_limit = run_command("", input: dairy_at(4275))
    expect at_limit.exit_code == 0 and not at_limit.stdout.contains("Overlaps")

    past_it = run_command("--json", input: dairy_at(4274))
    expect past_it.exit_code == 1
    expect past_it.stdout.contains(
      `"room_overlaps":[{"first":"parlor","second":"dairy","area_mm2":252000}]`
    )
  })
}

test "an unresolved room overlaps nothing" with scenarios {
  with_tool(() => {
    notes = dairy_at(2500).replace("diagonal A C 2500\ndiagonal B D 2500\n", "")
    ran = run_command("", input: notes)
    expect ran.exit_code == 1 and not ran.stdout.contains("Overlaps")
    expect ran.stdout.contains("Resolved: 2 of 3 rooms, with 60.00 m² of floor.")
  })
}

test "a room doesn't overlap one that wraps around it, or one in another group" with scenarios {
  with_tool(() => {
    ran = run_command("--json", input: notched)
    expect ran.exit_code == 0 and ran.stdout.contains(`"room_overlaps":[]`)
  })
}

test "doors may share ten tolerances of a wall, and no more" with scenarios {
  with_tool(() => {
    notes = box("hall", 4000, 3000, [
      "front A B 200 900 300",
      "back B A 2600 800 300",
      "yard A B 1350 700 300",
      "coal A B 1999 600 300",
      "side B C 200 900 300",
    ])

    ran = run_command("", input: notes)
    expect ran.exit_code == 1 and ran.stdout.ends_with("""
        Door side, with no other side: from (4000.0, 200.0) to (4000.0, 1100.0)

      Overlaps:
        Doors front and back, in hall, share 500 mm of wall.
        Doors yard and coal, in hall, share 51 mm of wall.
        Check which corner each door was measured from, and that corners run counterclockwise.

      Resolved: 1 of 1 room, with 12.00 m² of floor.
      Conflicting: 0 lengths, at a tolerance of 5 mm.

      """)

    expect run_command("", input: "tolerance 50\n{notes}").exit_code == 0
  })
}

test "doors that overlap on both sides of a wall are listed for each room" with scenarios {
  with_tool(() => {
    notes = box("hall", 4000, 3000, ["p A B 200 800 100", "q A B 700 800 100"])
      + box("snug", 4000, 3000, ["q D C 700 800 100", "p D C 200 800 100"])

    expect run_command("", input: notes).stdout.contains("""
      Overlaps:
        Doors p and q, in hall, share 300 mm of wall.
        Doors q and p, in snug, share 300 mm of wall.
        Check
      """)
  })
}

test "the JSON always ends with both lists of overlaps" with scenarios {
  with_tool(() => {
    notes = dairy_at(4274, ["front C D 200 900 300", "back C D 600 800 300"])
    ran = run_command("--json", input: notes)
    rooms = `"room_overlaps":[{"first":"parlor","second":"dairy","area_mm2":252000}]`
    doors = `"door_overlaps":[{"room":"hall","first":"front","second":"back","mm":500}]`
    expect ran.exit_code == 1 and ran.stdout.ends_with(",{rooms},{doors}}\n")

    settled = run_command("--json", input: notched).stdout
    expect settled.trim().ends_with(`,"room_overlaps":[],"door_overlaps":[]}`)
  })
}
