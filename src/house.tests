import ./notes { Notebook }
import ./readings { Readings }
import ./sample_notes { braced, unbraced }
import ./samples { outline_of }

fn laid_out(text: Str) -> List<PlacedRoom> {
  notes = Notebook.load(text)
  var surveys = notes.rooms.map(room => survey.survey(Readings.of(room, notes.tolerance)))
  lay_out(notes, edit surveys)
}

fn is_at(room: PlacedRoom, corners: [(Int, Int)], within: F64 = 0.001) -> Bool {
  expected = outline_of(corners)
  List
    .filled_by(corners.size, i => geometry.distance(room.outline[i], expected[i]))
    .all(gap => gap <= within)
}

test "two rooms meet at their door, from whichever corners it was measured" {
  rooms = laid_out(
    braced("hall", [each("door d B C 500 800 300", "door d C B 1700 800 300")])
      + braced("snug", [each("door d A B 1000 800 300", "door d B A 2200 800 300")])
  )

  expect is_at(rooms[0], [(0, 0), (4000, 0), (4000, 3000), (0, 3000)])
  expect is_at(rooms[1], [(4300, 2300), (4300, -1700), (7300, -1700), (7300, 2300)])
  expect rooms.all(room => room.group == 1 and room.is_firm)
}

test "rooms with no door in common are in different groups" {
  rooms = laid_out(braced("hall", ["door front A B 0 900 400"]) + braced("barn"))
  expect rooms.map(room => room.group) == [1, 2] and rooms[0].outline == rooms[1].outline
  expect rooms[0].doors[0] == :placed(Doorway {
    near: point(0.0, 0.0),
    far: point(900.0, 0.0),
    beyond: point(0.0, -400.0),
  })
}

test "a door has to fit in its wall, with the slack of all three lengths" {
  expect laid_out(braced("hall", ["door d A B 3215 800 0"]))[0].doors[0] is :placed(_)
  expect laid_out(braced("hall", ["door d A B 3216 800 0"]))[0].doors[0]
    == :conflicting(:past_end_of_wall)
}

test "a door isn't blamed for a wall whose length was only guessed" {
  rooms = laid_out("""
    room dairy A B C D E
    wall A E 1892
    wall D E 1832
    diagonal B E 5158
    wall C D 3414
    wall A B 3257
    door d B C 2870 803 100
    """)

  expect rooms[0].doors[0] is :placed(_)
}

test "a door's two sides have to agree" {
  hall = braced("hall", ["door d B C 500 800 300"])
  expect laid_out(hall + braced("snug", ["door d A B 0 810 290"]))[1].group == 1

  rooms = laid_out(hall + braced("snug", [each("door d A B 0 811 300", "door d A B 0 800 289")]))
  expect rooms[1].group == 2 and rooms.all(room => room.doors[0] == :conflicting(:sides_disagree))
}

test "a room that's reached through an unresolved one has no firm position" {
  rooms = laid_out(
    unbraced("hall", ["door east B C 0 800 100", "door west A D 0 800 100"])
      + braced("snug", ["door east A D 0 800 100"])
      + braced("dairy", ["door west B C 0 800 100"])
  )

  expect rooms.map(room => room.is_firm) == [false, true, false]
  expect is_at(rooms[2], [(-8200, 0), (-4200, 0), (-4200, 3000), (-8200, 3000)])
}

// Four rooms, two by two, with a door from each to the next. The last door is `error` out of line.
fn ring(error: Int) -> Text {
  braced("sw", ["door south B C 1000 800 200", "door west D C 1000 800 200"])
    + braced("se", ["door south A D 1000 800 200", "door east D C 1000 800 200"])
    + braced("ne", ["door east A B 1000 800 200", "door north A D 1000 800 200"])
    + braced("nw", ["door west A B 1000 800 200", "door north B C {1000 + error} 800 200"])
}

test "a loop of doors is closed if the tolerance allows" {
  rooms = laid_out(ring(each(0, 30, -30)))
  expect rooms.all(room => room.is_firm and room.doors.all(door => door is :placed(_)))
  expect is_at(rooms[2], [(4200, 3200), (8200, 3200), (8200, 6200), (4200, 6200)], within: 40.0)
}

test "a loop that can't close names all of its doors, in the order of the notes" {
  rooms = laid_out(ring(400))
  expect rooms[3].doors[1] == :conflicting(:open_loop(["south", "west", "east"]))
  expect rooms.all(room => room.group == 1 and not room.is_firm)
}

// Door b is 41 out. The passage's long walls have no lengths, and are only guessed.
test "a door that can't close its loop isn't said to run past a wall that it could fit in" {
  rooms = laid_out("""
    room hall A B C D
    wall A B 5329
    wall A D 3232
    wall B C 3232
    diagonal B D 6233
    wall C D 5329
    door a B C 0 800 200
    door b B A 3291 800 200
    room snug A B C D
    wall A B 3086
    diagonal A C 4469
    wall A D 3232
    wall B C 3232
    wall C D 3086
    door a D A 2432 800 200
    door c A B 2080 800 200
    room passage A B C D
    wall A D 1276
    wall B C 1276
    door c D C 7609 800 200
    door b D C 1279 800 200
    door d A B 1638 800 200
    """)

  expect rooms[1].doors[1] == :conflicting(:open_loop(["a", "b"]))
}
