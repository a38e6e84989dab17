import ./exact { Tenths }
import ./geometry { point }
import ./notes { Notebook }
import ./plan { Plan }

fn at(x: F64, y: F64) -> Position { Position.near(point(x, y)) }

// The door is in the hall's east wall, which runs along x = 4000.
const two_rooms = """
  room hall A B C
  wall A B 4000
  wall B C 3000
  wall C A 5000
  door d B C 500 800 300
  door front A B 1000 900 400
  room snug P Q R
  wall P Q 3000
  wall Q R 4000
  wall R P 5000
  door d Q P 500 800 300
  """

fn misplaced_after(change: fn(edit List<RoomPlan>)) -> Text? {
  notes = Notebook.load(two_rooms)
  var rooms = Plan.of(notes).rooms
  change(edit rooms)
  find_misplaced(notes, rooms)
}

fn misplaced_with_front(near: Position, far: Position, beyond: Position) -> Text? {
  misplaced_after((edit rooms) => { rooms[0].doors[1].opening = Opening { near, far, beyond } })
}

test "an opening may be a millimeter off its wall, and no more" {
  expect misplaced_with_front(at(1000.0, 1.0), at(1900.0, -1.0), at(1001.0, -400.0)) is none
  for (near, far, beyond) in [
    (at(1000.0, 1.1), at(1900.0, 0.0), at(1000.0, -400.0)),
    (at(1000.0, 0.0), at(1000.0, 900.0), at(1000.0, -400.0)),  // It stands out into the room.
    (at(3500.0, 0.0), at(4400.0, 0.0), at(3500.0, -400.0)),    // It runs past the corner.
    (at(1000.0, 0.0), at(100.0, 0.0), at(1000.0, -400.0)),     // It runs backward.
    (at(1000.0, 0.0), at(1900.0, 0.0), at(1000.0, 400.0)),     // It leads into its own room.
    (at(1000.0, 0.0), at(1900.0, 0.0), at(1001.1, -400.0)),    // It leans.
  ] {
    expect misplaced_with_front(near, far, beyond) == some("front")
  }
}

// Moves a room together with its own side of its first door, so that all of its lengths still
// match.
fn move_room(edit room: RoomPlan, move: fn(Position) -> Position) {
  for edit corner in room.corners { corner.at = move(corner.at) }
  Opening { near, far, beyond } = room.doors[0].opening else panic("no opening")
  room.doors[0].opening = Opening { near: move(near), far: move(far), beyond: move(beyond) }
}

test "two rooms have to meet at their door" {
  expect misplaced_after((edit _) => {}) is none
  expect misplaced_after((edit rooms) => { rooms[1].group = 2 }) == some("d")
  expect misplaced_after((edit rooms) => { rooms[each(0, 1)].doors[0].opening = none }) == some("d")
  expect misplaced_after((edit rooms) => {
    move_room(edit rooms[1], spot => Position { ..spot, y: spot.y + Tenths.units(20) })
  }) == some("d")
}

// The far wall is turned about the jamb that both offsets were measured to.
test "it isn't enough for two rooms to meet at one jamb" {
  expect misplaced_after((edit rooms) => {
    rooms[1].corners[0].at = at(5800.0, 2500.0)
    rooms[1].corners[1].at = at(4000.0, 100.0)
    rooms[1].doors[0].opening = Opening {
      near: at(4300.0, 500.0),
      far: at(4780.0, 1140.0),
      beyond: at(4000.0, 500.0),
    }
  }) == some("d")
}

// Only the jambs matter, so the wall has no depth.
fn opening(near: Position, far: Position) -> Opening { Opening { near, far, beyond: near } }

test "the wall that two openings share is rounded to the nearest millimeter" {
  (start, end) = each((at(0.0, 0.0), at(4000.0, 0.0)), (at(4000.0, 0.0), at(0.0, 0.0)))
  front = opening(at(1000.0, 0.0), at(200.0, 0.0))
  for (near, far, mm) in [
    (1200.0, 2000.0, 0),
    (1000.0, 2000.0, 0),
    (949.6, 2000.0, 50),
    (949.5, 2000.0, 51),
    (300.0, 400.0, 100),
    (0.0, 4000.0, 800),
  ] {
    expect shared_mm(front, opening(at(near, 0.0), at(far, 0.0)), start, end) == mm
  }
}

test "a wall that's shared may be as long as a plan, or have no length" {
  (start, end) = (at(-1e8, -1e8), at(1e8, 1e8))
  expect shared_mm(opening(start, end), opening(end, start), start, end) == 282_842_712
  expect shared_mm(opening(start, end), opening(end, start), end, end) == 0
}
