// Checks the doorways against the positions that are printed, in whole numbers only. The positions
// are in tenths of a millimeter, so a squared distance of 100 is one millimeter.
import ./exact { Position }
import ./notes { Millimeters, Notes, Room }
import ./plan { RoomPlan }

// `near` is the jamb that the offset was measured to, and `beyond` faces it through the wall.
pub data Opening { near: Position, far: Position, beyond: Position }

// A door as one of its rooms shows it, in the wall from `start` to `end`. That room is on the left
// of the wall if the door was measured counterclockwise, and otherwise on the right.
data Face {
  group: Size,
  start: Position,
  end: Position,
  is_counterclockwise: Bool,
  depth_mm: Millimeters,
  opening: Opening?,
}

// Returns the face of the door that's at this position among a room's doors.
fn face_of(room: Room, shown: RoomPlan, at: Int) -> Face? {
  door = try room.doors.get(at)
  Face {
    group: shown.group,
    start: (try shown.corners.get(door.start)).at,
    end: (try shown.corners.get(door.end)).at,
    is_counterclockwise: door.end == (door.start + 1) % room.corners.size,
    depth_mm: door.depth,
    opening: (try shown.doors.get(at)).opening,
  }
}

// The dot and cross products of the lines from `a` to `b`, and from `c` to `d`.
spec fn dot_of(a: Position, b: Position, c: Position, d: Position) -> Int {
  (b.x.units - a.x.units) * (d.x.units - c.x.units)
    + (b.y.units - a.y.units) * (d.y.units - c.y.units)
}

spec fn cross_of(a: Position, b: Position, c: Position, d: Position) -> Int {
  (b.x.units - a.x.units) * (d.y.units - c.y.units)
    - (b.y.units - a.y.units) * (d.x.units - c.x.units)
}

// Whether a point is within a millimeter of the wall from `a` to `b`.
spec fn lies_on(spot: Position, a: Position, b: Position) -> Bool {
  dot_of(a, spot, a, spot) <= 100
    or dot_of(b, spot, b, spot) <= 100
    or (0 < dot_of(a, b, a, spot) < dot_of(a, b, a, b)
      and cross_of(a, b, a, spot) * cross_of(a, b, a, spot) <= 100 * dot_of(a, b, a, b))
}

// Both jambs are on the wall, the near one comes first, and the doorway leads out of the room.
spec fn stands_in_wall(face: Face) -> Bool {
  Opening { near, far, beyond } = face.opening else return true
  to_the_left = cross_of(face.start, face.end, face.start, beyond)
  lies_on(near, face.start, face.end)
    and lies_on(far, face.start, face.end)
    and (dot_of(face.start, face.end, near, far) > 0 or dot_of(near, far, near, far) <= 100)
    and (lies_on(beyond, face.start, face.end) or (to_the_left < 0) == face.is_counterclockwise)
}

// The doorway is square to its wall: the shorter of the two leans by no more than a millimeter.
spec fn goes_straight(face: Face) -> Bool {
  Opening { near, beyond, .. } = face.opening else return true
  lean = dot_of(face.start, face.end, near, beyond)
  lean * lean
    <= 100
      * max(dot_of(face.start, face.end, face.start, face.end), dot_of(near, beyond, near, beyond))
}

// Neither room shows the door, or each jamb is the wall's depth from the one that faces it. Two
// rooms run opposite ways along the wall between them, which says which one that is.
spec fn meets(here: Face, there: Face, tolerance: Int) -> Bool {
  own = here.opening else return there.opening is none
  other = there.opening else return false
  is_same_way = here.is_counterclockwise != there.is_counterclockwise
  (low, high) = (here.depth_mm - tolerance, here.depth_mm + tolerance)
  here.group == there.group
    and own.beyond == (if is_same_way { other.near } else { other.far })
    and exact.rounds_between(own.near, own.beyond, low, high)
    and exact.rounds_between(own.far, if is_same_way { other.far } else { other.near }, low, high)
    and (goes_straight(here) or goes_straight(there))
}

spec fn has_other_side(notes: Notes, own: Int, name: Str, rooms_seen: Int) -> Bool {
  any i, room in notes.rooms {
    i < rooms_seen and i != own and any door in room.doors { door.name == name }
  }
}

// Whether a door that's seen from the room `own` meets its other side, or goes straight through its
// wall if it has none.
spec fn leads_through(notes: Notes, rooms: [RoomPlan], own: Int, name: Str, here: Face) -> Bool {
  rooms.size == notes.rooms.size
    and (every i, room in notes.rooms {
      every at, door in room.doors {
        if i != own and door.name == name {
          face_of(room, rooms[i], at) is some(there) and meets(here, there, notes.tolerance)
        }
      }
    })
    and (goes_straight(here) or has_other_side(notes, own, name, notes.rooms.size))
}

// Whether every opening that the plan shows is in its wall, and meets the room beyond.
pub spec fn are_true(notes: Notes, rooms: [RoomPlan]) -> Bool {
  rooms.size == notes.rooms.size and every i, room in notes.rooms {
    every at, door in room.doors {
      face_of(room, rooms[i], at) is some(here)
        and stands_in_wall(here)
        and leads_through(notes, rooms, i, door.name, here)
    }
  }
}

fn dot(a: Position, b: Position, c: Position, d: Position) -> i128 {
  claim result == dot_of(a, b, c, d)

  (b.x.units - a.x.units) * (d.x.units - c.x.units)
    + (b.y.units - a.y.units) * (d.y.units - c.y.units)
}

fn cross(a: Position, b: Position, c: Position, d: Position) -> i128 {
  claim result == cross_of(a, b, c, d)

  (b.x.units - a.x.units) * (d.y.units - c.y.units)
    - (b.y.units - a.y.units) * (d.x.units - c.x.units)
}

fn is_on(spot: Position, a: Position, b: Position) -> Bool {
  claim result == lies_on(spot, a, b)

  if min(dot(a, spot, a, spot), dot(b, spot, b, spot)) <= 100 { return true }
  (span, aside) = (dot(a, b, a, b), cross(a, b, a, spot))
  0 < dot(a, b, a, spot) < span and aside * aside <= 100 * span
}

fn Face.is_in_wall(self) -> Bool {
  claim result == stands_in_wall(self)

  Opening { near, far, beyond } = @opening else return true
  is_outside = (cross(@start, @end, @start, beyond) < 0) == @is_counterclockwise
  is_on(near, @start, @end)
    and is_on(far, @start, @end)
    and (dot(@start, @end, near, far) > 0 or dot(near, far, near, far) <= 100)
    and (is_outside or is_on(beyond, @start, @end))
}

fn Face.is_straight(self) -> Bool {
  claim result == goes_straight(self)

  Opening { near, beyond, .. } = @opening else return true
  lean = dot(@start, @end, near, beyond)
  lean * lean <= 100 * max(dot(@start, @end, @start, @end), dot(near, beyond, near, beyond))
}

fn Face.is_opposite(self, there: Face, tolerance: Millimeters) -> Bool {
  claim result == meets(self, there, tolerance)

  own = @opening else return there.opening is none
  other = there.opening else return false
  (facing_near, facing_far) = if @is_counterclockwise == there.is_counterclockwise {
    (other.far, other.near)
  } else {
    (other.near, other.far)
  }

  @group == there.group
    and own.beyond == facing_near
    and exact.check(@depth_mm, own.near, facing_near, tolerance).verdict == :matched
    and exact.check(@depth_mm, own.far, facing_far, tolerance).verdict == :matched
    and (@is_straight() or there.is_straight())
}

fn is_way_through(notes: Notes, rooms: [RoomPlan], own: Size, name: Str, here: Face) -> Bool {
  require rooms.size == notes.rooms.size
  claim result == leads_through(notes, rooms, own, name, here)

  var is_shared = false
  for i, room in notes.rooms {
    for at, door in room.doors {
      invariant is_shared
        == (has_other_side(notes, own, name, i)
          or (i != own and any k in 0..at { room.doors[k].name == name }))

      if i == own or door.name != name { continue }
      there = face_of(room, rooms[i], at) else return false
      if not here.is_opposite(there, notes.tolerance) { return false }
      is_shared = true
    }
  }

  is_shared or here.is_straight()
}

// Returns how much of the wall from `start` to `end` two openings share, to the nearest millimeter.
pub fn shared_mm(a: Opening, b: Opening, start: Position, end: Position) -> Size {
  // These places along the wall are multiplied by its length.
  (a_near, a_far) = (dot(start, end, start, a.near), dot(start, end, start, a.far))
  (b_near, b_far) = (dot(start, end, start, b.near), dot(start, end, start, b.far))
  common = min(max(a_near, a_far), max(b_near, b_far)) - max(min(a_near, a_far), min(b_near, b_far))
  if common <= 0 { return 0 }
  (Int(common * common / dot(start, end, start, end)).isqrt() + 5) / 10
}

// Returns the name of the first door that's shown where it can't be.
pub fn find_misplaced(notes: Notes, rooms: [RoomPlan]) -> Text? {
  require rooms.size == notes.rooms.size
  claim (result is none) == are_true(notes, rooms)

  for i, room in notes.rooms {
    for at, door in room.doors {
      here = face_of(room, rooms[i], at) else return door.name
      if not (here.is_in_wall() and is_way_through(notes, rooms, i, door.name, here)) {
        return door.name
      }
    }
  }

  none
}
