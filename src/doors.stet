// What a door's lengths require of the points in a house.
import ./fit { Rule }
import ./geometry { Frame, Point, distance, point }
import ./notes { Door }

// A doorway's two edges in one face of its wall, in the order of that room's corners.
pub data Jambs { first: Size, second: Size }

// A door as it was measured from one room. Its wall runs from the point `start` to the point `end`,
// with the room on the left.
pub data Side { room: Size, door: Door, start: Size, end: Size, is_from_start: Bool }

// The room's corners are among the house's points, from `first_point` on.
pub fn Side.new(room: Size, door: Door, first_point: Size, corners: Size) -> Side {
  is_from_start = door.end == (door.start + 1) % corners
  (start, end) = if is_from_start { (door.start, door.end) } else { (door.end, door.start) }
  Side { room, door, start: first_point + start, end: first_point + end, is_from_start }
}

// The shortest wall that could have this door, given the tape's slack.
pub fn shortest_wall(door: Door, tolerance: F64) -> F64 {
  F64(door.offset + door.width) - 2.0 * tolerance
}

// Whether the door fits in its wall as that is now.
pub fn Side.fits(self, points: [Point], tolerance: F64) -> Bool {
  shortest_wall(@door, tolerance) <= distance(points[@start], points[@end])
}

// Returns a frame at the first jamb, whose x axis runs along the wall. The room is on its y side.
pub fn Side.frame(self, points: [Point], width: F64) -> Frame {
  wall = Frame(points[@start], points[@end])
  spare = max(distance(points[@start], points[@end]) - width, 0.0)
  offset = min(F64(@door.offset), spare)
  along = if @is_from_start { offset } else { spare - offset }
  Frame { origin: wall.to_world(point(along, 0.0)), axis: wall.axis }
}

// The lengths that are within the tolerance of some readings.
pub data Range { low: F64, high: F64 }

pub fn Range.common(readings: [Int], tolerance: F64) -> Range? {
  low = max(F64(try readings.max()) - tolerance, 0.0)
  high = F64(try readings.min()) + tolerance
  if low <= high { Range { low, high } } else { none }
}

fn Side.along(self, start: Size, end: Size, low: F64, high: F64) -> Rule {
  Rule { start, end, axis: :along(@start, @end), low, high }
}

fn Side.across(self, start: Size, end: Size, low: F64, high: F64) -> Rule {
  Rule { start, end, axis: :across(@start, @end), low, high }
}

// The jambs lie in the wall, at the door's offset, and `width` apart.
pub fn Side.wall_rules(self, jambs: Jambs, width: Range, tolerance: F64) -> List<Rule> {
  offset = Range {
    low: max(F64(@door.offset) - tolerance, 0.0),
    high: F64(@door.offset) + tolerance,
  }

  rest = Range { low: 0.0, high: F64.infinity() }
  (before, after) = if @is_from_start { (offset, rest) } else { (rest, offset) }
  [
    @along(@start, jambs.first, before.low, before.high),
    @along(jambs.first, jambs.second, width.low, width.high),
    @along(jambs.second, @end, after.low, after.high),
    @across(@start, jambs.first, 0.0, 0.0),
    @across(@start, jambs.second, 0.0, 0.0),
  ]
}

// The doorway goes straight through the wall. The next room runs the other way along that wall, so
// its first jamb faces this room's second.
pub fn Side.depth_rules(self, here: Jambs, beyond: Jambs, depth: Range) -> List<Rule> {
  [
    @along(beyond.second, here.first, 0.0, 0.0),
    @along(beyond.first, here.second, 0.0, 0.0),
    @across(beyond.second, here.first, depth.low, depth.high),
    @across(beyond.first, here.second, depth.low, depth.high),
  ]
}
