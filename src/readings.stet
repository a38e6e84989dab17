// One room's walls and diagonals, and the outlines that they allow.
import ./fit { Rule }
import ./geometry { Point }
import ./notes { Corner, Millimeters, Room }

pub data Tape { start: Corner, end: Corner, mm: F64 }

pub type Readings {
  pub readonly corners: Size,
  pub readonly tolerance: F64,
  pub readonly tapes: List<Tape>,
  // For each corner, the latest reading to each corner that it was measured to.
  pub readonly links: List<Map<Corner, F64>>,
}

pub fn Readings.new(corners: Size, tolerance: F64, tapes: [Tape]) -> Readings {
  var links = List.filled(corners, Map<Corner, F64>())
  for tape in tapes {
    links[tape.start][tape.end] = tape.mm
    links[tape.end][tape.start] = tape.mm
  }

  Readings { corners, tolerance, tapes, links }
}

pub fn Readings.of(room: Room, tolerance: Millimeters) -> Readings {
  tapes = room.lengths.map(each => Tape { start: each.start, end: each.end, mm: F64(each.mm) })
  Readings(room.corners.size, F64(tolerance), tapes)
}

pub fn Readings.is_measured(self, a: Corner, b: Corner) -> Bool { @links[a].has(b) }

pub fn Readings.rules(self) -> List<Rule> {
  @tapes.map(tape => Rule {
    start: tape.start,
    end: tape.end,
    axis: :direct,
    low: tape.mm - @tolerance,
    high: tape.mm + @tolerance,
  })
}

// How far the tape's errors may put a corner out of place in a well-measured room.
pub fn Readings.blur(self) -> F64 { 10.0 * @tolerance }

// Whether the outline is a room in which every tape could have been pulled.
pub fn Readings.could_be_taken_in(self, outline: [Point]) -> Bool {
  geometry.is_floor(outline)
    and @tapes.all(tape => geometry.can_pull_tape(outline, tape.start, tape.end, @blur()))
}

// Adjusts a rough outline until it matches every reading. Returns none if that fails, or if what it
// ends with isn't a room.
pub fn Readings.settle(self, rough: [Point]) -> List<Point>? {
  rules = @rules()
  matching = try fit.satisfy(rough, rules)
  if fit.center(matching, rules) is some(best) and @could_be_taken_in(best) { return best }
  if @could_be_taken_in(matching) { matching } else { none }
}
