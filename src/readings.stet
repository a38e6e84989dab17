// One room's walls, diagonals and juts, and the outlines that they allow.
import ./fit { Rule }
import ./geometry { Point, distance }
import ./notes { Corner, Millimeters, Room }
import ./pairs { Pair }

const max_clearings = 3

// A wall's or a diagonal's length, as the search for a shape uses it.
pub data Reading { start: Corner, end: Corner, mm: F64 }

pub fn Reading.pair(self) -> Pair { Pair(@start, @end) }

pub type Readings {
  pub readonly corners: Size,
  pub readonly tolerance: F64,
  pub readonly lengths: List<Reading>,
  pub readonly juts: List<Corner>?,  // If they weren't noted, any corner may jut.
  // For each corner, the latest reading to each corner that it was measured to.
  pub readonly links: List<Map<Corner, F64>>,
}

pub fn Readings.new(
  corners: Size,
  tolerance: F64,
  lengths: [Reading],
  juts: List<Corner>? = none,
) -> Readings {
  var links = List.filled(corners, Map<Corner, F64>())
  for reading in lengths {
    links[reading.start][reading.end] = reading.mm
    links[reading.end][reading.start] = reading.mm
  }

  Readings { corners, tolerance, lengths, juts, links }
}

pub fn Readings.of(room: Room, tolerance: Millimeters) -> Readings {
  lengths = room.lengths.map(each => Reading { start: each.start, end: each.end, mm: F64(each.mm) })
  Readings(room.corners.size, F64(tolerance), lengths, room.juts?.corners)
}

pub fn Readings.and_also(take self, reading: Reading) -> Readings {
  Readings(@corners, @tolerance, (take @lengths) + [reading], @juts)
}

pub fn Readings.is_measured(self, a: Corner, b: Corner) -> Bool { @links[a].has(b) }

// A length to start from, for a wall that wasn't measured.
pub fn Readings.typical_mm(self) -> F64 {
  if @lengths.is_empty() { return 3000.0 }
  var total = 0.0
  for reading in @lengths { total += reading.mm }
  total / F64(@lengths.size)
}

pub fn Readings.length_rules(self) -> List<Rule> {
  @lengths.map(reading => Rule {
    start: reading.start,
    end: reading.end,
    axis: :direct,
    low: reading.mm - @tolerance,
    high: reading.mm + @tolerance,
  })
}

// How far the tape's errors may put a corner out of place in a well-measured room.
pub fn Readings.blur(self) -> F64 { 10.0 * @tolerance }

// Keeps each corner on its side of the line through its neighbors, or within the blur of that line.
// The room is on the line's left.
pub fn Readings.jut_rules(self) -> List<Rule> {
  juts = @juts else return []
  limit = @blur() - 0.8 * fit.overshoot  // So a corner that's exactly at the blur still passes.
  List.filled_by(@corners, corner => {
    (before, after) = ((corner + @corners - 1) % @corners, (corner + 1) % @corners)
    (low, high) = if juts.has(corner) { (-limit, F64.infinity()) } else { (-F64.infinity(), limit) }
    Rule { start: before, end: corner, axis: :across(before, after), low, high }
  })
}

pub fn Readings.rules(self) -> List<Rule> { @length_rules() + @jut_rules() }

// Rounding a corner to a tenth of a millimeter moves it by less than this.
const rounding = 0.071

// Whether the outline will agree with the juts once it's rounded. Rounding swings the line through
// a corner's neighbors, and at the tip of a sliver that can outweigh all the rest.
fn Readings.will_agree(self, outline: [Point]) -> Bool {
  @jut_rules().all(rule => {
    (a, b, c) = (outline[rule.start], outline[rule.end], outline[(rule.end + 1) % @corners])
    swing = rounding * (1.0 + (distance(a, b) + distance(b, c)) / distance(a, c))
    narrowed = Rule { ..rule, low: rule.low + swing, high: rule.high - swing }
    narrowed.excess(outline).abs() < 0.5 + 0.8 * fit.overshoot
  })
}

fn Readings.stay_within(self, outline: [Point], slack: F64) -> Bool {
  geometry.is_floor(outline)
    and @will_agree(outline)
    and @lengths.all(reading => geometry.can_pull_tape(outline, reading.start, reading.end, slack))
}

// Whether the outline is a room with these juts, in which every reading could have been taken.
pub fn Readings.could_be_taken_in(self, outline: [Point]) -> Bool { @stay_within(outline, @blur()) }

// Returns rules that push back the corners that jut a little way across a reading. Walking along a
// reading, the corners that come between its ends belong on the right, and the others on the left.
fn Readings.clearing_rules(self, outline: [Point]) -> List<Rule> {
  var rules = List<Rule>()
  for reading in @lengths {
    Pair { start, end } = reading.pair()
    if geometry.can_pull_tape(outline, start, end, geometry.hair) { continue }
    for corner, local in geometry.aligned(outline, start, end) {
      is_near = 0.0 < local.x < reading.mm and local.y.abs() < reading.mm / 5.0
      if corner == start or corner == end or not is_near { continue }
      (low, high) = if start < corner < end { (-reading.mm, 0.0) } else { (0.0, reading.mm) }
      rules.push(Rule { start, end: corner, axis: :across(start, end), low, high })
    }
  }

  rules
}

// Adjusts a rough outline until it matches every reading. Returns none if that fails, or if what it
// ends with isn't a room.
pub fn Readings.settle(self, rough: [Point]) -> List<Point>? { @settle_within(rough, @blur()) }

// Like `settle`, where no reading may stray out of the room by more than `slack`, and the `extra`
// rules have to hold too.
pub fn Readings.settle_within(
  self,
  rough: [Point],
  slack: F64,
  extra: [Rule] = [],
) -> List<Point>? {
  var rules = @rules() + extra
  var outline = try fit.satisfy(rough, rules)
  if fit.center(outline, rules) is some(best) and @stay_within(best, slack) { return best }

  // Clearing one reading can put a corner across another.
  for _ in 0..max_clearings {
    if @stay_within(outline, slack) { break }
    rules.append(@clearing_rules(outline))
    outline = try fit.satisfy(outline, rules)
  }

  if @stay_within(outline, slack) { outline } else { none }
}
