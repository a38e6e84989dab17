// Judges lengths and areas against the positions that are printed. This uses whole numbers only, so
// no rounding in the search can make a length pass.
import ./geometry { Point }
import ./notes { Millimeters }

// Millimeters, to one decimal place. Within these 100 km, a squared distance fits in an Int.
pub type Tenths = Decimal(1)
pub type Coordinate = Tenths where -1_000_000_000 <= it.units <= 1_000_000_000

pub data Position { x: Coordinate, y: Coordinate }

pub data TooFar {}

fn coordinate(mm: F64) -> Coordinate {
  Coordinate.of(Tenths.from_float(mm, :half_even) else fail TooFar {}) else fail TooFar {}
}

pub fn Position.near(point: Point) -> Position {
  Position { x: coordinate(point.x), y: coordinate(point.y) }
}

// Whether the distance from `a` to `b` rounds to between `low` and `high` millimeters.
pub spec fn rounds_between(a: Position, b: Position, low: Int, high: Int) -> Bool {
  dx = a.x.units - b.x.units
  dy = a.y.units - b.y.units
  (low <= 0 or (10 * low - 5) * (10 * low - 5) <= dx * dx + dy * dy)
    and dx * dx + dy * dy < (10 * high + 5) * (10 * high + 5)
}

// Returns the distance as a perfect tape would give it, to the nearest millimeter.
pub fn distance_mm(a: Position, b: Position) -> Size {
  claim rounds_between(a, b, result, result)

  dx = a.x.units - b.x.units
  dy = a.y.units - b.y.units
  ((dx * dx + dy * dy).isqrt() + 5) / 10
}

pub type Verdict = matched | conflicting

// A length that has no place in the plan has no calculated value.
pub data Checked { recorded_mm: Millimeters, calculated_mm: Size?, verdict: Verdict }

// Whether `checked` tells the truth about a length that was recorded between `a` and `b`.
pub spec fn is_truthful(
  checked: Checked,
  recorded: Int,
  a: Position,
  b: Position,
  tolerance: Int,
) -> Bool {
  checked.recorded_mm == recorded
    and (checked.calculated_mm is some(mm) and rounds_between(a, b, mm, mm))
    and (checked.verdict == :matched)
      == rounds_between(a, b, recorded - tolerance, recorded + tolerance)
}

pub fn check(
  recorded_mm: Millimeters,
  a: Position,
  b: Position,
  tolerance: Millimeters,
) -> Checked {
  claim is_truthful(result, recorded_mm, a, b, tolerance)

  calculated_mm = distance_mm(a, b)
  is_near = (calculated_mm - recorded_mm).abs() <= tolerance
  Checked { recorded_mm, calculated_mm, verdict: if is_near { :matched } else { :conflicting } }
}

pub fn unplaced(recorded_mm: Millimeters) -> Checked {
  Checked { recorded_mm, calculated_mm: none, verdict: :conflicting }
}

// Whether the corner `b`, between `a` and `c` in a room that runs counterclockwise, is as it was
// noted. It juts if the walls turn right there. It agrees either way if its distance from the line
// through `a` and `c` rounds to ten tolerances or less.
pub spec fn is_as_noted(
  a: Position,
  b: Position,
  c: Position,
  is_jut: Bool,
  tolerance: Int,
) -> Bool {
  turn = (b.x.units - a.x.units) * (c.y.units - b.y.units)
    - (b.y.units - a.y.units) * (c.x.units - b.x.units)
  dx = c.x.units - a.x.units
  dy = c.y.units - a.y.units
  (turn < 0) == is_jut
    or turn * turn < (100 * tolerance + 5) * (100 * tolerance + 5) * (dx * dx + dy * dy)
}

pub fn agrees(a: Position, b: Position, c: Position, is_jut: Bool, tolerance: Millimeters) -> Bool {
  claim result == is_as_noted(a, b, c, is_jut, tolerance)

  dx = i128(c.x.units - a.x.units)
  dy = i128(c.y.units - a.y.units)
  inward = dx * i128(b.y.units - a.y.units) - dy * i128(b.x.units - a.x.units)
  limit = i128(100 * tolerance + 5)
  (inward > 0) == is_jut or inward * inward < limit * limit * (dx * dx + dy * dy)
}

// Twice the area of the triangle between the origin and the wall that starts at this corner.
spec fn swept(corners: [Position], at: Int) -> Int {
  a = corners.get(at) else return 0
  b = corners[if at + 1 == corners.size { 0 } else { at + 1 }]
  a.x.units * b.y.units - b.x.units * a.y.units
}

// How far that wall runs along x, and along y, together.
spec fn run_of(corners: [Position], at: Int) -> Int {
  a = corners.get(at) else return 0
  b = corners[if at + 1 == corners.size { 0 } else { at + 1 }]
  (b.x.units - a.x.units).abs() + (b.y.units - a.y.units).abs()
}

// Whether `mm2` is the area within these corners. It may be off by what their rounding can do,
// which is a strip of 0.05 mm along each wall's run, and by half a square millimeter more.
pub spec fn is_area_of(mm2: Int, corners: [Position]) -> Bool {
  doubled = range_list(0, corners.size).sum(at => swept(corners, at))
  (200 * mm2 - doubled).abs() <= range_list(0, corners.size).sum(at => run_of(corners, at)) + 100
}

// Returns the area from before the corners were rounded, if they bear it out, and otherwise their
// own. So a rectangle's area stays exact when it's turned.
pub fn area_mm2(corners: [Position], unrounded: Int) -> Int {
  claim if succeeds { is_area_of(result, corners) }

  var doubled = i128(0), runs = i128(0)
  for i, a in corners {
    invariant doubled == range_list(0, i).sum(at => swept(corners, at))
    invariant runs == range_list(0, i).sum(at => run_of(corners, at)) and runs >= 0

    b = corners[if i + 1 == corners.size { 0 } else { i + 1 }]
    doubled += a.x.units * b.y.units - b.x.units * a.y.units
    runs += Int(b.x.units - a.x.units).abs() + Int(b.y.units - a.y.units).abs()
  }

  if -runs - 100 <= 200 * i128(unrounded) - doubled <= runs + 100 { return unrounded }
  Int.of((doubled + if doubled < 0 { -100 } else { 100 }) / 200) else fail TooFar {}
}

test "an area is only kept if the corners bear it out" {
  corners = [(0.0, 0.0), (4000.0, 0.0), (4000.0, 3000.0), (0.0, 3000.0)].map(((x, y)) => {
    Position.near(geometry.point(x - 9e7, y + 9e7))
  })

  kept = each(11_999_300, 12_000_700)
  expect area_mm2(corners, kept) == kept
  expect area_mm2(corners, each(0, 11_999_299, 12_000_701)) == 12_000_000
}

test "a length is judged to the nearest millimeter, on both sides" {
  origin = Position.near(geometry.point(0.0, 0.0))
  for (mm, verdict) in [
    (3994.4, Verdict.conflicting),
    (3994.5, :matched),
    (4005.4, :matched),
    (4005.5, :conflicting),
  ] {
    expect check(4000, origin, Position.near(geometry.point(0.0, -mm)), 5).verdict == verdict
  }
}

test "a corner agrees either way within ten tolerances of straight, to the nearest millimeter" {
  [a, c] = [0.0, 4000.0].map(x => Position.near(geometry.point(x, 0.0))) else panic("two corners")
  for (y, if_jut, if_not) in [
    (50.5, true, false),
    (50.4, true, true),
    (0.0, true, true),
    (-50.4, true, true),
    (-50.5, false, true),
  ] {
    b = Position.near(geometry.point(each(1000.0, 9e7), y))
    expect agrees(a, b, c, true, 5) == if_jut and agrees(a, b, c, false, 5) == if_not
  }
}

expect Position.near(geometry.point(each(1e9, F64.nan()), 0.0)) fails TooFar {}
