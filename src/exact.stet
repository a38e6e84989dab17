// Judges lengths and areas against the positions that are printed. This uses whole numbers only, so
// no rounding in the search can make a length pass.
import ./geometry { Point }
import ./notes { Millimeters }

// Millimeters, to one decimal place. Within these 100 km, a squared distance fits in an Int.
pub type Tenths = Decimal(1)
pub type Coordinate = Tenths where -1_000_000_000 <= it.units <= 1_000_000_000

pub data Position { x: Coordinate, y: Coordinate }

pub data TooFar {}

fn coordinate(mm: F64) -> Coordinate {
  Coordinate.of(Tenths.from_float(mm, :half_even) else fail TooFar {}) else fail TooFar {}
}

pub fn Position.near(point: Point) -> Position {
  Position { x: coordinate(point.x), y: coordinate(point.y) }
}

// Whether the distance from `a` to `b` rounds to between `low` and `high` millimeters.
pub spec fn rounds_between(a: Position, b: Position, low: Int, high: Int) -> Bool {
  dx = a.x.units - b.x.units
  dy = a.y.units - b.y.units
  (low <= 0 or (10 * low - 5) * (10 * low - 5) <= dx * dx + dy * dy)
    and dx * dx + dy * dy < (10 * high + 5) * (10 * high + 5)
}

// Returns the distance as a perfect tape would give it, to the nearest millimeter.
fn tape_mm(a: Position, b: Position) -> Size {
  claim rounds_between(a, b, result, result)

  dx = a.x.units - b.x.units
  dy = a.y.units - b.y.units
  ((dx * dx + dy * dy).isqrt() + 5) / 10
}

pub type Verdict = matched | conflicting

// A length that has no place in the plan has no calculated value.
pub data Checked { recorded_mm: Millimeters, calculated_mm: Size?, verdict: Verdict }

// Whether `checked` tells the truth about a length that was recorded between `a` and `b`.
pub spec fn is_truthful(
  checked: Checked,
  recorded: Int,
  a: Position,
  b: Position,
  tolerance: Int,
) -> Bool {
  checked.recorded_mm == recorded
    and (checked.calculated_mm is some(mm) and rounds_between(a, b, mm, mm))
    and (checked.verdict == :matched)
      == rounds_between(a, b, recorded - tolerance, recorded + tolerance)
}

pub fn check(
  recorded_mm: Millimeters,
  a: Position,
  b: Position,
  tolerance: Millimeters,
) -> Checked {
  claim is_truthful(result, recorded_mm, a, b, tolerance)

  calculated_mm = tape_mm(a, b)
  is_near = (calculated_mm - recorded_mm).abs() <= tolerance
  Checked { recorded_mm, calculated_mm, verdict: if is_near { :matched } else { :conflicting } }
}

pub fn unplaced(recorded_mm: Millimeters) -> Checked {
  Checked { recorded_mm, calculated_mm: none, verdict: :conflicting }
}

// Twice the area of the triangle between the origin and the wall that starts at this corner.
spec fn swept(corners: [Position], at: Int) -> Int {
  a = corners.get(at) else return 0
  b = corners[if at + 1 == corners.size { 0 } else { at + 1 }]
  a.x.units * b.y.units - b.x.units * a.y.units
}

// How far that wall runs along x, and along y, together.
spec fn run_of(corners: [Position], at: Int) -> Int {
  a = corners.get(at) else return 0
  b = corners[if at + 1 == corners.size { 0 } else { at + 1 }]
  (b.x.units - a.x.units).abs() + (b.y.units - a.y.units).abs()
}

// Whether `mm2` is the area within these corners. It may be off by what their rounding can do,
// which is a strip of 0.05 mm along each wall's run, and by half a square millimeter more.
pub spec fn is_area_of(mm2: Int, corners: [Position]) -> Bool {
  doubled = range_list(0, corners.size).sum(at => swept(corners, at))
  (200 * mm2 - doubled).abs() <= range_list(0, corners.size).sum(at => run_of(corners, at)) + 100
}

// Returns the area from before the corners were rounded, if they bear it out, and otherwise their
// own. So a rectangle's area stays exact when it's turned.
pub fn area_mm2(corners: [Position], unrounded: Int) -> Int {
  claim if succeeds { is_area_of(result, corners) }

  var doubled = i128(0), runs = i128(0)
  for i, a in corners {
    invariant doubled == range_list(0, i).sum(at => swept(corners, at))
    invariant runs == range_list(0, i).sum(at => run_of(corners, at)) and runs >= 0

    b = corners[if i + 1 == corners.size { 0 } else { i + 1 }]
    doubled += a.x.units * b.y.units - b.x.units * a.y.units
    runs += Int(b.x.units - a.x.units).abs() + Int(b.y.units - a.y.units).abs()
  }

  if -runs - 100 <= 200 * i128(unrounded) - doubled <= runs + 100 { return unrounded }
  Int.of((doubled + if doubled < 0 { -100 } else { 100 }) / 200) else fail TooFar {}
}

test "an area is only kept if the corners bear it out" {
  corners = [(0.0, 0.0), (4000.0, 0.0), (4000.0, 3000.0), (0.0, 3000.0)].map(((x, y)) => {
    Position.near(geometry.point(x - 9e7, y + 9e7))
  })

  kept = each(11_999_300, 12_000_700)
  expect area_mm2(corners, kept) == kept
  expect area_mm2(corners, each(0, 11_999_299, 12_000_701)) == 12_000_000
}

test "a length is judged to the nearest millimeter, on both sides" {
  origin = Position.near(geometry.point(0.0, 0.0))
  for (mm, verdict) in [
    (3994.4, Verdict.conflicting),
    (3994.5, :matched),
    (4005.4, :matched),
    (4005.5, :conflicting),
  ] {
    expect check(4000, origin, Position.near(geometry.point(0.0, -mm)), 5).verdict == verdict
  }
}

expect Position.near(geometry.point(each(1e9, F64.nan()), 0.0)) fails TooFar {}
