// Judges a recorded length against the positions that are printed. This uses whole numbers only, so
// no rounding in the search can make a length pass.
import ./geometry { Point }
import ./notes { Millimeters }

// Millimeters, to one decimal place. Within these 100 km, a squared distance fits in an Int.
pub type Tenths = Decimal(1)
pub type Coordinate = Tenths where -1_000_000_000 <= it.units <= 1_000_000_000

pub data Position { x: Coordinate, y: Coordinate }

pub data TooFar {}

fn coordinate(mm: F64) -> Coordinate {
  Coordinate.of(Tenths.from_float(mm, :half_even) else fail TooFar {}) else fail TooFar {}
}

pub fn Position.near(point: Point) -> Position {
  Position { x: coordinate(point.x), y: coordinate(point.y) }
}

// Whether the distance from `a` to `b` rounds to between `low` and `high` millimeters.
pub spec fn rounds_between(a: Position, b: Position, low: Int, high: Int) -> Bool {
  dx = a.x.units - b.x.units
  dy = a.y.units - b.y.units
  (low <= 0 or (10 * low - 5) * (10 * low - 5) <= dx * dx + dy * dy)
    and dx * dx + dy * dy < (10 * high + 5) * (10 * high + 5)
}

// Returns the distance as a perfect tape would give it, to the nearest millimeter.
fn tape_mm(a: Position, b: Position) -> Size {
  claim rounds_between(a, b, result, result)

  dx = a.x.units - b.x.units
  dy = a.y.units - b.y.units
  ((dx * dx + dy * dy).isqrt() + 5) / 10
}

pub type Verdict = matched | conflicting

// A length that has no place in the plan has no calculated value.
pub data Checked { recorded_mm: Millimeters, calculated_mm: Size?, verdict: Verdict }

// Whether `checked` tells the truth about a length that was recorded between `a` and `b`.
pub spec fn is_truthful(
  checked: Checked,
  recorded: Int,
  a: Position,
  b: Position,
  tolerance: Int,
) -> Bool {
  checked.recorded_mm == recorded
    and (checked.calculated_mm is some(mm) and rounds_between(a, b, mm, mm))
    and (checked.verdict == :matched)
      == rounds_between(a, b, recorded - tolerance, recorded + tolerance)
}

pub fn check(
  recorded_mm: Millimeters,
  a: Position,
  b: Position,
  tolerance: Millimeters,
) -> Checked {
  claim is_truthful(result, recorded_mm, a, b, tolerance)

  calculated_mm = tape_mm(a, b)
  is_near = (calculated_mm - recorded_mm).abs() <= tolerance
  Checked { recorded_mm, calculated_mm, verdict: if is_near { :matched } else { :conflicting } }
}

pub fn unplaced(recorded_mm: Millimeters) -> Checked {
  Checked { recorded_mm, calculated_mm: none, verdict: :conflicting }
}

test "a length is judged to the nearest millimeter, on both sides" {
  origin = Position.near(geometry.point(0.0, 0.0))
  for (mm, verdict) in [
    (3994.4, Verdict.conflicting),
    (3994.5, :matched),
    (4005.4, :matched),
    (4005.5, :conflicting),
  ] {
    expect check(4000, origin, Position.near(geometry.point(0.0, -mm)), 5).verdict == verdict
  }
}

expect Position.near(geometry.point(each(1e9, F64.nan()), 0.0)) fails TooFar {}
