// Measures the floor that two outlines share. It works in exact fractions of the printed positions,
// so walls that touch or coincide need no special care, and only the answer is rounded.
import big { Integer }
import ./exact { Coordinate, Position }

data Fraction { numerator: Integer, denominator: Integer }

fn Fraction.plus(self, other: Fraction) -> Fraction {
  Fraction {
    numerator: @numerator.mul(other.denominator).add(other.numerator.mul(@denominator)),
    denominator: @denominator.mul(other.denominator),
  }
}

// A wall with its ends in the order of x. In a room whose corners run counterclockwise, the floor
// is on the +y side of a wall that runs forward, and on the -y side of the others.
data Wall { left: Position, right: Position, runs_forward: Bool }

fn walls_of(outline: [Position]) -> List<Wall> {
  List.filled_by(outline.size, i => {
    (start, end) = (outline[i], outline[(i + 1) % outline.size])
    if start.x < end.x {
      Wall { left: start, right: end, runs_forward: true }
    } else {
      Wall { left: end, right: start, runs_forward: false }
    }
  })
}

fn Wall.run(self) -> Int { @right.x.units - @left.x.units }

// The wall's y at this x, times its run.
fn Wall.scaled_y(self, x: Int) -> i128 {
  i128(@left.y.units) * (@right.x.units - x) + i128(@right.y.units) * (x - @left.x.units)
}

// How far one wall is above another at this x, times both of their runs.
fn scaled_gap(a: Wall, b: Wall, x: Int) -> Integer {
  Integer.from_i128(a.scaled_y(x) * b.run() - b.scaled_y(x) * a.run())
}

// Twice the area between two walls, over the range of x that both cover, if there is one.
fn doubled_area_between(a: Wall, b: Wall) -> Fraction? {
  (low, high) = (max(a.left.x, b.left.x).units, min(a.right.x, b.right.x).units)
  if low >= high { return none }

  (first, last) = (scaled_gap(a, b, low), scaled_gap(a, b, high))
  gaps = first.abs().add(last.abs())
  scale = Integer.from_int(a.run() * b.run())

  // Walls that cross have two triangles between them, and others have a trapezoid.
  if first.sign() * last.sign() < 0 {
    squares = first.mul(first).add(last.mul(last))
    Fraction { numerator: squares.mul_int(high - low), denominator: scale.mul(gaps) }
  } else {
    Fraction { numerator: gaps.mul_int(high - low), denominator: scale }
  }
}

fn is_before(a: [Position], b: [Position], axis: fn(Position) -> Coordinate) -> Bool {
  a.all(own => b.all(other => axis(own) <= axis(other)))
}

fn are_apart(a: [Position], b: [Position], axis: fn(Position) -> Coordinate) -> Bool {
  is_before(a, b, axis) or is_before(b, a, axis)
}

// Both outlines have to run counterclockwise. The answer is to the nearest square millimeter.
//
// At any x, each floor is some ranges of y, and the ranges p..q and r..s have this much in common:
// (|p - s| + |q - r| - |p - r| - |q - s|) / 2. So the shared floor is half of the area between
// walls that run opposite ways, less half of that between walls that run the same way.
pub fn shared_mm2(a: [Position], b: [Position]) -> Int {
  if are_apart(a, b, corner => corner.x) or are_apart(a, b, corner => corner.y) { return 0 }

  var total = Fraction { numerator: Integer.from_int(0), denominator: Integer.from_int(1) }
  others = walls_of(b)
  for own in walls_of(a) {
    for other in others {
      var between = doubled_area_between(own, other) else continue
      if own.runs_forward == other.runs_forward { between.numerator = between.numerator.neg() }
      total = total.plus(between)
    }
  }

  // The total is four times the area, in hundredths of a square millimeter.
  total.numerator.div_rounded(total.denominator.mul_int(400), :half_up)?.to_int()
    else panic("a floor that's shared is no larger than the plan")
}
