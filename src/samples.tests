// Rooms whose true shapes are known, for the other modules' tests.
import math { tau }
import random { Rng }
import ./geometry { Point, distance, point }
import ./readings { Reading, Readings }

pub fn outline_of(corners: [(Int, Int)]) -> List<Point> {
  corners.map(((x, y)) => point(F64(x), F64(y)))
}

pub fn kitchen() -> List<Point> { outline_of([(0, 0), (4200, 0), (4350, 3100), (-80, 2950)]) }

pub fn l_shape() -> List<Point> {
  outline_of([(0, 0), (6000, 40), (5950, 2100), (3000, 2000), (3080, 5000), (-60, 4900)])
}

// Measures between each pair of corners in a text such as "AB BC AC", to the nearest millimeter.
pub fn measure(outline: [Point], pairs: Str) -> Readings {
  lengths = pairs.words().map(pair => {
    (start, end) = (Size(pair[0] - 'A'), Size(pair[1] - 'A'))
    Reading { start, end, mm: distance(outline[start], outline[end]).round() }
  })

  Readings(outline.size, 5.0, lengths)
}

// Reads lengths from a text such as "AB 4000, BC 3000".
pub fn recorded(corners: Size, text: Str) -> Readings {
  lengths = text.split(',').map(length => {
    (pair, some(digits)) = length.trim().cut(' ') else panic("no length")
    mm = digits.to_float() else panic("not a number")
    Reading { start: Size(pair[0] - 'A'), end: Size(pair[1] - 'A'), mm }
  })

  Readings(corners, 5.0, lengths)
}

// Returns how far apart two outlines' corners are at most, when their first walls are lined up.
pub fn gap(a: [Point], b: [Point]) -> F64 {
  var most = 0.0
  others = geometry.aligned(b, 0, 1)
  for i, corner in geometry.aligned(a, 0, 1) { most = max(most, distance(corner, others[i])) }
  most
}

// The corners of some common floors, in meters.
const floors: List<List<(Int, Int)>> = [
  [(0, 0), (4, 0), (4, 3), (0, 3)],
  [(0, 0), (2, 0), (5, 0), (5, 3), (0, 3)],
  [(0, 0), (6, 0), (6, 2), (3, 2), (3, 5), (0, 5)],
  [(0, 0), (7, 0), (7, 4), (5, 4), (5, 2), (2, 2), (2, 4), (0, 4)],
  [(0, 0), (6, 0), (6, 2), (4, 2), (4, 5), (2, 5), (2, 2), (0, 2)],
]

// Returns a common floor with its corners knocked out of true, or a jagged one.
pub fn random_outline(edit rng: Rng) -> List<Point> {
  if rng.chance(0.5) {
    crookedness = [10.0, 100.0, 600.0][rng.below(3)]
    return floors[rng.below(floors.size)].map(((x, y)) => {
      point(F64(x), F64(y)).scale(1000.0) + point(rng.float(), rng.float()).scale(crookedness)
    })
  }

  corners = 3 + rng.below(7)
  List.filled_by(corners, i => {
    angle = tau * (F64(i) + 0.45 * rng.float()) / F64(corners)
    point(angle.cos(), angle.sin()).scale(1000.0 + 3000.0 * rng.float())
  })
}

// Measures most walls and some diagonals. Many readings are off by nearly the whole tolerance.
pub fn random_readings(edit rng: Rng, outline: [Point]) -> Readings {
  var lengths = List<Reading>()
  diagonal_chance = rng.float()
  for end in 0..outline.size {
    for start in 0..end {
      is_wall = end - start == 1 or end - start == outline.size - 1
      is_taken = rng.chance(if is_wall { 0.95 } else { diagonal_chance })
      if not is_taken or not geometry.can_pull_tape(outline, start, end, 0.01) { continue }
      truth = distance(outline[start], outline[end])
      mm = [(truth - 5.0).ceil(), truth.round(), (truth + 5.0).floor()][rng.below(3)]
      lengths.push(Reading { start, end, mm })
    }
  }

  Readings(outline.size, 5.0, lengths)
}
