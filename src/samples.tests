// Rooms whose true shapes are known, for the other modules' tests.
import ./geometry { Point, distance, point }
import ./readings { Readings, Tape }

pub fn outline_of(corners: [(Int, Int)]) -> List<Point> {
  corners.map(((x, y)) => point(F64(x), F64(y)))
}

pub fn l_shape() -> List<Point> {
  outline_of([(0, 0), (6000, 40), (5950, 2100), (3000, 2000), (3080, 5000), (-60, 4900)])
}

// Measures between each pair of corners in a text such as "AB BC AC", to the nearest millimeter.
pub fn measure(outline: [Point], pairs: Str) -> Readings {
  tapes = pairs.words().map(pair => {
    (start, end) = (Size(pair[0] - 'A'), Size(pair[1] - 'A'))
    Tape { start, end, mm: distance(outline[start], outline[end]).round() }
  })

  Readings(outline.size, 5.0, tapes)
}

// Returns how far apart two outlines' corners are at most, when their first walls are lined up.
pub fn gap(a: [Point], b: [Point]) -> F64 {
  var most = 0.0
  others = geometry.aligned(b, 0, 1)
  for i, corner in geometry.aligned(a, 0, 1) { most = max(most, distance(corner, others[i])) }
  most
}
