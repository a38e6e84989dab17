// Finds a likely outline for a room without relying on its triangles.
import math { tau }
import ./fit
import ./geometry { Point, left_of, point }
import ./notes { Corner }
import ./pairs { Pair }
import ./readings { Readings }

// Returns the mean reading of a wall and the one opposite, in a room of four corners.
fn side_mm(readings: Readings, first_wall: Corner) -> F64? {
  var total = 0.0, count = 0.0
  for reading in readings.lengths {
    is_this_side =
      [first_wall, first_wall + 2].any(wall => reading.pair() == Pair(wall, (wall + 1) % 4))
    if is_this_side {
      total += reading.mm
      count += 1.0
    }
  }

  if count == 0.0 { none } else { (total / count).round() }
}

// Returns the old reader's rectangle, if it matches every reading.
pub fn rectangle(readings: Readings) -> List<Point>? {
  if readings.corners != 4 { return none }
  width = try side_mm(readings, 0)
  depth = try side_mm(readings, 1)
  outline: List<Point> = [
    point(0.0, 0.0),
    point(width, 0.0),
    point(width, depth),
    point(0.0, depth),
  ]
  if fit.all_hold(readings.rules(), outline) { outline } else { none }
}

fn wall_lengths(readings: Readings) -> List<F64> {
  List.filled_by(readings.corners, start => {
    readings.links[start].get((start + 1) % readings.corners) else readings.typical_mm()
  })
}

// Walks the walls, turning right after each whose bit is set, and left after the others. The last
// point is where the walk ends.
fn walk(walls: [F64], right_turns: Int) -> List<Point> {
  var path: List<Point> = [point(0.0, 0.0)], heading = point(1.0, 0.0)
  for i, mm in walls {
    path.push(path[i] + heading.scale(mm))
    heading = if ((right_turns >> i) & 1) == 1 { -left_of(heading) } else { left_of(heading) }
  }

  path
}

// Trying every way to turn is too slow for a room with more corners than this.
const max_squared_corners = 16

// Returns the outline of right angles that comes nearest to closing, if any comes near. So an
// L-shaped room is sketched as an L, even before any diagonal is measured.
fn squared(walls: [F64]) -> List<Point>? {
  if walls.size % 2 == 1 or walls.size > max_squared_corners { return none }
  var best: List<Point>? = none, least_gap = 0.0
  for mm in walls { least_gap += mm / 10.0 }
  for right_turns in 0..1 << walls.size {
    // A walk around a room turns left four more times than it turns right.
    if 2 * u64(right_turns).count_ones() + 4 != walls.size { continue }
    path = walk(walls, right_turns)
    gap = path[walls.size].length()
    if gap < least_gap and geometry.is_floor(path[..walls.size]) {
      best = path[..walls.size]
      least_gap = gap
    }
  }

  best
}

// Walks the walls with a right angle at each jut, and an equal turn at every other corner. The gap
// that's left at the end is shared out along the way.
fn jutted(walls: [F64], juts: [Corner]) -> List<Point> {
  left_turn = (tau + F64(juts.size) * tau / 4.0) / F64(walls.size - juts.size)
  var path: List<Point> = [point(0.0, 0.0)], angle = 0.0
  for i, mm in walls {
    path.push(path[i] + point(angle.cos(), angle.sin()).scale(mm))
    angle += if juts.has(i + 1) { -tau / 4.0 } else { left_turn }
  }

  List.filled_by(walls.size, i => path[i] - path[walls.size].scale(F64(i) / F64(walls.size)))
}

// Spaces the corners around a circle.
fn rounded(walls: [F64]) -> List<Point> {
  var perimeter = 0.0, angle = 0.0
  for mm in walls { perimeter += mm }
  walls.map(mm => {
    corner = point(angle.cos(), angle.sin()).scale(perimeter / tau)
    angle += tau * mm / perimeter
    corner
  })
}

// An outline to start from, which ignores the diagonals.
pub fn rough(readings: Readings) -> List<Point> { rounded(wall_lengths(readings)) }

// Returns an outline that matches every reading, if a plain guess leads to one.
pub fn guess(readings: Readings) -> List<Point>? {
  walls = wall_lengths(readings)

  // The other guesses would only flatten a jut until it agrees either way.
  if readings.juts is some(juts) and not juts.is_empty() {
    if readings.settle(jutted(walls, juts)) is some(outline) { return outline }
  }

  if squared(walls) is some(square) and readings.settle(square) is some(outline) { return outline }
  readings.settle(rounded(walls))
}
