// Plane geometry, in millimeters. An outline is a room's corners in order.
import vectors { Vec2 }

pub type Point = Vec2<F64>

// Points that are closer than this can't be told apart by a tape.
pub const hair = 0.5

pub fn point(x: F64, y: F64) -> Point { Point { x, y } }

pub fn distance(a: Point, b: Point) -> F64 { (b - a).length() }

// Returns a unit vector. Between equal points any direction is as good as another.
pub fn direction(from: Point, to: Point) -> Point { (to - from).normalize() else point(1.0, 0.0) }

pub fn left_of(vector: Point) -> Point { point(-vector.y, vector.x) }

// An origin, and a unit vector along the x axis.
pub data Frame { origin: Point, axis: Point }

pub fn Frame.new(origin: Point, toward: Point) -> Frame {
  Frame { origin, axis: direction(origin, toward) }
}

pub fn Frame.to_local(self, world: Point) -> Point {
  point(@axis.dot(world - @origin), @axis.cross(world - @origin))
}

pub fn Frame.to_world(self, local: Point) -> Point {
  @origin + @axis.scale(local.x) + left_of(@axis).scale(local.y)
}

// Moves an outline so that the corner `origin` is at (0, 0), and `toward` is on the x axis.
pub fn aligned(outline: [Point], origin: Size, toward: Size) -> List<Point> {
  frame = Frame(outline[origin], outline[toward])
  outline.map(corner => frame.to_local(corner))
}

// Returns the third corner of the triangle that stands to the left of the line from `a` to `b`. If
// the sides don't meet, it returns a point just off that line, for a fit to start from.
pub fn apex(a: Point, b: Point, from_a: F64, from_b: F64) -> Point {
  base = max(distance(a, b), hair)
  along = (base * base + from_a * from_a - from_b * from_b) / (2.0 * base)
  height = max(from_a * from_a - along * along, 1.0).sqrt()
  Frame(a, b).to_world(point(along, height))
}

// The area is negative if the corners run clockwise.
pub fn area(outline: [Point]) -> F64 {
  var doubled = 0.0
  for i in 2..outline.size {
    doubled += (outline[i - 1] - outline[0]).cross(outline[i] - outline[0])
  }

  doubled / 2.0
}

// Returns the two corners that are farthest apart.
pub fn longest_span(outline: [Point]) -> (Size, Size) {
  var span: (Size, Size) = (0, 1)
  for j, b in outline {
    for i, a in outline[..j] {
      if distance(a, b) > distance(outline[span.0], outline[span.1]) { span = (i, j) }
    }
  }

  span
}

pub data Segment { a: Point, b: Point }

fn Segment.at(self, fraction: F64) -> Point { @a.mix(@b, fraction) }

fn Segment.distance_to(self, other: Point) -> F64 {
  along = Frame(@a, @b).to_local(other).x.clamp(0.0, distance(@a, @b))
  distance(@a + direction(@a, @b).scale(along), other)
}

// Returns the fraction of this segment at which `other` crosses it. Parallel ones don't cross.
fn Segment.crossing(self, other: Segment) -> F64? {
  turn = (@b - @a).cross(other.b - other.a)
  if turn.abs() < 1e-3 { return none }
  here = (other.a - @a).cross(other.b - other.a) / turn
  there = (other.a - @a).cross(@b - @a) / turn
  if 0.0 <= here <= 1.0 and 0.0 <= there <= 1.0 { here } else { none }
}

pub fn Segment.touches(self, other: Segment) -> Bool {
  @crossing(other) is not none
    or min(@distance_to(other.a), @distance_to(other.b)) < hair
    or min(other.distance_to(@a), other.distance_to(@b)) < hair
}

pub fn wall(outline: [Point], start: Size) -> Segment {
  Segment { a: outline[start], b: outline[(start + 1) % outline.size] }
}

// Counts the pairs of walls that run into each other.
pub fn collisions(outline: [Point]) -> Int {
  var count = 0
  for j in 2..outline.size {
    first = if j == outline.size - 1 { 1 } else { 0 }  // The last wall meets the first.
    for i in first..j - 1 {
      if wall(outline, i).touches(wall(outline, j)) { count += 1 }
    }
  }

  count
}

// Whether a room could have this outline: it runs counterclockwise, and no wall runs into another.
pub fn is_floor(outline: [Point]) -> Bool { area(outline) > 0.0 and collisions(outline) == 0 }

// Returns how far a point is outside an outline, which is 0 for one that's inside.
fn distance_outside(outline: [Point], spot: Point) -> F64 {
  var is_inside = false
  for i in 0..outline.size {
    Segment { a, b } = wall(outline, i)
    is_beside = (a.y > spot.y) != (b.y > spot.y)
    if is_beside and spot.x < a.x + (spot.y - a.y) / (b.y - a.y) * (b.x - a.x) {
      is_inside = not is_inside
    }
  }

  if is_inside { return 0.0 }
  var nearest = F64.infinity()
  for i in 0..outline.size { nearest = min(nearest, wall(outline, i).distance_to(spot)) }
  nearest
}

// Whether a tape between two corners stays in the room, or strays out by no more than `slack`.
pub fn can_pull_tape(outline: [Point], start: Size, end: Size, slack: F64) -> Bool {
  line = Segment { a: outline[start], b: outline[end] }
  var cuts: List<F64> = [0.0, 1.0]
  for i in 0..outline.size {
    if line.crossing(wall(outline, i)) is some(cut) { cuts.push(cut) }
  }

  // Between two cuts, the tape is all inside or all outside.
  cuts.sort_by(cut => cut)
  for i in 1..cuts.size {
    for part in [0.25, 0.5, 0.75] {
      spot = line.at(cuts[i - 1] + (cuts[i] - cuts[i - 1]) * part)
      if distance_outside(outline, spot) > slack { return false }
    }
  }

  true
}
