// Moves points until the distances between them are within their limits, by the method of
// Levenberg and Marquardt. It only finds an answer that's downhill from where the points start.
import ./equations { Equations }
import ./geometry { Point, direction, distance, hair, left_of }

// A fit may end this far past a limit. That leaves room to round the corners to a tenth of a
// millimeter, and still have each length round to a whole millimeter that's within the limit.
pub const overshoot = 0.25

// A distance is measured directly, or along or to the left of the line between two other points.
pub type Axis = direct | along(Size, Size) | across(Size, Size)

// Limits on the distance between two points, which are given by their positions in a list.
pub data Rule { start: Size, end: Size, axis: Axis, low: F64, high: F64 }

fn Rule.heading(self, points: [Point]) -> Point {
  match @axis {
    :direct => direction(points[@start], points[@end])
    :along(a, b) => direction(points[a], points[b])
    :across(a, b) => left_of(direction(points[a], points[b]))
  }
}

// Returns the amount by which the distance is above its range, or a negative one if it's below.
pub fn Rule.excess(self, points: [Point]) -> F64 {
  value = @heading(points).dot(points[@end] - points[@start])
  value - value.clamp(@low, @high)
}

pub fn all_hold(rules: [Rule], points: [Point]) -> Bool {
  rules.all(rule => rule.excess(points).abs() <= overshoot)
}

// How quickly the distance changes as each of its points moves.
fn Rule.slopes(self, points: [Point]) -> List<(Size, Point)> {
  heading = @heading(points)
  var slopes: List<(Size, Point)> = [(@start, -heading), (@end, heading)]
  if @axis is :along(a, b) | :across(a, b) {
    lever = heading.cross(points[@end] - points[@start]) / max(distance(points[a], points[b]), hair)
    turning = left_of(direction(points[a], points[b])).scale(lever)
    slopes.extend([(a, -turning), (b, turning)])
  }

  slopes
}

pub fn Rule.points(self) -> List<Size> {
  if @axis is :along(a, b) | :across(a, b) { [@start, @end, a, b] } else { [@start, @end] }
}

// Returns the same rule for points that come `offset` places later in a list.
pub fn Rule.shifted(self, offset: Size) -> Rule {
  axis: Axis = match @axis {
    :direct => :direct
    :along(a, b) => :along(a + offset, b + offset)
    :across(a, b) => :across(a + offset, b + offset)
  }

  Rule { ..self, start: @start + offset, end: @end + offset, axis }
}

// Points that keep their shape. They all slide with `pivot`, and turn as `handle` swings about it.
pub data Body { pivot: Size, handle: Size, points: List<Size> }

fn Body.reach(self, points: [Point]) -> F64 { distance(points[@pivot], points[@handle]) }

// Each point that a rule mentions has two unknowns: its x, and then its y. In a body, only the
// pivot and the handle have any, and the handle's x stands for how far it swings.
type Unknowns {
  x_by_point: Map<Size, Size>,
  body_by_point: Map<Size, Body>,
  first_columns: List<Size>,
}

// Numbers the points in reverse breadth-first order, which keeps the equations' rows short.
fn Unknowns.new(rules: [Rule], bodies: [Body]) -> Unknowns {
  var body_by_point = Map<Size, Body>(), neighbors = Map<Size, List<Size>>()
  for body in bodies {
    for each in body.points { body_by_point[each] = body }
  }

  for rule in rules {
    var mentioned = List<Size>()
    for each in rule.points() {
      if body_by_point.get(each) is some(body) {
        mentioned.extend([body.pivot, body.handle])
      } else {
        mentioned.push(each)
      }
    }

    for each in mentioned { neighbors.get_or_insert(each, []).extend(mentioned) }
  }

  var x_by_point = Map<Size, Size>(), waiting = Deque<Size>()
  for root, _ in neighbors {
    waiting.push_back(root)
    while waiting.pop_front() is some(next) {
      if x_by_point.has(next) { continue }
      x_by_point[next] = 2 * (neighbors.size - 1 - x_by_point.size)
      for each in neighbors[next] { waiting.push_back(each) }
    }
  }

  var first_columns = List.filled(2 * neighbors.size, Size(0))
  for each, x in x_by_point {
    var first = x
    for neighbor in neighbors[each] { first = min(first, x_by_point[neighbor]) }
    first_columns[x] = first
    first_columns[x + 1] = first
  }

  Unknowns { x_by_point, body_by_point, first_columns }
}

// Adds how quickly a distance changes with each unknown that moves one of its points.
fn Unknowns.add_terms(
  self,
  edit terms: List<(Size, F64)>,
  points: [Point],
  at: Size,
  slope: Point,
) {
  var x = 0
  if @body_by_point.get(at) is some(body) {
    swing = (points[at] - points[body.pivot]).cross(slope) / body.reach(points)
    terms.push((@x_by_point[body.handle], swing))
    x = @x_by_point[body.pivot]
  } else {
    x = @x_by_point[at]
  }

  terms.extend([(x, slope.x), (x + 1, slope.y)])
}

fn Unknowns.moved(self, points: [Point], shifts: [F64]) -> List<Point> {
  var moved = copy points
  for each, x in @x_by_point { moved[each] += Point { x: shifts[x], y: shifts[x + 1] } }
  for each, body in @body_by_point {
    x = @x_by_point.get(body.handle) else continue  // No rule mentions this body.
    angle = shifts[x] / body.reach(points)
    arm = (points[each] - points[body.pivot]).rotate(Point { x: angle.cos(), y: angle.sin() })
    moved[each] = moved[body.pivot] + arm
  }

  moved
}

// Takes one step downhill. More damping makes it shorter and safer.
fn step(points: [Point], rules: [Rule], unknowns: Unknowns, damping: F64) -> List<Point>? {
  var equations = Equations(unknowns.first_columns), terms = List<(Size, F64)>()
  for i in 0..unknowns.first_columns.size { equations.add(i, i, damping) }
  for rule in rules {
    excess = rule.excess(points)
    if excess == 0.0 and rule.low < rule.high { continue }
    terms.clear()
    for (each, slope) in rule.slopes(points) { unknowns.add_terms(edit terms, points, each, slope) }
    for (row, slope) in terms {
      equations.add_right(row, -slope * excess)
      for (column, other) in terms {
        if column <= row { equations.add(row, column, slope * other) }
      }
    }
  }

  unknowns.moved(points, try equations.solve())
}

fn misfit(rules: [Rule], points: [Point]) -> F64 {
  var total = 0.0
  for rule in rules { total += rule.excess(points).powi(2) }
  total
}

const max_steps = 500

// Goes downhill until the rules hold or no more is to be gained.
fn descend(start: [Point], rules: [Rule], bodies: [Body]) -> List<Point> {
  var points = copy start, damping = 1e-3, height = misfit(rules, start)
  unknowns = Unknowns(rules, bodies)
  for _ in 0..max_steps {
    if all_hold(rules, points) or damping > 1e4 { break }
    if step(points, rules, unknowns, damping) is some(moved) and misfit(rules, moved) < height {
      before = replace(edit height, misfit(rules, moved))
      points = moved
      if before - height < before * 1e-6 { break }
      damping = max(damping / 5.0, 1e-10)
    } else {
      damping *= 4.0
    }
  }

  points
}

// Returns nearby points for which every rule holds, if it finds them.
pub fn satisfy(start: [Point], rules: [Rule], bodies: [Body] = []) -> List<Point>? {
  claim if result is some(points) { all_hold(rules, points) }

  if all_hold(rules, start) { return start }
  points = descend(start, rules, bodies)
  if all_hold(rules, points) { points } else { none }
}

// Like `satisfy`, but it also keeps each distance as near to the middle of its range as it can,
// if that range has two ends.
pub fn center(start: [Point], rules: [Rule], bodies: [Body] = []) -> List<Point>? {
  exact = rules.map(rule => {
    middle = (rule.low + rule.high) / 2.0
    if middle.is_finite() { Rule { ..rule, low: middle, high: middle } } else { rule }
  })

  satisfy(descend(start, exact, bodies), rules, bodies)
}
