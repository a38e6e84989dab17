// Looks for shapes that a fit can't reach by going downhill. Thin triangles can put a corner
// further out than a short wall is long, and then that wall may come out pointing the wrong way.
import random { Rng }
import ./fit { Rule }
import ./geometry { Point, distance, left_of, point }
import ./readings { Readings }

// Returns the rooms that come of pointing each short wall another way, by moving one of its ends.
// That often puts a reading just through a wall, so these rooms aren't given the usual slack for
// it.
pub fn rooms_near(readings: Readings, outline: [Point]) -> List<List<Point>> {
  var rooms = List<List<Point>>()
  for corner, place in outline {
    for step in [1, outline.size - 1] {
      pivot = outline[(corner + step) % outline.size]
      if distance(place, pivot) > readings.typical_mm() / 4.0 { continue }
      for arm in [left_of(place - pivot), pivot - place, left_of(pivot - place)] {
        var rough = copy outline
        rough[corner] = pivot + arm
        if readings.settle_within(rough, readings.tolerance) is some(room) { rooms.push(room) }
      }
    }
  }

  rooms
}

// Counts what keeps an outline from being a room in which every reading could have been taken.
fn tangles(readings: Readings, outline: [Point]) -> Int {
  geometry.collisions(outline)
    + (if geometry.area(outline) > 0.0 { 0 } else { outline.size })
    + readings.lengths.count(reading => {
      not geometry.can_pull_tape(outline, reading.start, reading.end, readings.blur())
    })
}

// Moves a few neighboring corners, either across the line between those beside them or at random.
fn shaken(edit rng: Rng, outline: [Point]) -> List<Point> {
  (first, count) = (rng.below(outline.size), 1 + rng.below(min(outline.size - 2, 4)))
  before = outline[(first + outline.size - 1) % outline.size]
  after = outline[(first + count) % outline.size]
  line = geometry.Frame(before, after)
  reach = distance(before, after) * 2.0.pow(-4.0 * rng.float())
  kind = rng.below(3)
  var moved = copy outline
  for i in 0..count {
    edit corner = moved[(first + i) % outline.size]
    local = line.to_local(corner)
    noise = point(rng.normal(), rng.normal()).scale(reach)
    corner = match kind {
      0 => line.to_world(point(local.x, -local.y))
      1 => corner + noise
      else => before.mix(after, F64(i + 1) / F64(count + 1)) + noise
    }
  }

  moved
}

const max_shakes = 50

// Where some shaking ended. If it's `stuck`, the lengths couldn't even be met by a tangle.
type Ending = room(List<Point>) | tangled | stuck

// Shakes an outline, and carries on from each result that's no more tangled than the last.
fn shake(edit rng: Rng, readings: Readings, start: [Point], extra: [Rule]) -> Ending {
  rules = readings.rules() + extra
  var outline = copy start, least: Int? = none
  for _ in 0..max_shakes {
    fitted = fit.satisfy(shaken(edit rng, outline), rules) else continue
    if readings.settle_within(fitted, readings.blur(), extra) is some(room) { return :room(room) }
    count = tangles(readings, fitted)
    if count <= (least else count) {
      outline = fitted
      least = count
    }
  }

  if least is none { :stuck } else { :tangled }
}

// Looks by trial and error for a room that also meets the `extra` rules. The same readings always
// give the same answer.
pub fn find_room(
  readings: Readings,
  start: [Point],
  tries: Int,
  extra: [Rule] = [],
) -> List<Point>? {
  var rng = random.new(0)
  for _ in 0..tries {
    match shake(edit rng, readings, start, extra) {
      :room(room) => return room
      :stuck => break
      :tangled => {}
    }
  }

  none
}
