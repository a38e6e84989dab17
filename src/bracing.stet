// Finds the readings that are unchecked: those that a room could flex without. That goes by which
// corners they join, and not by their lengths.
//
// This is the pebble game of Jacobs and Hendrickson. Each corner can move in two ways, and each
// reading takes away one of those, unless the readings before it already hold its ends together.
import ./notes { Corner }
import ./readings { Readings }

pub type Bracing {
  // Each reading that took away a movement is listed under the corner that gave it up, by its
  // other end. So no corner has more than two.
  ties: List<List<Corner>>,
  pub readonly unchecked: List<(Corner, Corner)> = [],
}

pub fn Bracing.of(readings: Readings) -> Bracing {
  var bracing = Bracing { ties: List.filled(readings.corners, List<Corner>()) }
  for reading in readings.lengths {
    if bracing.rigid_part(reading.start, reading.end) is some(part) {
      bracing.unchecked.retain(((a, b)) => not (part.has(a) and part.has(b)))
    } else {
      bracing.ties[reading.start].push(reading.end)
      bracing.unchecked.push((reading.start, reading.end))
    }
  }

  bracing
}

// Whether a length between these corners would check a reading that's unchecked. This only moves
// ties from one end to the other, which changes no later answer.
pub fn Bracing.would_check(edit self, start: Corner, end: Corner) -> Bool {
  part = @rigid_part(start, end) else return false
  @unchecked.any(((a, b)) => part.has(a) and part.has(b))
}

// Returns the fewest corners whose readings hold these two together. A length between the two would
// check just those readings. If nothing holds them, both are left with no ties of their own.
fn Bracing.rigid_part(edit self, start: Corner, end: Corner) -> Set<Corner>? {
  for corner in [start, end] {
    while not @ties[corner].is_empty() {
      var seen = Set.of([start, end])
      if not @pass_on_tie(corner, edit seen) { return seen }
    }
  }

  none
}

// Hands one of a corner's ties to its other end, which may have to pass one on in turn. It doesn't
// go through the corners that are already `seen`.
fn Bracing.pass_on_tie(edit self, corner: Corner, edit seen: Set<Corner>) -> Bool {
  for i, other in copy @ties[corner] {
    if seen.has(other) { continue }
    seen.add(other)
    if @ties[other].size < 2 or @pass_on_tie(other, edit seen) {
      _ = @ties[corner].remove(i)
      @ties[other].push(corner)
      return true
    }
  }

  false
}
