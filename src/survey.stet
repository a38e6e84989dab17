// Finds a shape for every room. If its readings conflict, it sets aside as few of them as it can.
import ./geometry { distance }
import ./readings { Readings, Tape }
import ./shapes { Shape }

// The shape matches the `trusted` readings. The suspects are those that might be wrong.
pub data Survey { shape: Shape, trusted: Readings, suspects: List<Tape> }

fn with_only(readings: Readings, tapes: [Tape]) -> Readings {
  Readings(readings.corners, readings.tolerance, tapes)
}

// Supposes that the tapes at these positions are wrong, and that the others are right.
fn explanation(readings: Readings, wrong: [Size]) -> Survey? {
  var kept = List<Tape>()
  for i, tape in readings.tapes {
    if not wrong.has(i) { kept.push(tape) }
  }

  trusted = with_only(readings, kept)
  Survey { shape: try shapes.find(trusted), trusted, suspects: wrong.map(i => readings.tapes[i]) }
}

fn Survey.size_of_mistakes(self) -> F64 {
  var total = 0.0
  for tape in @suspects {
    total += (distance(@shape.outline[tape.start], @shape.outline[tape.end]) - tape.mm).abs()
  }

  total
}

// Chooses the explanation with the smallest mistakes. Its shape is only certain if none of the
// others allows a different one.
fn choose(explanations: [Survey]) -> Survey? {
  var chosen = try explanations.min_by(each => each.size_of_mistakes())
  is_unanimous = explanations.all(each => {
    each.shape.doubt is none and shapes.doubt_about(each.trusted, chosen.shape.outline) is none
  })

  if explanations.size > 1 and not is_unanimous { chosen.shape.doubt = :conflict }
  for each in explanations {
    for tape in each.suspects { chosen.suspects.push_unique(tape) }
  }

  chosen
}

// Takes the readings in turn, and keeps each that fits with those before it. A wrong one may be
// kept at the cost of several right ones, so all of them are suspects.
fn salvage(readings: Readings) -> Survey {
  var trusted = with_only(readings, []), rejected = List<Tape>()
  var outline = (shapes.find(trusted) else panic("a room with no readings has a sketch")).outline
  for tape in readings.tapes {
    more = trusted.and_also(tape)
    if (more.settle(outline) else shapes.find(more)?.outline) is some(found) {
      trusted = more
      outline = found
    } else {
      rejected.push(tape)
    }
  }

  // The search may have missed a shape that's easier to reach one reading at a time.
  if rejected.is_empty() {
    return Survey { shape: Shape { outline, doubt: :too_many_to_try }, trusted, suspects: [] }
  }

  suspects = rejected + trusted.tapes
  Survey { shape: Shape { outline, doubt: :conflict }, trusted, suspects }
}

// Trying every pair of readings is too slow for a room that has more than this.
const max_tapes_for_pairs = 40

pub fn survey(readings: Readings) -> Survey {
  if explanation(readings, []) is some(faultless) { return faultless }

  var explanations = List<Survey>()
  for i in 0..readings.tapes.size {
    if explanation(readings, [i]) is some(found) { explanations.push(found) }
  }

  if explanations.is_empty() and readings.tapes.size <= max_tapes_for_pairs {
    for j in 0..readings.tapes.size {
      for i in 0..j {
        if explanation(readings, [i, j]) is some(found) { explanations.push(found) }
      }
    }
  }

  choose(explanations) else salvage(readings)
}
