// What a room's plan tells the family to do next.
import ./advice
import ./notes { Room }
import ./off_limits { OffLimits, has_diagonal_left }
import ./reasons { Reason }
import ./survey { Survey }

pub data NextMeasurement { start: Text, end: Text, why: Text }

// Why an unresolved room has no length to measure next.
pub table DeadEnd | text: Str {
  nothing_helps   | "no other length would help, unless the tolerance is smaller"
  blocked         | "nothing is left to measure, unless a blocked diagonal can be cleared"
  out_of_sight    | "the other diagonals look hidden, but the shape is a guess; note its juts, or try any that's clear"
  short_tape      | "the other diagonals look too long, but the shape is a guess; run without --tape to see them"
}

// Advice that isn't a length to measure.
pub type Remark =
  | measure_doors(List<Text>)  // These may be why the room had to be bent.
  | dead_end(DeadEnd)

pub data NextSteps { lengths: List<NextMeasurement>, remark: Remark? }

// For a room that has no advice. The tape is only blamed if a longer one would bring some.
fn dead_end(room: Room, found: Survey, off_limits: OffLimits) -> DeadEnd {
  if not off_limits.too_long.is_empty()
      and not advice.suggestions(found, off_limits.with_any_tape()).is_empty() {
    return :short_tape
  }

  if off_limits.blocked.is_empty() { return :nothing_helps }
  if has_diagonal_left(room) { :out_of_sight } else { :blocked }
}

// A room that only its juts leave unresolved is told to look at those again, and needs no length.
fn needs_a_length(found: Survey, reason: Reason?) -> Bool {
  if reason == some(:juts_conflict) { found.shape.doubt is not none } else { reason is not none }
}

pub fn NextSteps.of(
  room: Room,
  found: Survey,
  reason: Reason?,
  bending_doors: List<Text>?,
  off_limits: OffLimits,
) -> NextSteps {
  lengths = advice.suggestions(found, off_limits).map(each => NextMeasurement {
    start: room.corners[each.pair.start],
    end: room.corners[each.pair.end],
    why: each.purpose.text,
  })

  remark: Remark? = if bending_doors is some(doors) {
    :measure_doors(doors)
  } else if lengths.is_empty() and needs_a_length(found, reason) {
    :dead_end(dead_end(room, found, off_limits))
  } else {
    none
  }

  NextSteps { lengths, remark }
}
