// The diagonals that the advice has to do without. None of them has a reading.
import ./exact { Position }
import ./notes { Corner, Room }
import ./pairs { Pair, all_pairs }

// A diagonal may be both noted as blocked, and too long for the tape.
pub data OffLimits { blocked: Set<Pair> = Set(), too_long: Set<Pair> = Set() }

// The length of the measuring tape, in millimeters.
pub type TapeLength = Int where 1 <= it <= 1_000_000

spec fn is_unmeasured(room: Room, a: Corner, b: Corner) -> Bool {
  every each in room.lengths {
    not (each.start == a and each.end == b) and not (each.start == b and each.end == a)
  }
}

// Whether the diagonal between these corners was noted as blocked, and has no reading.
pub spec fn is_blocked(room: Room, a: Corner, b: Corner) -> Bool {
  (room.blocked.has((a, b)) or room.blocked.has((b, a))) and is_unmeasured(room, a, b)
}

// Whether a diagonal joins these corners that has no reading, and is longer than the tape as shown.
pub spec fn is_too_long(room: Room, shown: [Position], tape: Int, a: Corner, b: Corner) -> Bool {
  max(a, b) < shown.size
    and 1 < (a - b).abs() < shown.size - 1
    and is_unmeasured(room, a, b)
    and not exact.rounds_between(shown[min(a, b)], shown[max(a, b)], 0, tape)
}

// Whether every diagonal has a reading, or was noted as blocked.
pub spec fn has_no_diagonal_left(room: Room) -> Bool {
  every a: Corner, b: Corner {
    if a < b < room.corners.size and 1 < b - a < room.corners.size - 1 {
      not is_unmeasured(room, a, b) or is_blocked(room, a, b)
    }
  }
}

fn has_reading(room: Room, pair: Pair) -> Bool {
  room.lengths.any(each => Pair(each.start, each.end) == pair)
}

fn blocked_in(room: Room) -> Set<Pair> {
  claim every a: Corner, b: Corner { result.has(Pair(a, b)) == is_blocked(room, a, b) }

  noted = room.blocked.map(((a, b)) => Pair(a, b))
  Set.of(noted.filter(pair => not has_reading(room, pair)))
}

fn too_long_in(room: Room, shown: [Position], tape: TapeLength) -> Set<Pair> {
  claim every a: Corner, b: Corner {
    result.has(Pair(a, b)) == is_too_long(room, shown, tape, a, b)
  }

  Set.of(all_pairs(shown.size).filter(pair => {
    not pair.is_wall(shown.size)
      and exact.distance_mm(shown[pair.start], shown[pair.end]) > tape
      and not has_reading(room, pair)
  }))
}

// A diagonal's length is judged by the room's corners as they're `shown`.
pub fn OffLimits.of(room: Room, shown: [Position], tape: TapeLength?) -> OffLimits {
  too_long = tape.map(mm => too_long_in(room, shown, mm)) else Set<Pair>()
  OffLimits { blocked: blocked_in(room), too_long }
}

pub fn OffLimits.has(self, pair: Pair) -> Bool { @blocked.has(pair) or @too_long.has(pair) }

pub fn OffLimits.is_empty(self) -> Bool { @blocked.is_empty() and @too_long.is_empty() }

// What would still be off limits if the tape reached everywhere.
pub fn OffLimits.with_any_tape(self) -> OffLimits { OffLimits { blocked: @blocked } }

// Whether any diagonal has no reading and isn't blocked, however long or hidden it may be.
pub fn has_diagonal_left(room: Room) -> Bool {
  claim result == not has_no_diagonal_left(room)

  blocked = blocked_in(room)
  all_pairs(room.corners.size).any(pair => {
    not pair.is_wall(room.corners.size) and not has_reading(room, pair) and not blocked.has(pair)
  })
}
