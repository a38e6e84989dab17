// Chooses the next measurements that are worth taking in a room.
import ./bracing { Bracing }
import ./exact { Position }
import ./geometry { Point, can_pull_tape, distance, hair }
import ./notes { Corner, Room }
import ./pairs { Pair, all_pairs }
import ./readings { Readings, Reading }
import ./shapes { Shape }
import ./survey { Survey }
import ./triangles

pub table Purpose | text: Str {
  suspect         | "measure it again, as it may be the cause of a conflict"
  through_wall    | "it would pass through a wall; remove it if it wasn't taken inside the room"
  maybe_blocked   | "measure it again, or remove it if a wall is in the way"
  missing_wall    | "this wall has no length yet"
  triangle        | "it makes a triangle; if a wall is in the way, take another diagonal"
  tells_apart     | "it differs between the possible shapes"
  long_shot       | "it may help a little"
  cross_check     | "optional; as yet, no length here is checked by another"
  further_check   | "optional; it would check a length that no other does"
}

pub data Suggestion { pair: Pair, purpose: Purpose }

// Diagonals that can't be taken.
pub type Blocked = Set<Pair>

// The length of the measuring tape, in millimeters.
pub type TapeLength = Int where 1 <= it <= 1_000_000

spec fn is_unmeasured(room: Room, a: Corner, b: Corner) -> Bool {
  every each in room.lengths {
    not (each.start == a and each.end == b) and not (each.start == b and each.end == a)
  }
}

// Whether the diagonal between these corners was noted as blocked, and has no reading.
pub spec fn is_blocked(room: Room, a: Corner, b: Corner) -> Bool {
  (room.blocked.has((a, b)) or room.blocked.has((b, a))) and is_unmeasured(room, a, b)
}

// Whether a diagonal joins these corners that has no reading, and is longer than the tape as shown.
pub spec fn is_too_long(room: Room, shown: [Position], tape: Int, a: Corner, b: Corner) -> Bool {
  max(a, b) < shown.size
    and 1 < (a - b).abs() < shown.size - 1
    and is_unmeasured(room, a, b)
    and not exact.rounds_between(shown[min(a, b)], shown[max(a, b)], 0, tape)
}

// Whether every diagonal has a reading, or was noted as blocked.
pub spec fn has_no_diagonal_left(room: Room) -> Bool {
  every a: Corner, b: Corner {
    if a < b < room.corners.size and 1 < b - a < room.corners.size - 1 {
      not is_unmeasured(room, a, b) or is_blocked(room, a, b)
    }
  }
}

fn has_reading(room: Room, pair: Pair) -> Bool {
  room.lengths.any(each => Pair(each.start, each.end) == pair)
}

pub fn blocked_in(room: Room) -> Blocked {
  claim every a: Corner, b: Corner { result.has(Pair(a, b)) == is_blocked(room, a, b) }

  noted = room.blocked.map(((a, b)) => Pair(a, b))
  Set.of(noted.filter(pair => not has_reading(room, pair)))
}

pub fn has_diagonal_left(room: Room) -> Bool {
  claim result == not has_no_diagonal_left(room)

  blocked = blocked_in(room)
  all_pairs(room.corners.size).any(pair => {
    not pair.is_wall(room.corners.size) and not has_reading(room, pair) and not blocked.has(pair)
  })
}

// Returns the diagonals that have no reading, and are longer than the tape as they're `shown`.
pub fn too_long_in(room: Room, shown: [Position], tape: TapeLength) -> Blocked {
  claim every a: Corner, b: Corner {
    result.has(Pair(a, b)) == is_too_long(room, shown, tape, a, b)
  }

  Set.of(all_pairs(shown.size).filter(pair => {
    not pair.is_wall(shown.size)
      and exact.distance_mm(shown[pair.start], shown[pair.end]) > tape
      and not has_reading(room, pair)
  }))
}

// Returns the pairs of corners that aren't measured or blocked, and that can see each other.
fn open_pairs(readings: Readings, blocked: Blocked, outline: [Point]) -> List<Pair> {
  all_pairs(readings.corners).filter(pair => {
    not readings.is_measured(pair.start, pair.end)
      and not blocked.has(pair)
      and can_pull_tape(outline, pair.start, pair.end, hair)
  })
}

// A triangle's longest side over its height. It's none for one that's flat or turns the wrong way.
fn thinness(a: Point, b: Point, c: Point) -> F64? {
  longest = max(distance(a, b), max(distance(b, c), distance(c, a)))
  doubled_area = (b - a).cross(c - a)
  if doubled_area > 0.0 { longest * longest / doubled_area } else { none }
}

// One more measurement is as much trouble as a triangle that's this thin.
const cost_of_measuring = 20.0

// A division only has a blocked diagonal if there's no way around it. Its other sides still help.
const cost_of_blocked = 1e9

// The best way to divide the part of a room that lies between two corners.
data Division { cost: F64, apex: Corner }

// Returns the lengths that are missing from the best division of an outline into triangles, apart
// from any that are blocked.
fn missing_sides(readings: Readings, blocked: Blocked, outline: [Point]) -> List<Pair> {
  count = readings.corners
  var best = List.filled(count, List.filled(count, Division { cost: F64.infinity(), apex: 0 }))
  for start in 0..count - 1 { best[start][start + 1].cost = 0.0 }
  for span in 2..count {
    for start in 0..count - span {
      end = start + span
      is_measured = readings.is_measured(start, end)
      if not is_measured and not can_pull_tape(outline, start, end, hair) { continue }
      trouble = if blocked.has(Pair(start, end)) { cost_of_blocked } else { cost_of_measuring }
      for apex in start + 1..end {
        own = thinness(outline[start], outline[apex], outline[end]) else continue
        parts = best[start][apex].cost + best[apex][end].cost
        cost = own + parts + if is_measured { 0.0 } else { trouble }
        if cost < best[start][end].cost { best[start][end] = Division { cost, apex } }
      }
    }
  }

  var missing = List<Pair>(), waiting: List<Pair> = [Pair(0, count - 1)]
  while waiting.pop() is some(Pair { start, end }) {
    if not readings.is_measured(start, end) { missing.push(Pair(start, end)) }
    Division { cost, apex } = best[start][end]
    if end - start > 1 and cost.is_finite() { waiting.extend([Pair(start, apex), Pair(apex, end)]) }
  }

  missing.filter(pair => not blocked.has(pair)).sorted()
}

// Adds a length to the readings, as if it had been measured in this outline.
fn supposing(take readings: Readings, pair: Pair, outline: [Point]) -> Readings {
  readings.and_also(Reading { start: pair.start, end: pair.end, mm: pair.mm_in(outline) })
}

// Returns a length that holds a loose corner, though it may cross other diagonals to do so.
fn bracing_pair(readings: Readings, blocked: Blocked, outline: [Point]) -> Pair? {
  loose = triangles.best_order(readings).loose
  open_pairs(readings, blocked, outline).first_where(pair => {
    triangles.best_order(supposing(copy readings, pair, outline)).loose < loose
  })
}

// Returns the unmeasured length that differs most between two shapes, if a tape could tell. It
// prefers one that can be measured whichever is the true shape.
fn telling_pair(readings: Readings, blocked: Blocked, outline: [Point], rival: [Point]) -> Pair? {
  var ranked = List<((Bool, F64), Pair)>()
  in_rival = Set.of(open_pairs(readings, blocked, rival))
  in_outline = Set.of(open_pairs(readings, blocked, outline))
  for pair in in_outline.union(in_rival) {
    change = (pair.mm_in(outline) - pair.mm_in(rival)).abs()
    is_in_both = in_outline.has(pair) and in_rival.has(pair)
    if change > readings.tolerance { ranked.push(((is_in_both, change), pair)) }
  }

  (try ranked.max_by(((rank, _)) => rank)).1
}

// Supposes each new length to be as in the shape that's shown, until that shape has no rival.
fn telling_pairs(take readings: Readings, blocked: Blocked, take shape: Shape) -> List<Pair> {
  var pairs = List<Pair>(), supposed = readings, latest = shape
  while latest.doubt is some(:folds(rival) | :wobbles(rival)) {
    pair = telling_pair(supposed, blocked, latest.outline, rival) else break
    pairs.push(pair)
    supposed = supposing(supposed, pair, latest.outline)
    latest = shapes.find(supposed) else break
  }

  pairs
}

// Returns the longest of some lengths. Only a diagonal takes the place of one that's too long.
fn longest_in_reach(pairs: [Pair], too_long: Blocked, outline: [Point]) -> Pair? {
  longest = try pairs.max_by(pair => pair.mm_in(outline))
  if not too_long.has(longest) { return longest }
  within_reach = pairs.filter(pair => not too_long.has(pair) and not pair.is_wall(outline.size))
  within_reach.max_by(pair => pair.mm_in(outline))
}

// A slip in a reading that the room could flex without would go unnoticed.
fn optional_check(
  readings: Readings,
  blocked: Blocked,
  too_long: Blocked,
  outline: [Point],
) -> Suggestion? {
  var bracing = Bracing.of(readings)
  if bracing.unchecked.is_empty() { return none }
  useful =
    open_pairs(readings, blocked, outline).filter(pair => bracing.would_check(pair.start, pair.end))

  pair = try longest_in_reach(useful, too_long, outline)
  is_first = bracing.unchecked.size == readings.lengths.size
  Suggestion { pair, purpose: if is_first { :cross_check } else { :further_check } }
}

// An unresolved room's walls are only a guess, so they can't show that a tape left the room.
fn why_suspect(found: Survey, pair: Pair) -> Purpose {
  if can_pull_tape(found.shape.outline, pair.start, pair.end, found.trusted.blur()) {
    return :suspect
  }

  if found.shape.doubt is none { :through_wall } else { :maybe_blocked }
}

pub fn suggestions(
  found: Survey,
  blocked: Blocked = Set(),
  too_long: Blocked = Set(),
) -> List<Suggestion> {
  claim every each in result { not blocked.has(each.pair) and not too_long.has(each.pair) }

  avoided = blocked.union(too_long)
  var advice = List<Suggestion>()
  for reading in found.suspects {
    pair = reading.pair()
    advice.push_unique(Suggestion { pair, purpose: why_suspect(found, pair) })
  }

  var fresh = List<Suggestion>(), shape = copy found.shape
  if found.shape.doubt is some(:bent(cause)) { shape.doubt = cause }
  match shape.doubt {
    none => if optional_check(found.trusted, blocked, too_long, shape.outline) is some(check) {
      if advice.is_empty() { fresh.push(check) }
    }
    some(:conflict | :bent(_)) => {}
    some(:too_few_triangles | :too_many_to_try) => {
      var sides = missing_sides(found.trusted, avoided, shape.outline)
      if sides.is_empty() and not avoided.is_empty() {
        if bracing_pair(found.trusted, avoided, shape.outline) is some(pair) { sides.push(pair) }
      }

      for pair in sides {
        fresh.push(Suggestion {
          pair,
          purpose: if pair.is_wall(found.trusted.corners) { :missing_wall } else { :triangle },
        })
      }
    }
    some(:folds(_) | :wobbles(_)) => for pair in telling_pairs(found.trusted, avoided, shape) {
      fresh.push(Suggestion { pair, purpose: :tells_apart })
    }
  }

  // Even a length that hardly differs between two shapes may be read so that only one matches it.
  if shape.doubt is not none and advice.is_empty() and fresh.is_empty() {
    fresh = open_pairs(found.trusted, avoided, shape.outline)
      .map(pair => { Suggestion { pair, purpose: :long_shot } })
  }

  fresh.retain(new => not advice.any(each => each.pair == new.pair))
  advice.append(fresh.sorted_by(each => Int(each.purpose)))

  // Each kind of advice has looked for another length, so this is only a last check.
  advice.filter(each => not avoided.has(each.pair))
}
