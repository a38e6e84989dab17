// Chooses the next measurements that are worth taking in a room.
import ./bracing { Bracing }
import ./geometry { Point, can_pull_tape, distance, hair }
import ./notes { Corner }
import ./off_limits { OffLimits }
import ./pairs { Pair, all_pairs }
import ./readings { Reading, Readings }
import ./shapes { Doubt, Shape }
import ./survey { Survey }
import ./triangles

pub table Purpose    | text: Str {
  suspect            | "measure it again, as it may be the cause of a conflict"
  through_wall       | "it would pass through a wall; remove it if it wasn't taken inside the room"
  maybe_through_wall | "measure it again, or remove it if a wall is in the way"
  missing_wall       | "this wall has no length yet"
  triangle           | "it makes a triangle; if a wall is in the way, take another diagonal"
  tells_apart        | "it differs between the possible shapes"
  long_shot          | "it may help a little"
  cross_check        | "optional; as yet, no length here is checked by another"
  further_check      | "optional; it would check a length that no other does"
}

pub data Suggestion { pair: Pair, purpose: Purpose }

// Returns the pairs of corners that aren't measured or off limits, and that can see each other.
fn open_pairs(readings: Readings, off_limits: OffLimits, outline: [Point]) -> List<Pair> {
  all_pairs(readings.corners).filter(pair => {
    not readings.is_measured(pair.start, pair.end)
      and not off_limits.has(pair)
      and can_pull_tape(outline, pair.start, pair.end, hair)
  })
}

// A triangle's longest side over its height. It's none for one that's flat or turns the wrong way.
fn thinness(a: Point, b: Point, c: Point) -> F64? {
  longest = max(distance(a, b), max(distance(b, c), distance(c, a)))
  doubled_area = (b - a).cross(c - a)
  if doubled_area > 0.0 { longest * longest / doubled_area } else { none }
}

// One more measurement is as much trouble as a triangle that's this thin.
const cost_of_measuring = 20.0

// A division only has a diagonal that's off limits if there's no way around it. Its other sides
// still help.
const cost_of_off_limits = 1e9

// The best way to divide the part of a room that lies between two corners.
data Division { cost: F64, apex: Corner }

// Returns the lengths that are missing from the best division of an outline into triangles, apart
// from any that are off limits.
fn missing_sides(readings: Readings, off_limits: OffLimits, outline: [Point]) -> List<Pair> {
  count = readings.corners
  var best = List.filled(count, List.filled(count, Division { cost: F64.infinity(), apex: 0 }))
  for start in 0..count - 1 { best[start][start + 1].cost = 0.0 }
  for span in 2..count {
    for start in 0..count - span {
      end = start + span
      is_measured = readings.is_measured(start, end)
      if not is_measured and not can_pull_tape(outline, start, end, hair) { continue }
      trouble = if off_limits.has(Pair(start, end)) {
        cost_of_off_limits
      } else {
        cost_of_measuring
      }

      for apex in start + 1..end {
        own = thinness(outline[start], outline[apex], outline[end]) else continue
        parts = best[start][apex].cost + best[apex][end].cost
        cost = own + parts + if is_measured { 0.0 } else { trouble }
        if cost < best[start][end].cost { best[start][end] = Division { cost, apex } }
      }
    }
  }

  var missing = List<Pair>(), waiting: List<Pair> = [Pair(0, count - 1)]
  while waiting.pop() is some(Pair { start, end }) {
    if not readings.is_measured(start, end) { missing.push(Pair(start, end)) }
    Division { cost, apex } = best[start][end]
    if end - start > 1 and cost.is_finite() { waiting.extend([Pair(start, apex), Pair(apex, end)]) }
  }

  missing.filter(pair => not off_limits.has(pair)).sorted()
}

// Adds a length to the readings, as if it had been measured in this outline.
fn supposing(take readings: Readings, pair: Pair, outline: [Point]) -> Readings {
  readings.and_also(Reading { start: pair.start, end: pair.end, mm: pair.mm_in(outline) })
}

// Returns a length that holds a loose corner, though it may cross other diagonals to do so.
fn bracing_pair(readings: Readings, off_limits: OffLimits, outline: [Point]) -> Pair? {
  loose = triangles.best_order(readings).loose
  open_pairs(readings, off_limits, outline).first_where(pair => {
    triangles.best_order(supposing(copy readings, pair, outline)).loose < loose
  })
}

// Returns the walls that are missing, and then the diagonals. If each of those is off limits,
// another diagonal may still hold a corner.
fn to_make_triangles(
  readings: Readings,
  off_limits: OffLimits,
  outline: [Point],
) -> List<Suggestion> {
  var sides = missing_sides(readings, off_limits, outline)
  if sides.is_empty() and not off_limits.is_empty() {
    if bracing_pair(readings, off_limits, outline) is some(pair) { sides.push(pair) }
  }

  sides.sort_by(pair => not pair.is_wall(readings.corners))
  sides.map(pair => Suggestion {
    pair,
    purpose: if pair.is_wall(readings.corners) { :missing_wall } else { :triangle },
  })
}

// Returns the unmeasured length that differs most between two shapes, if a tape could tell. It
// prefers one that can be measured whichever is the true shape.
fn telling_pair(
  readings: Readings,
  off_limits: OffLimits,
  outline: [Point],
  rival: [Point],
) -> Pair? {
  var ranked = List<((Bool, F64), Pair)>()
  in_rival = Set.of(open_pairs(readings, off_limits, rival))
  in_outline = Set.of(open_pairs(readings, off_limits, outline))
  for pair in in_outline.union(in_rival) {
    change = (pair.mm_in(outline) - pair.mm_in(rival)).abs()
    is_in_both = in_outline.has(pair) and in_rival.has(pair)
    if change > readings.tolerance { ranked.push(((is_in_both, change), pair)) }
  }

  (try ranked.max_by(((rank, _)) => rank)).1
}

// Supposes each new length to be as in the shape that's shown, until that shape has no rival.
fn to_tell_apart(
  take readings: Readings,
  off_limits: OffLimits,
  take shape: Shape,
) -> List<Suggestion> {
  var advice = List<Suggestion>(), supposed = readings, latest = shape
  while latest.doubt is some(:folds(rival) | :wobbles(rival)) {
    pair = telling_pair(supposed, off_limits, latest.outline, rival) else break
    advice.push(Suggestion { pair, purpose: :tells_apart })
    supposed = supposing(supposed, pair, latest.outline)
    latest = shapes.find(supposed) else break
  }

  advice
}

// Returns the longest of some lengths. Only a diagonal takes the place of one that's too long.
fn longest_in_reach(pairs: [Pair], too_long: Set<Pair>, outline: [Point]) -> Pair? {
  longest = try pairs.max_by(pair => pair.mm_in(outline))
  if not too_long.has(longest) { return longest }
  within_reach = pairs.filter(pair => not too_long.has(pair) and not pair.is_wall(outline.size))
  within_reach.max_by(pair => pair.mm_in(outline))
}

// A slip in a reading that the room could flex without would go unnoticed.
fn optional_check(readings: Readings, off_limits: OffLimits, outline: [Point]) -> Suggestion? {
  var bracing = Bracing.of(readings)
  if bracing.unchecked.is_empty() { return none }
  useful = open_pairs(readings, off_limits.with_any_tape(), outline)
    .filter(pair => bracing.would_check(pair.start, pair.end))

  pair = try longest_in_reach(useful, off_limits.too_long, outline)
  is_first = bracing.unchecked.size == readings.lengths.size
  Suggestion { pair, purpose: if is_first { :cross_check } else { :further_check } }
}

// An unresolved room's walls are only a guess, so they can't show that a tape left the room.
fn why_suspect(found: Survey, pair: Pair) -> Purpose {
  if can_pull_tape(found.shape.outline, pair.start, pair.end, found.trusted.blur()) {
    return :suspect
  }

  if found.shape.doubt is none { :through_wall } else { :maybe_through_wall }
}

fn to_measure_again(found: Survey) -> List<Suggestion> {
  Set.of(found.suspects.map(reading => reading.pair()))
    .map(pair => { Suggestion { pair, purpose: why_suspect(found, pair) } })
}

// Returns the new lengths that would remove a doubt about the shape that was found. Only measuring
// again settles a conflict.
fn to_settle(doubt: Doubt, found: Survey, off_limits: OffLimits) -> List<Suggestion> {
  (readings, outline) = (found.trusted, found.shape.outline)
  cause = if doubt is :bent(inner) { inner } else { doubt }
  match cause {
    :too_few_triangles | :too_many_to_try => to_make_triangles(readings, off_limits, outline)
    :folds(_) | :wobbles(_) => to_tell_apart(readings, off_limits, Shape { outline, doubt: cause })
    :conflict | :bent(_) => []
  }
}

// Even a length that hardly differs between two shapes may be read so that only one matches it.
fn long_shots(found: Survey, off_limits: OffLimits) -> List<Suggestion> {
  open_pairs(found.trusted, off_limits, found.shape.outline)
    .map(pair => { Suggestion { pair, purpose: :long_shot } })
}

// The lengths to measure again come first, and then those that would settle the room's shape.
fn needed(found: Survey, off_limits: OffLimits) -> List<Suggestion> {
  again = to_measure_again(found)
  doubt = found.shape.doubt else return again
  fresh =
    to_settle(doubt, found, off_limits).filter(new => again.all(each => each.pair != new.pair))
  again + fresh
}

// What's offered if no length is needed, or none that is can be taken.
fn fallback(found: Survey, off_limits: OffLimits) -> List<Suggestion> {
  if found.shape.doubt is not none { return long_shots(found, off_limits) }
  check = optional_check(found.trusted, off_limits, found.shape.outline) else return []
  [check]
}

pub fn suggestions(found: Survey, off_limits: OffLimits = OffLimits {}) -> List<Suggestion> {
  claim every each in result {
    not off_limits.blocked.has(each.pair) and not off_limits.too_long.has(each.pair)
  }

  var advice = needed(found, off_limits)
  if advice.is_empty() { advice = fallback(found, off_limits) }

  // Each kind of advice has looked for another length, so this is only a last check.
  advice.filter(each => not off_limits.has(each.pair))
}
