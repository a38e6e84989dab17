// Builds a room one corner at a time, each from its distances to two corners that are in place.
import math { tau }
import ./fit { Rule }
import ./geometry { Point, distance, point }
import ./notes { Corner }
import ./readings { Readings }
import ./shake

// The order in which to place the corners. A corner is loose if it's measured to fewer than two of
// those before it, so that no triangle holds it. `held` counts those before the first loose one.
pub data Order { corners: List<Corner>, loose: Size, held: Size }

fn order_from(readings: Readings, first: Corner, second: Corner) -> Order {
  var order = Order { corners: [], loose: 0, held: 0 }
  var waiting = List.filled_by(readings.corners, corner => Size(corner))
  var ties = List.filled(readings.corners, 0)
  while waiting.max_by(corner => ties[corner]) is some(best) {
    next = match order.corners.size {
      0 => first
      1 => second
      else => best
    }

    if ties[next] < min(order.corners.size, 2) { order.loose += 1 }
    if order.loose == 0 { order.held += 1 }
    order.corners.push(next)
    waiting.retain(corner => corner != next)
    for other, _ in readings.links[next] { ties[other] += 1 }
  }

  order
}

pub fn best_order(readings: Readings) -> Order {
  first = readings.lengths.first() else return order_from(readings, 0, 1)
  var best = order_from(readings, first.start, first.end)
  for reading in readings.lengths[1..] {
    if best.loose == 0 { break }
    order = order_from(readings, reading.start, reading.end)
    if order.loose < best.loose { best = order }
  }

  best
}

// A corner that's in place, and how far it is from the one that's being placed.
data Anchor { corner: Corner, mm: F64 }

// Returns the two anchors whose readings meet most squarely, since they fix the corner best.
fn best_base(partial: [Point], anchors: [Anchor]) -> (Anchor, Anchor) {
  var base = (anchors[0], anchors[1]), least = F64.infinity()
  for j, b in anchors {
    for a in anchors[..j] {
      span = distance(partial[a.corner], partial[b.corner])
      cosine = ((a.mm * a.mm + b.mm * b.mm - span * span) / (2.0 * a.mm * b.mm)).abs()
      if cosine < least {
        base = (a, b)
        least = cosine
      }
    }
  }

  base
}

// Returns some places to try for a loose corner, in a ring around its anchor. Only a narrow arc of
// that ring may be in the room, so the last place aims between the corners on either side of it.
fn guesses(partial: [Point], placed: [Corner], corner: Corner, anchor: Anchor) -> List<Point> {
  var headings = List.filled_by(8, eighth => {
    angle = tau * F64(eighth) / 8.0
    point(angle.cos(), angle.sin())
  })

  around = placed.sorted_by(other => (other - corner).floor_mod(partial.size))
  between = partial[around[1]].mix(partial[around[around.size - 1]], 0.5)
  headings.push(geometry.direction(partial[anchor.corner], between))
  headings.map(heading => partial[anchor.corner] + heading.scale(anchor.mm))
}

// Returns the places where a corner might be. A triangle of three readings lies inside the room, so
// it turns the same way as the room does. Two readings alone could meet on either side.
fn places(readings: Readings, partial: [Point], corner: Corner, anchors: [Anchor]) -> List<Point> {
  (a, b) = best_base(partial, anchors)
  left = geometry.apex(partial[a.corner], partial[b.corner], a.mm, b.mm)
  right = geometry.apex(partial[b.corner], partial[a.corner], b.mm, a.mm)
  if not readings.is_measured(a.corner, b.corner) { return [left, right] }

  steps_to_b = (b.corner - a.corner).floor_mod(readings.corners)
  steps_to_corner = (corner - a.corner).floor_mod(readings.corners)
  if steps_to_b < steps_to_corner { [left] } else { [right] }
}

// Returns each way to add the last of the `placed` corners to an outline that has the others.
fn extensions(
  readings: Readings,
  partial: [Point],
  placed: [Corner],
  rules: [Rule],
) -> List<List<Point>> {
  corner = placed[placed.size - 1]
  anchors = placed.filter_map(other => {
    readings.links[corner].get(other).map(mm => Anchor { corner: other, mm })
  })

  candidates = match anchors {
    [] => guesses(partial, placed, corner, Anchor {
      corner: placed[placed.size - 2],
      mm: readings.typical_mm(),
    })
    [only] => guesses(partial, placed, corner, only)
    else => places(readings, partial, corner, anchors)
  }

  var found = List<List<Point>>()
  for place in candidates {
    var rough = copy partial
    rough[corner] = place
    outline = geometry.aligned(fit.center(rough, rules) else continue, placed[0], placed[1])
    if not is_repeat(readings, outline, found, placed) { found.push(outline) }
  }

  found
}

fn is_repeat(readings: Readings, outline: [Point], found: [List<Point>], placed: [Corner]) -> Bool {
  found.any(other => placed.all(each => distance(other[each], outline[each]) < readings.tolerance))
}

// Keeps the unfinished outlines that agree with the juts so far, or can be adjusted to. Adjusting
// one may only turn it into another, so those that already agree come first.
fn agreeing(
  readings: Readings,
  take partials: List<List<Point>>,
  placed: [Corner],
) -> List<List<Point>> {
  if readings.juts is none { return partials }
  rules = readings.rules().filter(rule => rule.points().all(each => placed.has(each)))
  var found = partials.filter(each => fit.all_hold(rules, each))
  for each in partials {
    if fit.all_hold(rules, each) { continue }
    outline = geometry.aligned(fit.center(each, rules) else continue, placed[0], placed[1])
    if not is_repeat(readings, outline, found, placed) { found.push(outline) }
  }

  found
}

// Ranks an unfinished outline. It's better if fewer readings run into its walls, and then if it's
// larger.
fn promise(readings: Readings, partial: [Point], placed: Set<Corner>, rules: [Rule]) -> (Int, F64) {
  var collisions = 0, so_far = List<Point>()
  for start, corner in partial {
    if not placed.has(start) { continue }
    so_far.push(corner)
    end = (start + 1) % readings.corners
    if not placed.has(end) { continue }
    collisions += rules.count(rule => {
      line = geometry.Segment { a: partial[rule.start], b: partial[rule.end] }
      not [start, end].any(each => each == rule.start or each == rule.end)
        and line.touches(geometry.wall(partial, start))
    })
  }

  (collisions, -geometry.area(so_far))
}

// The search follows at most this many unfinished outlines at once.
const max_partials = 256

// If the search was complete, there are no other outlines, apart from those near to these.
pub data Built { outlines: List<List<Point>>, is_complete: Bool }

fn rules_among(rules: [Rule], corners: Set<Corner>) -> List<Rule> {
  rules.filter(rule => corners.has(rule.start) and corners.has(rule.end))
}

// Places these corners in turn, by their lengths and juts alone. The outlines needn't be rooms.
fn place_all(readings: Readings, corners: [Corner]) -> Built {
  var base = List.filled(readings.corners, point(0.0, 0.0))
  base[corners[1]].x = readings.links[corners[0]].get(corners[1]) else readings.typical_mm()

  var partials = List<List<Point>>(), is_complete = true
  all_rules = readings.length_rules()
  if fit.satisfy(base, rules_among(all_rules, Set.of(corners[..2]))) is some(first) {
    partials.push(first)
  }

  for count in 3..=corners.size {
    placed = corners[..count]
    is_placed = Set.of(placed)
    rules = rules_among(all_rules, is_placed)
    partials = partials.flat_map(partial => extensions(readings, partial, placed, rules))
    partials = agreeing(readings, partials, placed)
    if partials.size > max_partials {
      is_complete = false
      var ranked = partials.map(each => (promise(readings, each, is_placed, rules), each))
      ranked.sort_by(((rank, _)) => rank)
      partials = ranked[..max_partials].map(((_, each)) => each)
    }
  }

  Built { outlines: partials, is_complete }
}

fn only_rooms(readings: Readings, order: Order, placed: Built) -> Built {
  Built {
    outlines: placed.outlines.filter_map(outline => readings.settle(outline)),
    is_complete: placed.is_complete and order.loose == 0,
  }
}

const max_fresh_starts = 3

pub fn build(readings: Readings, order: Order) -> Built {
  placed = place_all(readings, order.corners)
  built = only_rooms(readings, order, placed)
  if order.loose > 0 or placed.outlines.is_empty() or not built.outlines.is_empty() { return built }

  // The lengths can be met, but no room came of them. A flat triangle early in the order can lead
  // the later corners astray, so before the readings are ruled out, this starts from other lengths.
  for reading in readings.lengths.last_items(max_fresh_starts) {
    other = order_from(readings, reading.start, reading.end)
    again = only_rooms(readings, other, place_all(readings, other.corners))
    if not again.outlines.is_empty() { return again }
  }

  outline = shake.find_room(readings, placed.outlines[0], tries: 1) else return built
  Built { outlines: [outline], is_complete: false }
}

// Whether some corners that triangles hold together can't be placed, wherever the others may be.
pub fn has_impossible_part(readings: Readings) -> Bool {
  var parts = List<Set<Corner>>()
  for reading in readings.lengths {
    if parts.any(part => part.has(reading.start) and part.has(reading.end)) { continue }
    order = order_from(readings, reading.start, reading.end)
    placed = place_all(readings, order.corners[..order.held])
    if placed.is_complete and placed.outlines.is_empty() { return true }
    parts.push(Set.of(order.corners[..order.held]))
  }

  false
}
