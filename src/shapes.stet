// Decides whether a room's readings allow no shape, one, or several.
import ./fit { Rule }
import ./geometry { Point }
import ./readings { Readings }
import ./shake
import ./sketch
import ./triangles

// Why a room may have another shape than the one that was found.
pub type Doubt =
  | too_few_triangles
  | too_many_to_try
  | conflict                     // The readings conflict, and the shape depends on which are wrong.
  | folds(rival: List<Point>)    // Some corners could be on the other side of their triangles.
  | wobbles(rival: List<Point>)  // The tape's slack lets a corner move too far.
  | bent(Doubt)                  // This doubt only arose once the room was bent to fit its doors.

pub data Shape { outline: List<Point>, doubt: Doubt? }

// Shapes are compared by laying one on the other along the line between two corners. They're
// different if a corner is then `limit` or more out of place, along that line or across it.
type Comparison { start: Size, end: Size, corners: List<Point>, limit: F64 }

fn Comparison.new(readings: Readings, outline: [Point]) -> Comparison {
  (start, end) = geometry.longest_span(outline)
  corners = geometry.aligned(outline, start, end)
  Comparison { start, end, corners, limit: max(readings.blur(), corners[end].x / 100.0) }
}

fn Comparison.matches(self, other: [Point]) -> Bool {
  for i, corner in geometry.aligned(other, @start, @end) {
    shift = corner - @corners[i]
    if max(shift.x.abs(), shift.y.abs()) >= @limit { return false }
  }

  true
}

// The tape's slack adds up along a room, so in a large one this allows 1% of the span.
pub fn is_same(readings: Readings, outline: [Point], other: [Point]) -> Bool {
  Comparison(readings, outline).matches(other)
}

// Compares two best fits. Slack isn't what sets those apart, so a large room is allowed no more.
pub fn is_same_fit(readings: Readings, outline: [Point], other: [Point]) -> Bool {
  (Comparison { ..Comparison(readings, outline), limit: readings.blur() }).matches(other)
}

// Returns a rule for each way that a corner could be out of place.
fn Comparison.pushes(self) -> List<Rule> {
  var rules = List<Rule>()
  for end, corner in @corners {
    if end == @start { continue }
    along = fit.Axis.along(@start, @end)
    across = fit.Axis.across(@start, @end)
    for (axis, place) in [(along, corner.x), (across, corner.y)] {
      rules.push(Rule { start: @start, end, axis, low: place + @limit, high: F64.infinity() })
      rules.push(Rule { start: @start, end, axis, low: -F64.infinity(), high: place - @limit })
    }
  }

  rules
}

// Pushes each corner of `start` in turn, and returns an outline that differs from `shown` if the
// readings give way. It isn't tested for being a room, since one nearby might be, and it's safer to
// have a doubt.
fn wobble(readings: Readings, shown: [Point], start: [Point]) -> List<Point>? {
  var rules = readings.rules()
  for push in Comparison(readings, shown).pushes() {
    rules.push(push)
    if fit.satisfy(start, rules) is some(rival) { return rival }
    _ = rules.pop()
  }

  none
}

fn find_doubt(readings: Readings, shown: [Point], built: triangles.Built) -> Doubt? {
  if built.outlines.first_where(other => not is_same(readings, shown, other)) is some(rival) {
    return :folds(rival)
  }

  if built.outlines.max_by(each => geometry.area(each)) is some(largest)
      and built.outlines.first_where(each => not is_same_fit(readings, largest, each))
        is some(rival) {
    return :folds(rival)
  }

  if not built.is_complete { return :too_many_to_try }
  if built.outlines.is_empty() { return :wobbles(try wobble(readings, shown, shown)) }

  // Each outline has slack of its own, which may lead further from the one that's shown.
  for start in built.outlines {
    if wobble(readings, shown, start) is some(rival) { return :wobbles(rival) }
  }

  for start in built.outlines {
    for other in shake.rooms_near(readings, start) {
      is_alike = is_same(readings, shown, other) and is_same_fit(readings, start, other)
      if not is_alike { return :folds(other) }
    }
  }

  none
}

// Returns why the readings may allow a shape that differs from `shown`, which needn't match them.
pub fn doubt_about(readings: Readings, shown: [Point]) -> Doubt? {
  order = triangles.best_order(readings)
  if order.loose > 0 { return :too_few_triangles }
  find_doubt(readings, shown, triangles.build(readings, order))
}

// A loose corner is only tried in a few places, so finding no room doesn't show that there's none.
pub type Outcome = found(Shape) | ruled_out | undecided

// Looks for a room that matches all of the readings.
pub fn search(readings: Readings) -> Outcome {
  order = triangles.best_order(readings)
  if order.loose > 0 {
    outline = sketch.rectangle(readings)
      else sketch.guess(readings)
      else triangles.build(readings, order).outlines.first()
      else return if triangles.has_impossible_part(readings) { :ruled_out } else { :undecided }
    return :found(Shape { outline, doubt: :too_few_triangles })
  }

  built = triangles.build(readings, order)
  outline = sketch.rectangle(readings)
    else built.outlines.max_by(each => geometry.area(each))
    else sketch.guess(readings)
    else return if built.is_complete { :ruled_out } else { :undecided }
  :found(Shape { outline, doubt: find_doubt(readings, outline, built) })
}

// Like `search`, but if that finds no room, this goes on by trial and error, which is far slower.
pub fn search_hard(readings: Readings) -> Outcome {
  outcome = search(readings)
  if outcome is :found(_) { return outcome }
  outline = shake.find_room(readings, sketch.rough(readings), tries: 8) else return outcome
  is_loose = triangles.best_order(readings).loose > 0
  :found(Shape { outline, doubt: if is_loose { :too_few_triangles } else { :too_many_to_try } })
}

pub fn find(readings: Readings) -> Shape? {
  if search(readings) is :found(shape) { shape } else { none }
}
