// Finds a shape for every room. If its readings conflict, it sets aside as few of them as it can.
import ./fit
import ./geometry { Point, distance }
import ./readings { Reading, Readings }
import ./repeats
import ./shapes { Doubt, Outcome, Shape }

// The shape matches the `trusted` readings. The suspects are those that might be wrong, and each of
// the alternatives has the readings that another explanation would trust. If the room's juts
// conflict, all of this is as it would be without them.
pub data Survey {
  shape: Shape,
  trusted: Readings,
  suspects: List<Reading>,
  alternatives: List<Readings> = [],
  has_juts_conflict: Bool = false,
}

pub fn Survey.is_resolved(self) -> Bool { @shape.doubt is none and not @has_juts_conflict }

pub fn Survey.is_bent(self) -> Bool { @shape.doubt is some(:bent(_)) }

// Returns why the room may have a shape that differs from `shown`, whichever explanation is right.
pub fn Survey.doubt_about(self, shown: [Point]) -> Doubt? {
  if shapes.doubt_about(@trusted, shown) is some(doubt) { return doubt }
  if @alternatives.any(each => shapes.doubt_about(each, shown) is not none) { return :conflict }
  none
}

fn with_only(readings: Readings, lengths: [Reading]) -> Readings {
  Readings(readings.corners, readings.tolerance, lengths, readings.juts)
}

// The ways to explain a room's readings. An explanation is undecided if it gave no shape, but
// couldn't be ruled out, and then only its suspects are known.
type Explanations { found: List<Survey> = [], undecided: List<List<Reading>> = [] }

// Supposes that the readings at these positions are wrong, and that the others are right.
fn Explanations.suppose(
  edit self,
  readings: Readings,
  wrong: [Size],
  search: fn(Readings) -> Outcome,
) {
  var kept = List<Reading>()
  for i, reading in readings.lengths {
    if not wrong.has(i) { kept.push(reading) }
  }

  trusted = with_only(readings, kept)
  suspects = wrong.map(i => readings.lengths[i])
  match search(trusted) {
    :found(shape) => @found.push(Survey { shape, trusted, suspects })
    :undecided => @undecided.push(suspects)
    :ruled_out => {}
  }
}

fn Survey.size_of_mistakes(self) -> F64 {
  var total = 0.0
  for reading in @suspects {
    total += (
      distance(@shape.outline[reading.start], @shape.outline[reading.end]) - reading.mm
    ).abs()
  }

  total
}

// Chooses the explanation with the smallest mistakes. Its shape is only certain if none of the
// others allows a different one.
fn Explanations.choose(self) -> Survey? {
  best = try @found.find_min_by(each => each.size_of_mistakes())
  var chosen = copy @found[best]
  if @found.size + @undecided.size == 1 { return chosen }

  for i, each in @found {
    if i != best { chosen.alternatives.push(each.trusted) }
  }

  is_unanimous = @undecided.is_empty()
    and @found.all(each => each.shape.doubt is none)
    and @found.all(each => {
      shapes.is_same_fit(chosen.trusted, chosen.shape.outline, each.shape.outline)
    })
    and chosen.doubt_about(chosen.shape.outline) is none
  if not is_unanimous { chosen.shape.doubt = :conflict }
  for suspects in @found.map(each => each.suspects) + @undecided {
    for reading in suspects { chosen.suspects.push_unique(reading) }
  }

  chosen
}

// Takes the readings in turn, and keeps each that fits with those before it. A wrong one may be
// kept at the cost of several right ones, so all of them are suspects. It gives up once it has
// set aside more than `most`.
fn salvage(readings: Readings, most: Size) -> Survey? {
  var trusted = with_only(readings, []), rejected = List<Reading>()
  var outline = (try shapes.find(trusted)).outline
  for reading in readings.lengths {
    more = trusted.and_also(reading)
    if (more.settle(outline) else shapes.find(more)?.outline) is some(found) {
      trusted = more
      outline = found
    } else {
      rejected.push(reading)
      if rejected.size > most { return none }
    }
  }

  // The search may have missed a shape that's easier to reach one reading at a time.
  if rejected.is_empty() {
    return Survey { shape: Shape { outline, doubt: :too_many_to_try }, trusted, suspects: [] }
  }

  suspects = rejected + trusted.lengths
  Survey { shape: Shape { outline, doubt: :conflict }, trusted, suspects }
}

// Trying every pair of readings is too slow for a room that has more than this.
const max_readings_for_pairs = 40

// Looks for the explanations that set aside the fewest readings, and stops looking past `most`.
fn explain(readings: Readings, most: Size) -> Survey? {
  var explanations = Explanations {}

  // Usually this supposes just that no reading is wrong.
  for wrong in repeats.least_to_set_aside(readings) {
    explanations.suppose(readings, wrong, shapes.search_hard)
  }

  if explanations.found.is_empty() and most >= 1 {
    for i in 0..readings.lengths.size { explanations.suppose(readings, [i], shapes.search) }
  }

  if explanations.found.is_empty()
      and most >= 2
      and readings.lengths.size <= max_readings_for_pairs {
    for j in 0..readings.lengths.size {
      for i in 0..j { explanations.suppose(readings, [i, j], shapes.search) }
    }
  }

  explanations.choose()
}

// A reading that's set aside may still match, as one that passes through a wall can.
fn Survey.mismatches(self, readings: Readings) -> Size {
  readings.length_rules().count(rule => rule.excess(@shape.outline).abs() >= 0.5)
}

// Returns a survey that agrees with the juts, and is no harder on the lengths than `plain`, which
// ignores them.
fn heeding_juts(readings: Readings, plain: Survey) -> Survey? {
  trusted = with_only(readings, plain.trusted.lengths)
  does_agree = fit.all_hold(trusted.jut_rules(), plain.shape.outline)
    and trusted.could_be_taken_in(plain.shape.outline)

  // Juts only rule shapes out, so they can't unsettle a room that agrees with them.
  if does_agree and plain.is_resolved() { return Survey { ..plain, trusted } }

  most = readings.lengths.size - plain.trusted.lengths.size
  if explain(readings, most) is some(found) and found.is_as_kind_as(plain, readings) {
    return found
  }

  // The search can miss a shape, so there are two more tries before the juts are blamed.
  if trusted.settle(plain.shape.outline) is some(outline) {
    doubt = plain.shape.doubt else plain.doubt_about(outline)
    found = Survey { ..plain, trusted, shape: Shape { outline, doubt } }
    if found.is_as_kind_as(plain, readings) { return found }
  }

  found = try salvage(readings, most)
  if found.is_as_kind_as(plain, readings) { found } else { none }
}

fn Survey.is_as_kind_as(self, other: Survey, readings: Readings) -> Bool {
  @trusted.lengths.size >= other.trusted.lengths.size
    and @mismatches(readings) <= other.mismatches(readings)
}

pub fn survey(readings: Readings) -> Survey {
  without_juts = Readings(readings.corners, readings.tolerance, readings.lengths)
  plain = explain(without_juts, most: readings.lengths.size)
    else salvage(without_juts, most: readings.lengths.size)
    else panic("a room with no readings has a sketch")
  if readings.juts is none { return plain }
  heeding_juts(readings, plain) else Survey { ..plain, has_juts_conflict: true }
}
