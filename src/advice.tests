import random
import ./samples { kitchen, l_shape, measure, outline_of }

fn pairs_in(text: Str) -> Set<Pair> {
  Set.of(text.words().map(pair => Pair(Size(pair[0] - 'A'), Size(pair[1] - 'A'))))
}

fn advise(readings: Readings, blocked: Str = "", too_long: Str = "") -> Text {
  off_limits = OffLimits { blocked: pairs_in(blocked), too_long: pairs_in(too_long) }
  suggestions(survey.survey(readings), off_limits)
    .map(each => {
      "{Char(u8(each.pair.start) + 'A')}{Char(u8(each.pair.end) + 'A')} {each.purpose.name}"
    })
    .join(", ")
}

fn bay() -> List<Point> {
  outline_of([(0, 0), (4000, 0), (4000, 3000), (1500, 3500), (0, 3000)])
}

test "a room of four corners needs its walls and a diagonal, and the other is a check" {
  expect advise(measure(kitchen(), "AB BC DA BD")) == "CD missing_wall"
  expect advise(measure(kitchen(), "AB BC CD DA")) is "AC triangle" | "BD triangle"
  expect advise(measure(kitchen(), "AB BC CD DA AC")) == "BD cross_check"
  expect advise(measure(kitchen(), "AB BC CD DA AC BD")) == ""
}

test "the diagonals for an L-shaped room stay inside it" {
  advice = suggestions(survey.survey(measure(l_shape(), "AB BC CD DE EF FA")))
  expect advice.size == 3
  expect advice.all(each => can_pull_tape(l_shape(), each.pair.start, each.pair.end, hair))
}

test "a loose or folding corner gets the diagonal that moves most" {
  kinked = outline_of([(0, 0), (1500, -30), (4000, 0), (4000, 3000), (0, 3000)])
  expect advise(measure(kinked, "AB BC CD DE EA AC AD")) == "BD tells_apart"

  expect advise(measure(bay(), "AB BC CD DE EA AC BE")) == "AD tells_apart"
}

test "each suspect is listed once" {
  taken = measure(kitchen(), "AB BC CD DA AC").and_also(Reading { start: 1, end: 0, mm: 4020.0 })
  expect advise(taken) == "AB suspect"
}

test "a diagonal that has the right length but leaves the room is pointed out" {
  expect advise(measure(l_shape(), "AB BC CD DE EF FA DA DB DF CE")).starts_with("CE through_wall")
}

// D-E is the wrong one. The shape that's shown is a guess, in which B-D happens to leave the room.
test "a length isn't said to pass through a wall of a shape that's only a guess" {
  advice = advise(samples.recorded(8, """
    FH 983, BH 6178, AG 5620, FG 393, CE 817, BE 5181, BD 5509, AF 5238, AE 5610, BC 5452,
    GH 868, DE 242, HA 5551, AB 2849, EF 1222
    """))

  expect advice.contains("BD ") and not advice.contains(" through_wall")
}

test "advice doesn't run out while one more length would resolve the room" {
  taken = samples.recorded(6, """
    AB 4649, AC 4545, AE 6221, AF 607, BC 135, BF 4687, CD 1742, CE 1715, DE 531, DF 6314, EF 6189
    """)

  expect survey.survey(taken).shape.doubt is not none
  expect survey.survey(taken.and_also(Reading { start: 2, end: 5, mm: 4578.0 })).shape.doubt is none
  expect advise(taken).contains("CF ")
}

test "another length is offered in place of a blocked one" {
  expect advise(measure(kitchen(), "AB BC CD DA"), blocked: "AC") == "BD triangle"
  expect advise(measure(kitchen(), "AB BC CD DA"), blocked: "BD") == "AC triangle"
  expect advise(measure(kitchen(), "AB BC CD DA AC"), blocked: "BD") == ""

  expect advise(measure(bay(), "AB BC CD DE EA AC BE"), blocked: "AD") == "BD tells_apart"
}

test "if every division into triangles is blocked, the lengths that still help are offered" {
  expect advise(measure(kitchen(), "AB BC DA"), blocked: "AC BD") == "CD missing_wall"

  expect advise(measure(bay(), "AB BC CD DE EA AC"), blocked: "AD CE BE") == "BD triangle"
}

test "blocked diagonals are never offered, and leave no other in sight unoffered" (seed: u32) {
  var rng = random.new(seed)
  taken = samples.random_readings(edit rng, samples.random_outline(edit rng))
  unmeasured = all_pairs(taken.corners).filter(pair => not taken.is_measured(pair.start, pair.end))
  var blocked = Set<Pair>()
  for pair in unmeasured {
    if 1 < pair.end - pair.start < taken.corners - 1 and rng.chance(0.6) { blocked.add(pair) }
  }

  found = survey.survey(taken)
  advice = suggestions(found, OffLimits { blocked })
  expect advice.all(each => not blocked.has(each.pair))
  if found.shape.doubt is not none and advice.is_empty() {
    expect unmeasured.all(pair => {
      blocked.has(pair) or not can_pull_tape(found.shape.outline, pair.start, pair.end, hair)
    })
  }
}

test "another length is offered in place of one that's too long" {
  walls = measure(kitchen(), "AB BC CD DA")
  expect advise(walls, too_long: "AC") == "BD triangle"
  expect advise(walls, too_long: "BD") == "AC triangle"
  expect advise(walls, blocked: "AC", too_long: "BD") == ""

  expect advise(measure(bay(), "AB BC CD DE EA AC BE"), too_long: "AD") == "BD tells_apart"
  expect advise(measure(bay(), "AB BC CD DE EA AC"), too_long: "AD CE BE") == "BD triangle"
}

test "the check is the longest diagonal that's neither too long nor blocked" {
  taken = measure(l_shape(), "AB BC CD DE EF FA DA DB DF")
  expect advise(taken) == "AC cross_check"
  expect advise(taken, too_long: "AC") == "AE cross_check"
  expect advise(taken, blocked: "AE", too_long: "AC") == ""
  expect advise(taken, too_long: "AC AE") == ""
}

test "a wall may be the check, but not in place of a diagonal that's too long" {
  expect advise(measure(kitchen(), "AB BC CD AC BD")) == "AD cross_check"

  fan = measure(l_shape(), "AB CD DE EF FA DA DB DF AC")
  expect advise(fan) == "AE cross_check"
  expect advise(fan, too_long: "AE") == ""
}

type Ending = resolved | nothing_helps | blocked

// Takes the advice in the true room, round after round.
fn follow_advice(seed: Int) -> Ending {
  var rng = random.new(seed)
  truth = samples.random_outline(edit rng)
  var taken = samples.random_readings(edit rng, truth)
  loop {
    found = survey.survey(taken)
    if found.shape.doubt is none { return :resolved }
    advice = suggestions(found)
    expect advice.all(each => not taken.is_measured(each.pair.start, each.pair.end))
    if advice.is_empty() {
      expect found.shape.doubt is some(:wobbles(_))
      return :nothing_helps
    }

    possible = advice.filter(each => can_pull_tape(truth, each.pair.start, each.pair.end, hair))
    if possible.is_empty() { return :blocked }
    for Suggestion { pair: Pair { start, end }, .. } in possible {
      taken = taken.and_also(Reading { start, end, mm: distance(truth[start], truth[end]).round() })
    }
  }
}

test "advice is always new, and only runs out if the tape is too coarse" (seed: u32) {
  _ = follow_advice(seed)
}

// Squashing a room makes its triangles thin, so that the tape is often too coarse for it.
test "advice only runs out once no length is left to take in the shape that's shown" {
  var times_run_out = 0
  for seed in 0..300 {
    var rng = random.new(seed)
    truth =
      samples.random_outline(edit rng).map(corner => geometry.point(corner.x, corner.y / 10.0))
    taken = samples.random_readings(edit rng, truth)
    found = survey.survey(taken)
    if found.shape.doubt is none or not suggestions(found).is_empty() { continue }
    times_run_out += 1
    for end in 0..truth.size {
      for start in 0..end {
        expect taken.is_measured(start, end)
          or not can_pull_tape(found.shape.outline, start, end, hair)
      }
    }
  }

  expect times_run_out > 0
}

test "following the advice resolves nearly every room" {
  expect List.filled_by(200, seed => follow_advice(seed)).count(ending => ending == :resolved)
    >= 185
}
