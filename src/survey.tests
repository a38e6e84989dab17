import random
import ./geometry { Point }
import ./samples { gap, kitchen, measure, outline_of, recorded }

fn oast() -> List<Point> {
  outline_of([(0, 0), (3000, 0), (4400, 2500), (3100, 5000), (-100, 5100), (-1500, 2400)])
}

// Adds an error to some readings, which are given by their positions.
fn misread(readings: Readings, errors: [(Int, F64)]) -> Readings {
  var lengths = copy readings.lengths
  for (i, error) in errors { lengths[i].mm += error }
  with_only(readings, lengths)
}

test "good readings leave no suspects" {
  found = survey(measure(kitchen(), "AB BC CD DA AC BD"))
  expect found.suspects.is_empty() and found.shape.doubt is none
}

test "if any of six readings could be the wrong one, the shape is in doubt" {
  found = survey(misread(measure(kitchen(), "AB BC CD DA AC BD"), [(each(0..6), 200.0)]))
  expect found.suspects.size == 6 and found.trusted.lengths.size == 5
  expect found.shape.doubt is some(:conflict)
}

test "measuring the wrong one again settles it, even though the old reading is kept" {
  taken = misread(measure(kitchen(), "AB BC CD DA AC BD AB"), [(0, 200.0)])
  found = survey(taken)
  expect found.suspects == [taken.lengths[0]] and found.shape.doubt is none
  expect gap(found.shape.outline, kitchen()) < 2.0
}

test "two readings of one wall only put its shape in doubt if they're far apart" {
  twice = measure(kitchen(), "AB BC CD DA AC AB")
  expect survey(misread(twice, [(0, 10.0)])).suspects.is_empty()

  near = survey(misread(twice, [(0, 11.0)]))
  expect near.suspects.size == 2 and near.shape.doubt is none
  expect survey(misread(twice, [(0, 100.0)])).shape.doubt is some(:conflict)
}

test "a barn isn't resolved while a wall has two readings that are 100 mm apart" {
  taken = recorded(4, "AB 20000, BC 15000, CD 20000, DA 15000, AC 25000, AB 20100")
  expect survey(taken).shape.doubt is some(:conflict)
}

test "two mistakes are found if there are readings to spare" {
  taken = measure(kitchen(), "AB BC CD DA AC BD AB BC CD DA AC BD")
  found = survey(misread(taken, [(0, 90.0), (4, -900.0)]))
  expect found.suspects.size == 2 and found.shape.doubt is none
  expect gap(found.shape.outline, kitchen()) < 2.0
}

test "more mistakes than that are found if each length was measured twice" {
  taken = measure(kitchen(), "AB BC CD DA AC BD AB BC CD DA AC BD")
  found = survey(misread(taken, [(6, 90.0), (7, 500.0), (8, -900.0)]))
  expect found.trusted.lengths == taken.lengths[..6] + taken.lengths[9..]
    and found.shape.doubt is none
  expect gap(found.shape.outline, kitchen()) < 2.0
}

test "with three mistakes and no length measured twice, the shape is in doubt" {
  taken = measure(oast(), "AB BC CD DE EF FA AC AD AE BD BE BF CE CF DF")
  found = survey(misread(taken, [(12, 90.0), (13, 500.0), (14, -900.0)]))
  expect found.trusted.lengths.size == 12 and found.shape.doubt is some(:conflict)
}

test "three slips are settled by measuring each length again, with the old readings kept" {
  taken = measure(kitchen(), "AB BC CD DA AC BD AB BC CD DA AC BD AB BC CD DA AC BD")
  slipped = misread(taken, [(0, 90.0), (1, 500.0), (2, -900.0)])
  found = survey(slipped)
  expect found.suspects == slipped.lengths[..3] and found.shape.doubt is none
  expect gap(found.shape.outline, kitchen()) < 2.0
}

test "a wall that's longer than all the others together is a conflict" {
  found = survey(misread(measure(kitchen(), "AB BC CD DA"), [(0, 38_000.0)]))
  expect found.suspects.size == 4 and found.shape.doubt is some(:conflict)
}

fn check_one_mistake(seed: Int) {
  var rng = random.new(seed)
  truth = samples.random_outline(edit rng)
  honest = samples.random_readings(edit rng, truth)
  if honest.lengths.is_empty() { return }
  wrong = rng.below(honest.lengths.size)
  taken = misread(honest, [(wrong, F64(rng.between(20, 2000)))])
  found = survey(taken)
  if found.suspects.is_empty() { return }  // No other reading contradicts it.

  expect found.suspects.has(taken.lengths[wrong])
  expect found.trusted.lengths.size == taken.lengths.size - 1
  if found.shape.doubt is none { expect shapes.is_same(taken, found.shape.outline, truth) }
}

test "a mistake that causes a conflict is among the suspects" (seed: u32) {
  check_one_mistake(seed)
}

test "any number of slips are outvoted by two good readings of each length" (seed: u32) {
  var rng = random.new(seed)
  truth = samples.random_outline(edit rng)
  honest = samples.random_readings(edit rng, truth)
  var slips = List<Reading>()
  for reading in honest.lengths {
    if rng.chance(0.3) {
      slips.push(Reading { ..reading, mm: reading.mm + F64(rng.between(11, 2000)) })
    }
  }

  twice = with_only(honest, (copy honest.lengths) + honest.lengths)
  found = survey(with_only(honest, (copy slips) + twice.lengths))
  expect found.suspects == slips and found.shape == survey(twice).shape
}

// Without A-B, the best fit is near the shape that's shown, but the tape's slack reaches further.
test "a conflict is a doubt if any explanation's slack leads away from the shape that's shown" {
  taken = recorded(4, "AB 2744, BC 4091, CD 2612, DA 4154, AC 4863, BD 4939")
  rival = outline_of([(0, 0), (2671, 0), (2617, 4094), (8, 4156)])
  found = survey(taken)
  expect not shapes.is_same(taken, found.shape.outline, rival)
  expect found.shape.doubt is some(:conflict)
}

// A plain model of four corners whose six lengths have one set aside. The other five make two
// triangles on one base, and the extreme shapes have each length at one end of its slack.
fn extreme_shapes(taken: Readings, aside: Reading, slack: F64) -> List<List<Point>> {
  [a, b] = List.filled_by(4, i => i).filter(i => i != aside.start and i != aside.end) else {
    panic("two corners are left")
  }

  List.filled_by(1 << 6, signs => {
    var mm = [[0.0; 4]; 4]
    for i, reading in taken.lengths {
      length = reading.mm + if ((signs >> i) & 1) == 1 { slack } else { -slack }
      mm[reading.start][reading.end] = length
      mm[reading.end][reading.start] = length
    }

    List.filled_by(4, corner => {
      x = (mm[a][b].powi(2) + mm[a][corner].powi(2) - mm[b][corner].powi(2)) / (2.0 * mm[a][b])
      y = max(mm[a][corner].powi(2) - x * x, 0.0).sqrt()
      geometry.point(x, if a < corner < b { -y } else { y })
    })
  })
}

// The furthest that a corner moves along or across the longest span of the shape that's shown.
fn shift(shown: [Point], other: [Point]) -> F64 {
  (start, end) = geometry.longest_span(shown)
  var most = 0.0
  others = geometry.aligned(other, start, end)
  for i, corner in geometry.aligned(shown, start, end) {
    most = max(most, max((corner.x - others[i].x).abs(), (corner.y - others[i].y).abs()))
  }

  most
}

// Returns whether a room is resolved in spite of a conflict, if it has one.
fn check_against_model(taken: Readings) -> Bool? {
  found = survey(taken)
  if found.suspects.is_empty() { return none }

  // Between these two, a length is over the tolerance but still rounds to within it, and a shift
  // rounds to ten tolerances.
  (slack, limit) = if found.shape.doubt is none { (5.0, 50.5) } else { (5.5, 49.5) }
  has_one = taken.lengths.all(aside => {
    best_fit = extreme_shapes(taken, aside, 0.0)[0]
    shift(found.shape.outline, best_fit) < limit
      and extreme_shapes(taken, aside, slack)
        .all(other => { shapes.is_same(taken, found.shape.outline, other) })
  })

  expect (found.shape.doubt is none) == has_one
  has_one
}

test "as a slip grows, the doubt begins just where the model finds a second shape" {
  barn = outline_of([(0, 0), (6200, 0), (6350, 5100), (-80, 4950)])
  shed = outline_of([(0, 0), (16_200, 0), (16_350, 12_100), (-80, 11_950)])
  var answers = Set<Bool?>()
  for room in [kitchen(), barn, shed] {
    honest = measure(room, "AB BC CD DA AC BD")
    for wrong in 0..6 {
      for slip in -80..=80 by 2 {
        answers.add(check_against_model(misread(honest, [(wrong, F64(slip))])))
      }
    }
  }

  expect answers.size == 3
}

// Without D-E, only B-D holds D, and few of the places that it allows are in a room.
test "a length is a suspect if the others can't be shown to conflict without it" {
  taken = recorded(8, """
    FH 983, BH 6178, AG 5620, FG 393, CE 817, BE 5181, BD 5509, AF 5238, AE 5610, BC 5452,
    GH 868, DE 242, HA 5551, AB 2849, EF 1222
    """)

  found = survey(taken)
  expect found.suspects.has(taken.lengths[11]) and found.shape.doubt is some(:conflict)

  // B-D is longer than B-E and D-E together, so every other length is cleared.
  expect found.suspects.all(reading => taken.lengths.find(reading) is some(5 | 6 | 11))
}

// Neither room has enough triangles, and few of the shapes that its lengths allow are rooms.
test "honest readings of a room with many loose corners leave no suspects" {
  taken = each(
    recorded(11, """
      AB 705, AK 1280, BC 91, CD 325, DI 1686, EF 521, EI 1765, FG 172, GH 170, GJ 1958, HI 1460,
      IJ 1510, IK 1832, JK 436
      """),
    recorded(10, """
      AB 1988, AG 3937, AJ 1916, BC 239, CD 201, CE 2167, CJ 2864, DE 2002, DG 2135, EF 1811,
      FG 899, GH 88, HI 1320
      """),
  )

  found = survey(taken)
  expect found.suspects.is_empty() and found.shape.doubt is some(:too_few_triangles)
}

fn with_juts(taken: Readings, juts: List<Size>) -> Readings {
  Readings(taken.corners, taken.tolerance, taken.lengths, juts)
}

// A search that heeds the juts also comes upon a shape in which a reading is partly through a wall.
test "juts that agree leave a resolved room as it is" {
  taken = recorded(8, """
    AF 1358, DF 3623, CD 1149, CF 3492, AE 2303, FG 209, AH 959, BF 3744, DH 3744,
    CH 3496, GH 218, BC 1149, DE 3491, EF 954, AB 3486
    """)

  expect survey(taken).is_resolved()
  expect survey(with_juts(taken, [2, 5, 7])).shape == survey(taken).shape
}

test "with too many mistakes to try, the juts are still judged" {
  honest = measure(oast(), "AB BC CD DE EF FA AC AD AE BD BE BF CE CF DF")
  taken = misread(honest, [(12, 90.0), (13, 500.0), (14, -900.0)])
  found = survey(with_juts(taken, []))
  expect not found.has_juts_conflict and found.trusted.lengths.size == 12
  expect survey(with_juts(taken, [1])).has_juts_conflict
}
