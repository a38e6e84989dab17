import random
import ./samples { l_shape, measure, outline_of }

fn doubt_when_measured(outline: [Point], pairs: Str) -> Doubt? {
  (find(measure(outline, pairs)) else panic("no shape")).doubt
}

test "a room that's divided into good triangles has one shape" {
  expect doubt_when_measured(l_shape(), "AB BC CD DE EF FA DA DB DF") is none
  expect doubt_when_measured(outline_of([(0, 0), (3000, 0), (500, 2000)]), "AB BC CA") is none
}

test "equal opposite walls don't make a room square" {
  corridor = outline_of([(0, 0), (12_000, 0), (12_000, 900), (0, 900)])
  expect doubt_when_measured(corridor, "AB BC CD DA") is some(:too_few_triangles)
  expect doubt_when_measured(corridor, "AB BC CD DA AC") is none
}

test "enough readings aren't enough if they're in the wrong place" {
  expect doubt_when_measured(l_shape(), "AB BC CD DE EF FA AC BD AD AD") is some(:too_few_triangles)
}

test "a corner that could stand out or be pushed in is a doubt" {
  bay = outline_of([(0, 0), (4000, 0), (4000, 3000), (2000, 3500), (0, 3000)])
  expect doubt_when_measured(bay, "AB BC CD DE EA AC BE") is some(:folds(_))
}

test "a niche in a barn's wall could as well be a pilaster" {
  barn = outline_of([
    (0, 0),
    (20_000, 0),
    (20_000, 10_000),
    (10_200, 10_000),
    (10_000, 10_100),
    (9800, 10_000),
    (0, 10_000),
  ])

  expect doubt_when_measured(barn, "AB BC CD DE EF FG GA AC AD BD AF BF BG") is some(:folds(_))
}

type Span = Int where 3000 <= it <= 60_000

// With less, the two shapes may be within ten tolerances both along and across the room.
type Jut = Int where 60 <= it <= 600

// E is only measured along its own two walls, and no reading comes near it, whichever way it
// points.
test "a corner that could point either way is a doubt in a room of any size" (
  width: Span,
  depth: Span,
  jut: Jut,
) {
  middle = width / 2
  room = outline_of([
    (0, 0),
    (width, 0),
    (width, depth),
    (middle + jut, depth),
    (middle, depth + each(jut, -jut)),
    (middle - jut, depth),
    (0, depth),
  ])

  expect doubt_when_measured(room, "AB BC CD DE EF FG GA AC BD AF BG") is not none
}

test "a triangle that's nearly flat doesn't fix its corner" {
  kinked = outline_of([(0, 0), (2000, -30), (4000, 0), (4000, 3000), (0, 3000)])
  expect doubt_when_measured(kinked, "AB BC CD DE EA AC AD") is some(:wobbles(_))
  expect doubt_when_measured(kinked, "AB BC CD DE EA BD BE") is none
}

// Built from B-I, the corners up to F are so far out that G lands on the wrong side of H.
test "a room isn't resolved to one shape when its true shape is another" {
  truth = outline_of([
    (1, 560),
    (82, 561),
    (80, -2),
    (798, -1),
    (1600, -3),
    (1598, 2801),
    (998, 2801),
    (802, 2702),
    (603, 2798),
    (2, 2798),
  ])

  taken = samples.recorded(10, """
    BI 2292, HI 216, GH 215, DI 2801, FG 600, AJ 2233, AB 85, HJ 801, BJ 2234, BG 2424, AF 2752,
    EG 2872, DJ 2915, BE 1615, IJ 606, CD 714, EF 2800, BH 2254, CF 3188, BC 558, DE 798
    """)

  shape = find(taken) else panic("no shape")
  expect shape.doubt is not none or is_same(taken, shape.outline, truth)
}

// The true room is one of the shapes that the readings allow, so if it differs from the one that's
// reported, there has to be a doubt.
fn check_against_truth(seed: Int) -> Shape {
  var rng = random.new(seed)
  truth = samples.random_outline(edit rng)
  taken = samples.random_readings(edit rng, truth)
  shape = find(taken) else panic("no shape for seed {seed}")
  expect geometry.is_floor(shape.outline) and fit.all_hold(taken.rules(), shape.outline)
  if shape.doubt is none {
    expect is_same(taken, shape.outline, truth)

    // This follows from the above, as no sample spans 9 m, but it shares none of that code.
    for i, corner in shape.outline {
      for j, other in shape.outline {
        expect (corner - other).length().is_near((truth[i] - truth[j]).length(), 255.0)
      }
    }
  }

  shape
}

test "a room with no doubt has its true shape" (seed: u32) { _ = check_against_truth(seed) }

test "doubting every room wouldn't pass" {
  var certain = 0
  for seed in 0..300 {
    if check_against_truth(seed).doubt is none { certain += 1 }
  }

  expect certain > 100
}

// A plain model of a room whose diagonals all start at A. It lays out the triangles directly, with
// each length at one end or the other of its slack. That gives the most extreme shapes.
fn extreme_shapes(fan: Readings, slack: F64) -> List<List<Point>> {
  List.filled_by(1 << fan.lengths.size, signs => {
    var mm = Map<(Size, Size), F64>()
    for i, reading in fan.lengths {
      mm[(reading.start, reading.end)] = reading.mm
        + if ((signs >> i) & 1) == 1 { slack } else { -slack }
    }

    var outline: List<Point> = [geometry.point(0.0, 0.0), geometry.point(mm[(0, 1)], 0.0)]
    var angle = 0.0
    for corner in 2..fan.corners {
      (a, b, c) = (mm[(0, corner - 1)], mm[(0, corner)], mm[(corner - 1, corner)])
      angle += min((a * a + b * b - c * c) / (2.0 * a * b), 1.0).acos()
      outline.push(geometry.point(b * angle.cos(), b * angle.sin()))
    }

    outline
  })
}

test "as a kink flattens, the doubt begins just where the model finds a second shape" {
  var answers = Set<Bool>()
  for kink in 20..700 by 5 {
    room = outline_of([(0, 0), (2500, -kink), (6000, 0), (6100, 3000), (0, 3200)])
    fan = measure(room, "AB BC CD DE AE AC AD")
    shape = find(fan) else panic("no shape")

    // Between these two, a length is over the tolerance but still rounds to within it.
    slack = if shape.doubt is none { 5.0 } else { 5.0 + fit.overshoot }
    has_one = extreme_shapes(fan, slack).all(other => is_same(fan, shape.outline, other))
    expect (shape.doubt is none) == has_one
    answers.add(has_one)
  }

  expect answers.size == 2
}

// Each point of the saw is only measured along its own two walls, so there are 1,024 ways to fold.
test "the juts settle more folds than could be tried" {
  var corners: List<(Int, Int)> = [(0, 0), (20_000, 0)], juts = List<Size>()
  var pairs = "AB BC"
  for tooth in 0..10 {
    if tooth % 3 == 0 {
      juts.push(corners.size + 1)
    } else if tooth > 0 and tooth % 3 == 2 {
      juts.push(corners.size)
    }

    x = 20_000 - 2000 * tooth
    corners.extend([(x, 20_000), (x - 1000, if tooth % 3 == 0 { 19_600 } else { 20_400 })])
    [base, tip, next] = [2, 3, 4].map(i => Char(u8(2 * tooth + i) + 'A')) else panic("three")
    pairs.add(" A{base} B{base} {base}{tip} {tip}{next}")
  }

  corners.push((0, 20_000))
  saw = outline_of(corners)
  taken = measure(saw, "{pairs} AW BW")
  expect find(taken)?.doubt is not none

  shape = find(Readings(taken.corners, 5.0, taken.lengths, juts)) else panic("no shape")
  expect shape.doubt is none and samples.gap(shape.outline, saw) < 10.0
}
