import random
import ./samples { l_shape, measure, outline_of }

fn doubt_about(outline: [Point], pairs: Str) -> Doubt? {
  (find(measure(outline, pairs)) else panic("no shape")).doubt
}

test "a room that's divided into good triangles has one shape" {
  expect doubt_about(l_shape(), "AB BC CD DE EF FA DA DB DF") is none
  expect doubt_about(outline_of([(0, 0), (3000, 0), (500, 2000)]), "AB BC CA") is none
}

test "equal opposite walls don't make a room square" {
  corridor = outline_of([(0, 0), (12_000, 0), (12_000, 900), (0, 900)])
  expect doubt_about(corridor, "AB BC CD DA") is some(:too_few_triangles)
  expect doubt_about(corridor, "AB BC CD DA AC") is none
}

test "enough readings aren't enough if they're in the wrong place" {
  expect doubt_about(l_shape(), "AB BC CD DE EF FA AC BD AD AD") is some(:too_few_triangles)
}

test "a corner that could stand out or be pushed in is a doubt" {
  bay = outline_of([(0, 0), (4000, 0), (4000, 3000), (2000, 3500), (0, 3000)])
  expect doubt_about(bay, "AB BC CD DE EA AC BE") is some(:folds(_))
}

test "a triangle that's nearly flat doesn't fix its corner" {
  kinked = outline_of([(0, 0), (2000, -30), (4000, 0), (4000, 3000), (0, 3000)])
  expect doubt_about(kinked, "AB BC CD DE EA AC AD") is some(:wobbles(_))
  expect doubt_about(kinked, "AB BC CD DE EA BD BE") is none
}

// The true room is one of the shapes that the readings allow, so if it differs from the one that's
// reported, there has to be a doubt.
fn check_against_truth(seed: Int) -> Shape {
  var rng = random.new(seed)
  truth = samples.random_outline(edit rng)
  taken = samples.random_readings(edit rng, truth)
  shape = find(taken) else panic("no shape for seed {seed}")
  expect geometry.is_floor(shape.outline) and fit.all_hold(taken.rules(), shape.outline)
  if shape.doubt is none {
    expect is_same(taken, shape.outline, truth)

    // This follows from the above, as no sample spans 9 m, but it shares none of that code.
    for i, corner in shape.outline {
      for j, other in shape.outline {
        expect (corner - other).length().is_near((truth[i] - truth[j]).length(), 255.0)
      }
    }
  }

  shape
}

test "a room with no doubt has its true shape" (seed: u32) { _ = check_against_truth(seed) }

test "doubting every room wouldn't pass" {
  var certain = 0
  for seed in 0..300 {
    if check_against_truth(seed).doubt is none { certain += 1 }
  }

  expect certain > 100
}
