import random
import ./geometry { Point }
import ./samples { gap, measure, outline_of }

fn kitchen() -> List<Point> { outline_of([(0, 0), (4200, 0), (4350, 3100), (-80, 2950)]) }

// Adds an error to some readings, which are given by their positions.
fn misread(readings: Readings, errors: [(Int, F64)]) -> Readings {
  var tapes = copy readings.tapes
  for (i, error) in errors { tapes[i].mm += error }
  with_only(readings, tapes)
}

test "good readings leave no suspects" {
  found = survey(measure(kitchen(), "AB BC CD DA AC BD"))
  expect found.suspects.is_empty() and found.shape.doubt is none
}

test "if any of six readings could be the wrong one, the shape is in doubt" {
  found = survey(misread(measure(kitchen(), "AB BC CD DA AC BD"), [(each(0..6), 200.0)]))
  expect found.suspects.size == 6 and found.trusted.tapes.size == 5
  expect found.shape.doubt is some(:conflict)
}

test "measuring the wrong one again settles it, even though the old reading is kept" {
  taken = misread(measure(kitchen(), "AB BC CD DA AC BD AB"), [(0, 200.0)])
  found = survey(taken)
  expect found.suspects == [taken.tapes[0]] and found.shape.doubt is none
  expect gap(found.shape.outline, kitchen()) < 2.0
}

test "two readings of one wall only put its shape in doubt if they're far apart" {
  twice = measure(kitchen(), "AB BC CD DA AC AB")
  expect survey(misread(twice, [(0, 10.0)])).suspects.is_empty()

  near = survey(misread(twice, [(0, 11.0)]))
  expect near.suspects.size == 2 and near.shape.doubt is none
  expect survey(misread(twice, [(0, 100.0)])).shape.doubt is some(:conflict)
}

test "two mistakes are found if there are readings to spare" {
  taken = measure(kitchen(), "AB BC CD DA AC BD AB BC CD DA AC BD")
  found = survey(misread(taken, [(0, 90.0), (4, -900.0)]))
  expect found.suspects.size == 2 and found.shape.doubt is none
  expect gap(found.shape.outline, kitchen()) < 2.0
}

test "with more mistakes than that, the shape is in doubt" {
  taken = measure(kitchen(), "AB BC CD DA AC BD AB BC CD DA AC BD")
  found = survey(misread(taken, [(6, 90.0), (7, 500.0), (8, -900.0)]))
  expect found.trusted.tapes.size == 9 and found.shape.doubt is some(:conflict)
}

test "a wall that's longer than all the others together is a conflict" {
  found = survey(misread(measure(kitchen(), "AB BC CD DA"), [(0, 38_000.0)]))
  expect found.suspects.size == 4 and found.shape.doubt is some(:conflict)
}

fn check_one_mistake(seed: Int) {
  var rng = random.new(seed)
  truth = samples.random_outline(edit rng)
  honest = samples.random_readings(edit rng, truth)
  if honest.tapes.is_empty() { return }
  wrong = rng.below(honest.tapes.size)
  taken = misread(honest, [(wrong, F64(rng.between(20, 2000)))])
  found = survey(taken)
  if found.suspects.is_empty() { return }  // No other reading contradicts it.

  expect found.suspects.has(taken.tapes[wrong])
  expect found.trusted.tapes.size == taken.tapes.size - 1

  // Each explanation is the same as the one that's shown, and the truth is the same as one of them.
  if found.shape.doubt is none {
    expect shapes.is_same(Readings(truth.size, 20.0, []), found.shape.outline, truth)
  }
}

test "a mistake that causes a conflict is among the suspects" (seed: u32) {
  check_one_mistake(seed)
}
