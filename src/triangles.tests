import random
import ./sketch
import ./samples { gap, l_shape, measure, outline_of }

fn outlines(readings: Readings) -> List<List<Point>> {
  built = build(readings, best_order(readings))
  expect built.is_complete
  built.outlines
}

test "an L-shaped room is built from its triangles" {
  diagonals = each("AC AD AE", "DA DB DF", "AC AD DF", "AC AD AE BD DF")
  found = outlines(measure(l_shape(), "AB BC CD DE EF FA {diagonals}"))
  expect found.size == 1 and gap(found[0], l_shape()) < 3.0
}

test "a corner that's measured from two unconnected corners has two places" {
  // There's no reading from C to E, so D could stand out or be pushed in.
  out = outline_of([(0, 0), (4000, 0), (4000, 3000), (2000, 3500), (0, 3000)])
  pushed_in = outline_of([(0, 0), (4000, 0), (4000, 3000), (2000, 2500), (0, 3000)])
  found = outlines(measure(out, "AB BC CD DE EA AC BE"))
  expect found.size == 2
  expect [out, pushed_in].all(room => found.any(outline => gap(outline, room) < 3.0))

  expect outlines(measure(out, "AB BC CD DE EA AC BE {each("CE", "AD")}")).size == 1
}

test "corners that no triangle holds are counted" {
  expect best_order(measure(l_shape(), "AB BC CD DE EF FA AC AD AE")).loose == 0
  expect best_order(measure(l_shape(), "AB BC CD DE EF FA DB DF")).loose == 1
  expect best_order(measure(l_shape(), "")).loose == 5
}

test "lengths that can't make a triangle give no outline" {
  lengths = [(0, 1, 1000.0), (1, 2, 1000.0), (2, 0, 2016.0)]
  impossible =
    Readings(3, 5.0, lengths.map(((start, end, mm)) => readings.Reading { start, end, mm }))
  expect outlines(impossible).is_empty()
}

test "a diagonal that would pass through a wall gives no outline" {
  expect outlines(measure(l_shape(), "AB BC CD DE EF FA AC AD AE BF")).is_empty()
}

test "a room with loose corners gets some outlines, but not all" {
  partly = measure(l_shape(), each("AB BC CD DE EF FA DB", "AB DE", ""))
  built = build(partly, best_order(partly))
  expect not built.is_complete and not built.outlines.is_empty()
}

fn has_outline(seed: Int) -> Bool {
  var rng = random.new(seed)
  taken = samples.random_readings(edit rng, samples.random_outline(edit rng))
  sketch.guess(taken) is not none or not build(taken, best_order(taken)).outlines.is_empty()
}

test "honest readings of any room give an outline" (seed: u32) { expect has_outline(seed) }

// In the first three, a reading grazes a corner. The last has no reading of its first wall.
expect has_outline(each(4815, 12161, 15962, 24442))

test "a part that triangles hold is impossible or not, whatever the loose corners do" {
  expect has_impossible_part(
    samples.recorded(
      6,
      each("AB 1000, DE 1000, EF 1000, DF 2016", "AB 3000, BC 4000, AC 5000, DE 1000, ED 1011"),
    )
  )

  expect not has_impossible_part(
    samples.recorded(
      6,
      each("AB 1000, DE 1000, EF 1000, DF 2014", "AB 3000, BC 4000, AC 5000, DE 1000, ED 1010"),
    )
  )
}

// In the first, E-F-I is flat, and is placed early. In the second, three corners are loose.
test "honest readings give an outline, even if few ways to place the corners lead to one" {
  taken = each(
    samples.recorded(10, """
      DH 4865, FG 366, AJ 3898, BC 438, AB 589, AE 4298, BD 1518, EI 1281, IJ 802, AF 4060,
      HI 356, GI 597, FI 356, BE 4053, EF 919, DF 4444, CD 1477, CE 4472, FH 524
      """),
    samples.recorded(8, """
      CD 6009, BG 5686, GH 363, BF 5729, DE 699, BD 6244, AC 6243, BC 1645, AG 689, CG 5752,
      CE 6056, AB 6031
      """),
  )

  expect not build(taken, best_order(taken)).outlines.is_empty()
}
