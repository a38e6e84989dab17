import ./samples { gap, l_shape, measure, outline_of }

test "a rectangle is only offered if it matches the diagonals too" {
  square = outline_of([(0, 0), (4000, 0), (4000, 3000), (0, 3000)])
  expect rectangle(measure(square, each("AB BC", "DC AD", "AB BC CD DA AC BD"))) == square
  expect rectangle(measure(square, "AB CD AC")) is none

  leaning = outline_of([(0, 0), (4000, 0), (4020, 3000), (20, 3000)])
  expect rectangle(measure(leaning, "AB BC CD DA AC")) is none
}

test "an L-shaped room is sketched as an L from its walls alone" {
  outline = guess(measure(l_shape(), "AB BC CD DE EF FA")) else panic("no sketch")
  expect gap(outline, l_shape()) < 200.0
}

test "a room with no readings has a sketch" {
  expect guess(Readings(each(3..20), 5.0, [])) is not none
}

// The two rooms have walls of the same lengths.
test "a chimney breast or a bay is sketched where its juts were noted" {
  for (depth, juts) in [(400, [Size(2), 3]), (-400, [1, 4])] {
    feature = [(0, 0), (1500, 0), (1500, depth), (2900, depth), (2900, 0)]
    room = outline_of((copy feature[..]) + [(4200, 0), (4250, 3600), (-30, 3550)])
    walls = measure(room, "AB BC CD DE EF FG GH HA")
    outline = guess(Readings(8, 5.0, walls.lengths, copy juts[..])) else panic("no sketch")
    expect gap(outline, room) < 200.0
  }
}
