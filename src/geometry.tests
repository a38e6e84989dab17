import ./samples { outline_of }

// Its corners are right angles, so its area is exact.
fn square_l() -> List<Point> {
  outline_of([(0, 0), (6000, 0), (6000, 2000), (3000, 2000), (3000, 5000), (0, 5000)])
}

test "an L-shaped room has the area of its two rectangles" {
  expect area(square_l()) == 21_000_000.0 and area(square_l().reversed()) == -21_000_000.0
  expect longest_span(square_l()) == (1, 5)
}

test "a triangle stands on the left of its base" {
  top = apex(point(1000.0, 0.0), point(1000.0, 4000.0), 3000.0, 5000.0)
  expect top == point(-2000.0, 0.0)
}

test "a frame converts both ways" {
  frame = Frame(point(10.0, 20.0), point(10.0, 25.0))
  expect frame.to_local(point(7.0, 24.0)) == point(4.0, 3.0)
  expect frame.to_world(point(4.0, 3.0)) == point(7.0, 24.0)
}

test "a floor runs counterclockwise, and its walls neither cross nor touch" {
  expect is_floor(square_l()) and not is_floor(square_l().reversed())
  expect is_floor(outline_of([(0, 0), (100, 0), (200, 0), (300, 0), (100, 100)]))
  expect not is_floor(outline_of([(0, 0), (900, 0), (100, 300), (200, 300)]))
  expect not is_floor(outline_of([(0, 0), (900, 0), (900, 900), (400, 0), (0, 900)]))
}

test "a tape can't be pulled around a corner" {
  expect can_pull_tape(square_l(), 0, 3, hair) and can_pull_tape(square_l(), 0, 1, hair)
  expect not can_pull_tape(square_l(), 2, 4, 50.0)  // This one is all outside.
  expect not can_pull_tape(square_l(), 2, 5, 50.0)
}

test "a tape may graze a wall that bulges by less than the slack" {
  bulging = outline_of([(0, 0), (2000, 20), (4000, 0), (2000, 3000)])
  expect can_pull_tape(bulging, 0, 2, 50.0) and not can_pull_tape(bulging, 0, 2, hair)
}
