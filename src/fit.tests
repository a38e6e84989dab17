import ./geometry { point }

fn about(start: Size, end: Size, mm: F64) -> Rule {
  Rule { start, end, axis: :direct, low: mm - 5.0, high: mm + 5.0 }
}

fn rough_square() -> List<Point> {
  [point(0.0, 0.0), point(900.0, 50.0), point(1100.0, 800.0), point(-70.0, 1000.0)]
}

fn rectangle_rules(second_diagonal: F64) -> List<Rule> {
  [
    about(0, 1, 4000.0),
    about(1, 2, 3000.0),
    about(2, 3, 4000.0),
    about(3, 0, 3000.0),
    about(0, 2, 5000.0),
    about(1, 3, second_diagonal),
  ]
}

test "a rough start is pulled to the middle of every range" {
  points = center(rough_square(), rectangle_rules(5000.0)) else panic("no fit")
  expect geometry.area(points).is_near(12_000_000.0, 2000.0)
}

// Four walls that are 5 long and a diagonal that's 5 short add 19 to the other, which has its
// own 5.
test "it uses all of the slack that the rules have, and no more" {
  expect satisfy(rough_square(), rectangle_rules(5023.0)) is not none
  expect satisfy(rough_square(), rectangle_rules(5026.0)) is none
}

// Their mean is 4002.5, which is too far from the last.
test "it meets limits that least squares would miss" {
  rules = [4000.0, 4000.0, 4000.0, 4010.0].map(mm => about(0, 1, mm))
  points = center(rough_square(), rules) else panic("no fit")
  expect distance(points[0], points[1]).is_near(4005.0, overshoot)
  expect points[2..] == rough_square()[2..]
}

test "a point can be placed along and across a line" {
  rules = [
    Rule { start: 0, end: 2, axis: :along(0, 1), low: 600.0, high: 600.0 },
    Rule { start: 0, end: 2, axis: :across(0, 1), low: -300.0, high: -300.0 },
  ]

  points = satisfy(rough_square(), rules) else panic("no fit")
  local = geometry.Frame(points[0], points[1]).to_local(points[2])
  expect distance(local, point(600.0, -300.0)) < hair
}

test "a body slides and turns to meet a rule, and is never bent for one" {
  start = rough_square() + [point(3000.0, 0.0), point(3000.0, 2000.0)]
  bodies = [Body { pivot: 2, handle: 0, points: [0, 1, 2, 3] }]
  rules = [about(4, 5, 2000.0), about(1, 4, 1500.0), about(2, 5, 900.0), about(3, 4, 2500.0)]
  points = center(start, rules, bodies) else panic("no fit")
  for i in 0..4 {
    for j in 0..i {
      expect distance(points[i], points[j]).is_near(distance(start[i], start[j]), 1e-9)
    }
  }

  expect satisfy(start, [about(0, 1, 1000.0)], bodies) is none
}
