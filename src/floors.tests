import ./geometry { point }

fn outline(corners: [(F64, F64)]) -> List<Position> {
  corners.map(((x, y)) => Position.near(point(x, y)))
}

fn box(left: F64, bottom: F64, right: F64, top: F64) -> List<Position> {
  outline([(left, bottom), (right, bottom), (right, top), (left, top)])
}

type Line = Int where -4 <= it <= 4
type Extent = Int where 1 <= it <= 8
data Box { x: Line, y: Line, width: Extent, depth: Extent }

// Turning by a 3-4-5 triangle keeps every corner on a whole millimeter.
fn Box.outline(self, is_turned: Bool) -> List<Position> {
  (cos, sin) = if is_turned { (400, 300) } else { (500, 0) }
  corners = [(@x, @y), (@x + @width, @y), (@x + @width, @y + @depth), (@x, @y + @depth)]
  outline(corners.map(((x, y)) => (F64(x * cos - y * sin), F64(x * sin + y * cos))))
}

test "two rectangles share the product of what their sides share" (
  a: Box,
  b: Box,
  is_turned: Bool,
) {
  width = max(min(a.x + a.width, b.x + b.width) - max(a.x, b.x), 0)
  depth = max(min(a.y + a.depth, b.y + b.depth) - max(a.y, b.y), 0)
  expect shared_mm2(a.outline(is_turned), b.outline(is_turned)) == width * depth * 500 * 500
}

test "floor may be shared in several pieces" {
  horseshoe = outline([
    (0.0, 0.0),
    (70.0, 0.0),
    (70.0, 20.0),
    (20.0, 20.0),
    (20.0, 50.0),
    (70.0, 50.0),
    (70.0, 70.0),
    (0.0, 70.0),
  ])

  expect shared_mm2(horseshoe, box(40.0, 10.0, 50.0, 90.0)) == 300
  expect shared_mm2(horseshoe, box(20.0, 20.0, 90.0, 50.0)) == 0
  expect shared_mm2(horseshoe, horseshoe) == 3400
}

test "half a square millimeter is rounded up, however far it is from the origin" {
  far = each(0.0, 9.9e7, -9.9e7)
  square = box(far, far, far + 500.0, far + 600.0)
  for (spike, mm2) in [(0.0, 250_000), (9.9, 250_000), (10.0, 250_001)] {
    corners = [(-9.0, 0.0), (500.0, 0.0), (500.0, 500.0), (0.1, 500.0), (0.0, 500.0 + spike)]
    expect shared_mm2(square, outline(corners.map(((x, y)) => (far + x, far + y)))) == mm2
  }
}

test "outlines may be as large as a plan" {
  rising = outline([(-1e8, -1e8), (1e8, -1e8), (1e8, 1e8)])
  falling = outline([(-1e8, -1e8), (1e8, -1e8), (-1e8, 1e8)])
  expect shared_mm2(rising, falling) == 10_000_000_000_000_000
}
