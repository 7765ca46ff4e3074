import ./sketch { points_of }

type Near = Int where -2000 <= it <= 2000
type Allowance = Int where 0 <= it <= 1000

test "accepts convex outlines in either direction, and no others" {
  expect is_convex_outline(points_of([(0, 0), (4, 0), (4, 4), (0, 4)]))
  expect is_convex_outline(points_of([(0, 0), (0, 2), (0, 4), (4, 0)]))

  dented = points_of([(0, 0), (4, 0), (1, 1), (0, 4)])
  bow_tie = points_of([(0, 0), (4, 4), (4, 0), (0, 4)])
  star = points_of([(0, 10), (6, -8), (-10, 3), (10, 3), (-6, -8)])
  flat = points_of([(0, 0), (1, 1), (2, 2)])
  twice_around = points_of([(0, 0), (4, 0), (0, 4), (0, 0), (4, 0), (0, 4)])
  doubles_back = points_of([(0, 0), (4, 0), (2, 0), (0, 4)])
  for outline in [dented, bow_tie, star, flat, twice_around, doubles_back] {
    expect not is_convex_outline(outline)
  }

  expect not is_convex_outline(points_of([(0, 0), (4, 0)])) and not is_convex_outline([])
}

test "chairs on the long sides make a deeper rectangle" {
  corners = points_of([(0, 0), (1800, 0), (1800, 750), (0, 750)])
  expect pulled_out(corners, [450, 0, 600, 0]).corners
    == points_of([(0, -450), (1800, -450), (1800, 1350), (0, 1350)])
}

test "chairs on two sides that meet leave a diagonal corner" {
  corners = points_of([(0, 0), (0, 10), (10, 10), (10, 0)])
  expect pulled_out(corners, [4, 0, 0, 4]).corners
    == points_of([(-4, 0), (0, -4), (10, -4), (10, 10), (-4, 10)])
}

// Whether the point is inside the shape, give or take the error of floats.
fn covers(outline: Shape, x: F64, y: F64) -> Bool {
  if outline.corners.size < 3 { return false }
  for index in 0..outline.corners.size {
    side = side_of(outline.corners, index)
    across = F64(side.to.x - side.from.x) * (y - F64(side.from.y))
      - F64(side.to.y - side.from.y) * (x - F64(side.from.x))
    if across < -1e-6 { return false }
  }

  true
}

// `is_reversed` says that the corners make negative turns.
fn expect_whole_allowance(corners: [Point], allowances: [Size], is_reversed: Bool) {
  expect is_convex_outline(corners)
  outline = pulled_out(corners, allowances)

  var exact = List<(F64, F64)>()
  for index, allowance in allowances {
    side = side_of(corners, index)
    angle = F64(side.to.y - side.from.y).atan2(F64(side.to.x - side.from.x))
      + (if is_reversed { 90.0 } else { -90.0 }).to_radians()
    for end in [side.from, side.to] {
      for out in [0.0, F64(allowance)] {
        exact.push((F64(end.x) + out * angle.cos(), F64(end.y) + out * angle.sin()))
      }
    }
  }

  expect exact.all(((x, y)) => covers(outline, x, y))
  expect outline.corners.all(corner => {
    exact.any(((x, y)) => (F64(corner.x) - x).hypot(F64(corner.y) - y) < 1.5)
  })
}

test "chairs get their whole allowance, and under 1.5 mm more" (
  pairs: [(Near, Near); 4],
  drawn: [Allowance; 4],
  is_reversed: Bool,
) {
  hull = Shape.around(pairs.map(((x, y)) => Point { x, y })).corners
  if hull.size < 3 { return }
  corners = if is_reversed { hull.reversed() } else { hull }
  allowances = List.filled_by(corners.size, index => Size(drawn[index]))
  expect_whole_allowance(corners, allowances, is_reversed)
}

test "chairs at a round table get their whole allowance" {
  count = each(8, 16, 36, 72)
  corners = List.filled_by(count, index => {
    angle = (360.0 * F64(index) / F64(count)).to_radians()
    Point {
      x: (900.0 * angle.cos()).round().to_int() else panic("too far"),
      y: (900.0 * angle.sin()).round().to_int() else panic("too far"),
    }
  })

  expect_whole_allowance(corners, List.filled(count, Size(500)), false)
}
