// The floor that a table takes up once its chairs are pulled out.
import ./distance { Distance }
import ./geometry { Point, Segment, turn }
import ./shape { Shape, side_of }

// Whether the corners go once around a convex polygon, in either direction. A corner may lie
// partway along a straight edge.
pub fn is_convex_outline(corners: [Point]) -> Bool {
  direction = winding(corners)
  if direction == 0 or Set.of(corners).size < corners.size { return false }
  for index in 0..corners.size {
    side = side_of(corners, index)
    if corners.any(corner => turn(side.from, side.to, corner).sign() == -direction) { return false }
  }

  true
}

// The sign of a convex outline's turns, or 0 if it has no area.
fn winding(corners: [Point]) -> Int {
  for index in 2..corners.size {
    direction = turn(corners[0], corners[1], corners[index]).sign()
    if direction != 0 { return direction }
  }

  0
}

// The convex shape around a table and the strips that its chairs sweep as they're pulled straight
// out. `allowances[i]` is for the side that begins at `corners[i]`.
pub fn pulled_out(corners: [Point], allowances: [Size]) -> Shape {
  require allowances.size == corners.size

  direction = winding(corners)
  var points = copy corners
  for index, allowance in allowances {
    side = side_of(corners, index)

    // A slanted strip ends between whole millimeters. Taking the points on all sides of each of its
    // corners means that it never shrinks.
    for dx in scaled_both_ways(direction * (side.to.y - side.from.y), allowance, side) {
      for dy in scaled_both_ways(direction * (side.from.x - side.to.x), allowance, side) {
        for end in [side.from, side.to] { points.push(Point { x: end.x + dx, y: end.y + dy }) }
      }
    }
  }

  Shape.around(points)
}

// `component * allowance / the side's length`, rounded toward zero and away from it.
fn scaled_both_ways(component: Int, allowance: Size, side: Segment) -> [Int; 2] {
  product = i128(component) * allowance
  size = Distance.from_square(product * product, side.from.squared_distance(side.to))
  [component.sign() * size.rounded_down(), component.sign() * size.rounded_up()]
}
