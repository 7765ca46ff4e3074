// The floor that a table takes up once its chairs are pulled out.
import ./distance { Distance }
import ./geometry { Point, Segment, turn }
import ./shape { Shape, side_of }

spec fn side_at(corners: [Point], index: Int) -> Segment {
  require 0 <= index < corners.size

  Segment {
    from: corners[index],
    to: corners[if index < corners.size - 1 { index + 1 } else { 0 }],
  }
}

// The outline has some area, and it's all on one hand of every side. `hand` is the sign of a turn.
spec fn keeps_to(corners: [Point], hand: Int) -> Bool {
  (any index in 2..corners.size { turn(corners[0], corners[1], corners[index]) != 0 })
    and every index in 0..corners.size {
      every corner in corners {
        hand * turn(side_at(corners, index).from, side_at(corners, index).to, corner) >= 0
      }
    }
}

// Whether the corners go once around a convex polygon, in either direction. A corner may lie
// partway along a straight edge.
pub fn is_convex_outline(corners: [Point]) -> Bool {
  claim if result { keeps_to(corners, 1) or keeps_to(corners, -1) }

  direction = winding(corners)
  if direction == 0 or Set.of(corners).size < corners.size { return false }
  for index in 0..corners.size {
    side = side_of(corners, index)
    if corners.any(corner => turn(side.from, side.to, corner).sign() == -direction) { return false }
  }

  true
}

// The sign of a convex outline's turns, or 0 if it has no area.
fn winding(corners: [Point]) -> Int {
  claim -1 <= result <= 1
  claim (result != 0)
    == any index in 2..corners.size { turn(corners[0], corners[1], corners[index]) != 0 }
  claim if keeps_to(corners, 1) { result == 1 }
  claim if keeps_to(corners, -1) { result == -1 }

  prove corners.size < 2 or side_at(corners, 0) == Segment { from: corners[0], to: corners[1] }
  for index in 2..corners.size {
    direction = turn(corners[0], corners[1], corners[index]).sign()
    if direction != 0 { return direction }
  }

  0
}

// The sides of a convex outline, each of which runs so that the inside is on its positive hand.
pub fn edges_of(corners: [Point]) -> List<Segment> {
  is_backward = winding(corners) < 0
  List.filled_by(corners.size, index => {
    side = side_of(corners, index)
    if is_backward { Segment { from: side.to, to: side.from } } else { side }
  })
}

// `component * allowance / the side's length` is between the two steps.
spec fn brackets(steps: [Int; 2], component: Int, allowance: Int, side: Segment) -> Bool {
  opaque
  (near, far) = if component < 0 { (-steps[0], -steps[1]) } else { (steps[0], steps[1]) }
  squared_length = side.from.squared_distance(side.to)
  product = component * allowance
  0 <= near <= far <= near + 1
    and near * near * squared_length <= product * product <= far * far * squared_length
}

// The far corners of a side's strip, each as the whole millimeters on all sides of it.
spec fn far_corners_are_in(
  points: [Point],
  side: Segment,
  across: [Int; 2],
  down: [Int; 2],
) -> Bool {
  every dx in across {
    every dy in down {
      every end in [side.from, side.to] {
        any point in points { point.x == end.x + dx and point.y == end.y + dy }
      }
    }
  }
}

// The strip goes straight out from the side, away from the table, which is on its `hand`.
spec fn strip_is_in(points: [Point], side: Segment, hand: Int, allowance: Int) -> Bool {
  any across: [Int; 2], down: [Int; 2] {
    brackets(across, hand * (side.to.y - side.from.y), allowance, side)
      and brackets(down, hand * (side.from.x - side.to.x), allowance, side)
      and far_corners_are_in(points, side, across, down)
  }
}

spec fn strips_are_in(points: [Point], corners: [Point], hand: Int, allowances: [Size]) -> Bool {
  allowances.size <= corners.size and every index, allowance in allowances {
    strip_is_in(points, side_at(corners, index), hand, allowance)
  }
}

// The convex shape around a table and the strips that its chairs sweep as they're pulled straight
// out. `allowances[i]` is for the side that begins at `corners[i]`.
pub fn pulled_out(corners: [Point], allowances: [Size]) -> Shape {
  require allowances.size == corners.size

  claim every corner in corners { result.takes_in(corner) }

  // It takes in the far corners of every strip too, whichever way the table's corners go around.
  claim any points: List<Point> {
    (every point in points { result.takes_in(point) })
      and (not keeps_to(corners, 1) or strips_are_in(points, corners, 1, allowances))
      and (not keeps_to(corners, -1) or strips_are_in(points, corners, -1, allowances))
  }

  direction = winding(corners)
  var points = copy corners
  for index, allowance in allowances {
    invariant strips_are_in(points, corners, direction, allowances[..index])

    side = side_of(corners, index)
    across = scaled_both_ways(direction * (side.to.y - side.from.y), allowance, side)
    down = scaled_both_ways(direction * (side.from.x - side.to.x), allowance, side)
    add_far_corners(edit points, side, across, down)

    prove strip_is_in(points, side, direction, allowance)
  }

  Shape.around(points)
}

// A slanted strip ends between whole millimeters. Taking the points on all sides of each of its
// corners means that it never shrinks.
fn add_far_corners(edit points: List<Point>, side: Segment, across: [Int; 2], down: [Int; 2]) {
  claim every point in old points { points.has(point) }
  claim far_corners_are_in(points, side, across, down)

  for dx in across {
    for dy in down {
      for end in [side.from, side.to] { points.push(Point { x: end.x + dx, y: end.y + dy }) }
    }
  }
}

// `component * allowance / the side's length`, rounded toward zero and away from it.
fn scaled_both_ways(component: Int, allowance: Size, side: Segment) -> [Int; 2] {
  claim brackets(result, component, allowance, side)

  product = i128(component) * allowance
  size = Distance.from_square(product * product, side.from.squared_distance(side.to))
  [component.sign() * size.rounded_down(), component.sign() * size.rounded_up()]
}
