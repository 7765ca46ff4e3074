import math { tau }
import random
import ./distance { Distance }
import ./sketch { points_of, shape_of }

// So few places that shapes often touch, overlap or line up.
type Small = Int where -6 <= it <= 6
type Cloud = List<(Small, Small)> where 1 <= it.size <= 6

fn rectangle(left: Int, top: Int, right: Int, bottom: Int) -> Shape {
  shape_of([(left, top), (right, top), (right, bottom), (left, bottom)])
}

// The gap between two hulls is the widest empty strip between the two sets of points. That strip
// runs along or across a line through two of the points. This knows nothing of hulls or sides.
fn widest_strip(first: [Point], second: [Point]) -> Distance {
  var widest = Distance.zero()
  points = first + second
  for a in points {
    for b in points {
      for (dx, dy) in [(b.x - a.x, b.y - a.y), (a.y - b.y, b.x - a.x)] {
        start = first.map(point => point.x * dx + point.y * dy).max() else panic("no points")
        end = second.map(point => point.x * dx + point.y * dy).min() else panic("no points")
        if end <= start { continue }
        strip = Distance.from_square(i128(end - start) * (end - start), dx * dx + dy * dy)
        if widest.is_less_than(strip) { widest = strip }
      }
    }
  }

  widest
}

test "a gap is exactly the widest empty strip" (first: Cloud, second: Cloud, shift: Small) {
  near = first.map(((x, y)) => Point { x, y })
  far = second.map(((x, y)) => Point { x: x + 2 * shift, y })
  measured = Shape.around(near).span_to(Shape.around(far)).length
  expected = widest_strip(near, far)
  expect not measured.is_less_than(expected) and not expected.is_less_than(measured)
}

// The points of a circle, an oval or a part of one, at any tilt, in a cell of a grid of 1 km.
fn curved_outline(edit rng: random.Rng, count: Size, column: Int, row: Int) -> List<Point> {
  (long, tilt) = (F64(rng.between(50_000, 400_000)), tau * rng.float())
  short = long / F64(rng.between(1, 3))
  sweep = tau / F64(rng.between(1, 3))
  List.filled_by(count, index => {
    angle = sweep * F64(index) / F64(count)
    (x, y) = (long * angle.cos(), short * angle.sin())
    Point {
      x: column * 1_000_000 + ((x * tilt.cos() - y * tilt.sin()).to_int() else panic("too far")),
      y: row * 1_000_000 + ((x * tilt.sin() + y * tilt.cos()).to_int() else panic("too far")),
    }
  })
}

test "a gap between curved shapes is exactly the widest empty strip" (seed: u64) {
  var rng = random.new(seed)
  near = curved_outline(edit rng, 24, 0, 0)
  (column, row) = (rng.between(-1, 1), rng.between(-1, 1))
  far = curved_outline(edit rng, 24, column, row)
  measured = Shape.around(near).span_to(Shape.around(far)).length
  expected = widest_strip(near, far)
  expect not measured.is_less_than(expected) and not expected.is_less_than(measured)
}

test "gaps between shapes of many corners are quick to measure" {
  set_time_limit(40s)  // Trying every corner against every side takes twice this.
  var rng = random.new(each(1, 2))
  shapes = List.filled_by(49, index => {
    Shape.around(curved_outline(edit rng, 1000, index % 7 * 5, index / 7 * 5))
  })

  for index, shape in shapes {
    for other in shapes[..index] { expect not shape.span_to(other).length.is_zero() }
  }
}

test "measures diagonally between corners" {
  span = rectangle(0, 0, 100, 100).span_to(rectangle(130, 140, 200, 200))
  expect span.length.whole == 2500 and span.middle().rounded() == Point { x: 115, y: 120 }
}

test "shapes that cross or nest have no gap" {
  expect rectangle(0, 40, 100, 60).span_to(rectangle(40, 0, 60, 100)).length.is_zero()
  expect rectangle(0, 0, 100, 100).span_to(rectangle(40, 40, 60, 60)).length.is_zero()
  expect shape_of([(50, 50)]).span_to(rectangle(0, 0, 100, 100)).length.is_zero()
}

test "a hull drops inner, repeated and in-line points" {
  hull = shape_of([(4, 4), (0, 0), (2, 0), (1, 1), (4, 0), (0, 4), (4, 4)])
  expect hull.corners == points_of([(0, 0), (4, 0), (4, 4), (0, 4)])
  expect shape_of([(2, 2), (0, 0), (1, 1)]).corners == points_of([(0, 0), (2, 2)])
}
