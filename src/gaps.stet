// The gaps between obstacles, from the narrowest up.
import ./distance { Distance }
import ./geometry { ExactPoint, Point }
import ./rings { Link }
import ./shape { Shape }

// `link` holds the indexes of the two shapes, lower first.
pub data Gap { link: Link, width: Distance, middle: ExactPoint }

// Every gap that's narrower than `reach`, including those between shapes that touch.
pub fn narrower_than(reach: Distance, shapes: [Shape]) -> List<Gap> {
  left_to_right =
    List.filled_by(shapes.size, index => Size(index)).sorted_by(index => shapes[index].bounds.low.x)
  millimeters = reach.rounded_up()
  var gaps = List<Gap>()
  for position, left in left_to_right {
    bounds = shapes[left].bounds
    for right in left_to_right[position + 1..] {
      if shapes[right].bounds.low.x - bounds.high.x >= millimeters { break }
      if bounds.squared_distance(shapes[right].bounds) > reach.whole { continue }
      span = shapes[left].span_to(shapes[right])
      if not span.length.is_less_than(reach) { continue }
      link = Link { first: min(left, right), second: max(left, right) }
      gaps.push(Gap { link, width: span.length, middle: span.middle() })
    }
  }

  gaps.sort_with((a, b) => a.width.is_less_than(b.width))
  gaps
}

// Whether a ray that runs from `start` toward +x crosses the gap's link an odd number of times.
//
// The link is drawn from one shape's first corner to the middle of the gap, and on to the other's
// first corner. So links join up into closed curves. And since the shapes are convex, the whole
// link is within half the gap's width of them, where the middle of a wider footprint can never be.
// `start` has to be a place where such a footprint fits, which keeps it off the link.
pub fn Gap.is_crossed_by_ray(self, start: Point, shapes: [Shape]) -> Bool {
  ray_crosses(start, shapes[@link.first].corners[0], @middle)
    != ray_crosses(start, shapes[@link.second].corners[0], @middle)
}

// An end that's level with the ray counts as being on its low side, so that a curve which passes
// through the ray at a corner is counted once.
fn ray_crosses(start: Point, corner: Point, middle: ExactPoint) -> Bool {
  middle_y = middle.y - i128(start.y) * middle.scale
  if (corner.y > start.y) == (middle_y > 0) { return false }

  middle_x = middle.x - i128(start.x) * middle.scale
  turn = (corner.x - start.x) * middle_y - (corner.y - start.y) * middle_x
  (turn > 0) == (middle_y > 0)
}
