// The gaps between obstacles, from the narrowest up.
import ./distance { Distance, Ratio }
import ./geometry { ExactPoint, Point, Span, is_product_less }
import ./rings { Link }
import ./shape { Bounds, Shape }

// `link` holds the indexes of the two shapes, lower first.
pub data Gap { link: Link, width: Distance, middle: ExactPoint }

// Several spans may be the shortest, so a gap is always measured from the shape that's listed
// first.
spec fn span_between(shapes: [Shape], a: Int, b: Int) -> Span {
  require 0 <= a < shapes.size and 0 <= b < shapes.size

  shapes[min(a, b)].span_to(shapes[max(a, b)])
}

// The square of the gap between two of the shapes.
pub spec fn gap_between(shapes: [Shape], a: Int, b: Int) -> Ratio {
  require 0 <= a < shapes.size and 0 <= b < shapes.size

  span_between(shapes, a, b).length.square()
}

pub spec fn Gap.is_true(self, shapes: [Shape]) -> Bool {
  if not (@link.first < @link.second < shapes.size) { return false }
  span = span_between(shapes, @link.first, @link.second)
  @width == span.length
    and @middle.x == span.from.x + span.to.x
    and @middle.y == span.from.y + span.to.y
    and @middle.scale == 2 * span.from.scale
}

// The gap between two of the shapes is in the list, unless it's at least `cutoff`.
pub spec fn accounts_for(gaps: [Gap], cutoff: Distance, shapes: [Shape], a: Int, b: Int) -> Bool {
  require 0 <= a < shapes.size and 0 <= b < shapes.size

  not gap_between(shapes, a, b).is_under(cutoff.square())
    or any gap in gaps { gap.link.first == min(a, b) and gap.link.second == max(a, b) }
}

pub spec fn are_in_order(gaps: [Gap]) -> Bool {
  gaps.sorted((a, b) => a.width.square().is_under(b.width.square()))
}

// Every gap that's narrower than `cutoff`, including those between shapes that touch.
pub fn narrower_than(cutoff: Distance, shapes: [Shape]) -> List<Gap> {
  claim every gap in result {
    gap.is_true(shapes) and gap.width.square().is_under(cutoff.square())
  }

  claim every b in 0..shapes.size {
    every a in 0..b { accounts_for(result, cutoff, shapes, a, b) }
  }

  claim are_in_order(result)

  order = left_to_right(shapes)
  millimeters = cutoff.rounded_up()
  var gaps = List<Gap>()
  for position, left in order {
    bounds = shapes[left].bounds
    for next in position + 1..order.size {
      invariant every gap in gaps {
        gap.is_true(shapes) and gap.width.square().is_under(cutoff.square())
      }

      invariant every i in 0..position {
        every j in i + 1..order.size { accounts_for(gaps, cutoff, shapes, order[i], order[j]) }
      }

      invariant every j in position + 1..next { accounts_for(gaps, cutoff, shapes, left, order[j]) }

      right = order[next]
      if shapes[right].bounds.low.x - bounds.high.x >= millimeters {
        prove every j in next..order.size {
          accounts_for(gaps, cutoff, shapes, left, order[j])
        } by {
          too_far_right(shapes, left, order[j], cutoff, millimeters)
        }

        break
      }

      if bounds.squared_distance(shapes[right].bounds) > cutoff.whole {
        proof too_far_apart(shapes, left, right, cutoff)
        continue
      }

      link = Link { first: min(left, right), second: max(left, right) }
      span = shapes[link.first].span_to(shapes[link.second])
      if not span.length.is_less_than(cutoff) { continue }
      gaps.push(Gap { link, width: span.length, middle: span.middle() })
    }
  }

  prove every b in 0..shapes.size {
    every a in 0..b { accounts_for(gaps, cutoff, shapes, a, b) }
  }

  gaps.sort_with((a, b) => a.width.is_less_than(b.width))
  gaps
}

// The shapes' indexes, in the order of their left edges.
fn left_to_right(shapes: [Shape]) -> List<Size> {
  claim every index in result { index < shapes.size }
  claim every index in 0..shapes.size { result.has(index) }
  claim every j in 0..result.size {
    every i in 0..j {
      result[i] != result[j] and shapes[result[i]].bounds.low.x <= shapes[result[j]].bounds.low.x
    }
  }

  List.filled_by(shapes.size, index => Size(index)).sorted_by(index => shapes[index].bounds.low.x)
}

proof fn too_far_apart(shapes: [Shape], a: Int, b: Int, cutoff: Distance) {
  require 0 <= a < shapes.size and 0 <= b < shapes.size
  require shapes[a].bounds.squared_distance(shapes[b].bounds) > cutoff.whole
  claim not gap_between(shapes, a, b).is_under(cutoff.square())

  prove not span_between(shapes, a, b).length.is_less_than(cutoff)
}

proof fn too_far_right(shapes: [Shape], a: Int, b: Int, cutoff: Distance, millimeters: Size) {
  require 0 <= a < shapes.size and 0 <= b < shapes.size
  require shapes[b].bounds.low.x - shapes[a].bounds.high.x >= millimeters
  require millimeters * millimeters * cutoff.denominator >= cutoff.numerator()
  claim not gap_between(shapes, a, b).is_under(cutoff.square())

  spec length = span_between(shapes, a, b).length
  prove length.whole >= millimeters * millimeters
  prove not length.is_less_than(cutoff)
}

// Whether a ray that runs from `start` toward +x crosses the gap's link an odd number of times.
//
// The link is drawn from one shape's first corner to the middle of the gap, and on to the other's
// first corner. So links join up into closed curves. And since the shapes are convex, the whole
// link is within half the gap's width of them, where the middle of a wider footprint can never be.
// `start` has to be a place where such a footprint fits, which keeps it off the link.
pub fn Gap.is_crossed_by_ray(self, start: ExactPoint, shapes: [Shape]) -> Bool {
  claim if @is_true(shapes) {
    result == is_crossed(shapes, @link.first, @link.second, start)
  }

  ray_crosses(start, shapes[@link.first].corners[0], @middle)
    != ray_crosses(start, shapes[@link.second].corners[0], @middle)
}

// The levels from which a ray might cross a link. Most rays are at none of them, and comparing
// levels is much quicker than the exact test.
pub data Levels { low: i32, high: i32 }

pub fn Levels.has(self, level: Int) -> Bool { @low <= level <= @high }

pub spec fn Levels.cover(self, gap: Gap, shapes: [Shape]) -> Bool {
  gap.is_true(shapes)
    and @has(shapes[gap.link.first].corners[0].y)
    and @has(shapes[gap.link.second].corners[0].y)
    and @low * gap.middle.scale <= gap.middle.y < (@high + 1) * gap.middle.scale
}

pub fn Gap.levels(self, shapes: [Shape]) -> Levels {
  claim if @is_true(shapes) { result.cover(self, shapes) }

  (first, second) = (shapes[@link.first].corners[0].y, shapes[@link.second].corners[0].y)
  middle = @middle.level()
  Levels { low: i32(min(middle, min(first, second))), high: i32(max(middle, max(first, second))) }
}

// An end that's level with the ray counts as being on its low side, so that a curve which passes
// through the ray at a corner is counted once.
fn ray_crosses(start: ExactPoint, corner: Point, middle: ExactPoint) -> Bool {
  claim result == is_leg_to_crossed(corner, middle.x, middle.y, middle.scale, start)

  corner_y = i128(corner.y) * start.scale - start.y
  ends_high = is_product_less(start.y, middle.scale, middle.y, start.scale)
  if (corner_y > 0) == ends_high { return false }

  corner_x = i128(corner.x) * start.scale - start.x
  run = middle.x - i128(corner.x) * middle.scale
  rise = middle.y - i128(corner.y) * middle.scale
  is_product_less(corner_y, run, corner_x, rise) == ends_high
}

// The same, for any two of the shapes.
pub spec fn is_crossed(shapes: [Shape], a: Int, b: Int, start: ExactPoint) -> Bool {
  require 0 <= a < shapes.size and 0 <= b < shapes.size

  span = span_between(shapes, a, b)
  is_leg_crossed(shapes[a].corners[0], span, start)
    != is_leg_crossed(shapes[b].corners[0], span, start)
}

// The leg runs from the corner to the middle of the span.
spec fn is_leg_crossed(corner: Point, span: Span, start: ExactPoint) -> Bool {
  is_leg_to_crossed(
    corner,
    span.from.x + span.to.x,
    span.from.y + span.to.y,
    2 * span.from.scale,
    start,
  )
}

// This one runs to (x / scale, y / scale). With `start` as the origin, it meets the x axis on the
// right if its moment has the sign of its rise.
spec fn is_leg_to_crossed(corner: Point, x: Int, y: Int, scale: Int, start: ExactPoint) -> Bool {
  opaque
  (corner_x, corner_y) = (corner.x * start.scale - start.x, corner.y * start.scale - start.y)
  (middle_x, middle_y) = (x * start.scale - start.x * scale, y * start.scale - start.y * scale)
  moment = corner_x * middle_y - corner_y * middle_x
  (corner_y <= 0 < middle_y and moment > 0) or (middle_y <= 0 < corner_y and moment <= 0)
}

pub proof fn missed_at_other_levels(
  levels: Levels,
  gap: Gap,
  shapes: [Shape],
  start: ExactPoint,
  level: Int,
) {
  require levels.cover(gap, shapes) and level * start.scale <= start.y < (level + 1) * start.scale
  claim levels.has(level) or not is_crossed(shapes, gap.link.first, gap.link.second, start)

  if not levels.has(level) {
    leg_is_missed(levels, shapes[gap.link.first].corners[0], gap.middle, start, level)
    leg_is_missed(levels, shapes[gap.link.second].corners[0], gap.middle, start, level)
  }
}

proof fn leg_is_missed(
  levels: Levels,
  corner: Point,
  middle: ExactPoint,
  start: ExactPoint,
  level: Int,
) {
  require levels.has(corner.y)
    and levels.low * middle.scale <= middle.y < (levels.high + 1) * middle.scale
  require not levels.has(level) and level * start.scale <= start.y < (level + 1) * start.scale
  claim not is_leg_to_crossed(corner, middle.x, middle.y, middle.scale, start)

  if level < levels.low {
    same_hand(levels.low, levels.high + 1, middle.y, middle.scale, start.y, start.scale)
  } else {
    prove middle.y * start.scale
      <= (levels.high + 1) * start.scale * middle.scale
      <= start.y * middle.scale
  }
}

// From outside the bounds, a ray either passes right through them or misses them. This says whether
// it passes through, and has the shape's first corner on its high side.
pub spec fn is_passed_high(shape: Shape, start: ExactPoint, bounds: Bounds) -> Bool {
  opaque
  start.x < bounds.low.x * start.scale and start.y < shape.corners[0].y * start.scale
}

pub proof fn crossed_from_outside(
  shapes: [Shape],
  a: Int,
  b: Int,
  start: ExactPoint,
  bounds: Bounds,
) {
  require 0 <= a < shapes.size and 0 <= b < shapes.size
  require bounds.holds_all(shapes) and not start.is_between(bounds.low, bounds.high)
  claim is_crossed(shapes, a, b, start)
    == (is_passed_high(shapes[a], start, bounds) != is_passed_high(shapes[b], start, bounds))

  spec span = span_between(shapes, a, b)
  prove span.from.is_between(bounds.low, bounds.high)
      and span.to.is_between(bounds.low, bounds.high) by {
    // Either end may be on either shape.
    stays_in_bounds(shapes[a], span.from, bounds)
    stays_in_bounds(shapes[b], span.from, bounds)
    stays_in_bounds(shapes[a], span.to, bounds)
    stays_in_bounds(shapes[b], span.to, bounds)
  }

  leg_from_outside(shapes[a].corners[0], span, start, bounds)
  leg_from_outside(shapes[b].corners[0], span, start, bounds)
}

proof fn stays_in_bounds(shape: Shape, point: ExactPoint, bounds: Bounds) {
  require bounds.has(shape.bounds.low) and bounds.has(shape.bounds.high)
  claim if shape.is_in_bounds(point) { point.is_between(bounds.low, bounds.high) }
}

proof fn leg_from_outside(corner: Point, span: Span, start: ExactPoint, bounds: Bounds) {
  spec (x, y) = (span.from.x + span.to.x, span.from.y + span.to.y)
  spec scale = 2 * span.from.scale

  require span.from.is_between(bounds.low, bounds.high)
    and span.to.is_between(bounds.low, bounds.high)
  require bounds.has(corner) and not start.is_between(bounds.low, bounds.high)

  claim is_leg_crossed(corner, span, start)
    == (start.x < bounds.low.x * start.scale
      and (start.y < corner.y * start.scale) != (start.y * scale < y * start.scale))

  same_hand(bounds.low.x, bounds.high.x, corner.x, 1, start.x, start.scale)
  same_hand(bounds.low.y, bounds.high.y, corner.y, 1, start.y, start.scale)
  same_hand(bounds.low.x, bounds.high.x, x, scale, start.x, start.scale)
  same_hand(bounds.low.y, bounds.high.y, y, scale, start.y, start.scale)
}

// What's outside a range is on the same hand of all that's in it.
proof fn same_hand(
  low: Int,
  high: Int,
  inner: Int,
  inner_scale: Int,
  outer: Int,
  outer_scale: Int,
) {
  require inner_scale > 0, outer_scale > 0, low * inner_scale <= inner <= high * inner_scale
  claim if outer < low * outer_scale { outer * inner_scale < inner * outer_scale }
  claim if outer > high * outer_scale { outer * inner_scale > inner * outer_scale }
}
