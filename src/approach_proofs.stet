// The lemmas behind the claims about an approach.
part of approach

proof fn radius_grows(approach: Approach, narrow: Width, wide: Width) {
  require narrow <= wide
  claim approach.radius_of(narrow) <= approach.radius_of(wide)

  root_grows(
    narrow,
    wide,
    approach.squared_length(),
    approach.radius_of(narrow),
    approach.radius_of(wide),
  )
}

proof fn root_grows(narrow: Int, wide: Int, length: Int, small: Int, large: Int) {
  require 0 <= narrow <= wide, length >= 0, large >= 0, wide * wide * length <= large * large
  require small == 0 or (small - 1) * (small - 1) < narrow * narrow * length
  claim small <= large
}

proof fn sum_is_longer(width: Int, x: Int, y: Int, length: Int, most: Int) {
  require x >= 0, y >= 0, length == x * x + y * y, most == width * (x + y)
  claim width * width * length <= most * most
}

proof fn offset_is_true(approach: Approach, point: Point, middle: ExactPoint, radius: Radius) {
  spec (from, to, length) = (approach.edge.from, approach.edge.to, approach.squared_length())

  require middle.x == (from.x + to.x) * length + (to.y - from.y) * (approach.depth + radius)
  require middle.y == (from.y + to.y) * length + (from.x - to.x) * (approach.depth + radius)
  require middle.scale == 2 * length

  claim approach.is_as_far(point, middle, radius)

  spec (dx, dy) = (to.x - from.x, to.y - from.y)
  spec (aside, ahead) = (approach.offset_of(point).aside, approach.offset_of(point).ahead - radius)
  spec (x, y) = (point.x * middle.scale - middle.x, point.y * middle.scale - middle.y)
  turns_back(aside, ahead, dx, dy, length, x, y)
}

proof fn turns_back(aside: Int, ahead: Int, dx: Int, dy: Int, length: Int, x: Int, y: Int) {
  require x == aside * dx + ahead * dy, y == aside * dy - ahead * dx, length == dx * dx + dy * dy
  claim is_scaled(x, y, aside, ahead, length)
}

// So a narrower footprint can only overlap what a wider one does.
proof fn fewer_overlaps(
  approach: Approach,
  narrow: Radius,
  wide: Radius,
  kept: [Size],
  suspects: [Size],
  shapes: [Shape],
  own: Size,
) {
  require narrow <= wide and approach.lists_overlaps(suspects, shapes, own, wide)
  require approach.keeps_overlaps(kept, suspects, shapes, narrow)
  claim approach.lists_overlaps(kept, shapes, own, narrow)

  prove every shape in shapes {
    if approach.is_overlapped_by(narrow, shape) { approach.is_overlapped_by(wide, shape) }
  }
}

proof fn nothing_in_a_point(approach: Approach, shapes: [Shape], own: Size) {
  claim approach.lists_overlaps([], shapes, own, approach.radius_of(0))
}

proof fn own_table_is_behind(approach: Approach, radius: Radius, taken: Shape) {
  require approach.is_to(approach.edge, taken)
  claim approach.stands_clear_of(radius, taken)

  prove every index in 0..taken.corners.size {
    side = taken.side(index)
    not has_point_in_circle(approach.offset_of(side.from), approach.offset_of(side.to), radius)
  } by {
    offsets.behind_is_clear(
      approach.offset_of(taken.side(index).from),
      approach.offset_of(taken.side(index).to),
      radius,
    )
  }
}

proof fn stays_between(start: Int, end: Int, low: Int, high: Int, at: Portion) {
  require low <= start <= high and low <= end <= high
  claim if at.is_on_segment() {
    low * at.whole <= start * at.whole + (end - start) * at.part <= high * at.whole
  }
}

// The bounds are farther from the start of the edge than any of the line, the footprint or its
// lane is.
spec fn Approach.is_far_from(self, radius: Radius, bounds: Bounds) -> Bool {
  opaque
  (aside, ahead) = (radius + @squared_length(), 2 * radius + @depth)
  aside * aside + ahead * ahead
    < 4 * @squared_length() * Bounds { low: @edge.from, high: @edge.from }.squared_distance(bounds)
}

proof fn far_is_clear(approach: Approach, radius: Radius, shape: Shape) {
  claim if approach.is_far_from(radius, shape.bounds) {
    not approach.is_blocked_by(shape) and not approach.is_overlapped_by(radius, shape)
  }

  if approach.is_far_from(radius, shape.bounds) {
    far_from_middle(approach, radius, shape.bounds)
    prove every index in 0..shape.corners.size {
      not approach.is_crossed_by(shape.side(index))
        and not approach.is_entered_by(radius, shape.side(index))
    } by {
      far_side_is_clear(approach, radius, shape.bounds, shape.side(index))
    }
  }
}

proof fn far_from_middle(approach: Approach, radius: Radius, bounds: Bounds) {
  spec (from, to) = (approach.edge.from, approach.edge.to)
  spec middle = ExactPoint { x: from.x + to.x, y: from.y + to.y, scale: 2 }

  require approach.is_far_from(radius, bounds)

  claim not middle.is_between(bounds.low, bounds.high)

  spec least = Bounds { low: from, high: from }.squared_distance(bounds)
  spec length = approach.squared_length()
  divides_out(length, least, (radius + length) * (radius + length))
  no_nearer_than_bounds(from, bounds, middle.x, middle.y, 2)
}

proof fn divides_out(length: Int, least: Int, square: Int) {
  require length > 0, length * length <= square < 4 * length * least
  claim length < 4 * least
}

// For the point (x / whole, y / whole).
proof fn no_nearer_than_bounds(start: Point, bounds: Bounds, x: Int, y: Int, whole: Int) {
  spec (dx, dy) = (x - start.x * whole, y - start.y * whole)

  require whole > 0

  claim if bounds.low.x * whole <= x <= bounds.high.x * whole
      and bounds.low.y * whole <= y <= bounds.high.y * whole {
    Bounds { low: start, high: start }.squared_distance(bounds) * whole * whole <= dx * dx + dy * dy
  }

  if bounds.low.x * whole <= x <= bounds.high.x * whole
      and bounds.low.y * whole <= y <= bounds.high.y * whole {
    shape.square_grows(max(0, max(bounds.low.x - start.x, start.x - bounds.high.x)) * whole, dx)
    shape.square_grows(max(0, max(bounds.low.y - start.y, start.y - bounds.high.y)) * whole, dy)
  }
}

proof fn far_side_is_clear(approach: Approach, radius: Radius, bounds: Bounds, side: Segment) {
  require approach.is_far_from(radius, bounds) and bounds.has(side.from) and bounds.has(side.to)
  claim not approach.is_crossed_by(side) and not approach.is_entered_by(radius, side)

  spec (from, to) = (approach.offset_of(side.from), approach.offset_of(side.to))
  prove every at: Portion {
    not offsets.is_on_line(from, to, at, approach.depth)
      and not offsets.is_in_circle(from, to, at, radius)
      and not offsets.is_in_lane(from, to, at, radius, approach.depth)
  } by {
    if at.is_on_segment() { far_place_is_clear(approach, radius, bounds, side, at) }
  }
}

proof fn far_place_is_clear(
  approach: Approach,
  radius: Radius,
  bounds: Bounds,
  side: Segment,
  at: Portion,
) {
  spec (from, to) = (approach.offset_of(side.from), approach.offset_of(side.to))

  require approach.is_far_from(radius, bounds) and bounds.has(side.from) and bounds.has(side.to)
  require at.is_on_segment()

  claim not offsets.is_on_line(from, to, at, approach.depth)
    and not offsets.is_in_circle(from, to, at, radius)
  claim not offsets.is_in_lane(from, to, at, radius, approach.depth)

  spec (start, length, whole) = (approach.edge.from, approach.squared_length(), at.whole)
  spec x = side.from.x * whole + (side.to.x - side.from.x) * at.part
  spec y = side.from.y * whole + (side.to.y - side.from.y) * at.part
  stays_between(side.from.x, side.to.x, bounds.low.x, bounds.high.x, at)
  stays_between(side.from.y, side.to.y, bounds.low.y, bounds.high.y, at)
  no_nearer_than_bounds(start, bounds, x, y, whole)

  spec (aside, ahead) = offsets.offset_at(from, to, at)
  spec (dx, dy) = (x - start.x * whole, y - start.y * whole)
  spec (along, across) = (aside + length * whole, ahead + approach.depth * whole)
  spec (run, rise) = (approach.edge.to.x - start.x, approach.edge.to.y - start.y)
  turns_back(2 * dx, 2 * dy, run, rise, length, along, across)
  spec least = Bounds { low: start, high: start }.squared_distance(bounds)
  spec (most_along, most_across) = (radius + length, 2 * radius + approach.depth)
  is_beyond(along, across, most_along, most_across, length, least, dx, dy, whole)
  circle_is_in_square(aside, ahead - radius * whole, radius * whole)
}

proof fn is_beyond(
  x: Int,
  y: Int,
  most_x: Int,
  most_y: Int,
  length: Int,
  least: Int,
  dx: Int,
  dy: Int,
  whole: Int,
) {
  spec square = dx * dx + dy * dy

  require whole > 0,
    length > 0,
    is_scaled(x, y, 2 * dx, 2 * dy, length),
    least * whole * whole <= square
  require most_x * most_x + most_y * most_y < 4 * length * least

  claim not (-most_x * whole <= x <= most_x * whole and 0 <= y <= most_y * whole)

  prove x * x + y * y == 4 * length * square
  prove (most_x * most_x + most_y * most_y) * whole * whole < 4 * length * least * whole * whole

  if -most_x * whole <= x <= most_x * whole and 0 <= y <= most_y * whole {
    shape.square_grows(x.abs(), most_x * whole)
  }
}

proof fn circle_is_in_square(x: Int, y: Int, radius: Int) {
  claim if radius >= 0 and x * x + y * y < radius * radius {
    -radius < x < radius and -radius < y < radius
  }
}
