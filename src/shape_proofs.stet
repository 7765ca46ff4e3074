// The lemmas behind `Shape.span_to`.
part of shape

spec fn Shape.crosses(self, other: Shape) -> Bool {
  any index in 0..@corners.size {
    any other_index in 0..other.corners.size { @side(index).crosses(other.side(other_index)) }
  }
}

// None of the first `count` corners is nearer than `length` to the other's outline.
spec fn Shape.corners_keep_away(self, count: Int, other: Shape, length: Distance) -> Bool {
  every index, corner in @corners {
    every other_index in 0..other.corners.size {
      index >= count or other.side(other_index).keeps_away(corner, length)
    }
  }
}

pub spec fn Shape.is_in_bounds(self, point: ExactPoint) -> Bool {
  opaque
  point.is_between(@bounds.low, @bounds.high)
}

pub spec fn Shape.share_ends_of(self, other: Shape, span: Span) -> Bool {
  (@is_in_bounds(span.from) or other.is_in_bounds(span.from))
    and (@is_in_bounds(span.to) or other.is_in_bounds(span.to))
}

spec fn Shape.reaches(self, other: Shape, span: Span) -> Bool {
  span.is_true()
    and @has(span.from)
    and @is_in_bounds(span.from)
    and other.has(span.to)
    and other.is_in_bounds(span.to)
}

proof fn has_side(shape: Shape, index: Int, point: ExactPoint) {
  require 0 <= index < shape.corners.size and shape.side(index).has(point)
  claim shape.has(point) and shape.is_in_bounds(point)
}

proof fn has_corner(shape: Shape, index: Int, point: ExactPoint) {
  require 0 <= index < shape.corners.size and point.is_at(shape.corners[index])
  claim shape.has(point) and shape.is_in_bounds(point)
}

proof fn too_far_back(axis: Segment, shape: Shape, facing: Point, point: Point, length: Distance) {
  require every corner in shape.corners { axis.along(facing) <= axis.along(corner) }
  require axis.is_ahead_by(facing, point, length)
  claim every index in 0..shape.corners.size { shape.side(index).keeps_away(point, length) }

  prove every index in 0..shape.corners.size { shape.side(index).keeps_away(point, length) } by {
    geometry.ahead_keeps_away(axis, shape.side(index), facing, point, length)
  }
}

proof fn corners_are_nearest(
  a: Shape,
  b: Shape,
  outward: Distance,
  inward: Distance,
  length: Distance,
) {
  require a.bounds.squared_distance(b.bounds) != 0 or not a.crosses(b)
  require a.corners_keep_away(a.corners.size, b, outward)
    and not outward.square().is_under(length.square())
  require b.corners_keep_away(b.corners.size, a, inward)
    and not inward.square().is_under(length.square())
  claim a.keeps_clear_of(b, length)

  prove every i in 0..a.corners.size {
    every j in 0..b.corners.size { a.side(i).keeps_clear_of(b.side(j), length) }
  } by {
    crossing_is_in_bounds(a, i, b, j)
    ends_keep_away(a, i, b, j, outward, length)
    ends_keep_away(b, j, a, i, inward, length)
    geometry.nearest_at_an_end(a.side(i), b.side(j), length)
  }
}

proof fn ends_keep_away(a: Shape, i: Int, b: Shape, j: Int, found: Distance, length: Distance) {
  require 0 <= i < a.corners.size and 0 <= j < b.corners.size
  require a.corners_keep_away(a.corners.size, b, found)
    and not found.square().is_under(length.square())
  claim b.side(j).keeps_away(a.side(i).from, length) and b.side(j).keeps_away(a.side(i).to, length)

  prove a.side(i) == side_of(a.corners, i)
}

proof fn crossing_is_in_bounds(a: Shape, i: Int, b: Shape, j: Int) {
  require 0 <= i < a.corners.size and 0 <= j < b.corners.size
  claim if a.side(i).crosses(b.side(j)) { a.bounds.squared_distance(b.bounds) == 0 }

  if a.side(i).crossing(b.side(j)) is some(point) {
    has_side(a, i, point)
    has_side(b, j, point)
  }
}

proof fn no_nearer_than_bounds(a: Shape, b: Shape, span: Span) {
  require a.reaches(b, span) or b.reaches(a, span)
  claim a.bounds.squared_distance(b.bounds) <= span.length.whole

  // The span may run either way.
  if a.reaches(b, span) {
    spans_bounds(a.bounds, b.bounds, span)
  } else {
    spans_bounds(b.bounds, a.bounds, span)
  }
}

proof fn spans_bounds(a: Bounds, b: Bounds, span: Span) {
  require span.is_true()
    and span.from.is_between(a.low, a.high)
    and span.to.is_between(b.low, b.high)
  claim a.squared_distance(b) <= span.length.whole and b.squared_distance(a) <= span.length.whole

  spec scale = span.from.scale
  spec across = max(0, max(b.low.x - a.high.x, a.low.x - b.high.x))
  spec down = max(0, max(b.low.y - a.high.y, a.low.y - b.high.y))
  spec (dx, dy) = (span.from.x - span.to.x, span.from.y - span.to.y)
  square_grows(across * scale, dx)
  square_grows(down * scale, dy)
  whole_part_grows(across * across + down * down, scale, dx * dx + dy * dy, span.length)
}

pub proof fn square_grows(small: Int, large: Int) {
  require 0 <= small and (small <= large or small <= -large)
  claim small * small <= large * large
}

proof fn whole_part_grows(least: Int, scale: Int, square: Int, length: Distance) {
  require scale > 0 and least * scale * scale <= square
  require length.numerator() * scale * scale == square * length.denominator
  claim least <= length.whole
}
