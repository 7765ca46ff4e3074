// The proof that `Segment.span_from` finds a segment's nearest point, in each of its three cases.
part of geometry

proof fn start_is_nearest(segment: Segment, point: Point, length: Distance) {
  require segment.along(point) <= 0
  require length.numerator() == point.squared_distance(segment.from) and length.denominator == 1
  claim segment.keeps_away(point, length) and segment.comes_as_near(point, length)

  prove scaled_square(segment, point, 0, 1) == length.numerator()
  prove every at: Portion {
    if 0 <= at.part <= at.whole {
      length.numerator() * at.whole * at.whole <= scaled_square(segment, point, at.part, at.whole)
    }
  } by {
    moves_away(
      segment.from.x - point.x,
      segment.from.y - point.y,
      segment.to.x - segment.from.x,
      segment.to.y - segment.from.y,
      at.part,
      at.whole,
    )
  }
}

proof fn end_is_nearest(segment: Segment, point: Point, length: Distance) {
  require segment.along(point) >= segment.from.squared_distance(segment.to)
  require length.numerator() == point.squared_distance(segment.to) and length.denominator == 1
  claim segment.keeps_away(point, length) and segment.comes_as_near(point, length)

  prove scaled_square(segment, point, 1, 1) == length.numerator()
  prove every at: Portion {
    if 0 <= at.part <= at.whole {
      length.numerator() * at.whole * at.whole <= scaled_square(segment, point, at.part, at.whole)
    }
  } by {
    moves_away(
      segment.to.x - point.x,
      segment.to.y - point.y,
      segment.from.x - segment.to.x,
      segment.from.y - segment.to.y,
      at.whole - at.part,
      at.whole,
    )
  }
}

proof fn foot_is_nearest(segment: Segment, point: Point, length: Distance) {
  spec squared_length = segment.from.squared_distance(segment.to)
  spec across = turn(segment.from, segment.to, point)

  require 0 < segment.along(point) < squared_length
  require length.numerator() == across * across and length.denominator == squared_length

  claim segment.keeps_away(point, length) and segment.comes_as_near(point, length)

  spec along = segment.along(point)
  pythagoras(segment, point, length, along, squared_length)
  prove every at: Portion {
    length.numerator() * at.whole * at.whole
      <= scaled_square(segment, point, at.part, at.whole) * length.denominator
  } by {
    pythagoras(segment, point, length, at.part, at.whole)
  }
}

// From (x, y), a step (dx, dy) that doesn't point back toward the origin never gets nearer to it.
pub proof fn moves_away(x: Int, y: Int, dx: Int, dy: Int, part: Int, whole: Int) {
  spec (end_x, end_y) = (x * whole + dx * part, y * whole + dy * part)
  claim if part >= 0 and whole >= 0 and x * dx + y * dy >= 0 {
    (x * x + y * y) * whole * whole <= end_x * end_x + end_y * end_y
  }
}

// A squared distance splits into a part across the segment and a part along it, so it's least where
// the second part is zero.
proof fn pythagoras(segment: Segment, point: Point, length: Distance, part: Int, whole: Int) {
  spec squared_length = segment.from.squared_distance(segment.to)
  spec across = turn(segment.from, segment.to, point)
  spec along = squared_length * part - segment.along(point) * whole
  spec square = scaled_square(segment, point, part, whole)

  require length.numerator() == across * across and length.denominator == squared_length

  claim length.numerator() * whole * whole <= square * length.denominator
  claim if along == 0 {
    length.numerator() * whole * whole == square * length.denominator
  }

  spec (dx, dy) = (segment.to.x - segment.from.x, segment.to.y - segment.from.y)
  spec x = (segment.from.x - point.x) * whole + dx * part
  spec y = (segment.from.y - point.y) * whole + dy * part
  two_squares(x, y, dx, dy, across * whole, along)
}

pub proof fn two_squares(x: Int, y: Int, dx: Int, dy: Int, across: Int, along: Int) {
  require across == x * dy - y * dx, along == x * dx + y * dy
  claim (x * x + y * y) * (dx * dx + dy * dy) == across * across + along * along
}

// The foot is no farther than the segment's start, so its square fits in a Distance.
proof fn foot_is_in_range(segment: Segment, point: Point) {
  spec across = turn(segment.from, segment.to, point)
  claim 0 <= across * across <= (1 << 57) * segment.from.squared_distance(segment.to)

  spec (dx, dy) = (segment.to.x - segment.from.x, segment.to.y - segment.from.y)
  spec (x, y) = (point.x - segment.from.x, point.y - segment.from.y)
  within_product(x * x + y * y, dx * dx + dy * dy, across, segment.along(point))
}

proof fn within_product(first: Int, second: Int, across: Int, along: Int) {
  require first <= 1 << 57, second >= 0, first * second == across * across + along * along
  claim 0 <= across * across <= (1 << 57) * second
}

proof fn foot_is_true(segment: Segment, point: Point, span: Span) {
  spec squared_length = segment.from.squared_distance(segment.to)
  spec across = turn(segment.from, segment.to, point)
  spec along = segment.along(point)

  require span.length.numerator() == across * across and span.length.denominator == squared_length
  require span.from.is_at(point) and span.from.scale == squared_length
  require segment.has_at(span.to, along)

  claim span.is_true()

  spec (dx, dy) = (span.from.x - span.to.x, span.from.y - span.to.y)
  pythagoras(segment, point, span.length, along, squared_length)
  square_at(segment, point, along, squared_length, dx, dy)
  has_square(span, squared_length, scaled_square(segment, point, along, squared_length))
}

proof fn has_square(span: Span, scale: Int, square: Int) {
  spec (dx, dy) = (span.from.x - span.to.x, span.from.y - span.to.y)

  require scale == span.from.scale and square == dx * dx + dy * dy
  require span.length.numerator() * scale * scale == square * span.length.denominator

  claim span.is_true()
}

proof fn square_at(segment: Segment, point: Point, part: Int, whole: Int, dx: Int, dy: Int) {
  require dx == (point.x - segment.from.x) * whole - (segment.to.x - segment.from.x) * part
  require dy == (point.y - segment.from.y) * whole - (segment.to.y - segment.from.y) * part
  claim dx * dx + dy * dy == scaled_square(segment, point, part, whole)
}

pub proof fn keeps_away_less(segment: Segment, point: Point, length: Distance, shorter: Distance) {
  about segment.keeps_away(point, length), segment.keeps_away(point, shorter)
  claim if segment.keeps_away(point, length) and not length.square().is_under(shorter.square()) {
    segment.keeps_away(point, shorter)
  }

  if segment.keeps_away(point, length) and not length.square().is_under(shorter.square()) {
    prove every at: Portion {
      if 0 <= at.part <= at.whole {
        shorter.numerator() * at.whole * at.whole
          <= scaled_square(segment, point, at.part, at.whole) * shorter.denominator
      }
    } by {
      still_under(
        shorter.square(),
        length.square(),
        at.whole,
        scaled_square(segment, point, at.part, at.whole),
      )
    }
  }
}

proof fn still_under(small: Ratio, large: Ratio, whole: Int, square: Int) {
  require not large.is_under(small)
  require large.numerator * whole * whole <= square * large.denominator
  claim small.numerator * whole * whole <= square * small.denominator
}

// A side that's all at least as far along the axis as `leader` keeps away from a point behind that.
pub proof fn ahead_keeps_away(
  axis: Segment,
  side: Segment,
  leader: Point,
  point: Point,
  length: Distance,
) {
  require axis.is_ahead_by(leader, point, length)
  require axis.along(leader) <= axis.along(side.from) and axis.along(leader) <= axis.along(side.to)
  claim side.keeps_away(point, length)

  spec lead = axis.along(leader) - axis.along(point)
  spec (dx, dy) = (axis.to.x - axis.from.x, axis.to.y - axis.from.y)
  prove every at: Portion {
    if 0 <= at.part <= at.whole {
      length.numerator() * at.whole * at.whole
        <= scaled_square(side, point, at.part, at.whole) * length.denominator
    }
  } by {
    spec x = (side.from.x - point.x) * at.whole + (side.to.x - side.from.x) * at.part
    spec y = (side.from.y - point.y) * at.whole + (side.to.y - side.from.y) * at.part
    outruns_shadow(x, y, dx, dy, lead, at.whole, length.whole + 1)
  }
}

// A step (x, y) is no shorter than its shadow on the line through (dx, dy).
proof fn outruns_shadow(x: Int, y: Int, dx: Int, dy: Int, lead: Int, whole: Int, square: Int) {
  require lead > 0, whole >= 0, lead * whole <= x * dx + y * dy
  require square * (dx * dx + dy * dy) <= lead * lead
  claim square * whole * whole <= x * x + y * y

  // Its square splits into a part across the line and a part along it.
  spec (across, along) = (x * dy - y * dx, x * dx + y * dy)
  two_squares(x, y, dx, dy, across, along)
  scales_down(square, dx * dx + dy * dy, lead, whole, along, x * x + y * y)
}

proof fn scales_down(square: Int, unit: Int, lead: Int, whole: Int, along: Int, total: Int) {
  require lead > 0, whole >= 0, total >= 0, unit > 0 or whole == 0
  require square * unit <= lead * lead, lead * whole <= along, along * along <= total * unit
  claim square * whole * whole <= total

  prove lead * lead * whole * whole <= along * along
}
