// Points and segments, in millimeters. Everything here is exact.
import ./distance { Distance }

part nearest_point

// 100 km, which is far beyond any plan with its chairs pulled out, and small enough that the
// products below fit.
pub type Coordinate = Int where -100_000_000 <= it <= 100_000_000
pub data Point { x: Coordinate, y: Coordinate }

// A point that needn't lie on whole millimeters. It's at (x / scale, y / scale).
pub data ExactPoint { x: i128, y: i128, scale: Int } where scale > 0

pub data Segment { from: Point, to: Point }

// The shortest line from one thing to another.
pub data Span { from: ExactPoint, to: ExactPoint, length: Distance } where from.scale == to.scale

// Positive if a, b and c turn from the x axis toward the y axis, negative if they turn the other
// way, and zero if they're in line.
pub fn turn(a: Point, b: Point, c: Point) -> Int {
  (b.x - a.x) * (c.y - a.y) - (b.y - a.y) * (c.x - a.x)
}

pub fn Point.exact(self, scale: Int = 1) -> ExactPoint {
  ExactPoint { x: i128(@x) * scale, y: i128(@y) * scale, scale }
}

pub fn Point.squared_distance(self, other: Point) -> Int {
  (@x - other.x) * (@x - other.x) + (@y - other.y) * (@y - other.y)
}

// The nearest point on whole millimeters, which is only for showing.
pub fn ExactPoint.rounded(self) -> Point {
  Point { x: nearest_whole(@x, @scale), y: nearest_whole(@y, @scale) }
}

fn nearest_whole(numerator: i128, denominator: Int) -> Int {
  Int((2 * numerator + denominator).floor_div(2 * denominator))
}

// The point that's `part / whole` of the way along.
fn Segment.point_at(self, part: Int, whole: Int) -> ExactPoint {
  ExactPoint {
    x: i128(@from.x) * whole + i128(@to.x - @from.x) * part,
    y: i128(@from.y) * whole + i128(@to.y - @from.y) * part,
    scale: whole,
  }
}

// The square of the distance from `point` to the place `part / whole` of the way along `segment`,
// times the square of `whole`.
spec fn scaled_square(segment: Segment, point: Point, part: Int, whole: Int) -> Int {
  dx = (segment.from.x - point.x) * whole + (segment.to.x - segment.from.x) * part
  dy = (segment.from.y - point.y) * whole + (segment.to.y - segment.from.y) * part
  dx * dx + dy * dy
}

// No point of the segment is nearer to `point` than `length`.
pub spec fn Segment.keeps_away(self, point: Point, length: Distance) -> Bool {
  every part: Int, whole: Int {
    if 0 <= part <= whole {
      length.numerator() * whole * whole
        <= scaled_square(self, point, part, whole) * length.denominator
    }
  }
}

// Some point of the segment is exactly `length` from `point`.
pub spec fn Segment.comes_as_near(self, point: Point, length: Distance) -> Bool {
  any part: Int, whole: Int {
    0 <= part <= whole
      and whole > 0
      and length.numerator() * whole * whole
        == scaled_square(self, point, part, whole) * length.denominator
  }
}

// How far along the segment's line `point` lies, times the segment's length.
fn Segment.along(self, point: Point) -> Int {
  (point.x - @from.x) * (@to.x - @from.x) + (point.y - @from.y) * (@to.y - @from.y)
}

pub fn Segment.span_from(self, point: Point) -> Span {
  claim @keeps_away(point, result.length)
  claim @comes_as_near(point, result.length)

  squared_length = @from.squared_distance(@to)
  along = @along(point)
  if along <= 0 {
    span = Span.between(point, @from)
    proof start_is_nearest(self, point, span.length)
    return span
  }

  if along >= squared_length {
    span = Span.between(point, @to)
    proof end_is_nearest(self, point, span.length)
    return span
  }

  across: i128 = turn(@from, @to, point)
  length = Distance.from_square(across * across, squared_length)
  proof foot_is_nearest(self, point, length)
  Span { from: point.exact(squared_length), to: @point_at(along, squared_length), length }
}

// Where two segments pass through each other. It's none if they only touch.
pub fn Segment.crossing(self, other: Segment) -> ExactPoint? {
  (before, after) = (turn(other.from, other.to, @from), turn(other.from, other.to, @to))
  if before.sign() * after.sign() >= 0 { return none }
  if turn(@from, @to, other.from).sign() * turn(@from, @to, other.to).sign() >= 0 { return none }
  @point_at(before.abs(), before.abs() + after.abs())
}

pub fn Span.between(from: Point, to: Point) -> Span {
  Span {
    from: from.exact(),
    to: to.exact(),
    length: Distance.from_square(from.squared_distance(to)),
  }
}

pub fn Span.touching_at(point: ExactPoint) -> Span {
  Span { from: point, to: point, length: Distance.zero() }
}

pub fn Span.middle(self) -> ExactPoint {
  ExactPoint { x: @from.x + @to.x, y: @from.y + @to.y, scale: 2 * @from.scale }
}
