// Points and segments, in millimeters. Everything here is exact.
import big { Integer }
import ./distance { Distance, Ratio }

part nearest_point, nearest_pair

// 100 km, which is far beyond any plan with its chairs pulled out, and small enough that the
// products below fit.
pub type Coordinate = Int where -100_000_000 <= it <= 100_000_000
pub data Point { x: Coordinate, y: Coordinate }

// A point that needn't lie on whole millimeters. It's at (x / scale, y / scale).
pub data ExactPoint { x: i128, y: i128, scale: Int } where scale > 0

pub data Segment { from: Point, to: Point }

// The shortest line from one thing to another.
pub data Span { from: ExactPoint, to: ExactPoint, length: Distance } where from.scale == to.scale

// Whether `length` really is the distance between the two ends.
pub spec fn Span.is_true(self) -> Bool {
  opaque
  (dx, dy) = (@from.x - @to.x, @from.y - @to.y)
  @length.numerator() * @from.scale * @from.scale == (dx * dx + dy * dy) * @length.denominator
}

// Positive if a, b and c turn from the x axis toward the y axis, negative if they turn the other
// way, and zero if they're in line.
pub fn turn(a: Point, b: Point, c: Point) -> Int {
  (b.x - a.x) * (c.y - a.y) - (b.y - a.y) * (c.x - a.x)
}

// Whether `a * b < c * d`, even if a product doesn't fit in 128 bits.
pub fn is_product_less(a: i128, b: i128, c: i128, d: i128) -> Bool {
  claim result == (a * b < c * d)

  if a.checked_mul(b) is some(left) and c.checked_mul(d) is some(right) { return left < right }
  wide_product(a, b).compare(wide_product(c, d)) < 0
}

fn wide_product(a: i128, b: i128) -> Integer { Integer.from_i128(a).mul(Integer.from_i128(b)) }

pub fn Point.exact(self, scale: Int = 1) -> ExactPoint {
  ExactPoint { x: i128(@x) * scale, y: i128(@y) * scale, scale }
}

pub fn Point.squared_distance(self, other: Point) -> Int {
  (@x - other.x) * (@x - other.x) + (@y - other.y) * (@y - other.y)
}

// The nearest point on whole millimeters, which is only for showing.
pub fn ExactPoint.rounded(self) -> Point {
  Point { x: nearest_whole(@x, @scale), y: nearest_whole(@y, @scale) }
}

// Its y, rounded down to whole millimeters.
pub fn ExactPoint.level(self) -> Coordinate {
  claim result * @scale <= @y < (result + 1) * @scale

  Int(@y.floor_div(@scale))
}

fn nearest_whole(numerator: i128, denominator: Int) -> Int {
  Int((2 * numerator + denominator).floor_div(2 * denominator))
}

pub spec fn ExactPoint.is_at(self, point: Point) -> Bool {
  @x == point.x * @scale and @y == point.y * @scale
}

pub spec fn Point.is_between(self, low: Point, high: Point) -> Bool {
  low.x <= @x <= high.x and low.y <= @y <= high.y
}

pub spec fn ExactPoint.is_between(self, low: Point, high: Point) -> Bool {
  low.x * @scale <= @x <= high.x * @scale and low.y * @scale <= @y <= high.y * @scale
}

spec fn Segment.has_at(self, point: ExactPoint, part: Int) -> Bool {
  0 <= part <= point.scale
    and point.x == @from.x * point.scale + (@to.x - @from.x) * part
    and point.y == @from.y * point.scale + (@to.y - @from.y) * part
}

pub spec fn Segment.has(self, point: ExactPoint) -> Bool {
  opaque
  any part: Int { @has_at(point, part) }
}

// The point that's `part / whole` of the way along.
fn Segment.point_at(self, part: Int, whole: Int) -> ExactPoint {
  require 0 <= part <= whole and whole > 0
  claim result.scale == whole and @has_at(result, part)
  claim never panics

  ExactPoint {
    x: i128(@from.x) * whole + i128(@to.x - @from.x) * part,
    y: i128(@from.y) * whole + i128(@to.y - @from.y) * part,
    scale: whole,
  }
}

// The square of the distance from `point` to the place `part / whole` of the way along `segment`,
// times the square of `whole`.
spec fn scaled_square(segment: Segment, point: Point, part: Int, whole: Int) -> Int {
  dx = (segment.from.x - point.x) * whole + (segment.to.x - segment.from.x) * part
  dy = (segment.from.y - point.y) * whole + (segment.to.y - segment.from.y) * part
  dx * dx + dy * dy
}

// A place along a segment. Its numbers may be any size.
pub spec data Portion { part: Int, whole: Int }

pub spec fn Portion.is_on_segment(self) -> Bool { 0 <= @part <= @whole and @whole > 0 }

// No point of the segment is nearer to `point` than `length`.
pub spec fn Segment.keeps_away(self, point: Point, length: Distance) -> Bool {
  opaque
  every at: Portion {
    if 0 <= at.part <= at.whole {
      length.numerator() * at.whole * at.whole
        <= scaled_square(self, point, at.part, at.whole) * length.denominator
    }
  }
}

// Some point of the segment is exactly `length` from `point`.
pub spec fn Segment.comes_as_near(self, point: Point, length: Distance) -> Bool {
  any part: Int, whole: Int {
    0 <= part <= whole
      and whole > 0
      and length.numerator() * whole * whole
        == scaled_square(self, point, part, whole) * length.denominator
  }
}

// How far along the segment's line `point` lies, times the segment's length.
pub fn Segment.along(self, point: Point) -> Int {
  (point.x - @from.x) * (@to.x - @from.x) + (point.y - @from.y) * (@to.y - @from.y)
}

// It's only true if `leader` is at least `length` farther along the segment's line than `point`.
pub fn Segment.is_ahead_by(self, leader: Point, point: Point, length: Distance) -> Bool {
  claim never panics

  lead: i128 = @along(leader) - @along(point)
  lead > 0 and lead * lead >= i128(length.whole + 1) * @from.squared_distance(@to)
}

pub fn Segment.span_from(self, point: Point) -> Span {
  claim @keeps_away(point, result.length)
  claim @comes_as_near(point, result.length)
  claim result.from.is_at(point) and @has(result.to) and result.is_true()
  claim never panics

  squared_length = @from.squared_distance(@to)
  along = @along(point)
  if along <= 0 {
    span = Span.between(point, @from)
    proof start_is_nearest(self, point, span.length)
    return span
  }

  if along >= squared_length {
    span = Span.between(point, @to)
    proof end_is_nearest(self, point, span.length)
    prove @has_at(span.to, 1)
    return span
  }

  across: i128 = turn(@from, @to, point)
  proof foot_is_in_range(self, point)
  length = Distance.from_square(across * across, squared_length)
  proof foot_is_nearest(self, point, length)
  span = Span { from: point.exact(squared_length), to: @point_at(along, squared_length), length }
  proof foot_is_true(self, point, span)
  span
}

// A place along each of two segments: `first / whole` of one, and `second / whole` of the other.
spec data Places { first: Int, second: Int, whole: Int }

spec fn Places.are_on_segments(self) -> Bool { 0 <= @first <= @whole and 0 <= @second <= @whole }

// The step from the second place to the first, times `whole`.
spec fn Places.offset(self, a: Segment, b: Segment) -> (Int, Int) {
  (
    (a.from.x - b.from.x) * @whole + (a.to.x - a.from.x) * @first - (b.to.x - b.from.x) * @second,
    (a.from.y - b.from.y) * @whole + (a.to.y - a.from.y) * @first - (b.to.y - b.from.y) * @second,
  )
}

spec fn Places.are_apart(self, a: Segment, b: Segment, length: Distance) -> Bool {
  (dx, dy) = @offset(a, b)
  length.numerator() * @whole * @whole <= (dx * dx + dy * dy) * length.denominator
}

// No point of one segment is nearer than `length` to any point of the other.
pub spec fn Segment.keeps_clear_of(self, other: Segment, length: Distance) -> Bool {
  opaque
  every places: Places {
    if places.are_on_segments() { places.are_apart(self, other, length) }
  }
}

// The other's ends are on opposite sides of this one's line.
spec fn Segment.divides(self, other: Segment) -> Bool {
  (start, end) = (turn(@from, @to, other.from), turn(@from, @to, other.to))
  (start < 0 and end > 0) or (start > 0 and end < 0)
}

pub spec fn Segment.crosses(self, other: Segment) -> Bool {
  opaque
  @divides(other) and other.divides(self)
}

// Where two segments pass through each other. It's none if they only touch.
pub fn Segment.crossing(self, other: Segment) -> ExactPoint? {
  claim (result is not none) == @crosses(other)
  claim if result is some(point) { @has(point) and other.has(point) }
  claim never panics

  (before, after) = (turn(other.from, other.to, @from), turn(other.from, other.to, @to))
  if before.sign() * after.sign() >= 0 { return none }
  if turn(@from, @to, other.from).sign() * turn(@from, @to, other.to).sign() >= 0 { return none }
  point = @point_at(before.abs(), before.abs() + after.abs())
  proof crossing_is_on_both(self, other, point)
  point
}

pub fn Span.between(from: Point, to: Point) -> Span {
  claim result.from.is_at(from) and result.to.is_at(to) and result.is_true()

  Span {
    from: from.exact(),
    to: to.exact(),
    length: Distance.from_square(from.squared_distance(to)),
  }
}

pub fn Span.touching_at(point: ExactPoint) -> Span {
  claim result.is_true()

  Span { from: point, to: point, length: Distance.zero() }
}

pub fn Span.middle(self) -> ExactPoint {
  ExactPoint { x: @from.x + @to.x, y: @from.y + @to.y, scale: 2 * @from.scale }
}
