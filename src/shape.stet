// Convex shapes, and the exact gap between two of them.
import ./distance { Distance }
import ./geometry { ExactPoint, Point, Segment, Span, turn }

part hull_proofs, shape_proofs

// An upright rectangle, including its edges.
pub data Bounds { low: Point, high: Point }

pub spec fn Bounds.has(self, point: Point) -> Bool { point.is_between(@low, @high) }

pub fn Bounds.around(points: [Point]) -> Bounds {
  claim every point in points { result.has(point) }

  var low = points[0], high = points[0]
  for point in points {
    low = Point { x: min(low.x, point.x), y: min(low.y, point.y) }
    high = Point { x: max(high.x, point.x), y: max(high.y, point.y) }
  }

  Bounds { low, high }
}

pub spec fn Bounds.holds_all(self, shapes: [Shape]) -> Bool {
  every shape in shapes { @has(shape.bounds.low) and @has(shape.bounds.high) }
}

pub fn Bounds.around_all(shapes: [Shape]) -> Bounds {
  claim result.holds_all(shapes)

  Bounds.around(shapes.map(shape => shape.bounds.low) + shapes.map(shape => shape.bounds.high))
}

pub fn Bounds.excludes(self, point: ExactPoint) -> Bool {
  claim result == not point.is_between(@low, @high)

  (low, high) = (@low.exact(point.scale), @high.exact(point.scale))
  not (low.x <= point.x <= high.x and low.y <= point.y <= high.y)
}

pub fn Bounds.width(self) -> Int { @high.x - @low.x }
pub fn Bounds.height(self) -> Int { @high.y - @low.y }

fn Bounds.middle(self) -> Point {
  Point { x: (@low.x + @high.x) / 2, y: (@low.y + @high.y) / 2 }
}

pub fn Bounds.padded(self, margin: Size) -> Bounds {
  Bounds {
    low: Point { x: @low.x - margin, y: @low.y - margin },
    high: Point { x: @high.x + margin, y: @high.y + margin },
  }
}

// The two have to overlap.
pub fn Bounds.within(self, other: Bounds) -> Bounds {
  Bounds {
    low: Point { x: max(@low.x, other.low.x), y: max(@low.y, other.low.y) },
    high: Point { x: min(@high.x, other.high.x), y: min(@high.y, other.high.y) },
  }
}

// Nothing in one of them is nearer than the root of this to anything in the other.
pub fn Bounds.squared_distance(self, other: Bounds) -> Int {
  dx = max(0, max(other.low.x - @high.x, @low.x - other.high.x))
  dy = max(0, max(other.low.y - @high.y, @low.y - other.high.y))
  dx * dx + dy * dy
}

// A point, a segment or a filled convex polygon. A polygon's corners all make positive turns.
pub type Shape { pub readonly corners: List<Point>, pub readonly bounds: Bounds }
  where corners.size > 0
  claim every corner in @corners { @bounds.has(corner) }

pub fn Shape.at(point: Point) -> Shape {
  claim result.corners == [point]

  Shape { corners: [point], bounds: Bounds { low: point, high: point } }
}

// The point isn't beyond any side, or before the first corner from left to right, or after the
// last. Sides alone would let a single corner take in every point, since its side has no direction.
pub spec fn Shape.takes_in(self, point: Point) -> Bool {
  opaque
  @bounds.has(point)
    and (any corner in @corners { not precedes(point, corner, true) })
    and (any corner in @corners { not precedes(corner, point, true) })
    and every index in 0..@corners.size { turn(@side(index).from, @side(index).to, point) >= 0 }
}

// The convex hull of the points.
pub fn Shape.around(points: [Point]) -> Shape {
  require points.size > 0
  claim every point in points { result.takes_in(point) }
  claim every corner in result.corners { points.has(corner) }

  var sorted = points.sorted_by(point => (point.x, point.y))
  sorted.dedup()
  prove is_lined_up(sorted, true) and is_lined_up(sorted.reversed(), false)
  prove every point in points { sorted.has(point) }
  prove every point in sorted { points.has(point) }
  bounds = Bounds.around(points)
  if sorted.size == 1 { return Shape { corners: sorted, bounds } }

  backward = sorted.reversed()
  (lower, upper) = (half_hull(sorted), half_hull(backward))
  spec halves = (lower, upper)
  prove every point in sorted { bounds.has(point) }
  hull = Shape { corners: lower + upper, bounds }
  prove every point in points { hull.takes_in(point) } by {
    prove backward.has(point)
    halves_join(hull, halves.0, halves.1, point)
  }

  hull
}

// One half of Andrew's monotone chain. It leaves out the last point, where the other half begins.
fn half_hull(sorted: [Point]) -> List<Point> {
  proved require sorted.size >= 2 and (is_lined_up(sorted, true) or is_lined_up(sorted, false))

  claim result.size > 0 and result[0] == sorted[0]
  claim every corner in result { sorted.has(corner) }
  claim every point in sorted { passes_outside(result + [sorted[sorted.size - 1]], point) }

  spec is_forward = is_lined_up(sorted, true)
  var chain = List<Point>()
  for done, point in sorted {
    // No point so far is beyond any link of the chain.
    invariant is_hull_so_far(chain, sorted[..done], is_forward)
    invariant chain.size >= min(done, 2)
      and (done == 0 or chain[chain.size - 1] == sorted[done - 1])

    spec seen = sorted[..done]
    while chain.size >= 2 and turn(chain[chain.size - 2], chain[chain.size - 1], point) <= 0 {
      // Nor would a link to this point leave out the corners that have been dropped.
      invariant done == 0 or can_skip_from(chain[chain.size - 1], point, seen, is_forward)

      proof drop_last(chain, seen, point, is_forward)
      _ = chain.pop()
    }

    proof add_last(chain, seen, point, is_forward)
    chain.push(point)
  }

  _ = chain.pop()
  chain
}

// The side that begins at a corner of an outline.
pub fn side_of(corners: [Point], index: Int) -> Segment {
  Segment {
    from: corners[index],
    to: corners[if index + 1 == corners.size { 0 } else { index + 1 }],
  }
}

// An index that's out of range gives the first corner, so that this always has a value.
pub spec fn Shape.side(self, index: Int) -> Segment {
  opaque

  claim @bounds.has(result.from) and @bounds.has(result.to)

  if not (0 <= index < @corners.size) { return Segment { from: @corners[0], to: @corners[0] } }
  Segment {
    from: @corners[index],
    to: @corners[if index < @corners.size - 1 { index + 1 } else { 0 }],
  }
}

// The point isn't beyond any of a polygon's sides.
pub spec fn Shape.is_around(self, point: Point) -> Bool {
  @corners.size >= 3
    and every index in 0..@corners.size { turn(@side(index).from, @side(index).to, point) >= 0 }
}

// Whether the point is in a polygon or on its edge. A point or a segment has no inside.
pub fn Shape.encloses(self, point: Point) -> Bool {
  claim result == @is_around(point)
  claim never panics

  if @corners.size < 3 { return false }
  for index in 0..@corners.size {
    side = side_of(@corners, index)
    if turn(side.from, side.to, point) < 0 { return false }
  }

  true
}

// The segment's middle is within the bounds, and isn't beyond any side.
pub spec fn Shape.holds_middle_of(self, segment: Segment) -> Bool {
  (from, to) = (segment.from, segment.to)
  ExactPoint { x: from.x + to.x, y: from.y + to.y, scale: 2 }.is_between(@bounds.low, @bounds.high)
    and every index in 0..@corners.size {
      turn(@side(index).from, @side(index).to, from) + turn(@side(index).from, @side(index).to, to)
        >= 0
    }
}

// Whether the segment's middle is in the shape or on its edge.
pub fn Shape.has_middle_of(self, segment: Segment) -> Bool {
  claim result == @holds_middle_of(segment)

  (from, to) = (segment.from, segment.to)
  if not (2 * @bounds.low.x <= from.x + to.x <= 2 * @bounds.high.x) { return false }
  if not (2 * @bounds.low.y <= from.y + to.y <= 2 * @bounds.high.y) { return false }
  for index in 0..@corners.size {
    side = side_of(@corners, index)
    if turn(side.from, side.to, from) + turn(side.from, side.to, to) < 0 { return false }
  }

  true
}

// The point is on the outline, or is on whole millimeters and inside it.
spec fn Shape.has(self, point: ExactPoint) -> Bool {
  opaque
  (any index in 0..@corners.size { @side(index).has(point) })
    or any whole: Point { point.is_at(whole) and @is_around(whole) }
}

// The span runs from a point of one shape to a point of the other, and has that length.
spec fn Shape.is_joined_to(self, other: Shape, span: Span) -> Bool {
  span.is_true()
    and ((@has(span.from) and other.has(span.to)) or (other.has(span.from) and @has(span.to)))
}

// No point of one outline is nearer than `length` to any point of the other.
spec fn Shape.keeps_clear_of(self, other: Shape, length: Distance) -> Bool {
  every index in 0..@corners.size {
    every other_index in 0..other.corners.size {
      @side(index).keeps_clear_of(other.side(other_index), length)
    }
  }
}

// Outlines that don't meet are apart or nested, and any one corner tells which.
spec fn Shape.holds_first_corner_of(self, other: Shape) -> Bool {
  @bounds.has(other.corners[0]) and @is_around(other.corners[0])
}

// The shortest line between two shapes, which may run in either direction. If they touch or
// overlap, it's a point that they share.
pub fn Shape.span_to(self, other: Shape) -> Span {
  claim @is_joined_to(other, result)
  claim @share_ends_of(other, result)
  claim @keeps_clear_of(other, result.length)
  claim if @holds_first_corner_of(other) or other.holds_first_corner_of(self) {
    result.length.is_zero()
  }

  // So a search may skip the shapes whose bounds are too far apart.
  claim @bounds.squared_distance(other.bounds) <= result.length.whole
  claim never panics

  if @bounds.squared_distance(other.bounds) == 0 and @overlap(other) is some(span) { return span }

  // Otherwise the shortest line has a corner at one end.
  (outward, inward) = (@span_from_corners(other), other.span_from_corners(self))
  shortest = if inward.length.is_less_than(outward.length) { inward } else { outward }
  proof corners_are_nearest(self, other, outward.length, inward.length, shortest.length)
  proof no_nearer_than_bounds(self, other, shortest)
  shortest
}

// Finds the overlaps in which no corner need lie on a side: one inside the other, or sides that
// cross.
fn Shape.overlap(self, other: Shape) -> Span? {
  claim (result is not none)
    == (@is_around(other.corners[0]) or other.is_around(@corners[0]) or @crosses(other))
  claim if result is some(span) { span.length.is_zero() and @is_joined_to(other, span) }
  claim if result is some(span) { @share_ends_of(other, span) }
  claim never panics

  proof has_corner(self, 0, @corners[0].exact())
  proof has_corner(other, 0, other.corners[0].exact())
  if @encloses(other.corners[0]) { return Span.touching_at(other.corners[0].exact()) }
  if other.encloses(@corners[0]) { return Span.touching_at(@corners[0].exact()) }
  for index in 0..@corners.size {
    for other_index in 0..other.corners.size {
      prove @side(index) == side_of(@corners, index)
      prove other.side(other_index) == side_of(other.corners, other_index)
      crossing = side_of(@corners, index).crossing(side_of(other.corners, other_index))
      if crossing is some(point) {
        proof has_side(self, index, point)
        return Span.touching_at(point)
      }
    }
  }

  none
}

fn Shape.span_from_corners(self, other: Shape) -> Span {
  claim @reaches(other, result)
  claim @corners_keep_away(@corners.size, other, result.length)
  claim never panics

  // Start from the two corners that face each other. Most others are then too far back to be tried
  // against every side, which matters for a round table.
  axis = Segment { from: @bounds.middle(), to: other.bounds.middle() }
  front = @corners.find_max_by(corner => axis.along(corner)) else panic("no corners")
  facing = other.corners.find_min_by(corner => axis.along(corner)) else panic("no corners")
  var shortest = Span.between(@corners[front], other.corners[facing])
  proof has_corner(self, front, shortest.from)
  for done, corner in @corners {
    if axis.is_ahead_by(other.corners[facing], corner, shortest.length) {
      proof too_far_back(axis, other, other.corners[facing], corner, shortest.length)
      continue
    }

    for index in 0..other.corners.size {
      invariant @reaches(other, shortest) and @corners_keep_away(done, other, shortest.length)
      invariant every j in 0..index { other.side(j).keeps_away(corner, shortest.length) }

      prove other.side(index) == side_of(other.corners, index)
      span = side_of(other.corners, index).span_from(corner)
      proof has_side(other, index, span.to)
      if span.length.is_less_than(shortest.length) { shortest = span }
    }
  }

  shortest
}
