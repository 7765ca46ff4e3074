// Convex shapes, and the exact gap between two of them.
import ./geometry { Point, Segment, Span, turn }

// An upright rectangle, including its edges.
pub data Bounds { low: Point, high: Point }

pub fn Bounds.around(points: [Point]) -> Bounds {
  var low = points[0], high = points[0]
  for point in points {
    low = Point { x: min(low.x, point.x), y: min(low.y, point.y) }
    high = Point { x: max(high.x, point.x), y: max(high.y, point.y) }
  }

  Bounds { low, high }
}

pub fn Bounds.width(self) -> Int { @high.x - @low.x }
pub fn Bounds.height(self) -> Int { @high.y - @low.y }

pub fn Bounds.padded(self, margin: Size) -> Bounds {
  Bounds {
    low: Point { x: @low.x - margin, y: @low.y - margin },
    high: Point { x: @high.x + margin, y: @high.y + margin },
  }
}

// The two have to overlap.
pub fn Bounds.within(self, other: Bounds) -> Bounds {
  Bounds {
    low: Point { x: max(@low.x, other.low.x), y: max(@low.y, other.low.y) },
    high: Point { x: min(@high.x, other.high.x), y: min(@high.y, other.high.y) },
  }
}

// Nothing in one of them is nearer than the root of this to anything in the other.
pub fn Bounds.squared_distance(self, other: Bounds) -> Int {
  dx = max(0, max(other.low.x - @high.x, @low.x - other.high.x))
  dy = max(0, max(other.low.y - @high.y, @low.y - other.high.y))
  dx * dx + dy * dy
}

// A point, a segment or a filled convex polygon. A polygon's corners all make positive turns.
pub type Shape { pub readonly corners: List<Point>, pub readonly bounds: Bounds }
  where corners.size > 0

// The convex hull of the points.
pub fn Shape.around(points: [Point]) -> Shape {
  require points.size > 0

  var sorted = points.sorted_by(point => (point.x, point.y))
  sorted.dedup()
  corners = if sorted.size == 1 { sorted } else { half_hull(sorted) + half_hull(sorted.reversed()) }
  Shape { corners, bounds: Bounds.around(points) }
}

// One half of Andrew's monotone chain. It leaves out the last point, where the other half begins.
fn half_hull(sorted: [Point]) -> List<Point> {
  var chain = List<Point>()
  for point in sorted {
    while chain.size >= 2 and turn(chain[chain.size - 2], chain[chain.size - 1], point) <= 0 {
      _ = chain.pop()
    }

    chain.push(point)
  }

  _ = chain.pop()
  chain
}

// The side that begins at a corner of an outline.
pub fn side_of(corners: [Point], index: Int) -> Segment {
  Segment {
    from: corners[index],
    to: corners[if index + 1 == corners.size { 0 } else { index + 1 }],
  }
}

// Whether the point is in a polygon or on its edge. A point or a segment has no inside.
pub fn Shape.encloses(self, point: Point) -> Bool {
  if @corners.size < 3 { return false }
  for index in 0..@corners.size {
    side = side_of(@corners, index)
    if turn(side.from, side.to, point) < 0 { return false }
  }

  true
}

// The shortest line between two shapes, which may run in either direction. If they touch or
// overlap, it's a point that they share.
pub fn Shape.span_to(self, other: Shape) -> Span {
  if @bounds.squared_distance(other.bounds) == 0 and @overlap(other) is some(span) { return span }

  // Otherwise the shortest line has a corner at one end.
  (outward, inward) = (@span_from_corners(other), other.span_from_corners(self))
  if inward.length.is_less_than(outward.length) { inward } else { outward }
}

// Finds the overlaps in which no corner need lie on a side: one inside the other, or sides that
// cross.
fn Shape.overlap(self, other: Shape) -> Span? {
  if @encloses(other.corners[0]) { return Span.touching_at(other.corners[0].exact()) }
  if other.encloses(@corners[0]) { return Span.touching_at(@corners[0].exact()) }
  for index in 0..@corners.size {
    for other_index in 0..other.corners.size {
      crossing = side_of(@corners, index).crossing(side_of(other.corners, other_index))
      if crossing is some(point) { return Span.touching_at(point) }
    }
  }

  none
}

fn Shape.span_from_corners(self, other: Shape) -> Span {
  var shortest = Span.between(@corners[0], other.corners[0])
  for corner in @corners {
    for index in 0..other.corners.size {
      span = side_of(other.corners, index).span_from(corner)
      if span.length.is_less_than(shortest.length) { shortest = span }
    }
  }

  shortest
}
