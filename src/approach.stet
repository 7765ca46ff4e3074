// How a footprint pulls up to one side of a table.
//
// The side's line runs straight out from its middle to its spot, which is level with the farthest
// that the table and its chairs extend. A footprint stands beyond the spot and touches it, so it
// covers all the floor that a narrower one would. So does its lane, which is a rectangle as wide as
// the footprint, from the side to level with the footprint's middle. Only the side's own table may
// overlap that.
import ./geometry { ExactPoint, Point, Portion, Segment, turn }
import ./offsets { Depth, Offset, Radius, enters_circle, enters_lane, meets_line }
import ./offsets { has_point_in_circle, has_point_in_lane, has_point_on_line }
import ./plan { Side }
import ./shape { Bounds, Shape, side_of }

part approach_specs, approach_proofs

// In whole millimeters. It leaves room for any width that the coordinates of a plan can give.
pub type Width = Int where 0 <= it <= 1 << 31

// Where a footprint pulls up to a side. `room` is the widest that can, and `middle` is where that
// one stands. `in_the_way` has the obstacles that block the line, or else those that limit the
// room.
pub data Berth {
  side: Size,
  approach: Approach,
  middle: ExactPoint,
  room: Width,
  is_blocked: Bool,
  in_the_way: List<Size>,
}

// `own` is the index of the side's table. A room of `enough` or more is given as `enough`.
pub fn Berth.new(side: Side, own: Size, shapes: [Shape], enough: Width) -> Berth {
  claim result.is_true(side, own, shapes, enough)
  claim result.in_the_way.size > 0 or result.room == enough

  // Nothing else stands between the side and any part of the footprint.
  claim every index, shape in shapes {
    index == own or result.approach.has_lane_clear_of(result.approach.radius_of(result.room), shape)
  }

  // The lane runs through the table's own chairs, but the footprint doesn't.
  claim result.approach.stands_clear_of(result.approach.radius_of(result.room), shapes[own])

  approach = Approach(side.edge, shapes[own])
  blockers = approach.blockers(shapes, own)
  is_blocked = not blockers.is_empty()
  (room, in_the_way) = if is_blocked { (0, blockers) } else { approach.room(shapes, own, enough) }
  proof own_table_is_behind(approach, approach.radius_of(room), shapes[own])
  Berth {
    side: side.number,
    middle: approach.middle_of(room),
    approach,
    room,
    is_blocked,
    in_the_way,
  }
}

// It's rounded, and only for showing.
pub fn Berth.spot(self) -> Point { @approach.middle_of(0).rounded() }

// The table is on the hand of `edge` that turns are positive on. An approach has its own unit of
// length, which is a millimeter divided by twice the edge's length, so that every corner is on
// whole units. `depth` is the length of the line.
pub type Approach { edge: Segment, depth: Depth } where edge.from != edge.to

// `taken` is the floor that the table takes up with its chairs.
fn Approach.new(edge: Segment, taken: Shape) -> Approach {
  claim result.is_to(edge, taken)

  var depth: Depth = 0
  for corner in taken.corners { depth = max(depth, -2 * turn(edge.from, edge.to, corner)) }
  Approach { edge, depth }
}

fn Approach.squared_length(self) -> Int { @edge.from.squared_distance(@edge.to) }

fn Approach.offset_of(self, point: Point) -> Offset {
  Offset {
    aside: 2 * @edge.along(point) - @squared_length(),
    ahead: -2 * turn(@edge.from, @edge.to, point) - @depth,
  }
}

// It's rounded up to a whole unit, which only a slanted edge needs.
fn Approach.radius_of(self, width: Width) -> Radius {
  spec exact_square = width * width * @squared_length()
  claim exact_square <= result * result
  claim result == 0 or (result - 1) * (result - 1) < exact_square
  claim never panics

  square = i128(width) * width * @squared_length()
  most = width * ((@edge.to.x - @edge.from.x).abs() + (@edge.to.y - @edge.from.y).abs())
  proof sum_is_longer(
    width,
    (@edge.to.x - @edge.from.x).abs(),
    (@edge.to.y - @edge.from.y).abs(),
    @squared_length(),
    most,
  )
  most.partition_point(radius => i128(radius) * radius < square)
}

// Where the middle of a footprint is as it stands at the spot.
fn Approach.middle_of(self, width: Width) -> ExactPoint {
  claim @is_middle(result, @radius_of(width))

  (from, to) = (@edge.from, @edge.to)
  out = i128(@depth) + @radius_of(width)
  middle = ExactPoint {
    x: i128(from.x + to.x) * @squared_length() + (to.y - from.y) * out,
    y: i128(from.y + to.y) * @squared_length() + (from.x - to.x) * out,
    scale: 2 * @squared_length(),
  }

  prove every point: Point { @is_as_far(point, middle, @radius_of(width)) } by {
    offset_is_true(self, point, middle, @radius_of(width))
  }

  middle
}

// The shapes that touch the line, apart from the table's own.
fn Approach.blockers(self, shapes: [Shape], own: Size) -> List<Size> {
  claim @lists_blockers(result, shapes, own)

  @nearby(0, shapes, own).filter(index => @touches(shapes[index]))
}

fn Approach.touches(self, shape: Shape) -> Bool {
  claim result == @is_blocked_by(shape)

  for index in 0..shape.corners.size {
    side = side_of(shape.corners, index)
    prove side == shape.side(index)
    if meets_line(@offset_of(side.from), @offset_of(side.to), @depth) { return true }
  }

  // Otherwise the line is all inside the shape, or all outside it.
  shape.has_middle_of(@edge)
}

// The widest footprint that can stand at the spot with its lane clear, and what one that's 1 mm
// wider or its lane would overlap. The search stops at `enough`, and then lists nothing. The line
// mustn't be blocked.
fn Approach.room(self, shapes: [Shape], own: Size, enough: Width) -> (Width, List<Size>) {
  claim @has_room(result.0, result.1, shapes, own, enough)

  // Most footprints meet something within a few meters, so few shapes are ever looked at closely.
  var too_wide: Width = min(enough, 2000)
  var suspects = @overlapped(too_wide, shapes, own)
  while suspects.is_empty() {
    invariant too_wide <= enough and @lists_overlaps(suspects, shapes, own, @radius_of(too_wide))

    if too_wide == enough { return (enough, []) }
    too_wide = min(enough, 2 * too_wide)
    suspects = @overlapped(too_wide, shapes, own)
  }

  var room: Width = 0
  proof nothing_in_a_point(self, shapes, own)
  while room + 1 < too_wide {
    // `room` overlaps nothing, and `too_wide` overlaps just the suspects.
    invariant room < too_wide <= enough and @lists_overlaps([], shapes, own, @radius_of(room))
    invariant suspects.size > 0 and @lists_overlaps(suspects, shapes, own, @radius_of(too_wide))

    width = (room + too_wide) / 2
    radius = @radius_of(width)
    proof radius_grows(self, width, too_wide)
    remaining = @overlapped_among(radius, suspects, shapes)
    proof fewer_overlaps(self, radius, @radius_of(too_wide), remaining, suspects, shapes, own)
    if remaining.is_empty() { room = width } else { (too_wide, suspects) = (width, remaining) }
  }

  (room, suspects)
}

fn Approach.overlapped(self, width: Width, shapes: [Shape], own: Size) -> List<Size> {
  claim @lists_overlaps(result, shapes, own, @radius_of(width))

  radius = @radius_of(width)
  @overlapped_among(radius, @nearby(radius, shapes, own), shapes)
}

fn Approach.overlapped_among(
  self,
  radius: Radius,
  suspects: [Size],
  shapes: [Shape],
) -> List<Size> {
  claim @keeps_overlaps(result, suspects, shapes, radius)

  suspects.filter(index => @overlaps(radius, shapes[index]))
}

// Whether the shape's outline passes through a footprint or its lane. One that's all around them
// would block the line.
fn Approach.overlaps(self, radius: Radius, shape: Shape) -> Bool {
  claim result == @is_overlapped_by(radius, shape)

  for index in 0..shape.corners.size {
    side = side_of(shape.corners, index)
    prove side == shape.side(index)
    (from, to) = (@offset_of(side.from), @offset_of(side.to))
    if enters_lane(from, to, radius, @depth) or enters_circle(from, to, radius) { return true }
  }

  false
}

// The other shapes that may be near enough to meet the line, a footprint of this radius or its
// lane.
fn Approach.nearby(self, radius: Radius, shapes: [Shape], own: Size) -> List<Size> {
  claim every index in result { index < shapes.size and index != own }
  claim every index, shape in shapes {
    if @is_blocked_by(shape) or @is_overlapped_by(radius, shape) {
      index == own or result.has(index)
    }
  }

  // None of those is ever farther than this from the start of the edge.
  (aside, ahead) = (i128(radius) + @squared_length(), 2 * i128(radius) + @depth)
  square = (aside * aside + ahead * ahead) / (4 * @squared_length())

  start = Bounds { low: @edge.from, high: @edge.from }
  var found = List<Size>()
  for index, shape in shapes {
    proof far_is_clear(self, radius, shape)
    prove start.squared_distance(shape.bounds) <= square or @is_far_from(radius, shape.bounds)
    if start.squared_distance(shape.bounds) <= square and index != own { found.push(index) }
  }

  found
}
