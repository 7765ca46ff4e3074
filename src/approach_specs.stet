// What the claims about an approach mean. They rest on offsets_specs.stet.
part of approach

pub spec fn Berth.is_true(self, side: Side, own: Size, shapes: [Shape], enough: Width) -> Bool {
  own < shapes.size
    and @side == side.number
    and @approach.is_to(side.edge, shapes[own])
    and @approach.is_middle(@middle, @approach.radius_of(@room))
    and if @is_blocked {
      @room == 0 and @in_the_way.size > 0 and @approach.lists_blockers(@in_the_way, shapes, own)
    } else {
      @approach.lists_blockers([], shapes, own)
        and @approach.has_room(@room, @in_the_way, shapes, own, enough)
    }
}

// The spot is level with the farthest of the shape's corners, and never behind the edge.
spec fn Approach.is_to(self, edge: Segment, taken: Shape) -> Bool {
  @edge == edge
    and (every corner in taken.corners { @offset_of(corner).ahead <= 0 })
    and (@depth == 0 or any corner in taken.corners { @offset_of(corner).ahead == 0 })
}

// Every corner is as far from `middle` in the plan as its offset is from the circle's center.
spec fn Approach.is_middle(self, middle: ExactPoint, radius: Radius) -> Bool {
  opaque
  middle.scale == 2 * @squared_length() and every point: Point { @is_as_far(point, middle, radius) }
}

spec fn Approach.is_as_far(self, point: Point, middle: ExactPoint, radius: Radius) -> Bool {
  (x, y) = (point.x * middle.scale - middle.x, point.y * middle.scale - middle.y)
  (aside, ahead) = (@offset_of(point).aside, @offset_of(point).ahead - radius)
  is_scaled(x, y, aside, ahead, @squared_length())
}

// The square of the step (x, y) is `factor` times that of (other_x, other_y).
spec fn is_scaled(x: Int, y: Int, other_x: Int, other_y: Int, factor: Int) -> Bool {
  opaque
  x * x + y * y == factor * (other_x * other_x + other_y * other_y)
}

spec fn Approach.lists_blockers(self, listed: [Size], shapes: [Shape], own: Size) -> Bool {
  (every index in listed { index < shapes.size }) and every index, shape in shapes {
    listed.has(index) == (index != own and @is_blocked_by(shape))
  }
}

// The shape has the line's start in it, or its outline has a point on the line.
spec fn Approach.is_blocked_by(self, shape: Shape) -> Bool {
  opaque
  shape.holds_middle_of(@edge)
    or any index in 0..shape.corners.size { @is_crossed_by(shape.side(index)) }
}

spec fn Approach.is_crossed_by(self, side: Segment) -> Bool {
  opaque
  has_point_on_line(@offset_of(side.from), @offset_of(side.to), @depth)
}

// A footprint of `room` and its lane overlap no other shape. If that's under `enough`, wider ones
// do.
spec fn Approach.has_room(
  self,
  room: Width,
  listed: [Size],
  shapes: [Shape],
  own: Size,
  enough: Width,
) -> Bool {
  @lists_overlaps([], shapes, own, @radius_of(room))
    and if room < enough {
      listed.size > 0 and @lists_overlaps(listed, shapes, own, @radius_of(room + 1))
    } else {
      room == enough and listed.is_empty()
    }
}

spec fn Approach.lists_overlaps(
  self,
  listed: [Size],
  shapes: [Shape],
  own: Size,
  radius: Radius,
) -> Bool {
  (every index in listed { index < shapes.size }) and every index, shape in shapes {
    listed.has(index) == (index != own and @is_overlapped_by(radius, shape))
  }
}

// `kept` has just those of the suspects that a footprint of this radius, or its lane, overlaps.
spec fn Approach.keeps_overlaps(
  self,
  kept: [Size],
  suspects: [Size],
  shapes: [Shape],
  radius: Radius,
) -> Bool {
  (every index in kept { index < shapes.size }) and every index, shape in shapes {
    kept.has(index) == (suspects.has(index) and @is_overlapped_by(radius, shape))
  }
}

// The shape's outline has a point that's strictly inside a footprint of this radius, or its lane.
spec fn Approach.is_overlapped_by(self, radius: Radius, shape: Shape) -> Bool {
  opaque
  any index in 0..shape.corners.size { @is_entered_by(radius, shape.side(index)) }
}

spec fn Approach.is_entered_by(self, radius: Radius, side: Segment) -> Bool {
  opaque
  (from, to) = (@offset_of(side.from), @offset_of(side.to))
  has_point_in_circle(from, to, radius) or has_point_in_lane(from, to, radius, @depth)
}

spec fn Approach.stands_clear_of(self, radius: Radius, shape: Shape) -> Bool {
  every index in 0..shape.corners.size {
    side = shape.side(index)
    not has_point_in_circle(@offset_of(side.from), @offset_of(side.to), radius)
  }
}

spec fn Approach.has_lane_clear_of(self, radius: Radius, shape: Shape) -> Bool {
  every index in 0..shape.corners.size {
    side = shape.side(index)
    not has_point_in_lane(@offset_of(side.from), @offset_of(side.to), radius, @depth)
  }
}
