// Plain geometry: whether a segment meets a line, a circle or a lane that's set at the origin.
//
// The origin is a side's spot. The line runs `depth` straight behind it, and the circle stands just
// ahead of it. The lane is as wide as the circle, from the line's far end to the circle's center.
import ./geometry { Portion, is_product_less }
import ./stretch { Stretch }

part offsets_specs, offsets_proofs

// Where something is from the spot.
pub data Offset { aside: Int, ahead: Int }

pub type Depth = Int where 0 <= it <= 1 << 58
pub type Radius = Int where 0 <= it <= 1 << 60

// Whether a segment has a point that's straight behind the spot, by no more than `depth`.
pub fn meets_line(from: Offset, to: Offset, depth: Depth) -> Bool {
  claim result == has_point_on_line(from, to, depth)

  if from.aside == 0 and to.aside == 0 {
    proof ends_decide(from, to, depth)
    return min(from.ahead, to.ahead) <= 0 and max(from.ahead, to.ahead) >= -depth
  }

  proof crossing_decides(from, to, depth)
  (left, right) = if from.aside < to.aside { (from, to) } else { (to, from) }
  if left.aside > 0 or right.aside < 0 { return false }

  // How far ahead it crosses, times `run`.
  run = i128(right.aside) - left.aside
  ahead = i128(left.ahead) * right.aside - i128(right.ahead) * left.aside
  -depth * run <= ahead <= 0
}

// Whether a segment has a point that's strictly inside the circle that stands on the spot.
pub fn enters_circle(from: Offset, to: Offset, radius: Radius) -> Bool {
  claim result == has_point_in_circle(from, to, radius)

  proof nearest_decides(from, to, radius)
  (x, y) = (i128(from.aside), i128(from.ahead) - radius)
  (dx, dy) = (i128(to.aside) - from.aside, i128(to.ahead) - from.ahead)
  (along, squared_length) = (-(x * dx + y * dy), dx * dx + dy * dy)
  square = i128(radius) * radius
  if along <= 0 { return x * x + y * y < square }
  if along >= squared_length { return (x + dx) * (x + dx) + (y + dy) * (y + dy) < square }

  across = x * dy - y * dx
  is_product_less(across, across, square, squared_length)
}

// Whether a segment has a point that's strictly inside the lane of a footprint.
pub fn enters_lane(from: Offset, to: Offset, radius: Radius, depth: Depth) -> Bool {
  claim result == has_point_in_lane(from, to, radius, depth)

  // Most segments are off to one side, which is quicker to see.
  proof ends_outside_lane(from, to, radius, depth)
  if min(from.aside, to.aside) >= radius or max(from.aside, to.aside) <= -radius { return false }

  across = Stretch(from.aside, to.aside, -radius, radius)
  along = Stretch(from.ahead, to.ahead, -depth, radius)
  prove every at: Portion {
    is_in_lane(from, to, at, radius, depth) == (across.has(at) and along.has(at))
  }

  across.meets(along)
}
