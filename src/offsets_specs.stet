// What the claims about the line, the circle and the lane mean.
part of offsets

// The offset of a place along a segment, times `at.whole`.
pub spec fn offset_at(from: Offset, to: Offset, at: Portion) -> (Int, Int) {
  (
    from.aside * at.whole + (to.aside - from.aside) * at.part,
    from.ahead * at.whole + (to.ahead - from.ahead) * at.part,
  )
}

pub spec fn is_on_line(from: Offset, to: Offset, at: Portion, depth: Int) -> Bool {
  (aside, ahead) = offset_at(from, to, at)
  at.is_on_segment() and aside == 0 and -depth * at.whole <= ahead <= 0
}

pub spec fn is_in_circle(from: Offset, to: Offset, at: Portion, radius: Int) -> Bool {
  (aside, ahead) = offset_at(from, to, at)
  scaled_radius = radius * at.whole
  at.is_on_segment()
    and aside * aside + (ahead - scaled_radius) * (ahead - scaled_radius)
      < scaled_radius * scaled_radius
}

// The lane is as wide as the footprint, and runs from the side to level with the footprint's
// middle. Its edges aren't in it.
pub spec fn is_in_lane(from: Offset, to: Offset, at: Portion, radius: Int, depth: Int) -> Bool {
  (aside, ahead) = offset_at(from, to, at)
  scaled_radius = radius * at.whole
  at.is_on_segment()
    and -scaled_radius < aside < scaled_radius
    and -depth * at.whole < ahead < scaled_radius
}

pub spec fn has_point_on_line(from: Offset, to: Offset, depth: Int) -> Bool {
  opaque
  any at: Portion { is_on_line(from, to, at, depth) }
}

pub spec fn has_point_in_circle(from: Offset, to: Offset, radius: Int) -> Bool {
  opaque
  any at: Portion { is_in_circle(from, to, at, radius) }
}

pub spec fn has_point_in_lane(from: Offset, to: Offset, radius: Int, depth: Int) -> Bool {
  opaque
  any at: Portion { is_in_lane(from, to, at, radius, depth) }
}
