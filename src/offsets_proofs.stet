// The lemmas behind the claims about the line, the circle and the lane.
part of offsets

// A segment that isn't along the line has just one place that's straight behind the spot.
proof fn crossing_decides(from: Offset, to: Offset, depth: Depth) {
  spec left = if from.aside < to.aside { from } else { to }
  spec right = if from.aside < to.aside { to } else { from }
  spec (run, ahead) =
    (right.aside - left.aside, left.ahead * right.aside - right.ahead * left.aside)
  spec meets = left.aside <= 0 <= right.aside and -depth * run <= ahead <= 0

  require from.aside != 0 or to.aside != 0

  claim has_point_on_line(from, to, depth) == meets

  prove if meets {
    is_on_line(from, to, Portion { part: from.aside.abs(), whole: run }, depth)
  }

  prove every at: Portion {
    if is_on_line(from, to, at, depth) { meets }
  } by {
    if is_on_line(from, to, at, depth) {
      spec part = if from.aside < to.aside { at.part } else { at.whole - at.part }
      only_crossing(left.aside, left.ahead, right.aside, right.ahead, depth, part, at.whole)
    }
  }
}

proof fn only_crossing(x0: Int, y0: Int, x1: Int, y1: Int, depth: Int, part: Int, whole: Int) {
  spec height = y0 * whole + (y1 - y0) * part

  require x0 <= x1 and 0 <= part <= whole and whole > 0 and x0 * whole + (x1 - x0) * part == 0
  require -depth * whole <= height <= 0

  claim x0 <= 0 <= x1 and -depth * (x1 - x0) <= y0 * x1 - y1 * x0 <= 0

  prove (y0 * x1 - y1 * x0) * whole == height * (x1 - x0)
}

proof fn ends_decide(from: Offset, to: Offset, depth: Depth) {
  spec meets = min(from.ahead, to.ahead) <= 0 and max(from.ahead, to.ahead) >= -depth

  require from.aside == 0 and to.aside == 0

  claim has_point_on_line(from, to, depth) == meets

  spec level_with_spot = Portion { part: from.ahead.abs(), whole: (to.ahead - from.ahead).abs() }
  prove if meets {
    is_on_line(from, to, Portion { part: 0, whole: 1 }, depth)
      or is_on_line(from, to, Portion { part: 1, whole: 1 }, depth)
      or is_on_line(from, to, level_with_spot, depth)
  }
}

// No place along the segment is in the circle unless the nearest one is.
proof fn nearest_decides(from: Offset, to: Offset, radius: Radius) {
  spec (x, y) = (from.aside, from.ahead - radius)
  spec (dx, dy) = (to.aside - from.aside, to.ahead - from.ahead)
  spec (along, length) = (-(x * dx + y * dy), dx * dx + dy * dy)
  spec nearest = if along <= 0 {
    Portion { part: 0, whole: 1 }
  } else if along >= length {
    Portion { part: 1, whole: 1 }
  } else {
    Portion { part: along, whole: length }
  }

  spec is_inside = is_nearest_inside(x, y, dx, dy, radius)
  claim has_point_in_circle(from, to, radius) == is_inside

  nearest_is_inside(x, y, dx, dy, radius)
  same_place(from, to, radius, nearest)

  prove every at: Portion {
    if is_in_circle(from, to, at, radius) { is_inside }
  } by {
    none_is_nearer(x, y, dx, dy, radius, at.part, at.whole)
  }
}

proof fn same_place(from: Offset, to: Offset, radius: Radius, at: Portion) {
  spec (dx, dy) = (to.aside - from.aside, to.ahead - from.ahead)

  require at.is_on_segment()

  claim is_in_circle(from, to, at, radius)
    == is_place_inside(from.aside, from.ahead - radius, dx, dy, radius, at.part, at.whole)
}

// The segment runs from (x, y) by (dx, dy), and the circle is around the origin.
spec fn is_nearest_inside(x: Int, y: Int, dx: Int, dy: Int, radius: Int) -> Bool {
  (along, length, across) = (-(x * dx + y * dy), dx * dx + dy * dy, x * dy - y * dx)
  if along <= 0 { return x * x + y * y < radius * radius }
  if along >= length {
    return (x + dx) * (x + dx) + (y + dy) * (y + dy) < radius * radius
  }

  across * across < radius * radius * length
}

spec fn is_place_inside(
  x: Int,
  y: Int,
  dx: Int,
  dy: Int,
  radius: Int,
  part: Int,
  whole: Int,
) -> Bool {
  (end_x, end_y) = (x * whole + dx * part, y * whole + dy * part)
  end_x * end_x + end_y * end_y < radius * radius * whole * whole
}

proof fn nearest_is_inside(x: Int, y: Int, dx: Int, dy: Int, radius: Int) {
  spec (along, length, across) = (-(x * dx + y * dy), dx * dx + dy * dy, x * dy - y * dx)
  claim if length > 0 and across * across < radius * radius * length {
    is_place_inside(x, y, dx, dy, radius, along, length)
  }
}

proof fn none_is_nearer(x: Int, y: Int, dx: Int, dy: Int, radius: Int, part: Int, whole: Int) {
  claim if 0 <= part <= whole and whole > 0 and is_place_inside(x, y, dx, dy, radius, part, whole) {
    is_nearest_inside(x, y, dx, dy, radius)
  }

  spec (along, length, across) = (-(x * dx + y * dy), dx * dx + dy * dy, x * dy - y * dx)
  spec (end_x, end_y) = (x * whole + dx * part, y * whole + dy * part)
  spec total = end_x * end_x + end_y * end_y

  // The nearest place is the start, the end or the foot of the perpendicular.
  if along <= 0 {
    geometry.moves_away(x, y, dx, dy, part, whole)
  } else if along >= length {
    geometry.moves_away(x + dx, y + dy, -dx, -dy, whole - part, whole)
  } else {
    geometry.two_squares(end_x, end_y, dx, dy, across * whole, end_x * dx + end_y * dy)
    cancels(across * across, radius * radius, whole, total, length)
  }
}

proof fn cancels(least: Int, square: Int, whole: Int, total: Int, unit: Int) {
  claim if unit > 0 and least * whole * whole <= total * unit and total < square * whole * whole {
    least < square * unit
  }
}

pub proof fn behind_is_clear(from: Offset, to: Offset, radius: Radius) {
  claim if from.ahead <= 0 and to.ahead <= 0 { not has_point_in_circle(from, to, radius) }
}

proof fn ends_outside_lane(from: Offset, to: Offset, radius: Radius, depth: Depth) {
  claim if min(from.aside, to.aside) >= radius or max(from.aside, to.aside) <= -radius {
    not has_point_in_lane(from, to, radius, depth)
  }
}
