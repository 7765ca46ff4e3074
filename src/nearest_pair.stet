// The proof that two segments which don't cross are nearest at an end of one of them.
//
// Take a place on each, and slide both toward where the two lines meet, or side by side if they're
// parallel. That never takes them farther apart, and one of them gets to an end of its segment.
part of geometry

pub proof fn nearest_at_an_end(a: Segment, b: Segment, length: Distance) {
  require not a.crosses(b)
  require ends_keep_away(a, b, length)
  claim a.keeps_clear_of(b, length)

  prove every places: Places {
    if places.are_on_segments() { places.are_apart(a, b, length) }
  } by {
    slide_to_an_end(a, b, length, places, meeting(a, b))
  }
}

pub spec fn ends_keep_away(a: Segment, b: Segment, length: Distance) -> Bool {
  a.keeps_away(b.from, length)
    and a.keeps_away(b.to, length)
    and b.keeps_away(a.from, length)
    and b.keeps_away(a.to, length)
}

spec fn Places.include_an_end(self) -> Bool {
  @first == 0 or @first == @whole or @second == 0 or @second == @whole
}

// Whether sliding toward these places gets to an end.
spec fn Places.lead_to_an_end(self) -> Bool {
  @whole >= 0 and (not @are_on_segments() or (@whole > 0 and @include_an_end()))
}

// Where the two lines meet. If they're parallel, `whole` is 0, and it's a direction to slide in.
spec fn meeting(a: Segment, b: Segment) -> Places {
  opaque

  claim result.offset(a, b) == (0, 0)
  claim a.crosses(b) or result.lead_to_an_end()

  (a_dx, a_dy, b_dx, b_dy) =
    (a.to.x - a.from.x, a.to.y - a.from.y, b.to.x - b.from.x, b.to.y - b.from.y)
  whole = a_dx * b_dy - a_dy * b_dx
  (first, second) = (turn(b.from, b.to, a.from), -turn(a.from, a.to, b.from))
  prove turn(b.from, b.to, a.to) == first - whole and turn(a.from, a.to, b.to) == whole - second
  if whole > 0 { return Places { first, second, whole } }
  if whole < 0 {
    return Places { first: -first, second: -second, whole: -whole }
  }

  if b_dx != 0 { return Places { first: b_dx, second: a_dx, whole: 0 } }
  if b_dy != 0 { return Places { first: b_dy, second: a_dy, whole: 0 } }
  Places { first: 0, second: 1, whole: 0 }
}

// An average of two pairs of places, with weights.
spec fn Places.mixed(self, weight: Int, other: Places, other_weight: Int) -> Places {
  Places {
    first: weight * @first + other_weight * other.first,
    second: weight * @second + other_weight * other.second,
    whole: weight * @whole + other_weight * other.whole,
  }
}

// The weights at which a slide from `start` toward `goal` first gets to an end.
spec fn first_stop(start: Places, goal: Places) -> (Int, Int) {
  opaque

  claim if start.are_on_segments() and goal.whole >= 0 and not goal.are_on_segments() {
    stop = start.mixed(result.0, goal, result.1)
    result.0 > 0 and result.1 >= 0 and stop.are_on_segments() and stop.include_an_end()
  }

  first = weights_at_end(start.first, start.whole, goal.first, goal.whole)
  second = weights_at_end(start.second, start.whole, goal.second, goal.whole)
  if first.0 > 0 and (second.0 <= 0 or first.1 * second.0 <= second.1 * first.0) {
    first
  } else {
    second
  }
}

// The same along one segment. The first weight isn't positive if the goal is on that segment.
spec fn weights_at_end(start: Int, start_whole: Int, goal: Int, goal_whole: Int) -> (Int, Int) {
  if goal < 0 { (-goal, start) } else { (goal - goal_whole, start_whole - start) }
}

proof fn slide_to_an_end(a: Segment, b: Segment, length: Distance, start: Places, goal: Places) {
  require ends_keep_away(a, b, length)
  require start.are_on_segments()
  require goal.offset(a, b) == (0, 0) and goal.lead_to_an_end()
  claim start.are_apart(a, b, length)

  if goal.are_on_segments() {
    apart_at_an_end(a, b, length, goal)
    prove length.numerator() == 0
  } else {
    spec (weight, goal_weight) = first_stop(start, goal)
    spec stop = start.mixed(weight, goal, goal_weight)
    spec (dx, dy) = start.offset(a, b)
    apart_at_an_end(a, b, length, stop)
    offsets_mix(a, b, start, weight, goal, goal_weight)
    unscaled(length.numerator(), length.denominator, dx, dy, start.whole, weight, stop.whole)
  }
}

proof fn offsets_mix(
  a: Segment,
  b: Segment,
  start: Places,
  weight: Int,
  goal: Places,
  goal_weight: Int,
) {
  spec (from, to) = (start.offset(a, b), goal.offset(a, b))
  claim start.mixed(weight, goal, goal_weight).offset(a, b)
    == (weight * from.0 + goal_weight * to.0, weight * from.1 + goal_weight * to.1)
}

proof fn unscaled(
  numerator: Int,
  denominator: Int,
  dx: Int,
  dy: Int,
  whole: Int,
  weight: Int,
  larger: Int,
) {
  require numerator >= 0, whole >= 0, weight > 0, larger >= weight * whole
  require numerator * larger * larger
    <= ((weight * dx) * (weight * dx) + (weight * dy) * (weight * dy)) * denominator
  claim numerator * whole * whole <= (dx * dx + dy * dy) * denominator

  mul_monotonic(weight * whole * weight * whole, larger * larger, numerator)
}

proof fn apart_at_an_end(a: Segment, b: Segment, length: Distance, places: Places) {
  require ends_keep_away(a, b, length)
  require places.are_on_segments() and places.include_an_end()
  claim places.are_apart(a, b, length)

  spec (dx, dy) = places.offset(a, b)
  if places.first == 0 or places.first == places.whole {
    spec end = if places.first == 0 { a.from } else { a.to }
    kept_away_at(b, end, length, Portion { part: places.second, whole: places.whole })
    prove dx * dx + dy * dy == scaled_square(b, end, places.second, places.whole)
  } else {
    spec end = if places.second == 0 { b.from } else { b.to }
    kept_away_at(a, end, length, Portion { part: places.first, whole: places.whole })
    prove dx * dx + dy * dy == scaled_square(a, end, places.first, places.whole)
  }
}

proof fn kept_away_at(segment: Segment, point: Point, length: Distance, at: Portion) {
  require segment.keeps_away(point, length) and 0 <= at.part <= at.whole
  claim length.numerator() * at.whole * at.whole
    <= scaled_square(segment, point, at.part, at.whole) * length.denominator
}

proof fn crossing_is_on_both(a: Segment, b: Segment, point: ExactPoint) {
  spec (before, after) = (turn(b.from, b.to, a.from), turn(b.from, b.to, a.to))
  spec (start, end) = (turn(a.from, a.to, b.from), turn(a.from, a.to, b.to))

  require a.crosses(b)
  require point.scale == before.abs() + after.abs() and a.has_at(point, before.abs())

  claim b.has(point)

  prove before - after == end - start
  if before > 0 {
    prove point.scale == before - after and a.has_at(point, before)
    prove b.has_at(point, -start)
  } else {
    prove point.scale == after - before and a.has_at(point, -before)
    prove b.has_at(point, start)
  }
}

pub proof fn zero_is_kept_clear(a: Segment, b: Segment, length: Distance) {
  about a.keeps_clear_of(b, length)
  claim if length.numerator() == 0 { a.keeps_clear_of(b, length) }
}
