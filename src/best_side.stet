// Chooses the best of a table's sides. The code comes first, and then what the claims mean by best.
part of survey

// The index of the first arrival that reaches the farthest tick, and any ring that limits it.
fn Search.best_of(self, arrivals: [Arrival], unit: Unit) -> (Size, List<Step>?) {
  proved require every arrival in arrivals { @can_take(arrival) }
  claim @is_best(arrivals, arrivals.size, result.0, result.1, unit)

  var best: Size = 0, best_ring = @ring_before(arrivals[0])
  var to_beat = last_tick(@width_of(arrivals[0], best_ring), unit)
  proof trip.open_to_just(@trip_to(arrivals[0].stop), @width_of(arrivals[0], best_ring))
  for index in 1..arrivals.size {
    // No arrival so far reaches a farther tick than the best, and no earlier one the same.
    invariant @is_best(arrivals, index, best, best_ring, unit)
    invariant to_beat == tick_below(@width_of(arrivals[best], best_ring).micrometers(), unit)

    proof end_stops_wider(
      arrivals[index].limit,
      arrivals[index].width,
      @trip_to(arrivals[index].stop),
    )
    if last_tick(arrivals[index].width, unit) <= to_beat { continue }
    ring = @ring_before(arrivals[index])
    tick = last_tick(@width_of(arrivals[index], ring), unit)
    proof trip.open_to_just(@trip_to(arrivals[index].stop), @width_of(arrivals[index], ring))
    if tick > to_beat { (best, best_ring, to_beat) = (index, ring, tick) }
  }

  (best, best_ring)
}

// Sides are compared by the last tick that their widths reach, on a ruler that has a tick at each
// whole millimeter and at each tenth of the unit. So the unit only matters where sides that tie in
// millimeters would print differently, and then the best side is never printed narrower than
// another.
fn last_tick(width: Distance, unit: Unit) -> Int {
  claim result == tick_below(width.micrometers(), unit)

  micrometers = width.micrometers()
  micrometers - min(micrometers % 1000, micrometers % unit.tenth)
}

// The trip goes to the goal: to its point, or to the best of its sides.
spec fn serves(route: Trip, goal: Goal, unit: Unit) -> Bool {
  opaque
  match goal {
    :point(point) => route.destination == :point(point)
    :table(obstacle, sides) => any best: Int, width: Size {
      is_best_side(route, obstacle, sides, best, width, unit)
    }
  }
}

// The trip goes to `sides[best]`, and is open to `width` micrometers. No side is open to a farther
// tick, and no earlier one to the same.
spec fn is_best_side(
  route: Trip,
  obstacle: Size,
  sides: [Side],
  best: Int,
  width: Size,
  unit: Unit,
) -> Bool {
  0 <= best < sides.size and not route.stops(width) and every index, side in sides {
    berth_for(obstacle, side, route.shapes, route.entrance) is some(berth)
      and (index != best or route.destination == :berth(berth))
      and Trip { ..route, destination: :berth(berth) }.stops(
        if index < best { tick_below(width, unit) } else { tick_above(width, unit) }
      )
  }
}

// Where a footprint pulls up to a side. It depends on no destination.
spec fn berth_for(obstacle: Size, side: Side, shapes: [Shape], entrance: Point) -> Berth? {
  opaque
  if shapes.size > Size.max_items() or not (Start(entrance, shapes) returns _) { return none }
  start = Start(entrance, shapes)
  if start.berth_beside(obstacle, side) returns _ {
    start.berth_beside(obstacle, side)
  } else {
    none
  }
}

// The last tick that a width reaches, and the first that it doesn't, all in micrometers.
spec fn tick_below(width: Size, unit: Unit) -> Int {
  opaque

  claim 0 <= result <= width

  max(width / 1000 * 1000, width / unit.tenth * unit.tenth)
}

spec fn tick_above(width: Size, unit: Unit) -> Int {
  opaque

  claim result > width

  min((width / 1000 + 1) * 1000, (width / unit.tenth + 1) * unit.tenth)
}
