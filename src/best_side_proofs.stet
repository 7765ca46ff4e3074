// The lemmas about which side is best, and how that changes with more sides or another unit.
part of survey

proof fn ticks_keep_order(a: Size, b: Size, unit: Unit) {
  about tick_below(a, unit), tick_below(b, unit)
  claim if tick_below(a, unit) <= tick_below(b, unit) {
    tick_above(a, unit) <= tick_above(b, unit)
  } else {
    tick_above(b, unit) <= tick_below(a, unit)
  }
}

// Among the first `count` arrivals.
spec fn Search.is_best(
  self,
  arrivals: [Arrival],
  count: Int,
  best: Size,
  found: List<Step>?,
  unit: Unit,
) -> Bool {
  if not (best < count <= arrivals.size and @is_outcome(arrivals[best], found)) { return false }
  width = @width_of(arrivals[best], found).micrometers()
  not @trip_to(arrivals[best].stop).stops(width) and every index in 0..count {
    @trip_to(arrivals[index].stop)
      .stops(if index < best { tick_below(width, unit) } else { tick_above(width, unit) })
  }
}

proof fn best_serves(
  search: Search,
  start: Start,
  goal: Goal,
  arrivals: [Arrival],
  best: Size,
  found: List<Step>?,
  unit: Unit,
) {
  require Start(search.entrance, search.shapes) returns _
    and Start(search.entrance, search.shapes) == start
  require start.leads_to(goal, arrivals)
    and search.is_best(arrivals, arrivals.size, best, found, unit)
  claim serves(search.trip_to(arrivals[best].stop), goal, unit)

  if goal is :table(obstacle, sides) {
    spec width = search.width_of(arrivals[best], found).micrometers()
    prove every index, side in sides {
      berth_for(obstacle, side, search.shapes, search.entrance) is some(berth)
        and arrivals[index].stop == :berth(berth)
    }

    prove is_best_side(search.trip_to(arrivals[best].stop), obstacle, sides, best, width, unit)
  }
}

// A tick that stops the best of more ways stops the best of fewer.
proof fn best_of_more(
  first: Trip,
  second: Trip,
  narrow: Goal,
  wide: Goal,
  first_unit: Unit,
  unit: Unit,
  reached: Size,
) {
  spec tick = tick_above(reached, unit)

  require first.shapes == second.shapes and first.entrance == second.entrance
  require serves(first, narrow, first_unit)
    and serves(second, wide, unit)
    and allows_all_of(wide, narrow)
  require second.stops(reached + 1)

  claim first.stops(tick)

  if narrow is :table(obstacle, sides) and wide is :table(_, more) {
    prove every side in more {
      berth_for(obstacle, side, second.shapes, second.entrance) is some(berth)
        and Trip { ..second, destination: :berth(berth) }.stops(tick)
    }
  }
}

proof fn same_side_or_wider(
  usual: Trip,
  found: Trip,
  goal: Goal,
  unit: Unit,
  was: Size,
  now: Size,
) {
  require usual.shapes == found.shapes and usual.entrance == found.entrance
  require serves(usual, goal, :centimeters) and serves(found, goal, unit)
  require not usual.stops(was) and found.stops(now + 1)
  claim found.destination == usual.destination or was / unit.tenth < now / unit.tenth

  if goal is :table(obstacle, sides) {
    prove every a: Int, b: Int, x: Size, y: Size {
      if is_best_side(usual, obstacle, sides, a, x, :centimeters)
          and is_best_side(found, obstacle, sides, b, y, unit) {
        found.destination == usual.destination or was / unit.tenth < now / unit.tenth
      }
    } by {
      stops_other_best(usual, found, obstacle, sides, a, b, x, y, :centimeters, unit)
      stops_other_best(found, usual, obstacle, sides, b, a, y, x, unit, :centimeters)

      // Whichever side comes first was passed over for missing a tick that the other reaches.
      prove if b < a { y < tick_below(x, :centimeters) }
      prove if a < b { was < tick_below(y, unit) and x < tick_below(y, unit) }
    }
  }
}

// The side that's best in one unit is among those that the best in another was chosen from.
proof fn stops_other_best(
  one: Trip,
  other: Trip,
  obstacle: Size,
  sides: [Side],
  a: Int,
  b: Int,
  x: Size,
  y: Size,
  unit: Unit,
  other_unit: Unit,
) {
  require one.shapes == other.shapes and one.entrance == other.entrance
  require is_best_side(one, obstacle, sides, a, x, unit)
  require is_best_side(other, obstacle, sides, b, y, other_unit)
  claim one.stops(if a < b { tick_below(y, other_unit) } else { tick_above(y, other_unit) })
  claim if a == b { one.destination == other.destination }
}
