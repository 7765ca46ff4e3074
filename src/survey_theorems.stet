// What's proved of whole surveys, and of how two of them compare. README.md's promises about widths
// rest on these, and each follows from the claim of `Survey.new`.
part of survey

// Nothing stops a footprint of the reported width, and something stops any wider one.
pub proof fn width_is_the_widest(plan: Plan, found: Survey, destination: Size, unit: Unit) {
  require found.is_true(plan, unit) and destination < plan.destinations.size

  spec route = trip_in(plan, found.stops[destination])
  claim if found.width(destination) returns reported {
    match reported {
      some(width) => route.is_open_to(width.square()) and route.is_shut_above(width.square())
      none => plan.obstacles.is_empty()
    }
  }

  // Whichever end sets the limit has no room for a wider footprint.
  spec limit = found.limits[destination]
  if limit is :entrance_room(clearance) { no_room_to_spare(clearance, route.entrance, route) }
  if limit is :destination_room(clearance) and route.destination is :point(point) {
    no_room_to_spare(clearance, point, route)
  }
}

// Every way to get to `narrow` is a way to get to `wide`.
spec fn allows_all_of(wide: Goal, narrow: Goal) -> Bool {
  match narrow {
    :point(_) => wide == narrow
    :table(obstacle, sides) => wide is :table(same, more)
      and same == obstacle
      and every side in sides { more.has(side) }
  }
}

// Allowing more sides never reduces a printed width, in millimeters or in the report's unit. The
// plans' other rows may be anything, so two rows with the same goal have the same printed width,
// whatever else is asked for.
pub proof fn more_sides_never_narrow(
  few: Plan,
  more: Plan,
  row: Size,
  other_row: Size,
  first_unit: Unit,
  unit: Unit,
) {
  require more.obstacles == few.obstacles and more.entrance == few.entrance
  require row < few.destinations.size and other_row < more.destinations.size
  require allows_all_of(more.destinations[other_row].goal, few.destinations[row].goal)

  claim if Survey(few, first_unit) returns before and Survey(more, unit) returns after {
    if before.width(row) returns earlier and after.width(other_row) returns later {
      later is not some(now)
        or (earlier is some(was)
          and now.rounded_down() >= was.rounded_down()
          and now.rounded_down_to(unit).tenths >= was.rounded_down_to(unit).tenths)
    }
  }

  if Survey(few, first_unit) returns before and Survey(more, unit) returns after {
    width_is_the_widest(few, before, row, first_unit)
    width_is_the_widest(more, after, other_row, unit)
    if before.width(row) is some(was) and after.width(other_row) is some(now) {
      spec (first, second) =
        (trip_in(few, before.stops[row]), trip_in(more, after.stops[other_row]))
      trip.open_to_whole_micrometers(first, was)
      trip.stops_next_micrometer(second, now)
      best_of_more(
        first,
        second,
        few.destinations[row].goal,
        more.destinations[other_row].goal,
        first_unit,
        unit,
        now.micrometers(),
      )
    }
  }
}

// Two ways of writing one width give the same verdict.
pub proof fn same_width_same_verdict(plan: Plan, row: Size, one: Length, other: Length) {
  require row < plan.destinations.size and one.micrometers() == other.micrometers()

  claim if Survey(plan, one.unit) returns first and Survey(plan, other.unit) returns second {
    if first.passes(row, one) returns a and second.passes(row, other) returns b { a == b }
  }

  more_sides_never_narrow(plan, plan, row, row, one.unit, other.unit)
  more_sides_never_narrow(plan, plan, row, row, other.unit, one.unit)
}

// A row has the same side in any unit, unless the side that centimeters choose would print
// narrower.
pub proof fn unit_keeps_the_side(plan: Plan, row: Size, unit: Unit) {
  require row < plan.destinations.size

  claim if Survey(plan, :centimeters) returns usual and Survey(plan, unit) returns found {
    if usual.width(row) returns some(was) and found.width(row) returns some(now) {
      found.stops[row] == usual.stops[row]
        or was.rounded_down_to(unit).tenths < now.rounded_down_to(unit).tenths
    }
  }

  if Survey(plan, :centimeters) returns usual and Survey(plan, unit) returns found {
    width_is_the_widest(plan, usual, row, :centimeters)
    if usual.width(row) is some(was) and found.width(row) is some(now) {
      spec (first, second) = (trip_in(plan, usual.stops[row]), trip_in(plan, found.stops[row]))
      trip.open_to_whole_micrometers(first, was)
      trip.stops_next_micrometer(second, now)
      same_side_or_wider(
        first,
        second,
        plan.destinations[row].goal,
        unit,
        was.micrometers(),
        now.micrometers(),
      )
    }
  }
}

// Removing a table, or any other obstacle, never reduces a point's width.
pub proof fn removing_never_narrows(
  full: Plan,
  cleared: Plan,
  removed: Size,
  destination: Size,
  unit: Unit,
) {
  require removed < full.obstacles.size and cleared.obstacles == full.obstacles.without(removed)
  require cleared.entrance == full.entrance and cleared.destinations == full.destinations
  require destination < full.destinations.size and full.destinations[destination].goal is :point(_)

  claim if Survey(full, unit) returns before and Survey(cleared, unit) returns after {
    if before.width(destination) returns earlier and after.width(destination) returns later {
      later is not some(now) or (earlier is some(was) and not now.is_less_than(was))
    }
  }

  if Survey(full, unit) returns before and Survey(cleared, unit) returns after {
    // Nothing stops the old width on the full floor.
    width_is_the_widest(full, before, destination, unit)

    // Something stops any more than the new width, and it's on the full floor too.
    width_is_the_widest(cleared, after, destination, unit)
    spec point = before.stops[destination]
    if before.width(destination) is some(was) and after.width(destination) is some(now) {
      trip.fewer_obstacles(
        trip_in(full, point),
        trip_in(cleared, point),
        removed,
        was.square(),
        now.square(),
      )
    }
  }
}
