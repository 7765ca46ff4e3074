// The lemmas that show each row's limit to be the one that `is_limit` asks for.
part of survey

proof fn barrier_is_the_limit(
  end: Limit,
  end_width: Distance,
  barriers: [Barrier],
  number: Size,
  route: Trip,
) {
  require is_tighter_end(end, end_width, route) and number < barriers.size
  require barriers[number].width.square().is_under(end_width.square())
  require route.is_held_to(barriers[number].obstacles, barriers[number].width.square())
  require route.passes_every_fence(barriers[number].width.square())
  claim is_limit(:barrier(number), barriers, route)
}

proof fn outcome_is_the_limit(
  search: Search,
  arrival: Arrival,
  found: List<Step>?,
  limit: Limit,
  barriers: [Barrier],
) {
  spec route = search.trip_to(arrival.stop)

  require search.can_take(arrival) and search.is_tightest(arrival, found)
  require match found {
    some(ring) => limit is :barrier(number)
      and number < barriers.size
      and search.describes(ring, barriers[number])
    none => limit == arrival.limit
  }

  claim is_limit(limit, barriers, route)

  if found is not none and limit is :barrier(number) {
    barrier_is_the_limit(arrival.limit, arrival.width, barriers, number, route)
  }
}

// Adding barriers leaves the earlier rows as they were.
proof fn rows_stay_true(
  earlier: Survey,
  barriers: List<Barrier>,
  count: Int,
  plan: Plan,
  unit: Unit,
) {
  require earlier.is_true_of_first(count, plan, unit) and earlier.barriers.is_prefix_of(barriers)
  claim Survey { ..earlier, barriers }.is_true_of_first(count, plan, unit)
}
