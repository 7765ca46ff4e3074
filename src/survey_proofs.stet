// The lemmas that show each row's limit to be the one that `is_limit` asks for.
part of survey

spec fn Search.describes(self, ring: [Step], barrier: Barrier) -> Bool {
  ring.size > 0
    and ring[0].link < @gaps.size
    and barrier.width == @gaps[ring[0].link].width
    and barrier.obstacles == ring.map(step => step.from)
}

proof fn end_is_the_limit(limit: Limit, width: Distance, barriers: [Barrier], route: Trip) {
  require is_tighter_end(limit, width, route) and route.passes_every_fence(width.square())
  claim is_limit(limit, barriers, route)
}

proof fn barrier_is_the_limit(
  end: Limit,
  end_width: Distance,
  barriers: [Barrier],
  number: Size,
  route: Trip,
) {
  require is_tighter_end(end, end_width, route) and number < barriers.size
  require barriers[number].width.square().is_under(end_width.square())
  require route.is_held_to(barriers[number].obstacles, barriers[number].width.square())
  require route.passes_every_fence(barriers[number].width.square())
  claim is_limit(:barrier(number), barriers, route)
}

proof fn still_the_limit(limit: Limit, earlier: [Barrier], barriers: [Barrier], route: Trip) {
  require is_limit(limit, earlier, route) and earlier.is_prefix_of(barriers)
  claim is_limit(limit, barriers, route)
}
