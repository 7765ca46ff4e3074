// The lemmas that tie the rings which the search finds to the fences of trip.stet.
part of survey

spec fn Search.has_crossings(self, destination: Stop, is_crossed: [Bool]) -> Bool {
  is_crossed.size <= @links.size and every index, crossed in is_crossed {
    crossed == @trip_to(destination).is_across(@links[index].first, @links[index].second)
  }
}

// The steps go around the fence, along links that have been added.
spec fn Search.retraces(self, steps: [Step], fence: [Size], added: Int) -> Bool {
  steps.size == fence.size and every at, step in steps {
    step.from == fence[at]
      and step.to == next_in(fence, at)
      and step.link < min(added, @links.size)
      and @links[step.link].first == min(step.from, step.to)
      and @links[step.link].second == max(step.from, step.to)
  }
}

proof fn either_way(route: Trip, a: Int, b: Int) {
  claim route.is_across(a, b) == route.is_across(b, a) and route.gap(a, b) == route.gap(b, a)
}

proof fn same_crossings(
  search: Search,
  destination: Stop,
  is_crossed: [Bool],
  steps: [Step],
  fence: [Size],
  count: Int,
) {
  require search.has_crossings(destination, is_crossed)
  require search.retraces(steps, fence, is_crossed.size) and 0 <= count <= steps.size
  claim steps[..count].count(step => is_crossed[step.link])
    == search.trip_to(destination).crossings(fence, count)

  if count > 0 {
    same_crossings(search, destination, is_crossed, steps, fence, count - 1)
    either_way(search.trip_to(destination), steps[count - 1].from, steps[count - 1].to)
  }
}

proof fn ring_is_a_fence(search: Search, destination: Stop, is_crossed: [Bool], ring: [Step]) {
  spec route = search.trip_to(destination)
  spec fence = ring.map(step => step.from)

  require search.has_crossings(destination, is_crossed)
  require rings.separates(ring, search.links, is_crossed)
  require ring.all(step => step.link <= ring[0].link)

  claim route.is_held_to(fence, search.gaps[ring[0].link].width.square())

  prove every at in 0..ring.size { ring[at].to == next_in(fence, at) }
  prove search.retraces(ring, fence, is_crossed.size)
  same_crossings(search, destination, is_crossed, ring, fence, ring.size)
  prove every at in 0..ring.size {
    route.is_link(fence[at], next_in(fence, at))
      and route.gap(fence[at], next_in(fence, at)) == search.gaps[ring[at].link].width.square()
  }
}

// Where the link between two obstacles is in the list.
spec fn Search.index_of(self, a: Int, b: Int) -> Size {
  @links.find_where(link => link.first == min(a, b) and link.second == max(a, b)) else 0
}

spec fn Search.steps_around(self, fence: [Size]) -> [Step] {
  range_list(0, fence.size).map(at => {
    Step { link: @index_of(fence[at], next_in(fence, at)), from: fence[at], to: next_in(fence, at) }
  })
}

// All the gaps under `width` come before `limit`, and every separating ring has a link that
// doesn't.
proof fn no_narrower_fence(
  search: Search,
  destination: Stop,
  is_crossed: [Bool],
  limit: Int,
  width: Ratio,
) {
  spec route = search.trip_to(destination)

  require search.has_crossings(destination, is_crossed) and limit <= is_crossed.size
  require not search.reach.square().is_under(width)
  require every index, gap in search.gaps {
    index < limit or not gap.width.square().is_under(width)
  }

  require every ring: [Step] {
    if rings.separates(ring, search.links, is_crossed) { ring.any(step => step.link >= limit) }
  }

  claim route.passes_every_fence(width)

  prove every fence: [Size] {
    if route.is_cut_by(fence) { route.lets_through(fence, width) }
  } by {
    if not route.lets_through(fence, width) {
      spec steps = search.steps_around(fence)
      prove every at in 0..fence.size { search.lists(fence[at], next_in(fence, at), limit) } by {
        narrow_gap_is_listed(search, destination, limit, width, fence[at], next_in(fence, at))
      }

      fence_is_a_ring(search, destination, is_crossed, steps, fence)
    }
  }
}

spec fn Search.lists(self, a: Int, b: Int, limit: Int) -> Bool {
  index = @index_of(a, b)
  index < min(limit, @links.size)
    and @links[index].first == min(a, b)
    and @links[index].second == max(a, b)
}

proof fn narrow_gap_is_listed(
  search: Search,
  destination: Stop,
  limit: Int,
  width: Ratio,
  a: Int,
  b: Int,
) {
  spec route = search.trip_to(destination)

  require route.is_link(a, b) and route.gap(a, b).is_under(width)
  require not search.reach.square().is_under(width)
  require every index, gap in search.gaps {
    index < limit or not gap.width.square().is_under(width)
  }

  claim search.lists(a, b, limit)

  prove gaps.accounts_for(search.gaps, search.reach, search.shapes, min(a, b), max(a, b))
}

proof fn fence_is_a_ring(
  search: Search,
  destination: Stop,
  is_crossed: [Bool],
  steps: [Step],
  fence: [Size],
) {
  require search.has_crossings(destination, is_crossed)
  require search.retraces(steps, fence, is_crossed.size)
    and search.trip_to(destination).is_cut_by(fence)
  claim rings.separates(steps, search.links, is_crossed)

  same_crossings(search, destination, is_crossed, steps, fence, steps.size)
}

spec fn Search.describes(self, ring: [Step], barrier: Barrier) -> Bool {
  ring.size > 0
    and ring[0].link < @gaps.size
    and barrier.width == @gaps[ring[0].link].width
    and barrier.obstacles == ring.map(step => step.from)
}

// The limit would be this one, and this wide, if there were no fences.
spec fn is_tighter_end(limit: Limit, width: Distance, route: Trip) -> Bool {
  opaque
  route.fits_at(route.entrance, width.square())
    and route.fits_at_end(width.square())
    and match limit {
      :entrance_room(clearance) => clearance.is_true(route.entrance, route.shapes)
        and width.square() == clearance.distance.square().doubled()
      :side_room(berth) => route.destination == :berth(berth)
        and berth.in_the_way.size > 0
        and width.square() == Ratio.of(berth.room)
        and route.has_room_to_spare(route.entrance, width.square())
      :destination_room(clearance) => route.destination is :point(point)
        and clearance.is_true(point, route.shapes)
        and width.square() == clearance.distance.square().doubled()
        and route.has_room_to_spare(route.entrance, width.square())
      :nothing | :barrier(_) => false
    }
}

spec fn Start.is_end(self, stop: Stop, end: Limit, width: Distance) -> Bool {
  match stop {
    :point(point) => end is :destination_room(clearance)
      and clearance.is_true(point, @shapes)
      and width.square() == clearance.distance.square().doubled()
    :berth(berth) => end == :side_room(berth)
      and width.square() == Ratio.of(berth.room)
      and (berth.in_the_way.size > 0
        or @clearance.distance.square().doubled().is_under(width.square()))
  }
}

proof fn tighter_end(
  start: Start,
  stop: Stop,
  end: Limit,
  end_width: Distance,
  limit: Limit,
  width: Distance,
) {
  spec at_start = start.clearance.distance.square().doubled()

  require start.is_end(stop, end, end_width)
  require if end_width.square().is_under(at_start) {
    limit == end and width == end_width
  } else {
    limit == :entrance_room(start.clearance) and width.square() == at_start
  }

  claim is_tighter_end(limit, width, Trip {
    shapes: start.shapes,
    entrance: start.entrance,
    destination: stop,
  })
}

proof fn end_stops_wider(limit: Limit, width: Distance, route: Trip) {
  require is_tighter_end(limit, width, route)
  claim route.is_shut_above(width.square())
  claim route.stops(width.micrometers() + 1)

  // Whichever end sets the limit has no room for a wider footprint.
  if limit is :entrance_room(clearance) { no_room_to_spare(clearance, route.entrance, route) }
  if limit is :destination_room(clearance) and route.destination is :point(point) {
    no_room_to_spare(clearance, point, route)
  }

  trip.stops_next_micrometer(route, width)
}

spec fn Search.can_take(self, arrival: Arrival) -> Bool {
  arrival.is_true(@shapes, @entrance) and not @reach.square().is_under(arrival.reach.square())
}

// The ring is the tightest fence, or there's none that's narrower than the arrival's ends.
spec fn Search.is_tightest(self, arrival: Arrival, found: List<Step>?) -> Bool {
  route = @trip_to(arrival.stop)
  ring = found else return route.passes_every_fence(arrival.width.square())
  ring.size > 0
    and ring[0].link < @gaps.size
    and @gaps[ring[0].link].width.square().is_under(arrival.width.square())
    and route.is_held_to(ring.map(step => step.from), @gaps[ring[0].link].width.square())
    and route.passes_every_fence(@gaps[ring[0].link].width.square())
}

// So the trip is open to the width, and to no more.
spec fn Search.is_outcome(self, arrival: Arrival, found: List<Step>?) -> Bool {
  @is_tightest(arrival, found) and @trip_to(arrival.stop).is_just_open_to(@width_of(arrival, found))
}

proof fn ring_is_the_outcome(search: Search, arrival: Arrival, found: List<Step>?) {
  require search.can_take(arrival) and search.is_tightest(arrival, found)
  claim search.is_outcome(arrival, found)

  end_stops_wider(arrival.limit, arrival.width, search.trip_to(arrival.stop))
}

proof fn end_is_the_limit(limit: Limit, width: Distance, barriers: [Barrier], route: Trip) {
  require is_tighter_end(limit, width, route) and route.passes_every_fence(width.square())
  claim is_limit(limit, barriers, route)
}

proof fn barrier_is_the_limit(
  end: Limit,
  end_width: Distance,
  barriers: [Barrier],
  number: Size,
  route: Trip,
) {
  require is_tighter_end(end, end_width, route) and number < barriers.size
  require barriers[number].width.square().is_under(end_width.square())
  require route.is_held_to(barriers[number].obstacles, barriers[number].width.square())
  require route.passes_every_fence(barriers[number].width.square())
  claim is_limit(:barrier(number), barriers, route)
}

proof fn still_the_limit(limit: Limit, earlier: [Barrier], barriers: [Barrier], route: Trip) {
  require is_limit(limit, earlier, route) and earlier.is_prefix_of(barriers)
  claim is_limit(limit, barriers, route)
}
