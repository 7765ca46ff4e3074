// What the claims about an arrival mean, and the lemmas about its two ends.
part of survey

// The limit would be this one, and this wide, if there were no fences.
spec fn is_tighter_end(limit: Limit, width: Distance, route: Trip) -> Bool {
  opaque
  route.fits_at(route.entrance, width.square())
    and route.fits_at_end(width.square())
    and match limit {
      :entrance_room(clearance) => clearance.is_true(route.entrance, route.shapes)
        and width.square() == clearance.distance.square().doubled()
      :side_room(berth) => route.destination == :berth(berth)
        and berth.in_the_way.size > 0
        and width.square() == Ratio.of(berth.room)
        and route.has_room_to_spare(route.entrance, width.square())
      :destination_room(clearance) => route.destination is :point(point)
        and clearance.is_true(point, route.shapes)
        and width.square() == clearance.distance.square().doubled()
        and route.has_room_to_spare(route.entrance, width.square())
      :nothing | :barrier(_) => false
    }
}

spec fn Start.is_end(self, stop: Stop, end: Limit, width: Distance) -> Bool {
  match stop {
    :point(point) => end is :destination_room(clearance)
      and clearance.is_true(point, @shapes)
      and width.square() == clearance.distance.square().doubled()
    :berth(berth) => end == :side_room(berth)
      and width.square() == Ratio.of(berth.room)
      and (berth.in_the_way.size > 0
        or @clearance.distance.square().doubled().is_under(width.square()))
  }
}

spec fn Search.can_take(self, arrival: Arrival) -> Bool {
  arrival.is_true(@shapes, @entrance) and not @cutoff.square().is_under(arrival.cutoff.square())
}

// The ring is the tightest fence, or there's none that's narrower than the arrival's ends.
spec fn Search.is_tightest(self, arrival: Arrival, found: List<Step>?) -> Bool {
  route = @trip_to(arrival.stop)
  ring = found else return route.passes_every_fence(arrival.width.square())
  ring.size > 0
    and ring[0].link < @gaps.size
    and @gaps[ring[0].link].width.square().is_under(arrival.width.square())
    and route.is_held_to(ring.map(step => step.from), @gaps[ring[0].link].width.square())
    and route.passes_every_fence(@gaps[ring[0].link].width.square())
}

// So the trip is open to the width, and to no more.
spec fn Search.is_outcome(self, arrival: Arrival, found: List<Step>?) -> Bool {
  @is_tightest(arrival, found) and @trip_to(arrival.stop).is_just_open_to(@width_of(arrival, found))
}

proof fn tighter_end(
  start: Start,
  stop: Stop,
  end: Limit,
  end_width: Distance,
  limit: Limit,
  width: Distance,
) {
  spec at_start = start.clearance.distance.square().doubled()

  require start.is_end(stop, end, end_width)
  require if end_width.square().is_under(at_start) {
    limit == end and width == end_width
  } else {
    limit == :entrance_room(start.clearance) and width.square() == at_start
  }

  claim is_tighter_end(limit, width, Trip {
    shapes: start.shapes,
    entrance: start.entrance,
    destination: stop,
  })
}

proof fn end_stops_wider(limit: Limit, width: Distance, route: Trip) {
  require is_tighter_end(limit, width, route)
  claim route.is_shut_above(width.square())
  claim route.stops(width.micrometers() + 1)

  // Whichever end sets the limit has no room for a wider footprint.
  if limit is :entrance_room(clearance) { no_room_to_spare(clearance, route.entrance, route) }
  if limit is :destination_room(clearance) and route.destination is :point(point) {
    no_room_to_spare(clearance, point, route)
  }

  trip.stops_next_micrometer(route, width)
}

proof fn ring_is_the_outcome(search: Search, arrival: Arrival, found: List<Step>?) {
  require search.can_take(arrival) and search.is_tightest(arrival, found)
  claim search.is_outcome(arrival, found)

  end_stops_wider(arrival.limit, arrival.width, search.trip_to(arrival.stop))
}
