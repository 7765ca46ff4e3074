// The ways to get to each destination, and how their ends limit them.
part of survey

// A point has one of these, and a table has one for each allowed side. Its limit is the tighter of
// the two ends, and only a barrier that's narrower than `width` replaces that. Such a barrier's
// gaps are all narrower than `cutoff`, so the search can leave out the wider ones.
data Arrival { stop: Stop, limit: Limit, width: Distance, cutoff: Distance }

spec fn Arrival.is_true(self, shapes: [Shape], entrance: Point) -> Bool {
  route = Trip { shapes, entrance, destination: @stop }
  is_tighter_end(@limit, @width, route)
    and (@cutoff == @width or (@cutoff.is_zero() and route.passes_every_fence(@width.square())))
}

// What all the trips begin with.
type Start { shapes: [Shape], bounds: Bounds, entrance: Point, clearance: Clearance }
  claim @bounds.holds_all(@shapes) and @clearance.is_true(@entrance, @shapes)

fn Start.new(entrance: Point, shapes: [Shape]) -> Start {
  claim result.shapes == shapes and result.entrance == entrance

  Start {
    shapes,
    bounds: Bounds.around_all(shapes),
    entrance,
    clearance: Clearance.at(entrance, shapes),
  }
}

spec fn Start.leads_to(self, goal: Goal, arrivals: [Arrival]) -> Bool {
  (every arrival in arrivals { arrival.is_true(@shapes, @entrance) }) and match goal {
    :point(point) => arrivals.size == 1 and arrivals[0].stop == :point(point)
    :table(obstacle, sides) => arrivals.size == sides.size and every index, side in sides {
      @berth_beside(obstacle, side) returns _
        and arrivals[index].stop == :berth(@berth_beside(obstacle, side))
    }
  }
}

fn Start.arrivals_at(self, goal: Goal) -> List<Arrival> {
  claim @leads_to(goal, result)

  match goal {
    :point(point) => [@arrival_on(point)]
    :table(obstacle, sides) => sides.map(side => @arrival_beside(obstacle, side))
  }
}

fn Start.arrival_on(self, point: Point) -> Arrival {
  claim result.stop == :point(point) and result.is_true(@shapes, @entrance)

  clearance = Clearance.at(point, @shapes)
  @arrival(:point(point), :destination_room(clearance), clearance.room())
}

fn Start.arrival_beside(self, obstacle: Size, side: Side) -> Arrival {
  claim @berth_beside(obstacle, side) returns _
    and result.stop == :berth(@berth_beside(obstacle, side))
  claim result.is_true(@shapes, @entrance)

  berth = @berth_beside(obstacle, side)
  @arrival(:berth(berth), :side_room(berth), Distance.of(berth.room))
}

// A side's room may have no end, but any more than the entrance's is of no use.
fn Start.berth_beside(self, obstacle: Size, side: Side) -> Berth {
  claim any enough: approach.Width { result.is_true(side, obstacle, @shapes, enough) }
  claim result.in_the_way.size > 0
    or @clearance.distance.square().doubled().is_under(Ratio.of(result.room))

  Berth(side, obstacle, @shapes, enough: @clearance.room().rounded_down() + 1)
}

// `end` is what the room at the stop would limit it to.
fn Start.arrival(self, take stop: Stop, take end: Limit, end_width: Distance) -> Arrival {
  proved require @is_end(stop, end, end_width)
  claim result.stop == stop and result.is_true(@shapes, @entrance)

  spec route = Trip { shapes: @shapes, entrance: @entrance, destination: stop }
  spec given = end
  is_tighter = end_width.is_less_than(@clearance.room())
  limit: Limit = if is_tighter { end } else { :entrance_room(@clearance) }
  width = if is_tighter { end_width } else { @clearance.room() }
  proof tighter_end(self, stop, given, end_width, limit, width)

  // No ring comes between two places that are outside everything. With no walls, that spares the
  // outermost tables a search of every pair.
  if @bounds.excludes(@entrance.exact()) and @bounds.excludes(stop.middle()) {
    proof trip.no_fence_outside(route, @bounds, width.square())
    return Arrival { stop, limit, width, cutoff: Distance.zero() }
  }

  Arrival { stop, limit, width, cutoff: width }
}

fn widest_cutoff(options: [List<Arrival>]) -> Distance {
  claim every arrivals in options {
    every arrival in arrivals { not result.square().is_under(arrival.cutoff.square()) }
  }

  var widest = Distance.zero()
  for arrivals in options {
    for arrival in arrivals {
      if widest.is_less_than(arrival.cutoff) { widest = arrival.cutoff }
    }
  }

  widest
}

// The tightest ring on the way, if it's narrower than both ends.
fn Search.ring_before(self, arrival: Arrival) -> List<Step>? {
  proved require @can_take(arrival)
  claim @is_outcome(arrival, result)

  ring = @first_ring(arrival.stop, arrival.cutoff)
  proof ring_is_the_outcome(self, arrival, ring)
  ring
}

// How wide a footprint can arrive, given what `ring_before` found.
fn Search.width_of(self, arrival: Arrival, ring: List<Step>?) -> Distance {
  if ring is some(steps) { @gaps[steps[0].link].width } else { arrival.width }
}
