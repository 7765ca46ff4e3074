// Finds what limits the footprint on its way from the entrance to each destination.
//
// A footprint is stopped either by a fence whose gaps are all too narrow for it, or by not fitting
// at one of the two ends. So the limit is the narrowest of three things: the room at the entrance,
// the room at the destination, and the first ring to separate them. A table has such a trip to each
// allowed side, and the best one counts. README.md says how a fence, a ring and a barrier differ.
//
// This file has the results, and puts together the work of its parts:
// - arrivals.stet finds the ways to each destination, and the room at their ends.
// - search.stet finds the first ring across one of those ways.
// - best_side.stet chooses among a table's.
// - barriers.stet numbers the rings that limit a row.
// - survey_theorems.stet has what's proved of the whole, and each file of proofs has lemmas.
import ./approach { Berth }
import ./clearance { Clearance, no_room_to_spare }
import ./distance { Distance, Ratio }
import ./gaps { Gap, Levels }
import ./geometry { Point, Span }
import ./plan { Goal, Plan, Side }
import ./rings { Forest, Link, Step }
import ./shape { Bounds, Shape }
import ./trip { Stop, Trip, next_in }
import ./units { Length, Unit }

part arrivals, arrivals_proofs, barriers, best_side, best_side_proofs, search, search_proofs
part survey_proofs, survey_theorems

pub type Limit =
  | nothing        // the plan has no obstacles
  | barrier(Size)  // an index into the survey's barriers
  | entrance_room(Clearance)
  | destination_room(Clearance)
  | side_room(Berth)

// `limits` and `stops` have an item for each destination. Several may share a barrier. A table's
// stop is at its best side.
pub data Survey { limits: List<Limit>, stops: List<Stop>, barriers: List<Barrier> }

// It's none if there's no limit.
pub fn Survey.width(self, destination: Size) -> Distance? {
  match @limits[destination] {
    :nothing => none
    :barrier(index) => @barriers[index].width
    :entrance_room(clearance) | :destination_room(clearance) => clearance.room()
    :side_room(berth) => Distance.of(berth.room)
  }
}

pub fn Survey.passes(self, destination: Size, required: Length) -> Bool {
  claim result
    == (@width(destination) is not some(width)
      or width.rounded_down_to(required.unit).tenths >= required.tenths)

  width = @width(destination) else return true
  width.is_at_least(required)
}

pub fn Survey.failure_count(self, required: Length) -> Size {
  claim result == range_list(0, @limits.size).count(index => not @passes(index, required))
  claim (result == 0) == every index in 0..@limits.size { @passes(index, required) }

  var count: Size = 0
  for index in 0..@limits.size {
    if not @passes(index, required) { count += 1 }
  }

  count
}

// The indexes of the destinations that a barrier limits.
pub fn Survey.behind(self, barrier: Size) -> List<Size> {
  List
    .filled_by(@limits.size, index => Size(index))
    .filter(index => @limits[index] == :barrier(barrier))
}

spec fn trip_in(plan: Plan, destination: Stop) -> Trip {
  Trip {
    shapes: plan.obstacles.map(obstacle => obstacle.shape),
    entrance: plan.entrance,
    destination,
  }
}

// Nothing stops a footprint of the limit's width, and what it names stops any wider one. The
// entrance wins any tie, and the destination wins one with a barrier.
spec fn is_limit(limit: Limit, barriers: [Barrier], route: Trip) -> Bool {
  opaque
  match limit {
    :nothing => route.shapes.is_empty()
    :barrier(index) => barriers.get(index) is some(barrier) and barrier.is_limit(route)
    :entrance_room(clearance) => clearance.is_true(route.entrance, route.shapes)
      and route.is_open_to(clearance.distance.square().doubled())
    :side_room(berth) => route.destination == :berth(berth)
      and berth.in_the_way.size > 0
      and route.is_open_to(Ratio.of(berth.room))
      and route.has_room_to_spare(route.entrance, Ratio.of(berth.room))
    :destination_room(clearance) => route.destination is :point(point)
      and clearance.is_true(point, route.shapes)
      and route.is_open_to(clearance.distance.square().doubled())
      and route.has_room_to_spare(route.entrance, clearance.distance.square().doubled())
  }
}

spec fn Barrier.is_limit(self, route: Trip) -> Bool {
  route.is_held_to(@obstacles, @width.square())
    and route.is_open_to(@width.square())
    and route.has_room_to_spare(route.entrance, @width.square())
    and route.has_room_at_end(@width.square())
}

spec fn Survey.is_true_of_first(self, count: Int, plan: Plan, unit: Unit) -> Bool {
  @limits.size == count
    and @stops.size == count
    and count <= plan.destinations.size
    and every index, stop in @stops {
      serves(trip_in(plan, stop), plan.destinations[index].goal, unit)
        and is_limit(@limits[index], @barriers, trip_in(plan, stop))
    }
}

spec fn Survey.is_true(self, plan: Plan, unit: Unit) -> Bool {
  @is_true_of_first(plan.destinations.size, plan, unit)
}

// `unit` is the one that widths will be printed in. It only settles some ties between sides.
pub fn Survey.new(plan: Plan, unit: Unit = :centimeters) -> Survey {
  claim result.is_true(plan, unit)

  shapes = plan.obstacles.map(obstacle => obstacle.shape)
  if shapes.is_empty() { return Survey.of_empty_floor(plan) }

  start = Start(plan.entrance, shapes)
  options = plan.destinations.map(destination => start.arrivals_at(destination.goal))
  search = Search(shapes, plan.entrance, widest_cutoff(options))
  var limits = List<Limit>(), stops = List<Stop>(), numbering = Numbering {}
  for done, arrivals in options {
    invariant Survey { limits, stops, barriers: numbering.barriers }.is_true_of_first(
      done, plan, unit,
    )

    spec earlier = Survey { limits, stops, barriers: numbering.barriers }
    (best, found) = search.best_of(arrivals, unit)
    arrival = arrivals[best]
    limit: Limit = match found {
      some(ring) => :barrier(numbering.number_of(ring, search))
      none => arrival.limit
    }

    proof best_serves(search, start, plan.destinations[done].goal, arrivals, best, found, unit)
    proof outcome_is_the_limit(search, arrival, found, limit, numbering.barriers)
    proof rows_stay_true(earlier, numbering.barriers, done, plan, unit)
    limits.push(limit)
    stops.push(arrival.stop)
  }

  Survey { limits, stops, barriers: numbering.barriers }
}

fn Survey.of_empty_floor(plan: Plan) -> Survey {
  require plan.obstacles.is_empty()
  claim every unit: Unit { result.is_true(plan, unit) }

  stops = plan.destinations.map(destination => {
    :point(point) = destination.goal else panic("a table is an obstacle")
    Stop.point(point)
  })

  Survey { limits: List.filled(stops.size, Limit.nothing), stops, barriers: [] }
}
