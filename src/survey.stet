// Finds what limits the footprint on its way from the entrance to each destination.
//
// A footprint is stopped either by a ring of obstacles whose gaps are all too narrow for it, or by
// not fitting at one of the two ends. So the limit is the narrowest of three things: the room at
// the entrance, the room at the destination, and the first ring to separate them.
import ./distance { Distance, Ratio }
import ./gaps { Gap, Levels }
import ./geometry { Point, Span }
import ./plan { Plan }
import ./rings { Forest, Link, Step }
import ./shape { Shape }
import ./trip { Trip, distance_to, next_in }

part survey_proofs

// How far a point is from the obstacles that are nearest to it.
pub data Room { clearance: Distance, nearest: List<Size> }

// The widest footprint that can stand on the point.
fn Room.width(self) -> Distance { @clearance.doubled() }

// A gap that isn't closed altogether.
pub data Opening { link: Link, span: Span }

// `openings` go around the ring, beginning with the widest. `obstacles` includes those that touch.
pub data Barrier { width: Distance, openings: List<Opening>, obstacles: List<Size> }

pub type Limit =
  | nothing        // the plan has no obstacles
  | barrier(Size)  // an index into the survey's barriers
  | entrance_room(Room)
  | destination_room(Room)

// `limits` has an item for each destination. Several may share a barrier.
pub data Survey { limits: List<Limit>, barriers: List<Barrier> }

// It's none if there's no limit.
pub fn Survey.width(self, destination: Size) -> Distance? {
  match @limits[destination] {
    :nothing => none
    :barrier(index) => @barriers[index].width
    :entrance_room(room) | :destination_room(room) => room.width()
  }
}

pub fn Survey.passes(self, destination: Size, required_millimeters: Size) -> Bool {
  claim result
    == (@width(destination) is not some(width) or width.rounded_down() >= required_millimeters)

  width = @width(destination) else return true
  width.is_at_least(required_millimeters)
}

pub fn Survey.failure_count(self, required_millimeters: Size) -> Size {
  claim result
    == range_list(0, @limits.size).count(index => not @passes(index, required_millimeters))
  claim (result == 0) == every index in 0..@limits.size { @passes(index, required_millimeters) }

  var count: Size = 0
  for index in 0..@limits.size {
    if not @passes(index, required_millimeters) { count += 1 }
  }

  count
}

// The indexes of the destinations that a barrier limits.
pub fn Survey.behind(self, barrier: Size) -> List<Size> {
  List
    .filled_by(@limits.size, index => Size(index))
    .filter(index => @limits[index] == :barrier(barrier))
}

spec fn trip_in(plan: Plan, destination: Point) -> Trip {
  Trip {
    shapes: plan.obstacles.map(obstacle => obstacle.shape),
    entrance: plan.entrance,
    destination,
  }
}

// Nothing stops a footprint of the limit's width, and what it names stops any wider one. The
// entrance wins any tie, and the destination wins one with a barrier.
spec fn is_limit(limit: Limit, barriers: [Barrier], route: Trip) -> Bool {
  opaque
  match limit {
    :nothing => route.shapes.is_empty()
    :barrier(index) => barriers.get(index) is some(barrier) and barrier.is_limit(route)
    :entrance_room(room) => room.is_true(route.entrance, route.shapes)
      and route.is_open_to(room.clearance.square().doubled())
    :destination_room(room) => room.is_true(route.destination, route.shapes)
      and route.is_open_to(room.clearance.square().doubled())
      and route.has_room_to_spare(route.entrance, room.clearance.square().doubled())
  }
}

spec fn Barrier.is_limit(self, route: Trip) -> Bool {
  route.is_held_to(@obstacles, @width.square())
    and route.is_open_to(@width.square())
    and route.has_room_to_spare(route.entrance, @width.square())
    and route.has_room_to_spare(route.destination, @width.square())
}

spec fn Survey.is_true(self, plan: Plan) -> Bool {
  @limits.size == plan.destinations.size and every index, destination in plan.destinations {
    is_limit(@limits[index], @barriers, trip_in(plan, destination.point))
  }
}

pub fn Survey.new(plan: Plan) -> Survey {
  claim result.is_true(plan)

  shapes = plan.obstacles.map(obstacle => obstacle.shape)
  if shapes.is_empty() {
    return Survey { limits: List.filled(plan.destinations.size, Limit.nothing), barriers: [] }
  }

  // Each limit starts as the tighter of the two ends, and only a narrower barrier replaces it.
  entrance_room = room_at(plan.entrance, shapes)
  var survey = Survey { limits: [], barriers: [] }
  var end_widths = List<Distance>()
  var reach = Distance.zero()
  for done, destination in plan.destinations {
    invariant survey.barriers.is_empty() and survey.limits.size == done and end_widths.size == done
    invariant every i in 0..done {
      is_tighter_end(survey.limits[i], end_widths[i], trip_in(plan, plan.destinations[i].point))
        and not reach.square().is_under(end_widths[i].square())
    }

    room = room_at(destination.point, shapes)
    spec end_room = room
    is_tighter = room.width().is_less_than(entrance_room.width())
    width = if is_tighter { room.width() } else { entrance_room.width() }
    survey.limits.push(
      if is_tighter { :destination_room(room) } else { :entrance_room(entrance_room) }
    )
    end_widths.push(width)
    proof tighter_end(
      entrance_room,
      end_room,
      survey.limits[done],
      width,
      trip_in(plan, destination.point),
    )
    if reach.is_less_than(width) { reach = width }
  }

  search = Search(shapes, plan.entrance, reach)
  var barrier_numbers = Map<List<Step>, Size>()
  for index, destination in plan.destinations {
    invariant survey.limits.size == plan.destinations.size
    invariant every i in 0..index {
      is_limit(survey.limits[i], survey.barriers, trip_in(plan, plan.destinations[i].point))
    }

    invariant every i in index..plan.destinations.size {
      is_tighter_end(survey.limits[i], end_widths[i], trip_in(plan, plan.destinations[i].point))
    }

    invariant every ring, number in barrier_numbers {
      number < survey.barriers.size and search.describes(ring, survey.barriers[number])
    }

    spec route = trip_in(plan, destination.point)
    spec end = survey.limits[index]
    prove search.trip_to(destination.point) == route
    ring = search.first_ring(destination.point, end_widths[index]) else {
      proof end_is_the_limit(end, end_widths[index], survey.barriers, route)
      continue
    }

    if not barrier_numbers.has(ring) {
      spec earlier = survey.barriers
      barrier_numbers[ring] = survey.barriers.size
      survey.barriers.push(search.barrier(ring))
      prove every i in 0..index {
        is_limit(survey.limits[i], survey.barriers, trip_in(plan, plan.destinations[i].point))
      } by {
        still_the_limit(
          survey.limits[i],
          earlier,
          survey.barriers,
          trip_in(plan, plan.destinations[i].point),
        )
      }
    }

    number = barrier_numbers[ring]
    prove search.describes(ring, survey.barriers[number])
    proof barrier_is_the_limit(end, end_widths[index], survey.barriers, number, route)
    survey.limits[index] = :barrier(number)
  }

  survey
}

// Nothing stops a footprint of the reported width, and something stops any wider one.
pub proof fn width_is_the_widest(plan: Plan, found: Survey, destination: Size) {
  require found.is_true(plan) and destination < plan.destinations.size

  spec route = trip_in(plan, plan.destinations[destination].point)
  claim if found.width(destination) returns reported {
    match reported {
      some(width) => route.is_open_to(width.square()) and route.is_shut_above(width.square())
      none => plan.obstacles.is_empty()
    }
  }

  // Whichever end sets the limit has no room for a wider footprint.
  spec limit = found.limits[destination]
  if limit is :entrance_room(room) { no_room_to_spare(room, route.entrance, route) }
  if limit is :destination_room(room) { no_room_to_spare(room, route.destination, route) }
}

// Removing a table, or any other obstacle, never reduces a width.
pub proof fn removing_never_narrows(full: Plan, cleared: Plan, removed: Size, destination: Size) {
  require removed < full.obstacles.size and cleared.obstacles == full.obstacles.without(removed)
  require cleared.entrance == full.entrance and cleared.destinations == full.destinations
  require destination < full.destinations.size

  claim if Survey(full) returns before and Survey(cleared) returns after {
    if before.width(destination) returns earlier and after.width(destination) returns later {
      later is not some(now) or (earlier is some(was) and not now.is_less_than(was))
    }
  }

  if Survey(full) returns before and Survey(cleared) returns after {
    // Nothing stops the old width on the full floor.
    width_is_the_widest(full, before, destination)

    // Something stops any more than the new width, and it's on the full floor too.
    width_is_the_widest(cleared, after, destination)
    spec point = full.destinations[destination].point
    if before.width(destination) is some(was) and after.width(destination) is some(now) {
      trip.fewer_obstacles(
        trip_in(full, point),
        trip_in(cleared, point),
        removed,
        was.square(),
        now.square(),
      )
    }
  }
}

// No shape is nearer than the clearance, and `nearest` has just those that are that near.
spec fn Room.is_true(self, point: Point, shapes: [Shape]) -> Bool {
  @nearest.size > 0
    and (every index in @nearest { index < shapes.size })
    and every index, shape in shapes {
      not distance_to(point, shape).is_under(@clearance.square())
        and (any listed in @nearest { listed == index })
          == (not @clearance.square().is_under(distance_to(point, shape)))
    }
}

fn room_at(point: Point, shapes: [Shape]) -> Room {
  require shapes.size > 0
  claim result.is_true(point, shapes)

  spot = Shape.at(point)
  var clearance = spot.span_to(shapes[0]).length, nearest = List<Size>()
  for index, shape in shapes {
    invariant if index == 0 {
      nearest.is_empty() and clearance == spot.span_to(shapes[0]).length
    }

    invariant if index > 0 { Room { clearance, nearest }.is_true(point, shapes[..index]) }

    prove distance_to(point, shape) == spot.span_to(shape).length.square()
    if spot.bounds.squared_distance(shape.bounds) > clearance.whole {
      prove clearance.is_less_than(spot.span_to(shape).length)
      continue
    }

    length = spot.span_to(shape).length
    if length.is_less_than(clearance) {
      clearance = length
      nearest.clear()
    }

    if not clearance.is_less_than(length) { nearest.push(index) }
  }

  Room { clearance, nearest }
}

// What the searches for all destinations share. The last four lists match, from the narrowest up.
type Search {
  shapes: [Shape],
  entrance: ProofOnly<Point>,
  reach: ProofOnly<Distance>,
  forest: Forest,
  gaps: List<Gap>,
  links: List<Link>,
  levels: List<Levels>,
  is_crossed_from_entrance: List<Bool>,
}
  claim @links.size == @gaps.size and @is_crossed_from_entrance.size == @gaps.size
  claim @levels.size == @gaps.size
  claim every index, gap in @gaps { @levels[index].cover(gap, @shapes) }
  claim every index, gap in @gaps {
    gap.is_true(@shapes)
      and @links[index] == gap.link
      and @is_crossed_from_entrance[index]
        == gaps.is_crossed(@shapes, gap.link.first, gap.link.second, @entrance.exact())
  }
  claim gaps.are_in_order(@gaps)
  claim every b in 0..@shapes.size {
    every a in 0..b { gaps.accounts_for(@gaps, @reach, @shapes, a, b) }
  }

// A footprint as wide as `reach` has to fit at the entrance.
fn Search.new(shapes: [Shape], entrance: Point, reach: Distance) -> Search {
  claim result.shapes == shapes and result.entrance == entrance and result.reach == reach

  found = gaps.narrower_than(reach, shapes)
  links = found.map(gap => gap.link)
  levels = found.map(gap => gap.levels(shapes))
  is_crossed_from_entrance = found.map(gap => gap.is_crossed_by_ray(entrance.exact(), shapes))
  Search {
    shapes,
    entrance: proof_only(entrance),
    reach: proof_only(reach),
    forest: Forest(shapes.size, links),
    gaps: found,
    links,
    levels,
    is_crossed_from_entrance,
  }
}

spec fn Search.trip_to(self, destination: Point) -> Trip {
  Trip { shapes: @shapes, entrance: @entrance, destination }
}

// Looks among the gaps that are narrower than `end_width`, which has to fit at both ends. The line
// between the ends goes out along one's ray, and comes back along the other's.
fn Search.first_ring(self, destination: Point, end_width: Distance) -> List<Step>? {
  spec route = @trip_to(destination)

  proved require not @reach.square().is_under(end_width.square())

  claim if result is none { route.passes_every_fence(end_width.square()) }
  claim if result is some(ring) {
    ring.size > 0
      and ring[0].link < @gaps.size
      and @gaps[ring[0].link].width.square().is_under(end_width.square())
      and route.is_held_to(ring.map(step => step.from), @gaps[ring[0].link].width.square())
      and route.passes_every_fence(@gaps[ring[0].link].width.square())
  }

  count = @gaps.partition_point(gap => gap.width.is_less_than(end_width))
  start = destination.exact()
  level = start.level()
  is_crossed = List.filled_by(count, index => {
    @is_crossed_from_entrance[index]
      != (@levels[index].has(level) and @gaps[index].is_crossed_by_ray(start, @shapes))
  })

  prove @gaps.is_partitioned(gap => gap.width.is_less_than(end_width))
  prove every index, gap in @gaps {
    (index < count) == gap.width.square().is_under(end_width.square())
  }

  prove @has_crossings(destination, is_crossed)
  found = @forest.first_ring(@links, is_crossed)
  if found is some(ring) {
    proof ring_is_a_fence(self, destination, is_crossed, ring)
    proof no_narrower_fence(
      self,
      destination,
      is_crossed,
      ring[0].link,
      @gaps[ring[0].link].width.square(),
    )
  } else {
    proof no_narrower_fence(self, destination, is_crossed, count, end_width.square())
  }

  found
}

fn Search.barrier(self, ring: [Step]) -> Barrier {
  claim @describes(ring, result)

  openings = ring.filter(step => not @gaps[step.link].width.is_zero()).map(step => {
    link = Link { first: step.from, second: step.to }
    Opening { link, span: @shapes[link.first].span_to(@shapes[link.second]) }
  })

  Barrier { width: @gaps[ring[0].link].width, openings, obstacles: ring.map(step => step.from) }
}
