// What can stop a footprint on its way from the entrance to a destination, mostly for claims to
// use. It says nothing of how the survey searches.
//
// That a footprint can get through unless one of these stops it is a fact about the plane. It isn't
// proved here, and footprint.tests tries it.
import ./approach { Berth }
import ./distance { Distance, Ratio }
import ./gaps { gap_between, is_crossed, is_passed_high }
import ./geometry { ExactPoint, Point }
import ./shape { Bounds, Shape }

// Where a trip ends: on a point, or at one side of a table.
pub type Stop = point(Point) | berth(Berth)

// Where the middle of the footprint stands.
pub fn Stop.middle(self) -> ExactPoint {
  match self {
    :point(point) => point.exact()
    :berth(berth) => berth.middle
  }
}

pub spec data Trip { shapes: List<Shape>, entrance: Point, destination: Stop }

// The square of the distance from a point to a shape.
pub spec fn distance_to(point: Point, shape: Shape) -> Ratio {
  opaque
  Shape.at(point).span_to(shape).length.square()
}

// A fence is a closed chain of obstacles, given by their indexes. This is the one after `at`.
pub spec fn next_in(fence: [Size], at: Int) -> Size {
  require 0 <= at < fence.size

  fence[if at + 1 == fence.size { 0 } else { at + 1 }]
}

pub spec fn Trip.is_link(self, a: Int, b: Int) -> Bool {
  a != b and 0 <= a < @shapes.size and 0 <= b < @shapes.size
}

// Whether the link between two obstacles lies across the line from the entrance to the destination.
pub spec fn Trip.is_across(self, a: Int, b: Int) -> Bool {
  opaque
  @is_link(a, b)
    and is_crossed(@shapes, a, b, @entrance.exact())
      != is_crossed(@shapes, a, b, @destination.middle())
}

pub spec fn Trip.gap(self, a: Int, b: Int) -> Ratio {
  opaque
  if @is_link(a, b) { gap_between(@shapes, a, b) } else { Ratio { numerator: 0, denominator: 1 } }
}

// How many of the fence's first `count` links lie across that line.
pub spec fn Trip.crossings(self, fence: [Size], count: Int) -> Int {
  if not (0 < count <= fence.size) { return 0 }
  @crossings(fence, count - 1)
    + if @is_across(fence[count - 1], next_in(fence, count - 1)) { 1 } else { 0 }
}

// The fence has the entrance on one side, and the destination on the other.
pub spec fn Trip.is_cut_by(self, fence: [Size]) -> Bool {
  (every at in 0..fence.size { @is_link(fence[at], next_in(fence, at)) })
    and @crossings(fence, fence.size) % 2 == 1
}

// Some gap of the fence is at least that wide.
pub spec fn Trip.lets_through(self, fence: [Size], width: Ratio) -> Bool {
  any at in 0..fence.size { not @gap(fence[at], next_in(fence, at)).is_under(width) }
}

// The fence cuts the trip, and has no wider gap.
pub spec fn Trip.is_held_to(self, fence: [Size], width: Ratio) -> Bool {
  @is_cut_by(fence)
    and every at in 0..fence.size { not width.is_under(@gap(fence[at], next_in(fence, at))) }
}

pub spec fn Trip.passes_every_fence(self, width: Ratio) -> Bool {
  opaque
  every fence: [Size] {
    if @is_cut_by(fence) { @lets_through(fence, width) }
  }
}

// A footprint of this width has room to stand on the point.
pub spec fn Trip.fits_at(self, point: Point, width: Ratio) -> Bool {
  every shape in @shapes { not distance_to(point, shape).doubled().is_under(width) }
}

// So has a wider one.
pub spec fn Trip.has_room_to_spare(self, point: Point, width: Ratio) -> Bool {
  every shape in @shapes { width.is_under(distance_to(point, shape).doubled()) }
}

// The same two, at the destination.
pub spec fn Trip.fits_at_end(self, width: Ratio) -> Bool {
  match @destination {
    :point(point) => @fits_at(point, width)
    :berth(berth) => not Ratio.of(berth.room).is_under(width)
  }
}

pub spec fn Trip.has_room_at_end(self, width: Ratio) -> Bool {
  match @destination {
    :point(point) => @has_room_to_spare(point, width)
    :berth(berth) => width.is_under(Ratio.of(berth.room))
  }
}

// Nothing stops a footprint of this width.
pub spec fn Trip.is_open_to(self, width: Ratio) -> Bool {
  @fits_at(@entrance, width) and @fits_at_end(width) and @passes_every_fence(width)
}

// An end or a fence stops every footprint that's wider than this.
pub spec fn Trip.is_shut_above(self, width: Ratio) -> Bool {
  not @has_room_to_spare(@entrance, width)
    or not @has_room_at_end(width)
    or any fence: [Size] { @is_held_to(fence, width) }
}

pub spec fn Trip.is_just_open_to(self, width: Distance) -> Bool {
  opaque
  @is_open_to(width.square()) and @is_shut_above(width.square())
}

// Something stops a footprint of this many micrometers.
pub spec fn Trip.stops(self, micrometers: Int) -> Bool {
  opaque
  not @is_open_to(Ratio.of_micrometers(micrometers))
}

pub proof fn open_to_narrower(route: Trip, narrow: Ratio, wide: Ratio) {
  require not wide.is_under(narrow)
  claim if route.is_open_to(wide) { route.is_open_to(narrow) }
}

pub proof fn stops_wider(route: Trip, narrow: Int, wide: Int) {
  about route.stops(narrow), route.stops(wide)
  claim if 0 <= narrow <= wide and route.stops(narrow) { route.stops(wide) }

  if 0 <= narrow <= wide {
    open_to_narrower(route, Ratio.of_micrometers(narrow), Ratio.of_micrometers(wide))
  }
}

pub proof fn open_to_whole_micrometers(route: Trip, width: Distance) {
  require route.is_open_to(width.square())
  claim not route.stops(width.micrometers())

  open_to_narrower(route, Ratio.of_micrometers(width.micrometers()), width.square())
}

pub proof fn stops_next_micrometer(route: Trip, width: Distance) {
  require route.is_shut_above(width.square())
  claim route.stops(width.micrometers() + 1)

  prove width.square().is_under(Ratio.of_micrometers(width.micrometers() + 1))
}

pub proof fn open_to_just(route: Trip, width: Distance) {
  require route.is_just_open_to(width)
  claim not route.stops(width.micrometers()) and route.stops(width.micrometers() + 1)

  open_to_whole_micrometers(route, width)
  stops_next_micrometer(route, width)
}

pub spec fn Trip.stays_outside(self, bounds: Bounds) -> Bool {
  bounds.holds_all(@shapes)
    and not @entrance.exact().is_between(bounds.low, bounds.high)
    and not @destination.middle().is_between(bounds.low, bounds.high)
}

// No fence comes between two places that are outside the bounds of all the obstacles.
pub proof fn no_fence_outside(route: Trip, bounds: Bounds, width: Ratio) {
  require route.stays_outside(bounds)
  claim route.passes_every_fence(width)

  prove every fence: [Size] { not route.is_cut_by(fence) } by {
    if route.is_cut_by(fence) { crossings_from_outside(route, bounds, fence, fence.size) }
  }
}

// Whether the obstacle's first corner is between the two rays.
spec fn Trip.is_between_rays(self, obstacle: Size, bounds: Bounds) -> Bool {
  @shapes.get(obstacle) is some(shape)
    and is_passed_high(shape, @entrance.exact(), bounds)
      != is_passed_high(shape, @destination.middle(), bounds)
}

proof fn crossings_from_outside(route: Trip, bounds: Bounds, fence: [Size], count: Int) {
  require route.stays_outside(bounds) and route.is_cut_by(fence) and 1 <= count <= fence.size
  claim (route.crossings(fence, count) % 2 == 1)
    == (route.is_between_rays(fence[0], bounds)
      != route.is_between_rays(next_in(fence, count - 1), bounds))
  claim route.crossings(fence, count) >= 0

  if count > 1 { crossings_from_outside(route, bounds, fence, count - 1) }
  across_from_outside(route, bounds, fence[count - 1], next_in(fence, count - 1))
}

proof fn across_from_outside(route: Trip, bounds: Bounds, a: Size, b: Size) {
  require route.stays_outside(bounds) and route.is_link(a, b)
  claim route.is_across(a, b)
    == (route.is_between_rays(a, bounds) != route.is_between_rays(b, bounds))

  // The link is across the line if it crosses just one of the two rays.
  gaps.crossed_from_outside(route.shapes, a, b, route.entrance.exact(), bounds)
  gaps.crossed_from_outside(route.shapes, a, b, route.destination.middle(), bounds)
}

// Whatever stops a footprint without one of the obstacles still stops it with that one.
pub proof fn fewer_obstacles(full: Trip, cleared: Trip, removed: Size, was: Ratio, now: Ratio) {
  require cleared.is_without(removed, full)
  require full.is_open_to(was) and cleared.is_shut_above(now)
  claim not now.is_under(was)

  prove every fence: [Size] {
    if cleared.is_held_to(fence, now) { not now.is_under(was) }
  } by {
    spec same = fence.map(index => index_before(index, removed))
    same_fence(full, cleared, removed, fence, same, fence.size)
  }
}

pub spec fn Trip.is_without(self, removed: Size, full: Trip) -> Bool {
  removed < full.shapes.size <= 1 << 48
    and @shapes == full.shapes.without(removed)
    and @entrance == full.entrance
    and @destination == full.destination
}

// The index that an obstacle had before another was removed.
spec fn index_before(index: Size, removed: Size) -> Size {
  if removed <= index < 1 << 48 { index + 1 } else { index }
}

spec fn is_same_link(full: Trip, a: Int, b: Int, cleared: Trip, c: Int, d: Int) -> Bool {
  full.is_link(a, b)
    and full.gap(a, b) == cleared.gap(c, d)
    and full.is_across(a, b) == cleared.is_across(c, d)
}

proof fn same_link(full: Trip, cleared: Trip, removed: Size, c: Size, d: Size) {
  spec (a, b) = (index_before(c, removed), index_before(d, removed))

  require cleared.is_without(removed, full) and cleared.is_link(c, d)

  claim is_same_link(full, a, b, cleared, c, d)
}

proof fn same_fence(
  full: Trip,
  cleared: Trip,
  removed: Size,
  fence: [Size],
  same: [Size],
  count: Int,
) {
  require cleared.is_without(removed, full) and cleared.is_cut_by(fence)
  require same == fence.map(index => index_before(index, removed)) and 0 <= count <= fence.size

  claim full.crossings(same, count) == cleared.crossings(fence, count)
  claim every at in 0..count {
    is_same_link(full, same[at], next_in(same, at), cleared, fence[at], next_in(fence, at))
  }

  if count > 0 {
    same_fence(full, cleared, removed, fence, same, count - 1)
    same_link(full, cleared, removed, fence[count - 1], next_in(fence, count - 1))
  }
}
