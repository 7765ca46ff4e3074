// How far a point is from the obstacles, which sets the room for a footprint that stands on it.
import ./distance { Distance }
import ./geometry { Point }
import ./shape { Shape }
import ./trip { Trip, distance_to }

// `nearest` has the obstacles that are just `distance` from the point.
pub data Clearance { distance: Distance, nearest: List<Size> }

// The width of the widest footprint that can stand on the point.
pub fn Clearance.room(self) -> Distance { @distance.doubled() }

// No shape is nearer than the distance, and `nearest` has just those that are that near.
pub spec fn Clearance.is_true(self, point: Point, shapes: [Shape]) -> Bool {
  @nearest.size > 0
    and (every index in @nearest { index < shapes.size })
    and every index, shape in shapes {
      not distance_to(point, shape).is_under(@distance.square())
        and (any listed in @nearest { listed == index })
          == (not @distance.square().is_under(distance_to(point, shape)))
    }
}

pub fn Clearance.at(point: Point, shapes: [Shape]) -> Clearance {
  require shapes.size > 0
  claim result.is_true(point, shapes)

  here = Shape.at(point)
  var least = here.span_to(shapes[0]).length, nearest = List<Size>()
  for index, shape in shapes {
    invariant if index == 0 {
      nearest.is_empty() and least == here.span_to(shapes[0]).length
    }

    invariant if index > 0 {
      Clearance { distance: least, nearest }.is_true(point, shapes[..index])
    }

    prove distance_to(point, shape) == here.span_to(shape).length.square()
    if here.bounds.squared_distance(shape.bounds) > least.whole {
      prove least.is_less_than(here.span_to(shape).length)
      continue
    }

    length = here.span_to(shape).length
    if length.is_less_than(least) {
      least = length
      nearest.clear()
    }

    if not least.is_less_than(length) { nearest.push(index) }
  }

  Clearance { distance: least, nearest }
}

pub proof fn no_room_to_spare(clearance: Clearance, point: Point, route: Trip) {
  require clearance.is_true(point, route.shapes)
  claim not route.has_room_to_spare(point, clearance.distance.square().doubled())

  spec nearest = route.shapes[clearance.nearest[0]]
  prove not clearance.distance.square().is_under(distance_to(point, nearest))
}
