// Holds the survey to the rules in NOTES.md, on generated floors. The model pushes a round
// footprint over a grid, and knows nothing of gaps or rings.
import random
import ./distance { Distance }
import ./drawn_hall { draw_hall }
import ./geometry { Point }
import ./plan { Destination, Obstacle, Plan }
import ./shape { Shape }
import ./survey { Survey }

// Corners lie on a lattice of 13 by 13, so that things often touch, tie or line up with a ray.
const lattice_step = 100
const floor_size = 12 * lattice_step
const grid_step = 10

fn obstacle(points: [Point]) -> Obstacle {
  Obstacle { label: "", kind: :wall, shape: Shape.around(points) }
}

fn destination_at(point: Point) -> Destination { Destination { name: "", goal: :point(point) } }

fn point_of(destination: Destination) -> Point {
  :point(point) = destination.goal else panic("expected a point")
  point
}

fn lattice_point(edit rng: random.Rng, around: Point, spread: Size) -> Point {
  Point {
    x: (around.x + (rng.below(2 * spread + 1) - spread) * lattice_step).clamp(0, floor_size),
    y: (around.y + (rng.below(2 * spread + 1) - spread) * lattice_step).clamp(0, floor_size),
  }
}

// Most points of a crowded floor are limited by their own room, so this takes the roomiest of a
// few.
fn roomy_point(edit rng: random.Rng, obstacles: [Obstacle]) -> Point {
  points =
    List.filled_by(1 + rng.below(8), _ => Point { x: rng.below(25) * 50, y: rng.below(25) * 50 })
  points.max_by(point => clearance(point.x, point.y, obstacles)) else panic("no points")
}

fn generated_floor(seed: u64) -> Plan {
  var rng = random.new(seed), obstacles = List<Obstacle>()
  corners =
    [(0, 0), (1, 0), (1, 1), (0, 1)].map(((x, y)) => Point { x: x * floor_size, y: y * floor_size })
  for side in 0..4 {
    if rng.below(8) > 0 {
      obstacles.push(obstacle([corners[side], corners[(side + 1) % 4]]))
    }
  }

  for _ in 0..2 + rng.below(7) {
    center = lattice_point(edit rng, Point { x: floor_size / 2, y: floor_size / 2 }, 6)
    corner_count = 2 + rng.below(3)
    spread = if corner_count == 2 { 5 } else { 2 }
    obstacles.push(
      obstacle(List.filled_by(corner_count, _ => lattice_point(edit rng, center, spread)))
    )
  }

  entrance = roomy_point(edit rng, obstacles)
  destinations = List.filled_by(4, _ => destination_at(roomy_point(edit rng, obstacles)))
  Plan { obstacles, entrance, destinations }
}

fn clearance(x: Int, y: Int, obstacles: [Obstacle]) -> F64 {
  var nearest = F64.infinity()
  for item in obstacles {
    corners = item.shape.corners
    var is_inside = corners.size > 2
    for index, from in corners {
      to = corners[(index + 1) % corners.size]
      (dx, dy, px, py) = (F64(to.x - from.x), F64(to.y - from.y), F64(x - from.x), F64(y - from.y))
      if dx * py < dy * px { is_inside = false }
      part = if from == to {
        0.0
      } else {
        ((px * dx + py * dy) / (dx * dx + dy * dy)).clamp(0.0, 1.0)
      }

      (away_x, away_y) = (px - part * dx, py - part * dy)
      nearest = min(nearest, (away_x * away_x + away_y * away_y).sqrt())
    }

    if is_inside { return 0.0 }
  }

  nearest
}

// A square of `side` by `side` points, which has to cover the floor and have its ends among them.
data Grid { low: Point, step: Int, side: Int }

const lattice_grid = Grid {
  low: Point { x: 0, y: 0 },
  step: grid_step,
  side: floor_size / grid_step + 1,
}

fn Grid.cell_at(self, point: Point) -> Int {
  (point.y - @low.y) / @step * @side + (point.x - @low.x) / @step
}

fn Grid.point_of(self, cell: Int) -> Point {
  Point { x: @low.x + cell % @side * @step, y: @low.y + cell / @side * @step }
}

// The widest footprint that reaches each destination in steps of the grid. From the grid's edge it
// can go out as far as it likes, and come back at any other point of the edge.
fn widths_by_flooding(floor: Plan, grid: Grid = lattice_grid) -> List<F64> {
  side = grid.side
  room = List.filled_by(side * side, cell => {
    point = grid.point_of(cell)
    2.0 * clearance(point.x, point.y, floor.obstacles)
  })

  edge = List.filled_by(side, at => [at, at * side, at * side + side - 1, (side - 1) * side + at])
  var widths = List<F64?>.filled(side * side, none)
  var frontier = Heap<(F64, Int)>()
  var has_gone_out = false
  start = grid.cell_at(floor.entrance)
  frontier.push((room[start], start), is_wider)
  while frontier.pop(is_wider) is some((width, cell)) {
    if widths[cell] is not none { continue }
    widths[cell] = width
    (x, y) = (cell % side, cell / side)
    for (next_x, next_y) in [(x - 1, y), (x + 1, y), (x, y - 1), (x, y + 1)] {
      next = next_y * side + next_x
      if 0 <= next_x < side and 0 <= next_y < side {
        if widths[next] is none { frontier.push((min(width, room[next]), next), is_wider) }
      } else if not has_gone_out {
        has_gone_out = true
        for cells in edge {
          for outer in cells { frontier.push((min(width, room[outer]), outer), is_wider) }
        }
      }
    }
  }

  floor.destinations.map(
    destination => widths[grid.cell_at(point_of(destination))] else panic("not reached")
  )
}

fn is_wider(a: (F64, Int), b: (F64, Int)) -> Bool { a.0 > b.0 }

fn exact_width(found: Survey, destination: Size) -> Distance {
  found.width(destination) else panic("a floor with obstacles has a limit")
}

// Returns how many of the destinations are limited by a barrier with a gap in it.
fn expect_flooded_widths(floor: Plan, grid: Grid) -> Int {
  found = Survey(floor)
  var barrier_count = 0
  for index, flooded in widths_by_flooding(floor, grid) {
    exact = exact_width(found, index)
    width = (F64(exact.whole) + F64(exact.remainder) / F64(exact.denominator)).sqrt()

    // Between two grid points, the footprint's middle is at most half a step from one of them.
    // And a true route is never more than half a diagonal from a route on the grid.
    expect flooded - F64(grid.step) - 1e-6 <= width <= flooded + 1.415 * F64(grid.step)
    if found.limits[index] is :barrier(_) and width > 0.0 { barrier_count += 1 }
  }

  barrier_count
}

test "a width is what a footprint can really manage" {
  var barrier_count = 0
  for seed in 0..500 {
    barrier_count += expect_flooded_widths(generated_floor(u64(seed)), lattice_grid)
  }

  expect barrier_count >= 100  // Otherwise these floors would say little about barriers.
}

test "a footprint can manage the same among chairs, off the lattice and at any size" {
  set_time_limit(120s)
  var barrier_count = 0
  for seed in 0..200 {
    floor = plan.parse(draw_hall(u64(seed)).text)
    bounds = floor.bounds()
    extent = max(bounds.width(), bounds.height())
    grid = Grid { low: bounds.low, step: max(1, extent.ceil_div(160)), side: min(extent, 160) + 1 }
    on_grid = Plan {
      ..floor,
      entrance: grid.point_of(grid.cell_at(floor.entrance)),
      destinations: floor.destinations.map(destination => {
        destination_at(grid.point_of(grid.cell_at(point_of(destination))))
      }),
    }

    barrier_count += expect_flooded_widths(on_grid, grid)
  }

  expect barrier_count >= 100
}

test "closing a barrier's gaps seals its destinations off, with no other obstacle" {
  for seed in 1000..1400 {
    floor = generated_floor(u64(seed))
    found = Survey(floor)
    for number, barrier in found.barriers {
      plugs =
        barrier.openings.map(gap => obstacle([gap.span.from.rounded(), gap.span.to.rounded()]))
      sealed = Plan {
        ..floor,
        obstacles: barrier.obstacles.map(index => floor.obstacles[index]) + plugs,
      }

      for index, flooded in widths_by_flooding(sealed) {
        // The grid can step over a wall, and each end of a plug is rounded by under a millimeter.
        if found.limits[index] == :barrier(number) { expect flooded <= F64(grid_step + 2) }
      }
    }
  }
}

test "a barrier's width is that of its widest gap" (seed: u64) {
  for barrier in Survey(generated_floor(seed)).barriers {
    expect barrier.openings.all(gap => not barrier.width.is_less_than(gap.span.length))
    expect is_same(barrier.width, barrier.openings.first()?.span.length else Distance.zero())
  }
}

fn is_same(a: Distance, b: Distance) -> Bool { not a.is_less_than(b) and not b.is_less_than(a) }

test "removing an obstacle never reduces a width" (seed: u64) {
  floor = generated_floor(seed)
  before = Survey(floor)
  for removed in 0..floor.obstacles.size {
    after = Survey(Plan {
      ..floor,
      obstacles: floor.obstacles[..removed] + floor.obstacles[removed + 1..],
    })

    for index in 0..floor.destinations.size {
      expect not exact_width(after, index).is_less_than(exact_width(before, index))
    }
  }
}

fn mirrored(point: Point) -> Point { Point { x: -point.y, y: -point.x } }

test "a width is exactly the same mirrored, in another order, and on the way back" (seed: u64) {
  floor = generated_floor(seed)
  found = Survey(floor)
  for index, destination in floor.destinations {
    back = Survey(Plan {
      obstacles: floor.obstacles.reversed().map(item => obstacle(item.shape.corners.map(mirrored))),
      entrance: mirrored(point_of(destination)),
      destinations: [destination_at(mirrored(floor.entrance))],
    })

    expect is_same(exact_width(back, 0), exact_width(found, index))
  }
}

// Up to a floor of 10 km, anywhere that a plan allows.
type Factor = Int where 1 <= it <= 8333
type Shift = Int where -10_000_000 <= it <= 0

fn enlarged(point: Point, factor: Factor, shift: (Shift, Shift)) -> Point {
  Point { x: point.x * factor + shift.0, y: point.y * factor + shift.1 }
}

test "a floor that's enlarged and moved has exactly the enlarged widths" (
  seed: u64,
  factor: Factor,
  shift: (Shift, Shift),
) {
  floor = generated_floor(seed)
  small = Survey(floor)
  large = Survey(Plan {
    obstacles: floor.obstacles.map(item => {
      obstacle(item.shape.corners.map(corner => enlarged(corner, factor, shift)))
    }),
    entrance: enlarged(floor.entrance, factor, shift),
    destinations: floor.destinations.map(destination => {
      destination_at(enlarged(point_of(destination), factor, shift))
    }),
  })

  for index in 0..floor.destinations.size {
    width = exact_width(small, index)
    square = (i128(width.whole) * width.denominator + width.remainder) * factor * factor
    expect is_same(exact_width(large, index), Distance.from_square(square, width.denominator))
  }
}
