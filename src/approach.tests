import ./chairs
import ./sketch { points_of, shape_of }

// The approach to a table's first side, and the floor that the table takes up.
fn first_side(corners: [(Int, Int)], allowances: [Size]) -> (Approach, Shape) {
  taken = chairs.pulled_out(points_of(corners), allowances)
  (Approach(side_of(points_of(corners), 0), taken), taken)
}

// Its first side faces up the page, and its spot is at (1000, -600).
fn dice() -> (Approach, Shape) {
  first_side([(0, 0), (2000, 0), (2000, 750), (0, 750)], [600, 0, 600, 0])
}

fn is_blocked_by(pairs: [(Int, Int)]) -> Bool {
  (approach, taken) = dice()
  approach.blockers([taken, shape_of(pairs)], 0) == [1]
}

fn room_beside(pairs: [(Int, Int)]) -> Int {
  (approach, taken) = dice()
  approach.room([taken, shape_of(pairs)], 0, 100_000).0
}

test "the spot is level with the farthest chairs, even another side's" {
  expect dice().0.middle_of(0).rounded() == Point { x: 1000, y: -600 }

  // The second side's chairs swing out past the first side, by 3/5 of their allowance.
  (approach, _) = first_side([(0, 0), (2000, 0), (2300, 400), (0, 400)], [0, 500, 0, 0])
  expect approach.middle_of(0).rounded() == Point { x: 1000, y: -300 }
}

test "anything that touches the line blocks it, ends included" {
  y = each(0, -300, -600)
  expect is_blocked_by([(0, y), (2000, y)])
  expect is_blocked_by([(1000, -600), (1000, -900)]) and is_blocked_by([(1000, 0), (1000, 90)])
  expect is_blocked_by([(1000, -300), (1500, -300)])
  expect is_blocked_by([(-9000, -9000), (9000, -9000), (0, 9000)])
}

test "what misses the line by a millimeter doesn't block it" {
  expect not is_blocked_by([(0, -601), (2000, -601)]) and not is_blocked_by([(0, 1), (2000, 1)])
  expect not is_blocked_by([(1000, -601), (1000, -900)])
  expect not is_blocked_by([(1001, -300), (1500, -300)])
}

test "a footprint may touch what limits it" {
  expect room_beside([(0, -1515), (2000, -1515)]) == 915
  expect room_beside([(1400, -5000), (1400, 0)]) == 800
  expect room_beside([(1300, -700), (5000, -700)]) == 600
  expect room_beside([(1300, -1500), (5000, -1500)]) == 1000  // (300² + 900²) / 900
  expect room_beside([(0, -50_000), (2000, -50_000)]) == 49_400
}

test "what's level with the spot, or behind it, is in the way of the lane" {
  expect room_beside([(1001, -600), (3000, -600), (3000, 0), (1001, 0)]) == 2
  expect room_beside([(1400, -1), (1400, 900)]) == 800
}

test "what's level with the side, or behind it, is never in the way" {
  expect room_beside([(1001, 0), (3000, 0)]) == 100_000
  expect room_beside([(1001, 0), (3000, 0), (3000, 750), (1001, 750)]) == 100_000
}

test "a wall can cut a corner of the lane, with neither end in it" {
  expect room_beside([(1300, 100), (1900, -200)]) == 1000
}

test "the room lists all that a footprint 1 mm wider would overlap, and no more" {
  (approach, taken) = dice()
  walls = [[(1501, -5000), (1501, 0)], [(500, -5000), (500, 0)], [(0, -1600), (2000, -1600)]]
  shapes = [taken] + walls.map(ends => shape_of(ends))
  expect approach.room(shapes, 0, each(1001, 5000)) == (1000, [2, 3])
  expect approach.room(shapes, 0, 1000) == (1000, []) and approach.room(shapes, 0, 7) == (7, [])
}

test "a middle on half a millimeter is exact" {
  (approach, taken) = first_side([(0, 0), (2001, 0), (2001, 750), (0, 750)], [0, 0, 0, 0])
  expect approach.room([taken, shape_of([(1458, -5000), (1458, 0)])], 0, 5000).0 == 915
  middle = approach.middle_of(915)
  expect (2 * middle.x / middle.scale, 2 * middle.y / middle.scale) == (2001, -915)
}

test "a slanted side's room is rounded down" {
  // The wall is parallel to the side, and 1414.2 mm from it.
  (approach, taken) = first_side([(0, 0), (1000, 1000), (0, 1000)], [0, 0, 0])
  expect approach.room([taken, shape_of([(0, -2000), (4000, 2000)])], 0, 5000) == (1414, [1])
}

test "measures across the whole range of a plan" {
  far = 10_000_000
  (approach, taken) = first_side([(-far, -far), (far, far), (-far, far)], [0, far, far])
  wall = shape_of([(far - 10, -far), (far, 10 - far)])
  expect approach.blockers([taken, wall], 0) == []
  expect approach.room([taken, wall], 0, 1 << 31) == (14_142_128, [1])  // (2 * far - 10) / √2
}
