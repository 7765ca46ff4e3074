fn point(x: Int, y: Int) -> Point { Point { x, y } }

fn segment(x0: Int, y0: Int, x1: Int, y1: Int) -> Segment {
  Segment { from: point(x0, y0), to: point(x1, y1) }
}

test "measures to the nearer end, or straight across" {
  wall = segment(0, 0, 100, 0)
  expect wall.span_from(point(-30, 40)).length.rounded_up() == 50
  expect wall.span_from(point(130, -40)).length.rounded_down() == 50
  across = wall.span_from(point(60, 40))
  expect across.length.rounded_up() == 40
  expect across.to.rounded() == point(60, 0) and across.middle().rounded() == point(60, 20)
}

test "the distance to a slanted side is a fraction" {
  length = segment(0, 0, 2, 1).span_from(point(0, 1)).length
  expect (length.whole, length.remainder, length.denominator) == (0, 4, 5)
}

test "measures across the whole range of coordinates" {
  far = 100_000_000
  span = segment(-far, -far, far, far).span_from(point(far, -far))
  expect span.length.doubled().rounded_down() == 282_842_712
  expect span.middle().rounded() == point(far / 2, -far / 2)
}

test "segments cross only if each passes through the other" {
  expect segment(0, 0, 30, 30).crossing(segment(0, 20, 20, 0))?.rounded() == point(10, 10)
  expect segment(0, 0, 10, 10).crossing(segment(0, 20, 20, 0)) is none
  expect segment(0, 0, 30, 30).crossing(segment(0, 20, 5, 15)) is none
  expect segment(0, 0, 30, 0).crossing(segment(10, 0, 40, 0)) is none
}

test "compares products that differ by one, of any size" {
  n = each(i128(3), i128(Int.max_value()), i128.max_value() - 1)
  expect is_product_less(n - 1, n + 1, n, n) and not is_product_less(n, n, n - 1, n + 1)
  expect is_product_less(-n, n, 1 - n, n + 1) and not is_product_less(n, n, -n, -n)
  expect is_product_less(1, 1, n, n) and is_product_less(-n, n, 1, 1)
}
