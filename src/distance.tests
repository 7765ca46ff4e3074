test "tells apart squares that a float would round together" {
  large: i128 = 1 << 110
  shorter = Distance.from_square(large, 1 << 55)
  longer = Distance.from_square(large + 1, 1 << 55)
  expect shorter.is_less_than(longer) and not longer.is_less_than(shorter)
}

test "equal fractions tie" {
  (half, two_quarters) = (Distance.from_square(1, 2), Distance.from_square(2, 4))
  expect not half.is_less_than(two_quarters) and not two_quarters.is_less_than(half)
}

test "rounds only when it has to" {
  exact = Distance.from_square(50, 2)
  expect (exact.rounded_down(), exact.rounded_up()) == (5, 5)
  over = Distance.from_square(51, 2)
  expect (over.rounded_down(), over.rounded_up(), over.doubled().rounded_down()) == (5, 6, 10)
}

test "a hair under a width doesn't reach it" {
  width = Length { tenths: 915, unit: :centimeters }
  expect Distance.from_square(915 * 915).is_at_least(width)
  expect not Distance.from_square(915 * 915 * 1000 - 1, 1000).is_at_least(width)
}

test "36 inches is exactly 914.4 mm" {
  width = Length { tenths: 360, unit: :inches }
  (exact, under) =
    (Distance.from_square(9144 * 9144, 100), Distance.from_square(9144 * 9144 * 1000 - 1, 100_000))
  expect exact.is_at_least(width) and not under.is_at_least(width)
  expect exact.rounded_down_to(:inches) == width and under.rounded_down_to(:inches).tenths == 359
}
