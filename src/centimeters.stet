// Numbers and points as a plan has them. The rest of the program counts in millimeters.
import ./geometry { Point }

// Its `units` are millimeters.
type Centimeters = Decimal(1)

// 10 km. Exact arithmetic needs some limit, and no hall comes near this one.
pub const max_millimeters = 10_000_000

// In millimeters. It's none if the number is malformed, finer than a millimeter or too large.
pub fn parse(text: Str) -> Int? {
  claim if result is some(millimeters) { -max_millimeters <= millimeters <= max_millimeters }

  length = try Centimeters.read(text)
  if -max_millimeters <= length.units <= max_millimeters { length.units } else { none }
}

// As it would be written in a plan.
pub fn point_text(point: Point) -> Text {
  [point.x, point.y].map(part => Centimeters.units(part).text().without_trailing_zeros()).join(",")
}

test "reads centimeters to the millimeter, and never rounds" {
  expect parse("91.5") == 915 and parse("-3") == -30 and parse("1000000") == max_millimeters
  expect parse(each("91.55", "1000000.1", "-1000000.1", "", "1m", "99999999999999999999")) is none
}

test "writes points" { expect point_text(Point { x: 1000, y: -5 }) == "100,-0.5" }
