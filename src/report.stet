// The report that's printed: a line for each destination, and then each barrier's gaps.
import unicode
import ./centimeters { point_text }
import ./clearance { Clearance }
import ./distance { Distance }
import ./plan { Plan }
import ./survey { Barrier, Limit, Survey }
import ./trip { Stop }
import ./units { Length, Unit }

// Its lengths are in the required width's unit.
pub fn summary(floor: Plan, found: Survey, required: Length, only_failures: Bool = false) -> Text {
  var rows: List<List<Text>> = [["Destination", "Width", "Verdict", "Limited by"]]
  for index, destination in floor.destinations {
    if only_failures and found.passes(index, required) { continue }
    rows.push([
      destination.name,
      found.width(index).map(width => width_text(width, required.unit)) else "any",
      if found.passes(index, required) { "pass" } else { "FAIL" },
      side_text(found.stops[index]) + limit_text(floor, found.limits[index], required.unit),
    ])
  }

  total = floor.destinations.size
  passing = total - found.failure_count(required)
  reached = "{passing.with_commas()} of {total.with_noun("destination", "destinations")}"
  headline = "A footprint of {required.with_symbol()} reaches {reached}.\n"
  if only_failures and passing == total { return headline }
  headline + "\n" + unicode.format_table(rows, [:left, :right])
}

// The gaps' widths are in `unit`. Their positions are in centimeters, like the plan.
pub fn barrier_details(floor: Plan, found: Survey, number: Size, unit: Unit) -> Text {
  barrier = found.barriers[number]
  names = found.behind(number).map(index => floor.destinations[index].name).join(", ")
  title = "Barrier {barrier_name(number)}, on the way to {names}"
  if barrier.openings.is_empty() {
    return "{title}, has no gap.\n  These touch all the way around: {labels(floor, barrier.obstacles)}\n"
  }

  var rows = List<List<Text>>()
  for index, gap in barrier.openings {
    rows.push([
      "  {index + 1}",
      width_text(gap.span.length, unit),
      "{floor.obstacles[gap.link.first].label} to {floor.obstacles[gap.link.second].label}",
      "at {point_text(gap.span.middle().rounded())}",
      remark(gap.span.length, barrier.width),
    ])
  }

  "{title}, has {rows.size.with_noun("gap", "gaps")}:\n"
    + unicode.format_table(rows, [:right, :right])
}

// Two gaps may be printed with the same width, and only one of them set the limit.
fn remark(gap: Distance, limit: Distance) -> Str {
  claim (result == "sets the limit")
    == (gap.numerator() * limit.denominator >= limit.numerator() * gap.denominator)

  if gap.is_less_than(limit) { "" } else { "sets the limit" }
}

// A to Z, and then AA, as in a spreadsheet.
pub fn barrier_name(number: Size) -> Text {
  letter = "{Char(u8(Int('A') + number % 26))}"
  if number < 26 { letter } else { barrier_name(number / 26 - 1) + letter }
}

expect [0, 25, 26, 701, 702].map(number => barrier_name(number)) == ["A", "Z", "AA", "ZZ", "AAA"]

// Rounded down, so that a gap is never narrower than it's said to be.
pub fn width_text(width: Distance, unit: Unit) -> Text {
  claim any shown: Length {
    result == shown.with_symbol() and shown.unit == unit and width.rounds_down_to(shown)
  }

  width.rounded_down_to(unit).with_symbol()
}

fn side_text(stop: Stop) -> Text {
  match stop {
    :point(_) => ""
    :berth(berth) => "side {berth.side}: "
  }
}

fn limit_text(floor: Plan, limit: Limit, unit: Unit) -> Text {
  match limit {
    :nothing => "nothing"
    :barrier(number) => "barrier {barrier_name(number)}"
    :entrance_room(clearance) => clearance_text(floor, "the entrance", clearance, unit)
    :destination_room(clearance) => clearance_text(floor, "the destination", clearance, unit)
    :side_room(berth) if berth.is_blocked => "blocked by {labels(floor, berth.in_the_way)}"
    :side_room(berth) => "room up to {labels(floor, berth.in_the_way)}"
  }
}

fn clearance_text(floor: Plan, place: Str, clearance: Clearance, unit: Unit) -> Text {
  nearest = labels(floor, clearance.nearest)
  if clearance.distance.is_zero() { return "{place} being blocked by {nearest}" }
  "{place} being {width_text(clearance.distance, unit)} from {nearest}"
}

fn labels(floor: Plan, obstacles: [Size]) -> Text {
  obstacles.map(index => floor.obstacles[index].label).join(", ")
}
