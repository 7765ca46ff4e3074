// Holds tables to the rules in NOTES.md that must always hold, on drawn halls.
import random
import ./drawn_hall { Hall, Place, Table, cross, distance, draw_hall, draw_reaches, sides }
import ./geometry { Point }
import ./plan { Destination, Plan }
import ./survey { Survey }
import ./units { Unit }

// Each row's width in tenths of the unit, by its name. A row with no limit is left out.
fn widths_in(floor: Plan, unit: Unit = :centimeters) -> Map<Text, Int> {
  found = Survey(floor, unit)
  var widths = Map<Text, Int>()
  for index, destination in floor.destinations {
    if found.width(index) is some(width) {
      widths[destination.name] = width.rounded_down_to(unit).tenths
    }
  }

  widths
}

fn name_of(hall: Hall, wanted: Table) -> Text {
  hall.items[wanted.item].label.trim_prefix("table ")
}

fn width_by(hall: Hall, wanted: Table, allowed: Str, unit: Unit = :centimeters) -> Int {
  name = name_of(hall, wanted)
  widths_in(plan.parse(hall.text + "reach {name}: {allowed}"), unit)["table {name}"]
}

test "allowing more sides never reduces a table's width" (seed: u64) {
  unit = each(Unit.all)
  hall = draw_hall(seed)
  for wanted in hall.tables {
    var allowed = "", best = 0
    for number in reverse 1..wanted.corners.size + 1 {
      allowed.add(" {number}")
      best = max(best, width_by(hall, wanted, "{number}", unit))
      expect width_by(hall, wanted, allowed, unit) == best
    }

    expect width_by(hall, wanted, "", unit) == best
  }
}

test "removing another table never reduces a table's width" {
  set_time_limit(120s)
  unit = each(Unit.all)
  var widened_count = 0
  for seed in 0..1000 {
    hall = draw_hall(u64(seed))
    text = hall.text + draw_reaches(hall, u64(seed)).0
    before = widths_in(plan.parse(text, every_seated_table: true), unit)
    for removed in hall.tables {
      rest = text.lines().filter(line => not line.contains(" {name_of(hall, removed)}:")).join("\n")
      for name, width in widths_in(plan.parse(rest, every_seated_table: true), unit) {
        expect width >= before[name]
        if width > before[name] and name.starts_with("table") { widened_count += 1 }
      }
    }
  }

  expect widened_count >= 100
}

test "asking for tables never changes another row's width" (seed: u64) {
  hall = draw_hall(seed)
  lines = draw_reaches(hall, seed).0
  together = widths_in(plan.parse(lines + hall.text, every_seated_table: true))
  for line in lines.lines() + [""] {
    for name, width in widths_in(plan.parse(hall.text + line)) { expect together[name] == width }
  }
}

// The place that's `beyond` a side's spot, as README.md defines that, with no rounding.
fn straight_out(hall: Hall, wanted: Table, number: Int, beyond: F64) -> Place {
  (from, to) = sides(wanted.corners)[number - 1]
  hand = if wanted.corners.any(corner => cross(from, to, corner) < 0) { -1 } else { 1 }
  (dx, dy) = (F64(hand * (to.y - from.y)), F64(hand * (from.x - to.x)))
  farthest = hall.items[wanted.item].outline.map(corner => -hand * cross(from, to, corner)).max()
    else panic("no corners")
  out = (F64(farthest) / dx.hypot(dy) + beyond) / dx.hypot(dy)
  Place { x: F64(from.x + to.x) / 2.0 + out * dx, y: F64(from.y + to.y) / 2.0 + out * dy }
}

fn whole(number: F64) -> Int { number.round().to_int() else panic("too large") }

test "a footprint of a side's width really fits there, and can get there" (seed: u64) {
  hall = draw_hall(seed)
  for wanted in hall.tables {
    for number in 1..=wanted.corners.size {
      width = width_by(hall, wanted, "{number}")
      middle = straight_out(hall, wanted, number, F64(width) / 2.0)
      expect hall.items.all(item => distance(middle, item.outline) >= F64(width) / 2.0 - 1e-6)

      // The nearest point that a plan could name is up to 0.71 mm away, which costs twice that.
      goal = plan.Goal.point(Point { x: whole(middle.x), y: whole(middle.y) })
      there = Plan { ..plan.parse(hall.text), destinations: [Destination { name: "", goal }] }
      expect widths_in(there)[""] >= width - 2
    }
  }
}

test "nobody reaches a table that's walled in, however close its chairs come to the wall" {
  // The wall is 60 cm from the table's edges.
  floor = plan.parse("""
    wall booth: 0,0 320,0 320,195 0,195 0,0
    table Dice: 60,60 260,60 260,135 60,135 chairs {each("0", "59.9", "60", "60.1", "200")}
    entrance: -900,100
    reach Dice:
    """)

  expect widths_in(floor)["table Dice"] == 0
}

// Points as a plan has them, turned and stretched so that a step to the right becomes `step`.
fn turned_text(step: (Int, Int), points: [(Int, Int)]) -> Text {
  points
    .map(((x, y)) => [x * step.0 - y * step.1, x * step.1 + y * step.0])
    .map(parts => parts.map(drawn_hall.in_centimeters).join(","))
    .join(" ")
}

// Booths face any way, their fronts are walls or tables, and their chairs may reach past the door.
test "a table in a booth is never wider than its door, nor narrower than the way straight in" {
  for seed in 0..2000 {
    var rng = random.new(u64(seed))
    step = (rng.between(1, 3) * (2 * rng.below(2) - 1), rng.between(-3, 3))
    (left, right) = (rng.between(-900, 100), rng.between(101, 900))
    (back, thickness) = (rng.between(1, 900), rng.below(2) * rng.between(1, 300))
    front = [("left", -1500, left), ("right", right, 1500)].map(((name, from, to)) => {
      corners = [(from, 0), (to, 0), (to, -thickness), (from, -thickness)]
      if thickness == 0 {
        "wall {name}: {turned_text(step, corners[..2])}"
      } else {
        "table {name}: {turned_text(step, corners)}"
      }
    })

    top = turned_text(step, [(-500, back), (500, back), (500, back + 400), (-500, back + 400)])
    floor = plan.parse("""
      wall booth: {turned_text(step, [(-1500, 0), (-1500, 2000), (1500, 2000), (1500, 0)])}
      {front.join("\n")}
      table Dice: {top} chairs {rng.below(200)} 0 {rng.below(200)} 0
      entrance: {turned_text(step, [(0, -9000)])}
      reach Dice:
      """)

    (width, stretch) = (F64(widths_in(floor)["table Dice"]), F64(step.0).hypot(F64(step.1)))
    expect width <= stretch * F64(right - left)

    // Whole millimeters cost up to 1 mm, and a slant up to 0.71 mm more.
    expect width >= stretch * F64(2 * min(-left, right)) - 1.71
  }
}
