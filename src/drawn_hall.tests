// Generates the text of plans, along with the floor that each obstacle should take up. Halls are
// from 12 mm to 14 km across, and lie anywhere that a plan allows. This shares no code with the
// program.
import random

// A point on whole millimeters.
pub data WholePoint { x: Int, y: Int }

// `outline` is convex, and makes positive turns. It includes a table's chairs.
pub data Item { label: Text, outline: List<WholePoint> }

// `item` is its index among the items, and `corners` are as they're written.
pub data Table { item: Size, corners: List<WholePoint>, has_chairs: Bool }

// The destinations are called d0, d1 and so on.
pub data Hall {
  text: Text,
  items: List<Item>,
  tables: List<Table>,
  entrance: WholePoint,
  destinations: List<WholePoint>,
}

pub fn cross(a: WholePoint, b: WholePoint, c: WholePoint) -> Int {
  (b.x - a.x) * (c.y - a.y) - (b.y - a.y) * (c.x - a.x)
}

fn square_between(a: WholePoint, b: WholePoint) -> Int { (b.x - a.x).pow(2) + (b.y - a.y).pow(2) }

pub fn sides(corners: [WholePoint]) -> List<(WholePoint, WholePoint)> {
  List.filled_by(corners.size, index => (corners[index], corners[(index + 1) % corners.size]))
}

// The convex hull by gift wrapping, from its leftmost corner.
fn wrapped(points: [WholePoint]) -> List<WholePoint> {
  start = points.min_by(point => (point.x, point.y)) else panic("no points")
  var corners = List<WholePoint>(), at = start
  loop {
    corners.push(at)
    var next = at
    for point in points {
      side = cross(at, next, point)
      if side < 0 or (side == 0 and square_between(at, point) > square_between(at, next)) {
        next = point
      }
    }

    if next == start { return corners }
    at = next
  }
}

// The whole numbers on either side of `allowance * component / √squared_length`.
fn neighbors(allowance: Int, component: Int, squared_length: Int) -> [Int; 2] {
  product = i128(allowance) * component
  below =
    allowance.partition_point(n => i128(n + 1) * (n + 1) * squared_length <= product * product)
  above = if i128(below) * below * squared_length == product * product { below } else { below + 1 }
  [component.sign() * below, component.sign() * above]
}

// As NOTES.md has it: each side's strip goes straight out, and its corners are rounded outward.
fn with_chairs(corners: [WholePoint], allowances: [Int]) -> List<WholePoint> {
  direction = sides(corners).sum(((from, to)) => cross(corners[0], from, to)).sign()
  var points = copy corners
  for index, (from, to) in sides(corners) {
    squared_length = square_between(from, to)
    for dx in neighbors(allowances[index], direction * (to.y - from.y), squared_length) {
      for dy in neighbors(allowances[index], direction * (from.x - to.x), squared_length) {
        points.extend([from, to].map(end => WholePoint { x: end.x + dx, y: end.y + dy }))
      }
    }
  }

  wrapped(points)
}

pub fn in_centimeters(millimeters: Int) -> Text {
  "{if millimeters < 0 { "-" } else { "" }}{millimeters.abs() / 10}.{millimeters.abs() % 10}"
}

fn points_text(points: [WholePoint]) -> Text {
  points.map(point => "{in_centimeters(point.x)},{in_centimeters(point.y)}").join(" ")
}

fn one_of(edit rng: random.Rng, choices: [Int]) -> Int { choices[rng.below(choices.size)] }

// Points lie up to `jitter` off a lattice of 13 by 13. With none, things often touch, tie or line
// up, and with 1 mm they nearly do.
type Drafter {
  rng: random.Rng,
  origin: WholePoint,
  step: Int,
  jitter: Int,
  text: Text,
  items: List<Item>,
  tables: List<Table> = [],
}

fn Drafter.new(seed: u64) -> Drafter {
  var rng = random.new(seed)
  step = one_of(edit rng, [1, 7, 100, 500, 4999, 100_003, 1_200_000])
  jitter = one_of(edit rng, [0, 1, step])
  (low, high) = (-10_000_000, 10_000_000 - 12 * step - jitter)
  starts = [low, high, -6 * step, rng.between(low, high)]
  origin = WholePoint { x: one_of(edit rng, starts), y: one_of(edit rng, starts) }
  Drafter { rng, origin, step, jitter, text: "", items: [] }
}

fn Drafter.point(edit self, column: Int, row: Int) -> WholePoint {
  WholePoint {
    x: @origin.x + column.clamp(0, 12) * @step + @rng.between(0, @jitter),
    y: @origin.y + row.clamp(0, 12) * @step + @rng.between(0, @jitter),
  }
}

fn Drafter.points_near(edit self, count: Size, spread: Int) -> List<WholePoint> {
  (column, row) = (@rng.between(0, 12), @rng.between(0, 12))
  var points = List<WholePoint>()
  for _ in 0..count {
    (across, down) = (@rng.between(-spread, spread), @rng.between(-spread, spread))
    points.push(@point(column + across, row + down))
  }

  points
}

fn Drafter.add_wall(edit self, take points: List<WholePoint>) {
  points.dedup()
  if points.size < 2 { return }
  name = "wall w{@items.size}"
  @text.add("{name}: {points_text(points)}\n")
  for part in 1..points.size {
    label = if points.size == 2 { name } else { "{name} (part {part})" }
    @items.push(Item { label, outline: wrapped([points[part - 1], points[part]]) })
  }
}

fn Drafter.add_table(edit self) {
  points = @points_near(@rng.between(2, 5), 2)
  hull = wrapped(match points {
    [a, b] => [a, b, WholePoint { x: a.x, y: b.y }, WholePoint { x: b.x, y: a.y }]
    else => points
  })

  if hull.size < 3 { return }
  first = @rng.below(hull.size)
  var corners = hull[first..] + hull[..first]
  if @rng.chance(0.5) { corners.reverse() }

  var written = List<Int>()
  for _ in 0..one_of(edit @rng, [0, 1, corners.size]) {
    choices = [0, @step, @rng.between(0, @step)]
    written.push(one_of(edit @rng, choices))
  }

  allowances = List.filled_by(corners.size, side => written.get(side) else written.first() else 0)
  chairs = if written.is_empty() { "" } else { " chairs " + written.map(in_centimeters).join(" ") }
  label = "table t{@items.size}"
  @text.add("{label}: {points_text(corners)}{chairs}\n")
  @tables.push(Table {
    item: @items.size,
    corners,
    has_chairs: written.any(allowance => allowance > 0),
  })

  @items.push(Item { label, outline: with_chairs(corners, allowances) })
}

// Most points of a crowded floor are limited by their own room, so this takes the best of a few.
fn Drafter.roomy_point(edit self) -> WholePoint {
  var points = List<WholePoint>()
  for _ in 0..@rng.between(1, 12) { points.append(@points_near(1, 0)) }
  points.max_by(point => {
    @items.map(item => distance(place_of(point), item.outline)).min() else 0.0
  }) else panic("no points")
}

pub fn draw_hall(seed: u64) -> Hall {
  var drafter = Drafter(seed)

  // The outer wall, with a door that may be shut.
  var outer = List<WholePoint>()
  for (column, row) in [(0, 0), (12, 0), (12, 12), (0, 12), (0, drafter.rng.between(0, 3))] {
    outer.push(drafter.point(column, row))
  }

  if drafter.rng.below(8) > 0 { drafter.add_wall(outer) }
  for _ in 0..drafter.rng.between(2, 7) {
    if drafter.rng.chance(0.5) {
      drafter.add_table()
    } else {
      drafter.add_wall(drafter.points_near(drafter.rng.between(2, 3), 6))
    }
  }

  entrance = drafter.roomy_point()
  drafter.text.add("entrance: {points_text([entrance])}\n")
  var destinations = List<WholePoint>()
  for index in 0..4 {
    destinations.push(drafter.roomy_point())
    drafter.text.add("destination d{index}: {points_text([destinations[index]])}\n")
  }

  Hall { text: drafter.text, items: drafter.items, tables: drafter.tables, entrance, destinations }
}

// A table that's asked for, and its allowed sides from the lowest up.
pub data Reach { wanted: Table, sides: List<Int> }

// Reach lines for some of a hall's tables, and the rows that they and `--tables` come to.
pub fn draw_reaches(hall: Hall, seed: u64) -> (Text, List<Reach>) {
  var rng = random.new(seed), text = "", asked = List<Reach>(), added = List<Reach>()
  for wanted in hall.tables {
    every_side = List.filled_by(wanted.corners.size, index => index + 1)
    if rng.chance(0.3) {
      if wanted.has_chairs { added.push(Reach { wanted, sides: every_side }) }
      continue
    }

    var listed = every_side
    rng.shuffle(edit listed)
    listed.truncate(rng.below(3))
    name = hall.items[wanted.item].label.trim_prefix("table ")
    text.add("reach {name}: {listed.map(number => "{number}").join(" ")}\n")
    asked.push(Reach {
      wanted,
      sides: if listed.is_empty() { every_side } else { listed.sorted() },
    })
  }

  (text, asked + added)
}

// A point anywhere, for what needn't be exact.
pub data Place { x: F64, y: F64 }

pub fn place_of(point: WholePoint) -> Place { Place { x: F64(point.x), y: F64(point.y) } }

pub fn Place.distance_to(self, other: Place) -> F64 { (@x - other.x).hypot(@y - other.y) }

// The outline's nearest point, which is the place itself if that's inside.
pub fn nearest_place(place: Place, outline: [WholePoint]) -> Place {
  var nearest = place_of(outline[0]), is_inside = outline.size > 2
  for (from, to) in sides(outline) {
    if from == to { continue }
    (dx, dy) = (F64(to.x - from.x), F64(to.y - from.y))
    (px, py) = (place.x - F64(from.x), place.y - F64(from.y))
    if dx * py < dy * px { is_inside = false }
    part = ((px * dx + py * dy) / (dx * dx + dy * dy)).clamp(0.0, 1.0)
    foot = Place { x: F64(from.x) + part * dx, y: F64(from.y) + part * dy }
    if place.distance_to(foot) < place.distance_to(nearest) { nearest = foot }
  }

  if is_inside { place } else { nearest }
}

pub fn distance(place: Place, outline: [WholePoint]) -> F64 {
  place.distance_to(nearest_place(place, outline))
}
