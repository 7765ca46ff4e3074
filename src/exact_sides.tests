// A slow, exact answer for a table of a drawn hall. It shares no code with the program, and works
// another way: it stays in the plan's own axes, looks for a line between two things to tell that
// they're apart, and moves the footprint to where it stands for each width that it tries.
import big { Integer }
import ./drawn_hall { Hall, Item, Place, Reach, WholePoint, cross, sides }
import ./exact_model { Answer, Length, Pair, clearance_at, cuts_off }

data Vector { x: Integer, y: Integer }

fn vector(x: Int, y: Int) -> Vector { Vector { x: Integer.from_int(x), y: Integer.from_int(y) } }

fn Vector.times(self, factor: Int) -> Vector {
  Vector { x: @x.mul_int(factor), y: @y.mul_int(factor) }
}

fn Vector.plus(self, other: Vector) -> Vector { Vector { x: @x.add(other.x), y: @y.add(other.y) } }
fn Vector.minus(self, other: Vector) -> Vector { Vector { x: @x.sub(other.x), y: @y.sub(other.y) } }
fn Vector.dot(self, other: Vector) -> Integer { @x.mul(other.x).add(@y.mul(other.y)) }
fn Vector.turned(self) -> Vector { Vector { x: @y, y: @x.neg() } }

// Away from an outline that makes positive turns.
fn outward(from: WholePoint, to: WholePoint) -> Vector { vector(to.y - from.y, from.x - to.x) }

// A side's line. Its points are in millimeters times `scale`, and `normal` is as long as the side.
data Line { middle: Vector, spot: Vector, normal: Vector, scale: Int }

fn line_of(hall: Hall, reach: Reach, number: Int) -> Line {
  corners = reach.wanted.corners
  (first, second) = sides(corners)[number - 1]
  is_backward = corners.any(corner => cross(first, second, corner) < 0)
  (from, to) = if is_backward { (second, first) } else { (first, second) }
  squared_length = (to.x - from.x).pow(2) + (to.y - from.y).pow(2)
  middle = vector(from.x + to.x, from.y + to.y).times(squared_length)
  farthest = hall.items[reach.wanted.item].outline.map(corner => cross(to, from, corner)).max()
    else panic("no corners")
  normal = outward(from, to)
  Line { middle, spot: middle.plus(normal.times(2 * farthest)), normal, scale: 2 * squared_length }
}

fn Line.scaled(self, point: WholePoint) -> Vector { vector(point.x, point.y).times(@scale) }

// If an outline is apart from the line or from a lane, it's apart in one of these directions.
fn Line.directions(self, outline: [WholePoint]) -> List<Vector> {
  [@normal, @normal.times(-1), @normal.turned(), @normal.turned().times(-1)]
    + sides(outline).map(((from, to)) => outward(from, to))
}

fn Line.touches(self, outline: [WholePoint]) -> Bool {
  not @directions(outline).any(direction => {
    outline.all(corner => {
      [@middle, @spot].all(end => end.minus(@scaled(corner)).dot(direction).sign() > 0)
    })
  })
}

// From the spot to the footprint's middle. On a slanted side it's a hair long, as NOTES.md allows.
fn Line.radius(self, width: Int) -> Vector {
  square = @normal.dot(@normal).mul_int(width * width)
  root = square.magnitude.sqrt().to_integer()
  @normal.times((root.to_int() else panic("too wide")) + square.compare(root.mul(root)))
}

fn Line.standing_place(self, width: Int) -> Place {
  center = @spot.plus(@radius(width))
  parts = [center.x, center.y].map(part => (part.to_float() else panic("too far")) / F64(@scale))
  Place { x: parts[0], y: parts[1] }
}

fn Line.overlaps(self, width: Int, outline: [WholePoint]) -> Bool {
  radius = @radius(width)
  (center, square) = (@spot.plus(radius), radius.dot(radius))
  for (from, to) in sides(outline) {
    (away, normal) = (center.minus(@scaled(from)), outward(from, to))
    height = away.dot(normal)
    if height.sign() >= 0 and height.mul(height).compare(square.mul(normal.dot(normal))) >= 0 {
      return false
    }

    is_nearest =
      outline.all(other => vector(other.x - from.x, other.y - from.y).dot(away).sign() <= 0)
    if is_nearest and away.dot(away).compare(square) >= 0 { return false }
  }

  true
}

// The lane is a rectangle as wide as the footprint, from the side to the footprint's middle.
fn Line.lane_overlaps(self, width: Int, outline: [WholePoint]) -> Bool {
  radius = @radius(width)
  lane = [@middle, @spot.plus(radius)].flat_map(end => [
    end.plus(radius.turned()),
    end.minus(radius.turned()),
  ])
  width > 0 and not @directions(outline).any(direction => {
    outline.all(corner => lane.all(end => end.minus(@scaled(corner)).dot(direction).sign() >= 0))
  })
}

// The lane runs through the chairs of its own table, which is called `own`.
fn Line.is_hindered_by(self, width: Int, item: Item, own: Str) -> Bool {
  @overlaps(width, item.outline) or (item.label != own and @lane_overlaps(width, item.outline))
}

// More than any entrance has.
const endless_room = 1 << 27

fn answer_for_side(hall: Hall, pairs: [Pair], reach: Reach, number: Int) -> Answer {
  line = line_of(hall, reach, number)
  name = hall.items[reach.wanted.item].label
  blockers = hall.items.filter(item => item.label != name and line.touches(item.outline))
  var room = if blockers.is_empty() { endless_room } else { 0 }
  for item in hall.items {
    if line.is_hindered_by(room, item, name) {
      room = room.partition_point(width => not line.is_hindered_by(width + 1, item, name))
    }
  }

  start = clearance_at(hall.entrance, hall)
  at_entrance = Length { ..start.length, across: 2 * start.length.across }
  at_side = Length { across: room, squared_unit: 1 }
  answer = Answer {
    name,
    width: at_side,
    cause: :barrier,
    end: line.standing_place(0),
    side: number,
  }

  for index, pair in pairs {
    if not pair.gap.is_under(at_entrance) or not pair.gap.is_under(at_side) { break }
    end = line.standing_place(pair.gap.whole_millimeters() + 1)
    if cuts_off(pairs[..index + 1], hall, end) { return Answer { ..answer, width: pair.gap, end } }
  }

  if not at_side.is_under(at_entrance) {
    return Answer { ..answer, width: at_entrance, cause: :entrance(start) }
  }

  if not blockers.is_empty() {
    return Answer { ..answer, cause: :blocked(blockers.map(item => item.label)) }
  }

  in_the_way = hall.items.filter(item => line.is_hindered_by(room + 1, item, name))
  Answer { ..answer, cause: :room(in_the_way.map(item => item.label)) }
}

// The side that's widest in centimeters, then in the report's unit, and then the lowest.
pub fn answer_for_table(hall: Hall, pairs: [Pair], reach: Reach, in_inches: Bool) -> Answer {
  answers = reach.sides.map(number => answer_for_side(hall, pairs, reach, number))
  answers.max_by(answer => {
    width = answer.width else panic("a side has a width")
    (width.whole_millimeters(), width.whole_tenths(in_inches), -(answer.side else 0))
  }) else panic("no sides")
}
