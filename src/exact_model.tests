// A slow, exact answer for a drawn hall. It shares no code with the program, and works another way:
// a gap is the widest empty strip between two outlines, and a chain of obstacles separates two
// places if it winds around one more often than around the other.
import big { Integer }
import ./drawn_hall { Hall, Place, WholePoint, cross, nearest_place, place_of, sides }

// `across / √squared_unit`, in millimeters.
pub data Length { across: Int, squared_unit: Int }

fn Length.square_times(self, factor: Int) -> Integer {
  Integer.from_i128(i128(@across) * @across).mul_int(factor)
}

pub fn Length.is_under(self, other: Length) -> Bool {
  @square_times(other.squared_unit).compare(other.square_times(@squared_unit)) < 0
}

pub fn Length.whole_millimeters(self) -> Int {
  (1 << 30).partition_point(n => i128(n + 1) * (n + 1) * @squared_unit <= i128(@across) * @across)
}

// A tenth of an inch is 254 hundredths of a millimeter.
fn Length.of_inch_tenths(tenths: Int) -> Length {
  Length { across: 254 * tenths, squared_unit: 10_000 }
}

pub fn Length.whole_tenths(self, in_inches: Bool) -> Int {
  if not in_inches { return @whole_millimeters() }
  (1 << 30).partition_point(n => not @is_under(Length.of_inch_tenths(n + 1)))
}

// The required width, in tenths of a centimeter or of an inch.
pub data Required { tenths: Int, in_inches: Bool }

// The width as it's printed, and `more` tenths, within what the option allows.
pub fn Required.near(width: Length?, more: Int, in_inches: Bool) -> Required {
  tenths = (width?.whole_tenths(in_inches) else 915) + more
  Required { tenths: tenths.clamp(1, if in_inches { 1_000_000 } else { 10_000_000 }), in_inches }
}

pub fn Required.length(self) -> Length {
  if @in_inches {
    Length.of_inch_tenths(@tenths)
  } else {
    Length { across: @tenths, squared_unit: 1 }
  }
}

pub fn Required.option(self) -> Text {
  "--width {@tenths / 10}.{@tenths % 10}{if @in_inches { "in" } else { "" }}"
}

pub fn Length.roughly(self) -> F64 { F64(@across) / F64(@squared_unit).sqrt() }

fn narrowest(lengths: [Length]) -> Length {
  var found = lengths[0]
  for length in lengths {
    if length.is_under(found) { found = length }
  }

  found
}

// The widest strip runs along a side, or across the line between two corners.
fn widest_strip(first: [WholePoint], second: [WholePoint]) -> Length {
  directions = sides(first).map(((from, to)) => (to.y - from.y, from.x - to.x))
    + sides(second).map(((from, to)) => (from.y - to.y, to.x - from.x))
    + first.flat_map(from => second.map(to => (to.x - from.x, to.y - from.y)))

  var widest = Length { across: 0, squared_unit: 1 }
  for (dx, dy) in directions {
    start = first.map(point => point.x * dx + point.y * dy).max() else panic("no corners")
    end = second.map(point => point.x * dx + point.y * dy).min() else panic("no corners")
    strip = Length { across: end - start, squared_unit: dx * dx + dy * dy }
    if end > start and widest.is_under(strip) { widest = strip }
  }

  widest
}

// A nearest point of each outline.
fn bridge(first: [WholePoint], second: [WholePoint]) -> (Place, Place) {
  var bridges = first.map(point => (place_of(point), nearest_place(place_of(point), second)))
    + second.map(point => (nearest_place(place_of(point), first), place_of(point)))
  for (a, b) in sides(first) {
    for (c, d) in sides(second) {
      (before, after) = (F64(cross(c, d, a)), F64(cross(c, d, b)))
      if before * after >= 0.0 or cross(a, b, c).sign() == cross(a, b, d).sign() { continue }
      part = before / (before - after)
      meeting = Place { x: F64(a.x) + part * F64(b.x - a.x), y: F64(a.y) + part * F64(b.y - a.y) }
      bridges.push((meeting, meeting))
    }
  }

  bridges.min_by(((from, to)) => from.distance_to(to)) else panic("no corners")
}

// Two of a hall's items. `path` runs from one's first corner, over the gap, to the other's.
pub data Pair { first: Size, second: Size, gap: Length, path: [Place; 4] }

// From the narrowest gap up.
pub fn pairs_of(hall: Hall) -> List<Pair> {
  var pairs = List<Pair>()
  for second, b in hall.items {
    for first, a in hall.items[..second] {
      (from, to) = bridge(a.outline, b.outline)
      path = [place_of(a.outline[0]), from, to, place_of(b.outline[0])]
      pairs.push(Pair { first, second, gap: widest_strip(a.outline, b.outline), path })
    }
  }

  pairs.sort_with((a, b) => a.gap.is_under(b.gap))
  pairs
}

// The angle that the path sweeps out, as seen from there.
fn Pair.angle_from(self, viewpoint: Place) -> F64 {
  views = @path.map(place => (place.x - viewpoint.x, place.y - viewpoint.y))
  var angle = 0.0
  for index in 1..views.size {
    ((x0, y0), (x1, y1)) = (views[index - 1], views[index])
    angle += (x0 * y1 - y0 * x1).atan2(x0 * x1 + y0 * y1)
  }

  angle
}

// Whether closing these gaps cuts the destination off. Around a closed chain the angles come to
// whole turns, so the floats' errors don't matter.
pub fn cuts_off(pairs: [Pair], hall: Hall, destination: Place) -> Bool {
  var groups = List.filled_by(hall.items.size, index => index)
  var angles = List.filled(hall.items.size, 0.0)
  for pair in pairs {
    twist = pair.angle_from(place_of(hall.entrance)) - pair.angle_from(destination)
    mismatch = angles[pair.first] + twist - angles[pair.second]
    (kept, joining) = (groups[pair.first], groups[pair.second])
    if kept == joining and mismatch.abs() > 3.0 { return true }
    if kept == joining { continue }
    for index, edit group in groups {
      if group == joining { (group, angles[index]) = (kept, angles[index] + mismatch) }
    }
  }

  false
}

pub type Cause =
  | nothing
  | barrier
  | entrance(Clearance)
  | destination(Clearance)
  | room(List<Text>)
  | blocked(List<Text>)

pub data Clearance { length: Length, nearest: List<Text> }

// `end` is where the footprint's middle is headed, and `side` is for a table.
pub data Answer { name: Text, width: Length?, cause: Cause, end: Place, side: Int? = none }

pub fn clearance_at(point: WholePoint, hall: Hall) -> Clearance {
  length = narrowest(hall.items.map(item => widest_strip([point], item.outline)))
  nearest = hall.items.filter(item => not length.is_under(widest_strip([point], item.outline)))
  Clearance { length, nearest: nearest.map(item => item.label) }
}

// Ties go as NOTES.md says: to the entrance, then to the destination, and last to a barrier.
pub fn answer_for(hall: Hall, pairs: [Pair], number: Size) -> Answer {
  destination = hall.destinations[number]
  unlimited = Answer { name: "d{number}", width: none, cause: :nothing, end: place_of(destination) }
  if hall.items.is_empty() { return unlimited }
  (start, end) = (clearance_at(hall.entrance, hall), clearance_at(destination, hall))
  radius = narrowest([start.length, end.length])
  width = Length { ..radius, across: 2 * radius.across }
  for index, pair in pairs {
    if pair.gap.is_under(width) and cuts_off(pairs[..index + 1], hall, unlimited.end) {
      return Answer { ..unlimited, width: pair.gap, cause: :barrier }
    }
  }

  Answer {
    ..unlimited,
    width,
    cause: if end.length.is_under(start.length) { :destination(end) } else { :entrance(start) },
  }
}
