// A floor plan, and how it's read from text. README.md describes the format.
import unicode
import ./centimeters
import ./chairs
import ./geometry { Point }
import ./shape { Bounds, Shape }

pub type ObstacleKind = table(top: Shape) | wall

// A table with its chairs pulled out, or one straight part of a wall. `label` names it in a report.
pub data Obstacle { label: Text, kind: ObstacleKind, shape: Shape }

pub data Destination { name: Text, point: Point }
pub data Plan { obstacles: List<Obstacle>, entrance: Point, destinations: List<Destination> }

pub fn Plan.bounds(self) -> Bounds {
  var points = @destinations.map(destination => destination.point)
  points.push(@entrance)
  for obstacle in @obstacles { points.extend(obstacle.shape.corners) }
  Bounds.around(points)
}

// `line_number` is none for something that the whole plan lacks.
pub data Mistake { line_number: Int?, problem: Problem }

pub table Problem    | message: Str {
  not_utf8           | "the line isn't UTF-8"
  stray_line_break   | "the line has a break in it that isn't LF or CR LF"
  unknown_line       | "expected a line like 'table NAME: …', 'wall NAME: …', 'entrance: …' or 'destination NAME: …'"
  no_name            | "expected a name before the colon"
  unsafe_name        | "a name can't have control characters"
  repeated_name      | "that name is already taken"
  bad_point          | "expected points like 120,45.5, with no space after the comma"
  bad_number         | "expected centimeters from -1000000 to 1000000, with at most one decimal"
  not_one_point      | "expected exactly one point"
  not_convex         | "a table needs three or more different corners, in order around a convex outline"
  allowance_count    | "expected one chair allowance, or one for each side of the table"
  negative_allowance | "a chair allowance can't be negative"
  short_wall         | "a wall needs two or more points, each different from the one before"
  second_entrance    | "there's already an entrance"
  no_entrance        | "the plan has no entrance"
  no_destination     | "the plan has no destination"
}

// What has been read so far.
type Draft {
  obstacles: List<Obstacle> = [],
  entrance: Point? = none,
  destinations: List<Destination> = [],
  labels: Set<Text> = Set(),  // such as "table Dice", in one Unicode form
}

pub fn parse(input: [u8]) -> Plan {
  var draft = Draft {}, line_number = 0
  for line in (input.strip_prefix("\u{feff}") else input).split('\n') {
    line_number += 1
    draft.add_line(line) catch problem { fail Mistake { line_number, problem } }
  }

  entrance = draft.entrance else fail Mistake { line_number: none, problem: :no_entrance }
  if draft.destinations.is_empty() { fail Mistake { line_number: none, problem: :no_destination } }
  Plan { obstacles: draft.obstacles, entrance, destinations: draft.destinations }
}

fn Draft.add_line(edit self, bytes: [u8]) {
  line = unicode.trim(bytes.utf8() else fail Problem.not_utf8)

  // An editor may show what follows one as a line of its own, which a comment would swallow.
  if line.char_list().any(is_line_break) { fail Problem.stray_line_break }
  if line.is_empty() or line.starts_with("#") { return }

  // A comment can only begin after the colon, so that a table can be called #4.
  (heading, some(rest)) = line.cut(':') else fail Problem.unknown_line
  values = rest.cut('#').0.words().list()
  words = unicode.words(heading)
  keyword = words.first() else fail Problem.unknown_line
  name = words[1..].join(" ")
  match keyword {
    "table" => @obstacles.push(parse_table(name, values))
    "wall" => {
      parts = parse_wall(name, values)
      if parts.size > 1 {
        for part in parts { @reserve(part.label) }
      }

      @obstacles.append(parts)
    }
    "destination" => @destinations.push(Destination { name, point: parse_only_point(values) })
    "entrance" if name.is_empty() => {
      if @entrance is not none { fail Problem.second_entrance }
      @entrance = parse_only_point(values)
      return
    }
    else => fail Problem.unknown_line
  }

  @reserve_name(keyword, name)
}

// LF, the vertical tab, the form feed, CR, and Unicode's next line, line and paragraph separators.
fn is_line_break(char: Char) -> Bool { char is '\n'..='\r' | '\u{85}' | '\u{2028}' | '\u{2029}' }

fn Draft.reserve_name(edit self, keyword: Str, name: Str) {
  if name.is_empty() { fail Problem.no_name }
  if name.char_list().any(char => char.is_unsafe_to_print()) { fail Problem.unsafe_name }
  @reserve("{keyword} {name}")
}

// An accented letter looks the same whether it's written as one character or as two.
fn Draft.reserve(edit self, label: Str) {
  if not @labels.add(unicode.nfc(label)) { fail Problem.repeated_name }
}

fn parse_table(name: Str, values: [Str]) -> Obstacle {
  chairs_at = values.find("chairs")
  corners = values[..chairs_at else values.size].map(value => parse_point(value))
  if not chairs.is_convex_outline(corners) { fail Problem.not_convex }

  allowances = match chairs_at {
    some(at) => parse_allowances(values[at + 1..], corners.size)
    none => List.filled(corners.size, Size(0))
  }

  Obstacle {
    label: "table {name}",
    kind: :table(Shape.around(corners)),
    shape: chairs.pulled_out(corners, allowances),
  }
}

fn parse_allowances(values: [Str], side_count: Size) -> List<Size> {
  allowances =
    values.map(value => Size.of(parse_number(value)) else fail Problem.negative_allowance)
  if allowances.size == 1 { return List.filled(side_count, allowances[0]) }
  if allowances.size != side_count { fail Problem.allowance_count }
  allowances
}

fn parse_wall(name: Str, values: [Str]) -> List<Obstacle> {
  points = values.map(value => parse_point(value))
  if points.size < 2 { fail Problem.short_wall }

  var parts = List<Obstacle>()
  for number in 1..points.size {
    if points[number - 1] == points[number] { fail Problem.short_wall }
    label = if points.size == 2 { "wall {name}" } else { "wall {name} (part {number})" }
    parts.push(Obstacle { label, kind: :wall, shape: Shape.around(points[number - 1..number + 1]) })
  }

  parts
}

fn parse_only_point(values: [Str]) -> Point {
  [point] = values.map(value => parse_point(value)) else fail Problem.not_one_point
  point
}

fn parse_point(text: Str) -> Point {
  [x, y] = text.split(',').list() else fail Problem.bad_point
  if x.is_empty() or y.is_empty() { fail Problem.bad_point }
  Point { x: parse_number(x), y: parse_number(y) }
}

fn parse_number(text: Str) -> Int { centimeters.parse(text) else fail Problem.bad_number }
