// A floor plan, and how it's read from text. README.md describes the format.
import unicode
import ./centimeters
import ./chairs
import ./geometry { Point, Segment }
import ./shape { Bounds, Shape }

pub type ObstacleKind = table(top: Shape) | wall

// A table with its chairs pulled out, or one straight part of a wall. `label` names it in a report.
pub data Obstacle { label: Text, kind: ObstacleKind, shape: Shape }

// A side of a table. They're numbered from 1, as for chairs, and `edge` is as `chairs.edges_of` has
// it.
pub data Side { number: Size, edge: Segment }

// A table is given by its index among the obstacles, and its allowed sides from the lowest up.
pub type Goal = point(Point) | table(obstacle: Size, sides: List<Side>)

// A row of the report.
pub data Destination { name: Text, goal: Goal }

pub data Plan { obstacles: List<Obstacle>, entrance: Point, destinations: List<Destination> }

pub fn Plan.bounds(self) -> Bounds {
  var points = @destinations.filter_map(destination => {
    if destination.goal is :point(point) { point } else { none }
  })

  points.push(@entrance)
  for obstacle in @obstacles { points.extend(obstacle.shape.corners) }
  Bounds.around(points)
}

// `line_number` is none for something that the whole plan lacks.
pub data Mistake { line_number: Int?, problem: Problem }

pub table Problem    | message: Str {
  not_utf8           | "the line isn't UTF-8"
  stray_line_break   | "the line has a break in it that isn't LF or CR LF"
  unknown_line       | "expected a line like 'table NAME: …', 'wall NAME: …', 'entrance: …', 'destination NAME: …' or 'reach NAME: …'"
  no_name            | "expected a name before the colon"
  unsafe_name        | "a name can't have control characters"
  repeated_name      | "that name is already taken"
  bad_point          | "expected points like 120,45.5, with no space after the comma"
  bad_number         | "expected centimeters from -1000000 to 1000000, with at most one decimal"
  not_one_point      | "expected exactly one point"
  not_convex         | "a table needs three or more different corners, in order around a convex outline"
  allowance_count    | "expected one chair allowance, or one for each side of the table"
  negative_allowance | "a chair allowance can't be negative"
  short_wall         | "a wall needs two or more points, each different from the one before"
  second_entrance    | "there's already an entrance"
  unknown_table      | "there's no table with that name"
  second_reach       | "that table already has a reach line"
  bad_side           | "expected side numbers, from 1 up to the number of the table's corners"
  side_as_comment    | "write sides without '#', which begins a comment"
  repeated_side      | "a side is listed twice"
  named_like_table   | "that name is taken by a table's row"
  no_entrance        | "the plan has no entrance"
  no_destination     | "the plan has no destination"
}

// A line that reads `KEYWORD NAME: VALUES # COMMENT`. The name has one space between its words.
data Line { keyword: Str, name: Text, values: List<Str>, comment: Str }

fn Line.checked_name(self) -> Str {
  if @name.is_empty() { fail Problem.no_name }
  if @name.char_list().any(char => char.is_unsafe_to_print()) { fail Problem.unsafe_name }
  @name
}

// Such as "table Dice".
fn Line.checked_label(self) -> Text { "{@keyword} {@checked_name()}" }

// A row that's been asked for. A `reach` may come before its table, so it's settled at the end.
data Request { line_number: Int?, target: Target }
type Target = point(name: Text, Point) | table(key: Text, side_numbers: List<Size>)

// What a row needs to know of a table. `obstacle` is its index.
data Table { obstacle: Size, edges: List<Segment>, has_chairs: Bool }

// What has been read so far. The two sets and the map hold labels by `key_of`.
type Draft {
  obstacles: List<Obstacle> = [],
  entrance: Point? = none,
  requests: List<Request> = [],
  labels: Set<Text> = Set(),
  tables: Map<Text, Table> = Map(),
  tables_with_rows: Set<Text> = Set(),
}

// With `every_seated_table`, each table that has chairs is a destination, even with no `reach`
// line.
pub fn parse(input: [u8], every_seated_table: Bool = false) -> Plan {
  var draft = Draft {}, line_number = 0
  for line in (input.strip_prefix("\u{feff}") else input).split('\n') {
    line_number += 1
    draft.add_line(line, line_number) catch problem { fail Mistake { line_number, problem } }
  }

  if every_seated_table { draft.request_seated_tables() }
  var destinations = List<Destination>()
  for request in draft.requests {
    destinations.push(draft.row_for(request) catch problem {
      fail Mistake { line_number: request.line_number, problem }
    })
  }

  entrance = draft.entrance else fail Mistake { line_number: none, problem: :no_entrance }
  if destinations.is_empty() { fail Mistake { line_number: none, problem: :no_destination } }
  Plan { obstacles: draft.obstacles, entrance, destinations }
}

// It's none for a blank line or a comment.
fn split_line(bytes: [u8]) -> Line? {
  text = unicode.trim(bytes.utf8() else fail Problem.not_utf8)

  // An editor may show what follows one as a line of its own, which a comment would swallow.
  if text.char_list().any(is_line_break) { fail Problem.stray_line_break }
  if text.is_empty() or text.starts_with("#") { return none }

  // A comment can only begin after the colon, so that a table can be called #4.
  (heading, some(rest)) = text.cut(':') else fail Problem.unknown_line
  (content, comment) = rest.cut('#')
  words = unicode.words(heading)
  keyword = words.first() else fail Problem.unknown_line
  Line {
    keyword,
    name: words[1..].join(" "),
    values: content.words().list(),
    comment: comment else "",
  }
}

// Only a line's first mistake is reported, so the order of the checks in each of these matters.
fn Draft.add_line(edit self, bytes: [u8], line_number: Int) {
  line = split_line(bytes) else return
  match line.keyword {
    "table" => @add_table(line)
    "wall" => @add_wall(line)
    "entrance" if line.name.is_empty() => @add_entrance(line)
    "destination" => @add_destination(line, line_number)
    "reach" => @add_reach(line, line_number)
    else => fail Problem.unknown_line
  }
}

fn Draft.add_table(edit self, line: Line) {
  values = line.values
  chairs_at = values.find("chairs")
  corners = values[..chairs_at else values.size].map(value => parse_point(value))
  if not chairs.is_convex_outline(corners) { fail Problem.not_convex }

  allowances = match chairs_at {
    some(at) => parse_allowances(values[at + 1..], corners.size)
    none => List.filled(corners.size, Size(0))
  }

  label = line.checked_label()
  @reserve(label)
  @tables[key_of(label)] = Table {
    obstacle: @obstacles.size,
    edges: chairs.edges_of(corners),
    has_chairs: allowances.any(allowance => allowance > 0),
  }

  @obstacles.push(Obstacle {
    label,
    kind: :table(Shape.around(corners)),
    shape: chairs.pulled_out(corners, allowances),
  })
}

fn Draft.add_wall(edit self, line: Line) {
  parts = parse_wall(line.name, line.values)
  if parts.size > 1 {
    for part in parts { @reserve(part.label) }
  }

  @reserve(line.checked_label())
  @obstacles.append(parts)
}

fn Draft.add_entrance(edit self, line: Line) {
  if @entrance is not none { fail Problem.second_entrance }
  @entrance = parse_only_point(line.values)
}

fn Draft.add_destination(edit self, line: Line, line_number: Int) {
  point = parse_only_point(line.values)
  @reserve(line.checked_label())
  @requests.push(Request { line_number, target: :point(line.name, point) })
}

fn Draft.add_reach(edit self, line: Line, line_number: Int) {
  key = key_of("table {line.checked_name()}")

  // Skipping a side that's written as #1 could allow every side.
  if starts_with_digit(line.comment) { fail Problem.side_as_comment }
  if not @tables_with_rows.add(key) { fail Problem.second_reach }
  @requests.push(Request { line_number, target: :table(key, parse_side_numbers(line.values)) })
}

// Labels are compared by their keys, since an accented letter looks the same whether it's written
// as one character or as two.
fn key_of(label: Str) -> Text { unicode.nfc(label) }

fn Draft.reserve(edit self, label: Str) {
  if not @labels.add(key_of(label)) { fail Problem.repeated_name }
}

fn Draft.request_seated_tables(edit self) {
  for key, listed in @tables {
    if listed.has_chairs and @tables_with_rows.add(key) {
      @requests.push(Request { line_number: none, target: :table(key, []) })
    }
  }
}

fn Draft.row_for(self, request: Request) -> Destination {
  match request.target {
    :point(name, point) => {
      if @tables_with_rows.has(key_of(name)) { fail Problem.named_like_table }
      Destination { name, goal: :point(point) }
    }
    :table(key, side_numbers) => {
      wanted = @tables.get(key) else fail Problem.unknown_table
      if side_numbers.any(number => number > wanted.edges.size) { fail Problem.bad_side }
      @table_row(wanted, side_numbers)
    }
  }
}

// Listing no sides allows them all.
fn Draft.table_row(self, wanted: Table, side_numbers: [Size]) -> Destination {
  sides = List
    .filled_by(wanted.edges.size, index => Side { number: index + 1, edge: wanted.edges[index] })
    .filter(side => side_numbers.is_empty() or side_numbers.has(side.number))
  Destination { name: @obstacles[wanted.obstacle].label, goal: :table(wanted.obstacle, sides) }
}

// LF, the vertical tab, the form feed, CR, and Unicode's next line, line and paragraph separators.
fn is_line_break(char: Char) -> Bool { char is '\n'..='\r' | '\u{85}' | '\u{2028}' | '\u{2029}' }

fn starts_with_digit(text: Str) -> Bool {
  text.char_list().first() is some(char) and unicode.is_digit(char)
}

fn parse_side_numbers(values: [Str]) -> List<Size> {
  numbers = values
    .map(value => value.parse_digits(10) else fail Problem.bad_side)
    .map(number => Size.of(number) else fail Problem.bad_side)
  if numbers.has(0) { fail Problem.bad_side }
  if Set.of(numbers).size < numbers.size { fail Problem.repeated_side }
  numbers
}

fn parse_allowances(values: [Str], side_count: Size) -> List<Size> {
  allowances =
    values.map(value => Size.of(parse_number(value)) else fail Problem.negative_allowance)
  if allowances.size == 1 { return List.filled(side_count, allowances[0]) }
  if allowances.size != side_count { fail Problem.allowance_count }
  allowances
}

fn parse_wall(name: Str, values: [Str]) -> List<Obstacle> {
  points = values.map(value => parse_point(value))
  if points.size < 2 { fail Problem.short_wall }

  var parts = List<Obstacle>()
  for number in 1..points.size {
    if points[number - 1] == points[number] { fail Problem.short_wall }
    label = if points.size == 2 { "wall {name}" } else { "wall {name} (part {number})" }
    parts.push(Obstacle { label, kind: :wall, shape: Shape.around(points[number - 1..number + 1]) })
  }

  parts
}

fn parse_only_point(values: [Str]) -> Point {
  [point] = values.map(value => parse_point(value)) else fail Problem.not_one_point
  point
}

fn parse_point(text: Str) -> Point {
  [x, y] = text.split(',').list() else fail Problem.bad_point
  if x.is_empty() or y.is_empty() { fail Problem.bad_point }
  Point { x: parse_number(x), y: parse_number(y) }
}

fn parse_number(text: Str) -> Int { centimeters.parse(text) else fail Problem.bad_number }
