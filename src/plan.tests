import ./drawn_hall { Item, WholePoint, draw_hall }

const sample = """
  # Every kind of line
  wall hall: 0,0 1000,0 1000,600
  wall stage front: 0,500 300.5,500

  table #4: 100,100 280,100 280,175 100,175 chairs 45 0 60 0  # long sides only
  table dice: 500,100 600,100 600,200 500,200 chairs 50
  table bare: 700,100 800,100 700,200
  entrance: -50,300
  destination First  aid: 900,300
  """

fn bounds(left: Int, top: Int, right: Int, bottom: Int) -> Bounds {
  Bounds { low: Point { x: left, y: top }, high: Point { x: right, y: bottom } }
}

test "reads every kind of line" {
  plan = parse(sample)
  expect plan.obstacles.map(obstacle => (obstacle.label, obstacle.shape.bounds)) == [
    ("wall hall (part 1)", bounds(0, 0, 10000, 0)),
    ("wall hall (part 2)", bounds(10000, 0, 10000, 6000)),
    ("wall stage front", bounds(0, 5000, 3005, 5000)),
    ("table #4", bounds(1000, 550, 2800, 2350)),
    ("table dice", bounds(4500, 500, 6500, 2500)),
    ("table bare", bounds(7000, 1000, 8000, 2000)),
  ]
  expect plan.entrance == Point { x: -500, y: 3000 }
  expect plan.destinations
    == [Destination { name: "First aid", goal: :point(Point { x: 9000, y: 3000 }) }]
}

fn whole_point_of(point: Point) -> WholePoint { WholePoint { x: point.x, y: point.y } }

test "every obstacle of a drawn hall takes up exactly the floor that it should" (seed: u64) {
  hall = draw_hall(seed)
  plan = parse(hall.text)
  expect plan.obstacles.map(obstacle => {
    Item { label: obstacle.label, outline: obstacle.shape.corners.map(whole_point_of) }
  }) == hall.items

  expect whole_point_of(plan.entrance) == hall.entrance
  expect plan.destinations.map(destination => destination.goal)
    == hall.destinations.map(point => Goal.point(Point { x: point.x, y: point.y }))
}

test "keeps all the words of a name" {
  expect parse("entrance: 0,0\ndestination The way to the stage: 1,1").destinations[0].name
    == "The way to the stage"
}

test "reads a file from Windows" {
  expect parse("\u{feff}" + sample.replace("\n", "\r\n")) == parse(sample)
}

fn expect_refused(line: [u8], problem: Problem) {
  mistake = Mistake { line_number: 10, problem }
  _ = parse(concat([sample, "\n", line])) catch found {
    expect found == mistake
    return
  }

  panic("the line was accepted")
}

test "refuses a line that isn't UTF-8" { expect_refused([0xff], :not_utf8) }

test "a comment can't swallow the line after a carriage return" {
  expect_refused("# the booth\rwall w: 0,0 1,0", :stray_line_break)
  expect_refused("destination a: 1,2  # far\rwall w: 0,0 1,0", :stray_line_break)
}

test "a comment can't swallow a wall after a word processor's line break" {
  expect_refused("# the booth\u{2028}wall w: 0,0 1,0", :stray_line_break)
}

// Unicode's line breaking rules (UAX #14) begin a new line after each of these, and after LF.
const mandatory_breaks = [0x0b, 0x0c, 0x0d, 0x85, 0x2028, 0x2029]

test "a comment hides only what's shown on its own line" {
  for code in 0..=0xffff {
    char = Char.of(u32(code)) else continue
    if char == '\n' { continue }
    comment = "# the booth{char}wall w: 0,0 1,0"
    for line in [comment, "destination b: 1,2  {comment}"] {
      refused = refused_line("entrance: 0,0\ndestination a: 1,1\n{line}")
      expect refused == if mandatory_breaks.has(code) { 3 } else { none }
    }
  }
}

test "refuses a line that it doesn't know" {
  expect_refused(
    each("tabel a: 0,0 1,0 0,1", "wall a 0,0 1,0", ": 0,0", "entrance a: 0,0"),
    :unknown_line,
  )
}

test "refuses bad names" {
  expect_refused("wall: 0,0 1,0", :no_name)
  expect_refused("destination \u{1b}[2J: 0,0", :unsafe_name)
  expect_refused("table dice: 0,0 1,0 0,1", :repeated_name)
  expect_refused("destination First aid: 0,0", :repeated_name)
}

test "refuses a name that would be printed like an earlier one" {
  expect_refused("wall hall (part 2): 0,0 1,0", :repeated_name)
  expect_refused("destination First\u{a0}aid: 0,0", :repeated_name)
  expect parse("destination Caf\u{e9}: 0,0\ndestination Cafe\u{301}: 1,1") fails Mistake {
    line_number: 2,
    problem: :repeated_name,
  }
}

// The spellings in each group look alike.
const spellings: List<List<Text>> = [
  ["Caf\u{e9}", "Cafe\u{301}"],
  ["caf\u{e9}"],
  ["\u{ac00}", "\u{1100}\u{1161}"],
  ["a", "a\u{a0}", "\u{2003}a"],
  ["a (part 1)", "a\t(part  1)", "a\u{a0}(part\u{202f}1)"],
  ["a (part 3)"],
]

// Each line that can be written with those spellings, and the names that it takes up.
fn named_lines() -> List<(Text, List<Text>)> {
  var lines = List<(Text, List<Text>)>()
  for group in spellings {
    wall = "wall {group[0]}"
    for name in group {
      lines.push(("destination {name}: 0,0", ["destination {group[0]}"]))
      lines.push(("table {name}: 0,0 1,0 0,1", ["table {group[0]}"]))
      lines.push(("wall {name}: 0,0 1,0", [wall]))
      lines.push(("wall {name}: 0,0 1,0 1,1", [wall, "{wall} (part 1)", "{wall} (part 2)"]))
    }
  }

  lines
}

test "two lines are refused exactly if a reader couldn't tell their names apart" {
  lines = named_lines()
  for (first, taken) in lines {
    for (second, wanted) in lines {
      refused = refused_line("entrance: 0,0\ndestination z: 1,1\n{first}\n{second}")
      expect refused == if wanted.any(name => taken.has(name)) { 4 } else { none }
    }
  }
}

test "refuses bad points" {
  expect_refused("destination a: 1, 2", :bad_point)
  expect_refused("destination a: 1,2,3", :bad_point)
  expect_refused("wall a: 0,0 1,0 chairs 45", :bad_point)
  expect_refused("destination a: 1.25,2", :bad_number)
  expect_refused("destination a: 1,1000001", :bad_number)
  expect_refused("destination a: 1,2 3,4", :not_one_point)
  expect_refused("destination a:", :not_one_point)
}

test "refuses bad tables and walls" {
  expect_refused("table a:", :not_convex)
  expect_refused("table a: 0,0 4,0 1,1 0,4", :not_convex)
  expect_refused("table a: 0,0 1,0 0,1 chairs", :allowance_count)
  expect_refused("table a: 0,0 1,0 0,1 chairs 45 45", :allowance_count)
  expect_refused("table a: 0,0 1,0 0,1 chairs 45 45 45 45", :allowance_count)
  expect_refused("table a: 0,0 1,0 0,1 chairs -1", :negative_allowance)
  expect_refused("wall a: 0,0", :short_wall)
  expect_refused("wall a: 0,0 1,1 1,1", :short_wall)
}

test "needs one entrance and a destination" {
  expect_refused("entrance: 0,0", :second_entrance)
  expect parse("destination a: 0,0") fails Mistake { line_number: none, problem: :no_entrance }
  expect parse("entrance: 0,0") fails Mistake { line_number: none, problem: :no_destination }
}

test "a bad value is reported before a bad name, except on a reach line" {
  for name in ["", "\u{1b}"] {
    expect_refused("table {name}: 0,0", :not_convex)
    expect_refused("table {name}: 0,0 1,0 0,1 chairs -1", :negative_allowance)
    expect_refused("wall {name}: 0,0", :short_wall)
    expect_refused("destination {name}:", :not_one_point)
    expect_refused("reach {name}: 0 #1", if name.is_empty() { :no_name } else { :unsafe_name })
  }

  expect_refused("table dice: 0,0", :not_convex)
  expect_refused("wall hall: 0,0", :short_wall)
  expect_refused("destination First aid:", :not_one_point)
}

test "a second entrance or reach line is reported before its values, but after a #1" {
  expect_refused("entrance: 0", :second_entrance)
  expect parse("reach a:\nreach a: 0") fails Mistake { line_number: 2, problem: :second_reach }
  expect parse("reach a:\nreach a: 0 #1") fails Mistake {
    line_number: 2,
    problem: :side_as_comment,
  }
}

fn refused_line(text: Str) -> Int? {
  _ = parse(text) catch mistake { return mistake.line_number }
  none
}

test "a stray word after any colon is refused, with its line" (seed: u64, position: u16) {
  text = draw_hall(seed).text
  var lines = text.lines().map(line => "{line}")
  lines.insert(0, "# Comments and blank lines are counted.")
  lines.insert(1, "")
  at = 2 + Int(position) % (lines.size - 2)
  (heading, some(rest)) = lines[at].cut(':') else panic("no colon")
  values = rest.words().list()
  for place in 0..=values.size {
    line = "{heading}: {values[..place].join(" ")} stray {values[place..].join(" ")}"
    mistaken = lines[..at].join("\n") + "\n{line}\n" + lines[at + 1..].join("\n")
    expect refused_line(mistaken) == at + 1
  }
}

test "a damaged plan is read or refused, and never panics" (position: u16, new_byte: u8?) {
  var input = copy sample.bytes
  index = Int(position) % input.size
  if new_byte is some(byte) { input[index] = byte } else { input.truncate(index) }
  _ = parse(input) catch _ { return }
}

// Each row's name, and the numbers of its sides.
fn rows_of(plan: Plan) -> List<(Text, List<Size>)> {
  plan.destinations.map(destination => {
    numbers: List<Size> = match destination.goal {
      :point(_) => []
      :table(_, sides) => sides.map(side => side.number)
    }

    (destination.name, numbers)
  })
}

test "a reach line makes a row where it stands, before its table or after" {
  plan = parse("reach #4: 3 1  # long sides\n" + sample + "\nreach  bare :")
  expect rows_of(plan) == [("table #4", [1, 3]), ("First aid", []), ("table bare", [1, 2, 3])]
  expect plan.destinations[2].goal is :table(5, _)
}

test "a reach line finds its table by any spelling, and its row has the table's" {
  plan = parse("entrance: 0,0\ntable Le Caf\u{e9}: 0,0 1,0 0,1\nreach Le\u{a0}Cafe\u{301}: 2")
  expect rows_of(plan) == [("table Le Caf\u{e9}", [2])]
}

test "refuses a bad reach line" {
  expect_refused(each("reach Dice:", "reach hall: 1", "reach First aid:"), :unknown_table)
  expect_refused("reach: 1", :no_name)
  expect_refused("reach bare: 2 1 2", :repeated_side)
  for side in ["0", "4", "-1", "+1", "1.0", "1,2", "one", "99999999999999999999"] {
    expect_refused("reach bare: 1 {side}", :bad_side)
  }

  expect parse("reach Caf\u{e9}: 1\nreach Cafe\u{301}: 2") fails Mistake {
    line_number: 2,
    problem: :second_reach,
  }
}

test "a destination can't be named like a table's row, whichever comes first" {
  (start, reach) = ("entrance: 0,0\ntable Caf\u{e9}: 0,0 1,0 0,1", "reach Caf\u{e9}:")
  destination = "destination table  {each("Caf\u{e9}", "Cafe\u{301}")}: 5,5"
  expect refused_line("{start}\n{reach}\n{destination}") == 4
  expect refused_line("{start}\n{destination}\n{reach}") == 3
  expect refused_line("{start}\n{destination}") is none
}

test "the tables that have chairs come last, and one with a reach line keeps its sides" {
  text = sample + "\ntable stool: 0,0 1,0 0,1 chairs 0 0 0.1\nreach dice: 2"
  expect rows_of(parse(text, every_seated_table: true)) == [
    ("First aid", []),
    ("table dice", [2]),
    ("table #4", [1, 2, 3, 4]),
    ("table stool", [1, 2, 3]),
  ]
}

test "a destination can't be named like a table that's added for its chairs" {
  expect parse("destination table dice: 0,0\n" + sample, every_seated_table: true) fails Mistake {
    line_number: 1,
    problem: :named_like_table,
  }

  expect parse("destination table bare: 0,0\n" + sample, every_seated_table: true).destinations.size
    == 4
}

// Every character of ASCII that's printed, but for the digits, which would make another number.
fn side_characters() -> List<Text> {
  List
    .filled_by(95, index => u8(32 + index))
    .filter(byte => not byte.is_digit())
    .map(byte => "{Char(byte)}")
}

test "whatever character is put on a side's number, the side is taken or its line is refused" {
  gap = each("", " ")
  for character in side_characters() {
    for sides in [
      "{character}1 3",
      "1 {character}3",
      "1{character}3",
      "{character}1 {character}3",
      "{character}3 1  # front",
    ] {
      plan = parse("{sample}\nreach dice:{gap}{sides}") catch mistake {
        expect mistake.line_number == 10
        continue
      }

      expect rows_of(plan)[1] == ("table dice", [1, 3])
    }
  }
}

test "only a reach line's comment is refused, and only for beginning with a digit" {
  reach = "{sample}\nreach dice: 1 "
  expect parse("{reach}#") == parse(reach)
  for character in side_characters() { expect parse("{reach}#{character}2 #3") == parse(reach) }

  for digit in "0123456789\u{663}\u{ff13}".chars {
    expect refused_line("{reach}#{digit}") == 10
    expect parse(sample.lines().map(line => "{line} #{digit}\n").join("")) == parse(sample)
  }
}
