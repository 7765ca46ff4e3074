// The first barrier's map, without its legend.
fn picture_of(text: Str) -> Text {
  floor = plan.parse(text)
  draw(floor, Survey(floor), 0).cut_text("\n\n").0
}

test "a large floor is cropped to the gaps and the destination" {
  picture = picture_of("""
    wall hall: 0,0 20000,0 20000,9000 0,9000 0,0
    wall screen: 15000,80 15000,9000
    entrance: 500,500
    destination a: 15400,300
    """)

  expect picture.has('1') and picture.has('X') and not picture.has('E')
  expect picture.lines()[0].size == 2 + 1000 / 14 + 1  // 10 m, at 14 cm for each column
}

// The first barrier's map, in a hall of this size that has a door of 8 m.
fn map_of_hall(width: Str, depth: Str) -> Text {
  floor = plan.parse("""
    wall hall: 0,0 {width},0 {width},{depth} 0,{depth} 0,0
    wall screen: 1200,800 1200,{depth}
    entrance: 500,500
    destination a: 1700,500
    """)

  draw(floor, Survey(floor), 0)
}

test "a floor is cropped only past 30 cm a column, and then around both ends of a gap" {
  whole = map_of_hall("2250", "2220")
  expect whole.ends_with("The top left is 0,0. A character is 30.0 cm by 60.0 cm.\n")

  // 11 m each way: the door, the destination and a margin.
  for cropped in [map_of_hall("2250.1", "2220"), map_of_hall("2250", "2220.1")] {
    expect cropped.ends_with("The top left is 900,0. A character is 15.0 cm by 30.0 cm.\n")
    expect cropped.lines().size == max_rows + 3
  }
}

fn dice_hall_at(x: Int, y: Int) -> Text {
  """
    wall hall: {x},{y} {x + 800},{y} {x + 800},{y + 400} {x},{y + 400} {x},{y}
    table Dice: {x + 350},{y + 70} {x + 450},{y + 70} {x + 400},{y + 310} chairs 0 50 20
    entrance: {x + 150},{y + 200}
    destination Stage: {x + 650},{y + 200}
    """
}

type Offset = Int where -999_000 <= it <= 999_000

test "a floor is drawn the same wherever it lies" (x: Offset, y: Offset) {
  expect picture_of(dice_hall_at(x, y)) == picture_of(dice_hall_at(0, 0))
}

test "a barrier with no gap is drawn whole" {
  picture = picture_of("""
    wall booth: 0,0 400,0 400,400 0,400 0,0
    entrance: -90000,0
    destination a: 200,200
    """)

  expect picture.lines()[0].trim() == "#".repeat(41) and picture.has('X') and not picture.has('*')
}

test "numbers don't run together" {
  var canvas = Canvas(Bounds { low: Point { x: 0, y: 0 }, high: Point { x: 600, y: 0 } })
  canvas.label(Point { x: 100, y: 0 }, "1")
  canvas.label(Point { x: 200, y: 0 }, "2")
  canvas.label(Point { x: 600, y: 0 }, "13")
  expect canvas.text() == "   1   13\n"
}

test "a number doesn't cover a mark" {
  var canvas = Canvas(Bounds { low: Point { x: 0, y: 0 }, high: Point { x: 600, y: 0 } })
  canvas.label(Point { x: 200, y: 0 }, "X")
  canvas.label(Point { x: 100, y: 0 }, "12")
  expect canvas.text() == "    X\n"
}

type Anywhere = Int where -1_000_000 <= it <= 1_000_000

test "a map of any floor fits a terminal" (points: [(Anywhere, Anywhere); 3], entrance: Anywhere) {
  [a, b, c] = points.map(((x, y)) => "{x},{y}") else panic("three points")
  floor = plan.parse("""
    wall booth: 0,0 400,0 400,400 0,400 0,50
    wall stray: {a} {b} {c}
    entrance: {entrance},-200
    destination a: 200,200
    """) catch plan.Mistake { problem: :short_wall, .. } {
    return
  }

  found = Survey(floor)
  for number in 0..found.barriers.size {
    lines = draw(floor, found, number).lines()
    expect lines.size <= max_rows + 3 and lines.all(line => line.size <= 80)
  }
}

test "a table's X is at its spot" {
  hall = """
    wall hall: 0,160 0,0 800,0 800,400 0,400 0,240
    table Dice: 300,0 500,0 500,75 300,75 chairs 0 0 60 0
    entrance: -150,200
    """

  floor = plan.parse(hall + "\nreach Dice: 3")
  marked = Survey(floor)
  expect draw(floor, marked, 0)
    == draw(floor, Survey { ..marked, stops: [:point(Point { x: 4000, y: 1350 })] }, 0)
  expect draw(floor, marked, 0).lines()[5].find('X') == 2 + 42  // 550 cm, at 13 cm a column
}

test "a spot that's beyond everything in the plan is on the map" {
  // The second side's chairs come out to 100,-400, which is level with -150,-150 from the first.
  floor = plan.parse("""
    wall booth: 500,100 500,500 900,500 900,100 550,100
    table Wedge: 0,100 100,0 200,0 200,100 chairs 0 400 0 0
    entrance: 700,300
    reach Wedge: 1
    """)

  map = draw(floor, Survey(floor), 0)
  expect map.contains("\n  X") and map.contains("The top left is -150,-400.")
}
