// The first barrier's map, without its legend.
fn picture_of(text: Str) -> Text {
  floor = plan.parse(text)
  draw(floor, Survey(floor), 0).cut_text("\n\n").0
}

test "a large floor is cropped to the gaps and the destination" {
  picture = picture_of("""
    wall hall: 0,0 20000,0 20000,9000 0,9000 0,0
    wall screen: 15000,80 15000,9000
    entrance: 500,500
    destination a: 15400,300
    """)

  expect picture.has('1') and picture.has('X') and not picture.has('E')
  expect picture.lines()[0].size == 2 + 1000 / 14 + 1  // 10 m, at 14 cm for each column
}

test "a barrier with no gap is drawn whole" {
  picture = picture_of("""
    wall booth: 0,0 400,0 400,400 0,400 0,0
    entrance: -90000,0
    destination a: 200,200
    """)

  expect picture.lines()[0].trim() == "#".repeat(41) and picture.has('X') and not picture.has('*')
}

test "numbers don't run together" {
  var canvas = Canvas(Bounds { low: Point { x: 0, y: 0 }, high: Point { x: 600, y: 0 } })
  canvas.label(Point { x: 100, y: 0 }, "1")
  canvas.label(Point { x: 200, y: 0 }, "2")
  canvas.label(Point { x: 600, y: 0 }, "13")
  expect canvas.text() == "   1   13\n"
}

type Anywhere = Int where -1_000_000 <= it <= 1_000_000

test "a map of any floor fits a terminal" (points: [(Anywhere, Anywhere); 3], entrance: Anywhere) {
  [a, b, c] = points.map(((x, y)) => "{x},{y}") else panic("three points")
  floor = plan.parse("""
    wall booth: 0,0 400,0 400,400 0,400 0,50
    wall stray: {a} {b} {c}
    entrance: {entrance},-200
    destination a: 200,200
    """) catch plan.Mistake { problem: :short_wall, .. } {
    return
  }

  found = Survey(floor)
  for number in 0..found.barriers.size {
    lines = draw(floor, found, number).lines()
    expect lines.size <= max_rows + 3 and lines.all(line => line.size <= 80)
  }
}
