// The report without its maps, at a required width in millimeters.
fn report_on(text: Str, required: Size) -> Text {
  floor = plan.parse(text)
  found = Survey(floor)
  details = List.filled_by(
    found.barriers.size,
    number => barrier_details(floor, found, number, :centimeters),
  )
  summary(floor, found, Length.of_millimeters(required)) + details.join("")
}

const hall = "wall hall: 0,0 1000,0 1000,600 0,600 0,0\nentrance: 150,300\n"

test "a gap or a clearance that's a hair under a width is printed under it" {
  // 60.3 by 79.7 is 99.94 cm, and 35.3 by 35.4 is 49.99 cm.
  text = hall + """
    wall a: 400,0 400,250
    wall b: 460.3,329.7 460.3,600
    destination far: 850,300
    destination near: 364.7,285.4
    """

  printed = report_on(text, 1000)
  expect printed.contains("far          99.9 cm  FAIL     barrier A\n")
  expect printed.contains(
    "near         99.9 cm  FAIL     the destination being 49.9 cm from wall a\n"
  )
  expect printed.contains("  1  99.9 cm  wall ")
}

// A row with a door of 100 cm, and a diagonal gap that ends at `corner`. It returns whether each of
// those two is said to set the limit.
fn door_and_diagonal_set_limit(corner: Str) -> (Bool, Bool) {
  text = hall + """
    wall a: 400,100 400,250
    wall b: {corner} 460,600
    destination far: 850,300
    """

  printed = report_on(text, 915)
  [door, diagonal] = ["wall hall", "wall b"].map(label => {
    line =
      printed.lines().first_where(row => row.contains("100.0 cm  wall") and row.contains(label))
    (line else panic("no gap of 100.0 cm at {label}")).ends_with("sets the limit")
  }) else panic("two gaps")

  (door, diagonal)
}

test "only the exactly widest gaps set the limit, though others are printed alike" {
  expect door_and_diagonal_set_limit("460.1,330") == (false, true)  // 100.06 cm
  expect door_and_diagonal_set_limit("460,330") == (true, true)
}

test "counts every destination that fails" {
  text = hall + """
    destination a: 500,10
    destination b: 500,20
    destination c: 500,30
    destination d: 500,40
    """

  failing = each(0..=4)
  expect report_on(text, 200 * failing + 1).contains("reaches {4 - failing} of 4 destinations.\n")
}
