// The lane from a table's side to the footprint, through the real main.
import server/scenarios { CommandResult }
import ./tool { first_row, run_on }

// The door is in front of the middle of the table's first side.
fn booth(left_post: Str, right_post: Str, chairs: Str) -> Text {
  """
    wall booth: {right_post},0 320,0 320,195 0,195 0,0 {left_post},0
    table Dice: 60,60 260,60 260,135 60,135 chairs {chairs}
    entrance: 160,-200
    reach Dice:
    """
}

test "a table fails behind a narrow door, though its chairs reach the doorway" with scenarios {
  expected = """
    A footprint of 91.5 cm reaches 0 of 1 destination.

    Destination    Width  Verdict  Limited by
    table Dice   50.0 cm  FAIL     side 1: room up to wall booth (part 1), wall booth (part 5)

    """

  expect run_on(booth("135", "185", each("60", "55")))
    == CommandResult { exit_code: 1, stdout: expected }
}

test "a narrow door fails a table in inches too" with scenarios {
  expected = """
    A footprint of 32.0 in reaches 0 of 1 destination.

    Destination    Width  Verdict  Limited by
    table Dice   19.6 in  FAIL     side 1: room up to wall booth (part 1), wall booth (part 5)

    """

  expect run_on(booth("135", "185", "55"), "--tables --failures --width 32in")
    == CommandResult { exit_code: 1, stdout: expected }
}

test "a crack is no door" with scenarios {
  expect first_row(booth("159.9", "160.1", "60"))
    == "table Dice 0.2 cm FAIL side 1: room up to wall booth (part 1), wall booth (part 5)"
}

test "a door that's off to one side counts for less than its width" with scenarios {
  expect first_row(booth("130", "250", "60"))
    == "table Dice 60.0 cm FAIL side 1: room up to wall booth (part 5)"
}

test "what stands among the chairs narrows the lane" with scenarios {
  plan = """
    wall hall: 0,0 2000,0 2000,1000 0,1000 0,0
    table Dice: 200,100 400,100 400,175 200,175 chairs 0 0 60 0
    table Left: 200,195 299.5,195 299.5,225 200,225
    table Right: 300.5,195 400,195 400,225 300.5,225
    table Cards: 800,100 1000,100 1000,175 800,175 chairs 0 0 60 0
    wall post: 945.7,190 945.7,200
    table Minis: 1400,100 1600.1,100 1600.1,175 1400,175 chairs 0 0 60 0
    wall rope: 1545.8,190 1545.8,260
    entrance: 1000,700
    reach Dice: 3
    reach Cards: 3
    reach Minis: 3
    """

  expected = """
    A footprint of 91.5 cm reaches 1 of 3 destinations.

    Destination    Width  Verdict  Limited by
    table Dice    1.0 cm  FAIL     side 3: room up to table Left, table Right
    table Cards  91.4 cm  FAIL     side 3: room up to wall post
    table Minis  91.5 cm  pass     side 3: room up to wall rope

    """

  expect run_on(plan) == CommandResult { exit_code: 1, stdout: expected }
}

test "a neighbor's chairs narrow the lane, and a neighbor that's only level doesn't"
    with scenarios {
  plan = """
    wall hall: 0,0 2000,0 2000,1000 0,1000 0,0
    table A: 200,200 322,200 322,275 200,275 chairs 60 0 0 0
    table B: 322,200 444,200 444,275 322,275 chairs 60 0 0 0
    table C: 444,200 566,200 566,275 444,275 chairs 60 0 0 0
    table D: 1000,200 1076,200 1076,276 1000,276
    table E: 1076,200 1152,200 1152,276 1076,276
    table F: 1152,200 1228,200 1228,276 1152,276
    entrance: 1000,700
    reach B: 1
    reach E: 1
    """

  expected = """
    A footprint of 91.5 cm reaches 2 of 2 destinations.

    Destination     Width  Verdict  Limited by
    table B      122.0 cm  pass     side 1: room up to table A, table C
    table E      200.0 cm  pass     side 1: room up to wall hall (part 1)

    """

  expect run_on(plan) == CommandResult { exit_code: 0, stdout: expected }
}

test "a table that's flush in a hatch is reached from outside it" with scenarios {
  plan = """
    wall booth: 185,60 320,60 320,195 0,195 0,60 135,60
    table Dice: 60,60 260,60 260,135 60,135
    entrance: 160,-140
    reach Dice:
    """

  expect first_row(plan)
    == "table Dice 400.0 cm pass side 1: the entrance being 200.0 cm from table Dice"
}
