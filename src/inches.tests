// Reports in inches, through the real main.
import server/scenarios { CommandResult }
import ./sample_halls { dice_hall }
import ./tool { first_row, run_on }

test "widths and gaps are in inches, and positions in centimeters" with scenarios {
  expected = """
    A footprint of 36.0 in reaches 2 of 2 destinations.

    Destination    Width  Verdict  Limited by
    Desk         75.0 in  pass     barrier A
    Stage        50.0 in  pass     barrier B

    Barrier A, on the way to Desk, has 1 gap:
      1  75.0 in  wall hall (part 1) to wall hall (part 5)  at 0,195.3  sets the limit

    Barrier B, on the way to Stage, has 2 gaps:
      1  50.0 in  wall hall (part 2) to table Dice  at 350,63.5   sets the limit
      2  25.0 in  table Dice to wall hall (part 4)  at 450,368.3

    """

  expect run_on(dice_hall, "--width 36in --no-maps")
    == CommandResult { exit_code: 0, stdout: expected }
}

test "exactly the required inches pass" with scenarios {
  plan = """
    wall hall: 0,0 1200,0 1200,400 0,400 0,0
    wall first: 400,127 400,400
    wall second: 800,0 800,273.2
    entrance: 200,200
    destination Library: 600,200
    destination Stage: 1000,200
    """

  expected = """
    A footprint of 50.0 in reaches 1 of 2 destinations.

    Destination    Width  Verdict  Limited by
    Library      50.0 in  pass     barrier A
    Stage        49.9 in  FAIL     barrier B

    Barrier A, on the way to Library, has 1 gap:
      1  50.0 in  wall hall (part 1) to wall first  at 400,63.5  sets the limit

    Barrier B, on the way to Stage, has 1 gap:
      1  49.9 in  wall hall (part 3) to wall second  at 800,336.6  sets the limit

    """

  expect run_on(plan, "-w 50in --no-maps") == CommandResult { exit_code: 1, stdout: expected }
}

test "the room at an end is in inches" with scenarios {
  plan = """
    wall north: 0,0 1000,0
    table Desk: 600,200 700,200 700,300 600,300
    entrance: 100,63.5
    destination Lounge: 300,400
    destination Help: 561.9,250
    destination Under: 650,250
    """

  expected = """
    A footprint of 32.5 in reaches 1 of 3 destinations.

    Destination    Width  Verdict  Limited by
    Lounge       50.0 in  pass     the entrance being 25.0 in from wall north
    Help         30.0 in  FAIL     the destination being 15.0 in from table Desk
    Under         0.0 in  FAIL     the destination being blocked by table Desk

    """

  expect run_on(plan, "--width 32.5in") == CommandResult { exit_code: 1, stdout: expected }
}

test "tables' rows are in inches" with scenarios {
  plan = """
    wall hall: 0,0 900,0 900,600 0,600 0,0
    table Cards: 300,250 400,250 400,350 300,350 chairs 50
    table Minis: 600,126.2 780,126.2 780,200 600,200 chairs 50 0 0 0
    table Snacks: 600,500 780,500 780,570 600,570 chairs 0 0 50 0
    entrance: 101.6,300
    reach Minis: 1
    reach Snacks: 3
    """

  expected = """
    A footprint of 32.0 in reaches 1 of 3 destinations.

    Destination     Width  Verdict  Limited by
    table Minis   30.0 in  FAIL     side 1: room up to wall hall (part 1)
    table Snacks   0.0 in  FAIL     side 3: blocked by wall hall (part 3)
    table Cards   80.0 in  pass     side 4: the entrance being 40.0 in from wall hall (part 4)

    """

  expect run_on(plan, "--width 32in --tables --no-maps")
    == CommandResult { exit_code: 1, stdout: expected }
}

test "--failures works in inches, and a map stays in centimeters" with scenarios {
  expected = """
    A footprint of 60.0 in reaches 1 of 2 destinations.

    Destination    Width  Verdict  Limited by
    Stage        50.0 in  FAIL     barrier B

    Barrier B, on the way to Stage, has 2 gaps:
      1  50.0 in  wall hall (part 2) to table Dice  at 350,63.5   sets the limit
      2  25.0 in  table Dice to wall hall (part 4)  at 450,368.3

                    #########################*################################
                    .                        *                               #
                    .                        1                               #
                    .                        *                               #
                    .                        *                               #
                                             *#######                        #
                                             ########                        #
      E                                      ########            X           #
                                             ########                        #
                                             ########                        #
                    .                        ########                        #
                    .                        ########                        #
                    .                        #######*                        #
                    .                               2                        #
                    ################################*#########################

      E entrance   X destination   *1* gap   # barrier   : its chairs   . others
      The top left is -200,0. A character is 14.0 cm by 28.0 cm.

    """

  expect run_on(dice_hall, "--width 60in --failures")
    == CommandResult { exit_code: 1, stdout: expected }
}

test "no limit is still any" with scenarios {
  plan = """
    entrance: 0,0
    destination Stage: 500,0
    """

  expected = """
    A footprint of 36.0 in reaches 1 of 1 destination.

    Destination  Width  Verdict  Limited by
    Stage          any  pass     nothing

    """

  expect run_on(plan, "--width 36in") == CommandResult { exit_code: 0, stdout: expected }
}

// The table's first side has `room`, and its third has 2 m. The only door is 91.449 cm wide, which
// is 36.003 in.
fn hall_with_diagonal_door(room: Str, sides: Str) -> Text {
  """
    wall w: -500,100 -500,-{room} 900,-{room} 900,275 -503,275 -503,191.4
    table a: 0,0 200,0 200,75 0,75
    entrance: -900,150
    reach a: {sides}
    """
}

test "a diagonal gap is measured in inches before it's rounded to millimeters" with scenarios {
  expect first_row(hall_with_diagonal_door("50", "3"), "-w 36in")
    == "table a 36.0 in pass side 3: barrier A"
  expect first_row(hall_with_diagonal_door("50", "3"), "-w 36.1in")
    == "table a 36.0 in FAIL side 3: barrier A"
  expect run_on(hall_with_diagonal_door("50", "3"), "-w 36in --failures") == CommandResult {
    exit_code: 0,
    stdout: "A footprint of 36.0 in reaches 1 of 1 destination.\n",
  }
}

test "a table passes 36in through a gap of 91.449 cm" with scenarios {
  plan = """
    wall hall: 0,0 1200,0 1200,800 0,800 0,0
    wall a: 400,0 400,100
    wall b: 401,191.4 401,400
    wall c: 401,400 401,600
    wall d: 404,691.4 404,800
    wall e: 401,400 1200,400
    table Dice: 800,350 900,350 900,450 800,450
    entrance: 200,400
    reach Dice: 1 3
    """

  expected = """
    A footprint of 36.0 in reaches 1 of 1 destination.

    Destination    Width  Verdict  Limited by
    table Dice   36.0 in  pass     side 3: barrier A

    Barrier A, on the way to table Dice, has 1 gap:
      1  36.0 in  wall c to wall d  at 402.5,645.7  sets the limit

    """

  expect run_on(plan, "--width 36in --no-maps") == CommandResult { exit_code: 0, stdout: expected }
}

test "sides that print alike only in inches are told apart as in centimeters" with scenarios {
  // 91.2 and 91.4 cm are both 35.9 in.
  plan = """
    wall w: -500,-91.2 900,-91.2 900,166.4 -500,166.4
    table a: 0,0 200,0 200,75 0,75
    entrance: -900,50
    reach a: 1 3
    """

  expect first_row(plan, "-w 36") == "table a 91.4 cm pass side 3: room up to wall w (part 3)"
  expect first_row(plan, "-w 36in") == "table a 35.9 in FAIL side 3: room up to wall w (part 3)"
}

test "allowing a side that ties in centimeters doesn't cost a table its inches" with scenarios {
  plan = hall_with_diagonal_door("91.4", "1 3")
  expect first_row(plan, "-w 91.4") == "table a 91.4 cm pass side 1: room up to wall w (part 2)"
  expect first_row(plan, "-w 36in") == "table a 36.0 in pass side 3: barrier A"
}
