// Tables as destinations, through the real main.
import server/scenarios { CommandResult }
import ./sample_halls { curtained_hall }
import ./tool { first_row, run_on }

test "a side is limited by its room, or blocked" with scenarios {
  plan = """
    wall hall: 0,0 1600,0 1600,1000 0,1000 0,0
    table Dice: 400,151.5 600,151.5 600,226.5 400,226.5 chairs 60 0 60 0
    table Cards: 800,151.4 1000,151.4 1000,226.4 800,226.4 chairs 60 0 60 0
    table Minis: 400,600 600,600 600,675 400,675
    table Pillar: 535,735 575,735 575,775 535,775
    table Snacks: 1000,900 1200,900 1200,960 1000,960 chairs 0 0 60 0
    entrance: 150,450
    reach Dice: 1
    reach Cards: 1
    reach Minis: 3
    reach Snacks: 3
    """

  expected = """
    A footprint of 91.5 cm reaches 1 of 4 destinations.

    Destination     Width  Verdict  Limited by
    table Dice    91.5 cm  pass     side 1: room up to wall hall (part 1)
    table Cards   91.4 cm  FAIL     side 1: room up to wall hall (part 1)
    table Minis   80.4 cm  FAIL     side 3: room up to table Pillar
    table Snacks   0.0 cm  FAIL     side 3: blocked by wall hall (part 3)

    """

  expect run_on(plan, "--no-maps") == CommandResult { exit_code: 1, stdout: expected }
}

test "a slanted side's room is rounded down to whole millimeters" with scenarios {
  plan = """
    table Wedge: 0,0 100,100 0,100
    wall rope: 0,-200 400,200
    entrance: -500,50
    reach Wedge: 1
    """

  expected = """
    A footprint of 141.5 cm reaches 0 of 1 destination.

    Destination     Width  Verdict  Limited by
    table Wedge  141.4 cm  FAIL     side 1: room up to wall rope

    """

  expect run_on(plan, "-w 141.5") == CommandResult { exit_code: 1, stdout: expected }
}

test "a table takes its place among the destinations, and shares their barriers" with scenarios {
  plan = """
    reach #4:
    wall hall: 0,160 0,0 800,0 800,400 0,400 0,240
    table #4: 300,0 500,0 500,75 300,75
    entrance: -150,200
    destination Stage: 650,250
    """

  expected = """
    A footprint of 91.5 cm reaches 0 of 2 destinations.

    Destination    Width  Verdict  Limited by
    table #4     80.0 cm  FAIL     side 3: barrier A
    Stage        80.0 cm  FAIL     barrier A

    Barrier A, on the way to table #4, Stage, has 1 gap:
      1  80.0 cm  wall hall (part 1) to wall hall (part 5)  at 0,200  sets the limit

    """

  expect run_on(plan, "--no-maps") == CommandResult { exit_code: 1, stdout: expected }
}

test "a table's best side counts, or the lowest of those that tie" with scenarios {
  plan = """
    wall hall: 0,0 1000,0 1000,600 0,600 0,0
    table Dice: 100,70 300,70 300,145 100,145
    table Cards: 300,70 500,70 500,145 300,145
    table Corner booth: 800,500 800,600 1000,600 1000,500
    entrance: 60,400
    reach Dice: 4 2 1
    reach Cards:
    reach Corner booth: 3 2
    """

  expected = """
    A footprint of 100.0 cm reaches 2 of 3 destinations.

    Destination            Width  Verdict  Limited by
    table Dice          100.0 cm  pass     side 4: room up to wall hall (part 4)
    table Cards         120.0 cm  pass     side 2: the entrance being 60.0 cm from wall hall (part 4)
    table Corner booth    0.0 cm  FAIL     side 2: blocked by wall hall (part 3)

    """

  expect run_on(plan, "--no-maps --width 100") == CommandResult { exit_code: 1, stdout: expected }
}

test "--tables adds the other tables that have chairs" with scenarios {
  expected = """
    A footprint of 91.5 cm reaches 1 of 3 destinations.

    Destination     Width  Verdict  Limited by
    table Minis   80.0 cm  FAIL     side 1: room up to table Dice
    table Dice   160.0 cm  pass     side 1: barrier A
    table Cards   80.0 cm  FAIL     side 1: barrier B

    Barrier A, on the way to table Dice, has 1 gap:
      1  160.0 cm  wall hall (part 1) to wall hall (part 5)  at 0,300  sets the limit

    Barrier B, on the way to table Cards, has 1 gap:
      1  80.0 cm  wall screen to wall curtain  at 800,260  sets the limit

    """

  expect run_on(curtained_hall + "reach Minis: 1", "--tables --no-maps")
    == CommandResult { exit_code: 1, stdout: expected }
}

// The only way in is its door, and the entrance is in front of that.
fn one_door_hall(top: Str, door: Str, entrance: Str) -> Text {
  "wall w: -500,100 -500,-{top} 900,-{top} 900,900 -500,900 -500,{door}\nentrance: {entrance}"
}

test "the entrance wins ties, then the side, then a barrier" with scenarios {
  (rest, row_end) = each(
    (
      one_door_hall("100", "200", "-550,0"),
      "100.0 cm pass side 1: the entrance being 50.0 cm from wall w (part 1)",
    ),
    (one_door_hall("100", "200", "-550.1,0"), "100.0 cm pass side 1: room up to wall w (part 2)"),
    (one_door_hall("100.1", "200", "-550.1,0"), "100.0 cm pass side 1: barrier A"),
    (
      "wall w: 100,0 100,-9\nentrance: 100,-9",
      "0.0 cm FAIL side 1: the entrance being blocked by wall w",
    ),
  )

  // The first side's spot is at 100,0.
  expect first_row("table a: 0,0 200,0 200,75 0,75\nreach a: 1\n{rest}") == "table a {row_end}"
}
