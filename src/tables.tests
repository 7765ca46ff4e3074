// Tables as destinations, through the real main.
import server/scenarios { CommandResult }
import ./tool { first_row, refusal, run_on }

test "a side is limited by its room, or blocked" with scenarios {
  plan = """
    wall hall: 0,0 1600,0 1600,1000 0,1000 0,0
    table Dice: 400,151.5 600,151.5 600,226.5 400,226.5 chairs 60 0 60 0
    table Cards: 800,151.4 1000,151.4 1000,226.4 800,226.4 chairs 60 0 60 0
    table Minis: 400,600 600,600 600,675 400,675
    table Pillar: 535,735 575,735 575,775 535,775
    table Snacks: 1000,900 1200,900 1200,960 1000,960 chairs 0 0 60 0
    entrance: 150,450
    reach Dice: 1
    reach Cards: 1
    reach Minis: 3
    reach Snacks: 3
    """

  expected = """
    A footprint of 91.5 cm reaches 1 of 4 destinations.

    Destination     Width  Verdict  Limited by
    table Dice    91.5 cm  pass     side 1: room up to wall hall (part 1)
    table Cards   91.4 cm  FAIL     side 1: room up to wall hall (part 1)
    table Minis   80.4 cm  FAIL     side 3: room up to table Pillar
    table Snacks   0.0 cm  FAIL     side 3: blocked by wall hall (part 3)

    """

  expect run_on(plan, "--no-maps") == CommandResult { exit_code: 1, stdout: expected }
}

test "a slanted side's room is rounded down to whole millimeters" with scenarios {
  plan = """
    table Wedge: 0,0 100,100 0,100
    wall rope: 0,-200 400,200
    entrance: -500,50
    reach Wedge: 1
    """

  expected = """
    A footprint of 141.5 cm reaches 0 of 1 destination.

    Destination     Width  Verdict  Limited by
    table Wedge  141.4 cm  FAIL     side 1: room up to wall rope

    """

  expect run_on(plan, "-w 141.5") == CommandResult { exit_code: 1, stdout: expected }
}

test "a table takes its place among the destinations, and shares their barriers" with scenarios {
  plan = """
    reach #4:
    wall hall: 0,160 0,0 800,0 800,400 0,400 0,240
    table #4: 300,0 500,0 500,75 300,75
    entrance: -150,200
    destination Stage: 650,250
    """

  expected = """
    A footprint of 91.5 cm reaches 0 of 2 destinations.

    Destination    Width  Verdict  Limited by
    table #4     80.0 cm  FAIL     side 3: barrier A
    Stage        80.0 cm  FAIL     barrier A

    Barrier A, on the way to table #4, Stage, has 1 gap:
      1  80.0 cm  wall hall (part 1) to wall hall (part 5)  at 0,200  sets the limit

    """

  expect run_on(plan, "--no-maps") == CommandResult { exit_code: 1, stdout: expected }
}

test "a table's best side counts, or the lowest of those that tie" with scenarios {
  plan = """
    wall hall: 0,0 1000,0 1000,600 0,600 0,0
    table Dice: 100,70 300,70 300,145 100,145
    table Cards: 300,70 500,70 500,145 300,145
    table Corner booth: 800,500 800,600 1000,600 1000,500
    entrance: 60,400
    reach Dice: 4 2 1
    reach Cards:
    reach Corner booth: 3 2
    """

  expected = """
    A footprint of 100.0 cm reaches 2 of 3 destinations.

    Destination            Width  Verdict  Limited by
    table Dice          100.0 cm  pass     side 4: room up to wall hall (part 4)
    table Cards         120.0 cm  pass     side 2: the entrance being 60.0 cm from wall hall (part 4)
    table Corner booth    0.0 cm  FAIL     side 2: blocked by wall hall (part 3)

    """

  expect run_on(plan, "--no-maps --width 100") == CommandResult { exit_code: 1, stdout: expected }
}

test "refuses an unknown table, or a side that the table lacks, with the line" with scenarios {
  (dice, entrance) = ("table Dice: 0,0 200,0 200,75 0,75\n", "entrance: -150,200\n")
  expect run_on("reach Dice: 1\nreach Cards:\n" + dice + entrance)
    == refusal("line 2: there's no table with that name")
  expect run_on(dice + entrance + "reach Dice: 1 5\n")
    == refusal("line 3: expected side numbers, from 1 up to the number of the table's corners")
}

// The table's first side has 40 cm, and its third has plenty.
fn tight_hall(name: Str) -> Text {
  """
    wall hall: 0,0 800,0 800,400 0,400 0,0
    table {name}: 300,40 500,40 500,115 300,115
    entrance: 150,250

    """
}

test "a side that's written #1 is refused, with its line" with scenarios {
  expect run_on(tight_hall("Dice") + "reach Dice: #1\n")
    == refusal("line 4: write sides without '#', which begins a comment")
}

test "a line with two mistakes gets one message" with scenarios {
  expect run_on("entrance: 150,200\ndestination Stage: 650,200\nwall: 0,0\n")
    == refusal("line 3: a wall needs two or more points, each different from the one before")
  expect run_on("table Dice: 300,40 500,40 500,115 300,115\nentrance: 150,250\nreach: #1\n")
    == refusal("line 3: expected a name before the colon")
}

test "a destination that's named like a row of --tables is refused, with its own line"
    with scenarios {
  plan = """
    entrance: 150,250
    destination table Dice: 650,250
    table Dice: 300,100 500,100 500,175 300,175 chairs 60
    """

  expect run_on(plan, "--tables") == refusal("line 2: that name is taken by a table's row")
}

test "a table can be called #4, and other comments may have digits" with scenarios {
  expected = """
    A footprint of 91.5 cm reaches 0 of 1 destination.

    Destination    Width  Verdict  Limited by
    table #4     40.0 cm  FAIL     side 1: room up to wall hall (part 1)

    """

  plan = tight_hall("#4") + "#2 was taken away\nreach #4: 1 # 3 is for staff, as at #2\n"
  expect run_on(plan) == CommandResult { exit_code: 1, stdout: expected }
}

const curtained_hall = """
  wall hall: 0,220 0,0 1200,0 1200,600 0,600 0,380
  wall screen: 800,220 800,0
  wall curtain: 800,300 800,600
  table Dice: 200,250 400,250 400,325 200,325 chairs 60 0 60 0
  table Pillar: 560,60 600,60 600,100 560,100
  table Cards: 940,250 1060,250 1060,325 940,325 chairs 60 0 60 0
  table Display: 560,520 680,520 680,600 560,600 chairs 0
  table Minis: 200,525 400,525 400,600 200,600 chairs 60 0 0 0
  entrance: -150,300

  """

test "--tables adds the other tables that have chairs" with scenarios {
  expected = """
    A footprint of 91.5 cm reaches 1 of 3 destinations.

    Destination     Width  Verdict  Limited by
    table Minis   80.0 cm  FAIL     side 1: room up to table Dice
    table Dice   160.0 cm  pass     side 1: barrier A
    table Cards   80.0 cm  FAIL     side 1: barrier B

    Barrier A, on the way to table Dice, has 1 gap:
      1  160.0 cm  wall hall (part 1) to wall hall (part 5)  at 0,300  sets the limit

    Barrier B, on the way to table Cards, has 1 gap:
      1  80.0 cm  wall screen to wall curtain  at 800,260  sets the limit

    """

  expect run_on(curtained_hall + "reach Minis: 1", "--tables --no-maps")
    == CommandResult { exit_code: 1, stdout: expected }
}

test "a plan is refused for having no destination only if there would be no row" with scenarios {
  expect run_on(curtained_hall) == refusal("the plan has no destination")
  expect run_on("entrance: -9,0\ntable a: 0,0 1,0 0,1 chairs 0", "--tables")
    == refusal("the plan has no destination")
}

test "--failures prints only the failing rows and their barriers, with the same letters"
    with scenarios {
  expected = """
    A footprint of 91.5 cm reaches 2 of 4 destinations.

    Destination    Width  Verdict  Limited by
    table Cards  80.0 cm  FAIL     side 1: barrier B
    table Minis  80.0 cm  FAIL     side 1: room up to table Dice

    Barrier B, on the way to table Cards, has 1 gap:
      1  80.0 cm  wall screen to wall curtain  at 800,260  sets the limit

    """

  expect run_on(curtained_hall + "destination Lobby: 100,100", "--tables --failures --no-maps")
    == CommandResult { exit_code: 1, stdout: expected }
}

test "--failures prints the first line alone if nothing fails" with scenarios {
  expected = "A footprint of 80.0 cm reaches 3 of 3 destinations.\n"
  expect run_on(curtained_hall, "--tables --failures --width 80")
    == CommandResult { exit_code: 0, stdout: expected }
}

// The only way in is its door, and the entrance is in front of that.
fn booth(top: Str, door: Str, entrance: Str) -> Text {
  "wall w: -500,100 -500,-{top} 900,-{top} 900,900 -500,900 -500,{door}\nentrance: {entrance}"
}

test "the entrance wins ties, then the side, then a barrier" with scenarios {
  (rest, row_end) = each(
    (
      booth("100", "200", "-550,0"),
      "100.0 cm pass side 1: the entrance being 50.0 cm from wall w (part 1)",
    ),
    (booth("100", "200", "-550.1,0"), "100.0 cm pass side 1: room up to wall w (part 2)"),
    (booth("100.1", "200", "-550.1,0"), "100.0 cm pass side 1: barrier A"),
    (
      "wall w: 100,0 100,-9\nentrance: 100,-9",
      "0.0 cm FAIL side 1: the entrance being blocked by wall w",
    ),
  )

  // The first side's spot is at 100,0.
  expect first_row("table a: 0,0 200,0 200,75 0,75\nreach a: 1\n{rest}") == "table a {row_end}"
}
