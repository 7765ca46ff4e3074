// The command as a whole: its report, `--failures`, how it refuses a plan, and its exit codes.
import server/scenarios { CommandResult, run_command, start_command }
import ./sample_halls { curtained_hall, small_hall }
import ./tool { refusal, run_on, with_tool }

test "reports each destination, and the gaps of each barrier" with scenarios {
  expected = """
    A footprint of 91.5 cm reaches 1 of 2 destinations.

    Destination     Width  Verdict  Limited by
    Desk         120.0 cm  pass     the destination being 60.0 cm from wall hall (part 1)
    Stage         90.0 cm  FAIL     barrier A

    Barrier A, on the way to Stage, has 2 gaps:
      1  90.0 cm  wall hall (part 3) to table Dice  at 500,355  sets the limit
      2  70.0 cm  table Dice to wall hall (part 1)  at 300,35

    """

  map = """

      ###########################*##############################################
      #                          *                                             .
      #                          2                                             .
      #                          *::::##########::::                           .
      #                          :::::##########::::                           .
      #                          :::::##########::::                           .
      #                          :::::##########::::                           .
      #                          :::::##########::::                           .
      #                          :::::##########::::                           .
      #             E            :::::##########::::             X             .
      #                          :::::##########::::                           .
      #                          :::::##########::::                           .
      #                          :::::##########::::                           .
      #                          :::::##########::::                           .
      #                          :::::##########:::*                           .
      #                                            *                           .
      #                                            1                           .
      #                                            *                           .
      #############################################*############################

      E entrance   X destination   *1* gap   # barrier   : its chairs   . others
      The top left is 0,0. A character is 11.0 cm by 22.0 cm.

    """

  with_tool(files: [("hall", small_hall)], () => {
    expect run_command("hall") == CommandResult { exit_code: 1, stdout: expected + map }
    expect run_command("--no-maps", input: small_hall)
      == CommandResult { exit_code: 1, stdout: expected }
  })
}

test "exactly the required width passes" with scenarios {
  with_tool(files: [("hall", small_hall)], () => {
    expect run_command("hall --width 90").exit_code == 0
    expect run_command("hall --width 90.1").exit_code == 1
  })
}

test "says when there's no limit, no room or no gap" with scenarios {
  ends = "entrance: 0,0\ndestination a: 500,0\n"
  with_tool(() => {
    expect run_command("", input: ends).stdout.contains("any  pass     nothing\n")
    expect run_command("", input: ends + "wall w: 0,-9 0,9").stdout
      .contains("0.0 cm  FAIL     the entrance being blocked by wall w\n")

    sealed = run_command("", input: ends + "wall v: 400,0 600,-99 600,99\nwall w: 400,0 600,99")
    expect sealed.stdout.contains("Barrier A, on the way to a, has no gap.\n")
    expect ["wall v (part 1)", "wall v (part 2)", "wall w"].all(
      label => sealed.stdout.contains(label)
    )
  })
}

test "a destination's room is named before a barrier that ties with it" with scenarios {
  plan = """
    wall hall: 0,0 1000,0 1000,600 0,600 0,0
    wall screen: 500,100 500,600
    entrance: 150,300
    destination Lobby: 350,300
    destination Desk: 950,300
    destination Stage: 949.9,300
    """

  expected = """
    A footprint of 91.5 cm reaches 3 of 3 destinations.

    Destination     Width  Verdict  Limited by
    Lobby        300.0 cm  pass     the entrance being 150.0 cm from wall hall (part 4)
    Desk         100.0 cm  pass     the destination being 50.0 cm from wall hall (part 2)
    Stage        100.0 cm  pass     barrier A

    Barrier A, on the way to Stage, has 1 gap:
      1  100.0 cm  wall hall (part 1) to wall screen  at 500,50  sets the limit

    """

  expect run_on(plan, "--no-maps") == CommandResult { exit_code: 0, stdout: expected }
}

test "a barrier with no gap lists what touches, in order around it" with scenarios {
  plan = """
    wall store: 400,0 800,0 800,400 400,400
    table Counter: 350,-20 420,-20 420,420 350,420
    entrance: 0,200
    destination Stock: 600,200
    """

  expected = """
    A footprint of 91.5 cm reaches 0 of 1 destination.

    Destination   Width  Verdict  Limited by
    Stock        0.0 cm  FAIL     barrier A

    Barrier A, on the way to Stock, has no gap.
      These touch all the way around: wall store (part 2), wall store (part 3), table Counter, wall store (part 1)

    """

  expect run_on(plan, "--no-maps") == CommandResult { exit_code: 1, stdout: expected }
}

test "--failures prints only the failing rows and their barriers, with the same letters"
    with scenarios {
  expected = """
    A footprint of 91.5 cm reaches 2 of 4 destinations.

    Destination    Width  Verdict  Limited by
    table Cards  80.0 cm  FAIL     side 1: barrier B
    table Minis  80.0 cm  FAIL     side 1: room up to table Dice

    Barrier B, on the way to table Cards, has 1 gap:
      1  80.0 cm  wall screen to wall curtain  at 800,260  sets the limit

    """

  expect run_on(curtained_hall + "destination Lobby: 100,100", "--tables --failures --no-maps")
    == CommandResult { exit_code: 1, stdout: expected }
}

test "--failures prints the first line alone if nothing fails" with scenarios {
  expected = "A footprint of 80.0 cm reaches 3 of 3 destinations.\n"
  expect run_on(curtained_hall, "--tables --failures --width 80")
    == CommandResult { exit_code: 0, stdout: expected }
}

test "refuses a bad plan, and reports nothing" with scenarios {
  with_tool(() => {
    expect run_command("x") == refusal("\"x\": no such file or folder")
    expect run_command("", input: "") == refusal("the plan has no entrance")
    expect run_command("", input: small_hall + "\nentrance: 1,1")
      == refusal("line 6: there's already an entrance")
  })
}

test "a plan is refused for having no destination only if there would be no row" with scenarios {
  expect run_on(curtained_hall) == refusal("the plan has no destination")
  expect run_on("entrance: -9,0\ntable a: 0,0 1,0 0,1 chairs 0", "--tables")
    == refusal("the plan has no destination")
}

test "a line with two mistakes gets one message" with scenarios {
  expect run_on("entrance: 150,200\ndestination Stage: 650,200\nwall: 0,0\n")
    == refusal("line 3: a wall needs two or more points, each different from the one before")
  expect run_on("table Dice: 300,40 500,40 500,115 300,115\nentrance: 150,250\nreach: #1\n")
    == refusal("line 3: expected a name before the colon")
}

test "a destination that's named like a row of --tables is refused, with its own line"
    with scenarios {
  plan = """
    entrance: 150,250
    destination table Dice: 650,250
    table Dice: 300,100 500,100 500,175 300,175 chairs 60
    """

  expect run_on(plan, "--tables") == refusal("line 2: that name is taken by a table's row")
}

test "refuses an unknown table, or a side that the table lacks, with the line" with scenarios {
  (dice, entrance) = ("table Dice: 0,0 200,0 200,75 0,75\n", "entrance: -150,200\n")
  expect run_on("reach Dice: 1\nreach Cards:\n" + dice + entrance)
    == refusal("line 2: there's no table with that name")
  expect run_on(dice + entrance + "reach Dice: 1 5\n")
    == refusal("line 3: expected side numbers, from 1 up to the number of the table's corners")
}

// The table's first side has 40 cm, and its third has plenty.
fn tight_hall(name: Str) -> Text {
  """
    wall hall: 0,0 800,0 800,400 0,400 0,0
    table {name}: 300,40 500,40 500,115 300,115
    entrance: 150,250

    """
}

test "a side that's written #1 is refused, with its line" with scenarios {
  expect run_on(tight_hall("Dice") + "reach Dice: #1\n")
    == refusal("line 4: write sides without '#', which begins a comment")
}

test "a table can be called #4, and other comments may have digits" with scenarios {
  expected = """
    A footprint of 91.5 cm reaches 0 of 1 destination.

    Destination    Width  Verdict  Limited by
    table #4     40.0 cm  FAIL     side 1: room up to wall hall (part 1)

    """

  plan = tight_hall("#4") + "#2 was taken away\nreach #4: 1 # 3 is for staff, as at #2\n"
  expect run_on(plan) == CommandResult { exit_code: 1, stdout: expected }
}

test "a reader that goes away ends the tool with 141" with scenarios {
  with_tool(files: [("hall", small_hall)], () => {
    process = start_command("hall")
    process.close_output()
    expect process.wait_for_exit(1m) == 141
  })
}
