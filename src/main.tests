// These tests run the real main on a simulated machine.
import server/scenarios { CommandResult, run_command, start_command }
import ./tool { refusal, refusal_with_help, run_on, with_tool }

const small_hall = """
  wall hall: 0,0 800,0 800,400 0,400 0,0
  table Dice: 350,70 450,70 450,310 350,310 chairs 0 50 0 50
  entrance: 150,200
  destination Desk: 200,60
  destination Stage: 650,200
  """

test "reports each destination, and the gaps of each barrier" with scenarios {
  expected = """
    A footprint of 91.5 cm reaches 1 of 2 destinations.

    Destination     Width  Verdict  Limited by
    Desk         120.0 cm  pass     the destination being 60.0 cm from wall hall (part 1)
    Stage         90.0 cm  FAIL     barrier A

    Barrier A, on the way to Stage, has 2 gaps:
      1  90.0 cm  wall hall (part 3) to table Dice  at 500,355  sets the limit
      2  70.0 cm  table Dice to wall hall (part 1)  at 300,35

    """

  map = """

      ###########################*##############################################
      #                          *                                             .
      #                          2                                             .
      #                          *::::##########::::                           .
      #                          :::::##########::::                           .
      #                          :::::##########::::                           .
      #                          :::::##########::::                           .
      #                          :::::##########::::                           .
      #                          :::::##########::::                           .
      #             E            :::::##########::::             X             .
      #                          :::::##########::::                           .
      #                          :::::##########::::                           .
      #                          :::::##########::::                           .
      #                          :::::##########::::                           .
      #                          :::::##########:::*                           .
      #                                            *                           .
      #                                            1                           .
      #                                            *                           .
      #############################################*############################

      E entrance   X destination   *1* gap   # barrier   : its chairs   . others
      The top left is 0,0. A character is 11.0 cm by 22.0 cm.

    """

  with_tool(files: [("hall", small_hall)], () => {
    expect run_command("hall") == CommandResult { exit_code: 1, stdout: expected + map }
    expect run_command("--no-maps", input: small_hall)
      == CommandResult { exit_code: 1, stdout: expected }
  })
}

test "exactly the required width passes" with scenarios {
  with_tool(files: [("hall", small_hall)], () => {
    expect run_command("hall --width 90").exit_code == 0
    expect run_command("hall --width 90.1").exit_code == 1
  })
}

test "says when there's no limit, no room or no gap" with scenarios {
  ends = "entrance: 0,0\ndestination a: 500,0\n"
  with_tool(() => {
    expect run_command("", input: ends).stdout.contains("any  pass     nothing\n")
    expect run_command("", input: ends + "wall w: 0,-9 0,9").stdout
      .contains("0.0 cm  FAIL     the entrance being blocked by wall w\n")

    sealed = run_command("", input: ends + "wall v: 400,0 600,-99 600,99\nwall w: 400,0 600,99")
    expect sealed.stdout.contains("Barrier A, on the way to a, has no gap.\n")
    expect ["wall v (part 1)", "wall v (part 2)", "wall w"].all(
      label => sealed.stdout.contains(label)
    )
  })
}

test "a destination's room is named before a barrier that ties with it" with scenarios {
  plan = """
    wall hall: 0,0 1000,0 1000,600 0,600 0,0
    wall screen: 500,100 500,600
    entrance: 150,300
    destination Lobby: 350,300
    destination Desk: 950,300
    destination Stage: 949.9,300
    """

  expected = """
    A footprint of 91.5 cm reaches 3 of 3 destinations.

    Destination     Width  Verdict  Limited by
    Lobby        300.0 cm  pass     the entrance being 150.0 cm from wall hall (part 4)
    Desk         100.0 cm  pass     the destination being 50.0 cm from wall hall (part 2)
    Stage        100.0 cm  pass     barrier A

    Barrier A, on the way to Stage, has 1 gap:
      1  100.0 cm  wall hall (part 1) to wall screen  at 500,50  sets the limit

    """

  expect run_on(plan, "--no-maps") == CommandResult { exit_code: 0, stdout: expected }
}

test "a barrier with no gap lists what touches, in order around it" with scenarios {
  plan = """
    wall store: 400,0 800,0 800,400 400,400
    table Counter: 350,-20 420,-20 420,420 350,420
    entrance: 0,200
    destination Stock: 600,200
    """

  expected = """
    A footprint of 91.5 cm reaches 0 of 1 destination.

    Destination   Width  Verdict  Limited by
    Stock        0.0 cm  FAIL     barrier A

    Barrier A, on the way to Stock, has no gap.
      These touch all the way around: wall store (part 2), wall store (part 3), table Counter, wall store (part 1)

    """

  expect run_on(plan, "--no-maps") == CommandResult { exit_code: 1, stdout: expected }
}

test "refuses a bad plan or a bad width, and reports nothing" with scenarios {
  with_tool(files: [("hall", small_hall)], () => {
    expect run_command("x") == refusal("\"x\": no such file or folder")
    expect run_command("", input: "") == refusal("the plan has no entrance")
    expect run_command("", input: small_hall + "\nentrance: 1,1")
      == refusal("line 6: there's already an entrance")
    for width in ["0", "1000000.1", "900000000000000000"] {
      expect run_command("hall --width {width}")
        == refusal_with_help("--width: must be from 0.1 to 1000000")
    }
  })
}

test "a reader that goes away ends the tool with 141" with scenarios {
  with_tool(files: [("hall", small_hall)], () => {
    process = start_command("hall")
    process.close_output()
    expect process.wait_for_exit(1m) == 141
  })
}
