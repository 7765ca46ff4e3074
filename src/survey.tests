const hall = "wall hall: 0,0 1000,0 1000,600 0,600 0,0\nentrance: 150,300\n"

// The first destination's width in millimeters, and what limits it.
fn limit_in(text: Str) -> (Int?, Text) {
  survey = Survey(plan.parse(text))
  cause = match survey.limits[0] {
    :nothing => "nothing"
    :barrier(index) =>
      "{survey.barriers[index].openings.map(gap => gap.span.length.rounded_down())}"
    :entrance_room(clearance) => "entrance {clearance.nearest}"
    :destination_room(clearance) => "destination {clearance.nearest}"
    :side_room(berth) => "side {berth.in_the_way}"
  }

  (survey.width(0).map(width => Int(width.rounded_down())), cause)
}

test "the widest gap in a row of tables sets the limit" {
  expect limit_in(
    hall + """
      table a: 400,30 500,30 500,250 400,250
      table b: 400,330 500,330 500,600 400,600
      destination far: 850,300
      """
  ) == (800, "[800, 300]")
}

test "a diagonal gap counts, and is compared before it's rounded" {
  // 60 by 80 is exactly 100 cm.
  tables = "table a: 300,0 400,0 400,250 300,250\ndestination far: 850,300\n"
  exact = Survey(plan.parse(hall + tables + "table b: 460,330 560,330 560,600 460,600"))
  expect exact.passes(0, Length.of_millimeters(1000))
    and not exact.passes(0, Length.of_millimeters(1001))

  // 60.3 by 79.7 is 99.94 cm.
  under = Survey(plan.parse(hall + tables + "table b: 460.3,329.7 560,329.7 560,600 460.3,600"))
  expect under.passes(0, Length.of_millimeters(999))
    and not under.passes(0, Length.of_millimeters(1000))
}

test "a narrow gap with a way around it sets no limit" {
  expect limit_in(
    hall + """
      table a: 400,10 500,10 500,200 400,200
      destination far: 800,300
      """
  ) == (3000, "entrance [3]")
}

test "a ring around both ends, or around neither, separates nothing" {
  ring = "wall ring: 0,0 1000,0 1000,1000 0,1000 0,50\n"
  expect limit_in(ring + "entrance: 200,500\ndestination a: 700,500").0 == 4000
  expect limit_in(ring + "entrance: -200,500\ndestination a: 1300,500").0 == 4000
  expect limit_in(ring + "entrance: -200,500\ndestination a: 500,500") == (500, "[500]")
  expect limit_in(ring + "entrance: 500,500\ndestination a: -200,500") == (500, "[500]")
}

test "a route may leave the building, unless a wall is drawn across the door" {
  two_doors = """
    wall north: 0,140 0,0 800,0 800,140
    wall south: 0,260 0,400 800,400 800,260
    table Dice: 350,40 450,40 450,360 350,360
    entrance: 150,200
    destination Stage: 650,200

    """

  expect limit_in(two_doors).0 == 1200
  expect limit_in(two_doors + "wall fire exit: 800,140 800,260").0 == 400
}

test "walls that cross seal a destination off" {
  expect limit_in(hall + "wall across: 490,-50 510,650\ndestination far: 850,300") == (0, "[]")
}

test "a tapering dead end is limited where the destination is" {
  // No gap between the two walls stands in the way, since they're nearest at the far end.
  expect limit_in("wall funnel: 0,-300 400,0 0,300\nentrance: -500,0\ndestination tip: 350,0")
    == (600, "destination [0, 1]")
}

test "a point among the chairs or on a wall has no room" {
  table_line = "table a: 400,200 500,200 500,300 400,300 chairs 45\n"
  expect limit_in(hall + table_line + "destination seat: 450,320") == (0, "destination [4]")
  expect limit_in("wall a: 0,0 0,100\nentrance: 0,50\ndestination a: 90,0") == (0, "entrance [0]")
}

test "the entrance wins a tie with the destination" {
  expect limit_in(hall + "destination far: 850,300") == (3000, "entrance [3]")
  expect limit_in(hall + "destination far: 850.1,300") == (2998, "destination [1]")
}

test "the room at an end wins a tie with a barrier" {
  screen = hall + "wall screen: 500,300 500,600\n"
  expect limit_in(screen + "destination far: 750,300") == (3000, "entrance [3]")

  door = "wall screen: 500,100 500,600\n"
  expect limit_in(hall + door + "destination far: 950,300") == (1000, "destination [1]")
  expect limit_in(hall + door + "destination far: 949.9,300") == (1000, "[1000]")

  // The search has to leave the gap out for this destination, though it's found for the other.
  expect limit_in(hall + door + "destination far: 950,300\ndestination roomy: 750,300")
    == (1000, "destination [1]")
}

test "an empty floor has no limit" {
  text = "entrance: 0,0\ndestination a: 0,0"
  expect limit_in(text) == (none, "nothing")
    and Survey(plan.parse(text)).passes(0, Length.of_millimeters(915))
}

test "destinations behind one barrier share it" {
  survey = Survey(
    plan.parse(
      hall + """
        wall screen: 500,70 500,600
        destination a: 700,300
        destination near: 300,300
        destination b: 800,200
        """
    )
  )
  expect survey.barriers.size == 1 and survey.limits[1] is :entrance_room(_)
  expect survey.limits[0] == :barrier(0) and survey.limits[2] == :barrier(0)
}

test "the largest coordinates and allowances don't overflow" {
  // The only way in is between the wall's two ends, which are 99.9 cm apart.
  expect limit_in("""
    table a: -1000000,-1000000 -999999.9,-1000000 -1000000,-999999.9 chairs 1000000 0 1000000
    wall b: -1000000,999999.9 1000000,1000000 999999.9,-1000000 -1000000,999900
    entrance: -1000000,-500000
    destination a: 500000,500000
    """).0
    == 999
}
