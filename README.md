# aisles

Finds the widest round footprint, such as a wheelchair's, that can get from a hall's entrance to each
destination once the chairs are pulled out. It names the gaps that set each limit, and draws them.

    stet build
    tmp/main examples/hall.txt
    tmp/main examples/hall.txt --width 80 --no-maps
    tmp/main examples/hall.txt --width 36in
    tmp/main examples/hall.txt --tables --failures

`--width` is the required width, in centimeters or inches. It's 91.5 cm by default. `--tables` makes
every table that has chairs a destination. `--failures` prints only the first line, the rows that fail and
their barriers. With no file, it reads standard input. It exits with 0 if every destination passes, 1
if any fails, 2 for a bad plan or option, and 3 if output was lost, or 141 if its reader went away. The
first run above prints this, among more:

    A footprint of 91.5 cm reaches 3 of 4 destinations.

    Destination      Width  Verdict  Limited by
    Registration  160.0 cm  pass     barrier A
    Game library  135.0 cm  pass     barrier B
    Quiet room    130.0 cm  pass     barrier C
    Stage          83.2 cm  FAIL     barrier D

    Barrier D, on the way to Stage, has 5 gaps:
      1  83.2 cm  table Raffle to table Auction         at 1265,617.5    sets the limit
      2  63.2 cm  table Auction to table Minis          at 1120,630
      3  46.8 cm  table Minis to table Painting         at 1028.2,643.4
      4  66.8 cm  table Painting to wall hall (part 4)  at 911.8,966.6
      5  60.0 cm  wall hall (part 3) to table Raffle    at 1570,460

            ...................................................................#
            .                                                 .                #
            .                                                 .                #
            .                .........                        .                #
            .                .........                        .                #
            .                .........                        .                #
            .                .........                        .                #
            .                .........                        ............     #
            .                .........                                         #
            .                                   :::::::::::                    #
      E                                         ###########       ##########**5*
                             .........          ###########       ###########  #
            .                .........          ###########       *::::::::::  #
            .                .........          :::::::3::*2*###*1             #
            .                .........              ##:*    #####              #
            .                .........          ::#####::   #####              #
            .                .........           ::####:::                     #
            .                .........           ::#####::             X       #
            .                .........            ::####:::                    #
            .                                     *:#####:                     #
            .                                     4                            #
            ######################################*#############################

      E entrance   X destination   *1* gap   # barrier   : its chairs   . others
      The top left is -150,0. A character is 24.0 cm by 48.0 cm.

Every route to the destination goes through one of its barrier's gaps, so widening any one of them
opens that barrier. Run it again afterward, since there may be another behind it.

## Inches

A bare width is in centimeters. For inches, put `in` straight after the number, as in `--width 36in` or
`-w 32.5in`. It has at most one decimal, and runs from 0.1 to 100000. An inch is 2.54 cm.

The report then gives its widths and distances in inches, rounded down to a tenth, as in `36.0 in`. The
plan is still in centimeters, and so are the gaps' positions and the maps. A row names the same side
and limit in either unit, with one exception: if a table's sides print alike in centimeters but not in
inches, it names the wider, so that the table doesn't fail for a width that it has.

## The plan

    # A comment
    wall hall: 0,120 0,0 800,0 800,400 0,400 0,280
    table Dice: 350,70 450,70 450,310 350,310 chairs 0 50 0 50
    entrance: -150,200
    destination Stage: 650,200
    reach Dice: 2 4

- Numbers are centimeters, with at most one decimal, from -1000000 to 1000000. y runs down the page.
- A **wall** is a line through its points, with no thickness. Repeat the first point to close it, or
  leave a gap for a door. The floor goes on outside the walls, so a route may use any opening.
- A **table** is its corners, in order around a convex outline. So is a pillar or a stage. `chairs` is
  optional, and says how far they're pulled out: one number for all sides, or one for each side,
  beginning with the side from the first corner to the second. The table then takes up the convex
  outline around itself and its chairs, so a corner between two rows of chairs is cut diagonally.
- The **entrance** and each **destination** are where the middle of the footprint stands, so put them in
  open floor. One that's 30 cm from a table limits the width to 60 cm, and the report says so.
- A **reach** line makes a table a destination, by the sides that it lists, or by any if it lists none.
  Sides are numbered from 1, as for chairs. The line may come before its table's. `--tables` adds each
  table that has a chair allowance above 0 and no such line, after the other rows.

## Pulling up to a table

Go straight out from the middle of a side until you're level with the farthest that the table and its
chairs extend. That's the side's *spot*, where a map has its X. The footprint stands just beyond it,
touching it. A table's row gives its best allowed side, or the lowest of those that print alike, and
what limits that side:

    table Dice    160.0 cm  pass     side 1: barrier A
    table Cards   120.0 cm  pass     side 2: the entrance being 60.0 cm from wall hall (part 4)
    table Minis    80.4 cm  FAIL     side 3: room up to table Pillar
    table Snacks    0.0 cm  FAIL     side 3: blocked by wall hall (part 3)

"Room up to" lists what a footprint 1 mm wider would overlap there. "Blocked by" lists what touches the
line from the side to its spot. Level and upright sides are exact. On a slanted one the footprint may be
taken as a hair wider than it is, which can cost a millimeter.

## Speed

A hall of 4,900 tables with a destination at each takes under a second, or about 6 seconds if they're
round, with 72 corners each. With `--tables` it takes about 2 seconds, or over a minute if they're
round, since every side is tried.

The roomier both ends are, the more pairs of tables are measured, unless both are outside the rectangle
around all the walls and tables. With 30 m of empty floor between that hall's tables and its walls,
`--tables` takes 6 seconds. If both ends are very far from everything, every pair is measured. The hall
then takes 1 GB and about 5 seconds, or 40 with round tables, and each further destination or side that's
as roomy adds a fifth of a second.

## What's proved, and what isn't

An *obstacle* is a table with its chairs, or one straight part of a wall. A *fence* is a closed chain
of obstacles with the entrance on one side and the destination on the other. src/trip.stet defines it.
For a side of a table, the destination is where the middle of its widest footprint stands, or of one
that's just too wide for the entrance if that's narrower.

**Proved**, for every call that returns:
- A destination's width is exactly the least of three things: the room at the entrance, the room at the
  destination, and the widest gap of the tightest fence. No obstacle, gap or fence is overlooked.
- What's named as the limit is that end, with all the obstacles that limit it, or such a fence. The
  entrance wins any tie, and the destination wins one with a fence.
- Removing a table, or a part of a wall, never reduces a point destination's width.
- A table's row has an allowed side. No allowed side is wider in whole millimeters or in tenths of the
  report's unit, and no earlier one is as wide in both. It's the same side in inches as in centimeters,
  unless that one would print narrower.
- In either unit, allowing more sides never reduces a table's printed width, and no row's printed width
  or verdict depends on what other rows are asked for.
- Two ways of writing one width, such as `50in` and `127`, give each row the same verdict.
- A side's spot is level with the farthest corner of the table's obstacle. The side is blocked exactly
  if another obstacle's outline touches its line, or has the side's middle inside it, and all of those
  are listed. Otherwise no outline passes through a footprint as wide as its room, and those that are
  listed are just the ones that pass through one that's 1 mm wider. There's at least one if the room
  sets the limit. On a slanted side, both footprints are rounded up, by under 0.71 mm.
- A gap is the true length of a line from one obstacle to the other, and no two points of their outlines
  are nearer. It's 0 if one has the other's first corner inside it. Measuring it never overflows.
- Two distances are compared exactly. A destination passes exactly if its width is at least the required
  width, and the failures are counted exactly.
- A width is rounded down to a tenth of the report's unit for printing, and the remark "sets the limit"
  is given by comparing exact widths.
- A table's obstacle takes in every corner of the table, and of the strips that its chairs sweep.

**Checked on every run:** the chain that the search comes up with is a fence, and has no gap wider than
the one that sets the limit. The first six points above rely on that check. If it ever failed, the
tool would stop with a panic and print no report. That it doesn't is only tested.

**Where the proofs stop.** These are only tested:
- That a real footprint gets through unless an end or a fence stops it, and that a fence does stop it.
  This is a fact about the plane. On 700 generated floors, 200 of them with chairs and up to 14 km
  across, the widths agree with a footprint that's pushed over a grid, to within 1.5 of its steps. On
  400 more, closing a barrier's gaps seals its destinations off.
- That a narrower footprint, which stands nearer to a side's spot, meets the same fences as the widest.
  So it's only tested that removing another table never reduces a table's width. The exact model below
  moves the footprint for each width that it tries.
- Everything between the plan's text and its obstacles, and between the survey and the printed report.
  That includes which tables and sides are asked for, which way a side faces, the order of every list,
  the list of a barrier's gaps, how numbers are written and which go in which row, `--failures`, and
  the exit code. It also includes reading `--width`, and which unit is used. Hundreds of generated plans,
  from 12 mm to 14 km across, are run through the command in both units, and held word for word to an
  exact model that shares no code with it. The model leaves open which of two tied barriers is named,
  and it checks a gap's position to within its rounding.
- That a table's obstacle is no larger than the convex outline around it and its chairs, rounded outward.
- That mirroring, reordering or moving a plan changes no point destination's width, and enlarging it
  scales each exactly.
- That a mistake in a plan is refused with its line, and that no plan causes a panic.
- The maps.
