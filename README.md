# aisles

This command checks that a wheelchair can get around a hall once the chairs are pulled out. You give it a
floor plan, and it finds the widest round footprint that can get from the entrance to each destination.
It names the gaps that set each limit, and draws them, so that you know what to move.

## A first run

This plan, examples/small.txt, is a hall of 8 m by 4 m with one table across its middle. Its numbers are
centimeters, and the table's chairs are pulled out by 50 cm along both long sides.

    wall hall: 0,0 800,0 800,400 0,400 0,0
    table Dice: 350,70 450,70 450,310 350,310 chairs 0 50 0 50
    entrance: 150,200
    destination Desk: 200,60
    destination Stage: 650,200

Build the tool and run it from the top of this project:

    stet build
    tmp/main examples/small.txt

It prints this, and exits with 1 because a destination fails:

    A footprint of 91.5 cm reaches 1 of 2 destinations.

    Destination     Width  Verdict  Limited by
    Desk         120.0 cm  pass     the destination being 60.0 cm from wall hall (part 1)
    Stage         90.0 cm  FAIL     barrier A

    Barrier A, on the way to Stage, has 2 gaps:
      1  90.0 cm  wall hall (part 3) to table Dice  at 500,355  sets the limit
      2  70.0 cm  table Dice to wall hall (part 1)  at 300,35

      ###########################*##############################################
      #                          *                                             .
      #                          2                                             .
      #                          *::::##########::::                           .
      #                          :::::##########::::                           .
      #                          :::::##########::::                           .
      #                          :::::##########::::                           .
      #                          :::::##########::::                           .
      #                          :::::##########::::                           .
      #             E            :::::##########::::             X             .
      #                          :::::##########::::                           .
      #                          :::::##########::::                           .
      #                          :::::##########::::                           .
      #                          :::::##########::::                           .
      #                          :::::##########:::*                           .
      #                                            *                           .
      #                                            1                           .
      #                                            *                           .
      #############################################*############################

      E entrance   X destination   *1* gap   # barrier   : its chairs   . others
      The top left is 0,0. A character is 11.0 cm by 22.0 cm.

The stage fails because the way there is 90 cm at best, and a footprint needs 91.5 cm unless you ask for
another width. Every route to it goes through one of its barrier's gaps, so widening any one of them
opens that barrier. Run the tool again afterward, since there may be another behind it.

It's proved that gaps are measured exactly, that no chain of them is overlooked, and that the verdicts
follow from the widths. Each barrier is also checked on every run. Reading the plan and writing the report
are only tested, and so is the rule that a real footprint gets through wherever the gaps allow it.
[What's proved, and what isn't](#whats-proved-and-what-isnt) has the details.

## The plan

A plan is a text file with one thing on each line. This one has every kind of line:

    # A comment
    wall hall: 0,120 0,0 800,0 800,400 0,400 0,280
    table Dice: 350,70 450,70 450,310 350,310 chairs 0 50 0 50
    entrance: -150,200
    destination Stage: 650,200
    reach Dice: 2 4

- Numbers are centimeters, with at most one decimal, from -1000000 to 1000000. The y axis runs down the page.
- A **wall** is a line through its points, with no thickness. Repeat the first point to close it, or
  leave a gap for a door. The floor goes on outside the walls, so a route may use any opening. It may even
  go out of one door, around the building and in at another, and the report won't say so. **Draw a wall
  across any door that's not for use,** such as a fire exit or a loading door.
- A **table** is its corners, in order around a convex outline. So is a pillar or a stage. `chairs` is
  optional, and says how far they're pulled out: one number for all sides, or one for each side,
  beginning with the side from the first corner to the second. The table then takes up the convex
  outline around itself and its chairs, so a corner between two rows of chairs is cut diagonally.
- The **entrance** and each **destination** are where the middle of the footprint stands, so put them in
  open floor. One that's 30 cm from a table limits the width to 60 cm, and the report says so.
- A **reach** line makes a table a destination, by the sides that it lists, or by any if it lists none.
  Sides are numbered from 1, as for chairs. Write them without `#`, which begins a comment:
  `reach Dice: #1` is refused. The line may come before its table's. `--tables` adds each table that has
  a chair allowance above 0 and no such line, after the other rows.

## Options and exit codes

These commands try the options on a larger hall. With no file, the tool reads standard input.

    tmp/main examples/hall.txt --width 80 --no-maps
    tmp/main examples/hall.txt --width 36in
    tmp/main examples/hall.txt --tables --failures

- `--width`, or `-w`, sets the required width, in centimeters or inches. It's 91.5 cm by default.
- `--no-maps` lists the barriers without drawing them.
- `--tables` makes every table that has chairs a destination.
- `--failures` prints only the first line, the rows that fail and their barriers.

The tool exits with 0 if every destination passes, 1 if any fails, and 2 for a bad plan or option. It exits
with 3 if output was lost, or with 141 if its reader went away.

## Inches

A bare width is in centimeters. For inches, put `in` straight after the number, as in `--width 36in` or
`-w 32.5in`. It has at most one decimal, and runs from 0.1 to 100000. An inch is 2.54 cm.

A bare width that's followed by `in`, `ft` or `cm`, in any capitals, is refused, as in `--width 36 in`.
If that's the name of your plan, write `./in`. Anywhere else such a word names a plan, so
`--width 36in in` and `--width 36 -- in` both read the file `in`.

If the width is in inches, so are the report's widths and distances, rounded down to a tenth, as in `36.0 in`.
The plan is still in centimeters, and so are the gaps' positions and the maps. A row names the same side
and limit in either unit, with one exception: if a table's sides print alike in centimeters but not in
inches, it names the wider, so that the table doesn't fail for a width that it has. A side's room is in
whole millimeters in either unit, so it takes 91.5 cm of room to pass `36in`.

## Pulling up to a table

Go straight out from the middle of a side until you're level with the farthest that the table and its
chairs extend. That's the side's *spot*, where a map has its X. The footprint stands just beyond it,
touching it, with its middle on that line. A side is *blocked*, with a width of 0, if a wall or another
table or its chairs touches the line from the side's middle to its spot, ends included.

The footprint also needs a clear *lane* to the table. That's a rectangle as wide as the footprint,
centered on the line from the side to its spot, from the side out to level with the footprint's middle.
No wall or other table, chairs included, may overlap it. Touching its edges is allowed, so something
that's only level with the side doesn't count. A side's *room* is the widest footprint, in whole
millimeters, that can stand at the spot with its lane clear.

A table's row gives its best allowed side, or the lowest of those that print alike, and what limits
that side:

    table Dice    160.0 cm  pass     side 1: barrier A
    table Cards   120.0 cm  pass     side 2: the entrance being 60.0 cm from wall hall (part 4)
    table Minis    80.4 cm  FAIL     side 3: room up to table Pillar
    table Snacks    0.0 cm  FAIL     side 3: blocked by wall hall (part 3)

"Room up to" lists what a footprint 1 mm wider, or its lane, would overlap. "Blocked by" lists what
touches the line from the side to its spot. Level and upright sides are exact. On a slanted one the
footprint and its lane may be taken as a hair wider than they are, which can cost a millimeter.

The lane has its limits:
- It's straight and centered, so a door that's off to one side counts for less than its width. If the
  lane goes through a door of 120 cm, with one post 30 cm from its center, the room is 60 cm.
- It begins at the side, so a table that's set flush in a hatch is reached from outside it, however
  narrow the hatch is. Flush means exactly: a wall or a neighbor that's even 1 mm in front of the side
  narrows the lane.
- On a slanted row, less than 1 mm is enough. Rounding the corners to millimeters can put a neighbor just
  in front of a side, which limits the table to about its own length. So one in a slanted row of 76 cm
  tables may fail with open floor in front of it.

## Speed

A hall of 4,900 tables with a destination at each takes under a second, or about 6 seconds if they're
round, with 72 corners each. With `--tables` it takes about 2 seconds, or over a minute if they're
round, since every side is tried.

The roomier both ends are, the more pairs of tables are measured, unless both are outside the rectangle
around all the walls and tables. With 30 m of empty floor between that hall's tables and its walls,
`--tables` takes 6 seconds. If both ends are very far from everything, every pair is measured. The hall
then takes 1 GB and about 5 seconds, or 40 with round tables, and each further destination or side that's
as roomy adds a fifth of a second.

## What's proved, and what isn't

The proofs begin once the plan and the options have been read, and end before the report is written out.

An *obstacle* is a table with its chairs, or one straight part of a wall. A *fence* is a closed chain
of obstacles with the entrance on one side and the destination on the other. Its width is that of its
widest gap. src/trip.stet defines it.

### Proved

**Widths and verdicts**
- A destination's width is exactly the least of three things: the room at the entrance, the room at the
  destination, and the width of the narrowest fence. No obstacle, gap or fence is overlooked.
- The limit that's found is the one that sets the width. Ties go to the entrance, and then to the
  destination. For an end, all the obstacles that limit it are found. For a barrier, the obstacles
  form such a fence, but the list of gaps that's printed for it is only tested.
- A destination passes exactly if its width is at least the required width, and the failures are counted
  exactly.
- Removing a table, or a part of a wall, never reduces a point destination's width.
- No row's printed width or verdict depends on what other rows are asked for.

**Pulling up to a table**
- A table's row has the best of its allowed sides. Sides tie if their widths would print alike both in
  centimeters and in the report's unit, and then the first is taken.
- Allowing more sides never reduces a table's printed width.
- A side's spot is level with the farthest that the table and its chairs extend.
- A side is blocked exactly if another obstacle touches the line from its middle to its spot, and all
  such obstacles are found.
- At a side that isn't blocked, a footprint as wide as its room fits, and no other obstacle overlaps its
  lane. If the room sets the limit, one that's 1 mm wider or its lane overlaps something, and all that
  they would overlap is found. On a slanted side, both footprints and their lanes are taken as up to
  0.71 mm wider than they are.

**Units**
- A width is rounded down to a tenth of the report's unit for printing.
- Two ways of writing one width, such as `50in` and `127`, give each row the same verdict.
- A table's row has the same side in inches as in centimeters, unless another side prints wider in inches.

**Measuring**
- A gap is the exact shortest distance between two obstacles, or 0 if they touch or overlap. Measuring it
  never overflows.
- Distances are compared exactly, before any rounding. So is a gap with its barrier's width, for the
  remark "sets the limit".
- A table's obstacle takes in the whole table, and the strips that its chairs sweep.

### Checked on every run

When the search comes up with a barrier, the tool checks that it's a fence, and has no gap wider than
the one that sets the limit. What's proved of a row's width, limit, verdict and best side relies on that
check. If it ever failed, the tool would stop with a panic and print no report.

### Only tested

Tests try each of these, but nothing proves them.

- **Real footprints behave as fences say.** One gets through unless an end or a fence stops it, and
  a fence does stop it. On 700 generated floors, 200 of them with chairs and up to 14 km across, the
  widths agree with a footprint that's pushed over a grid, to within 1.5 of its steps. On 400 more,
  closing a barrier's gaps seals its destinations off.
- **Removing another table never reduces a table's width.** The proofs find a side's fences for just
  one footprint: the widest that fits there, or one just too wide for the entrance if that's narrower.
  That a narrower one, which stands nearer to the spot, meets the same fences is only tested.
- **A table in a booth is never wider than the booth's only door.** This holds in 2,000 generated
  booths that face any way, with the table parallel to the front and behind it.
- **The plan and the options are read correctly.** That includes which tables and sides are asked for,
  which way a side faces, the required width and its unit, and refusing a mistake with its line.
- **An inch is 2.54 cm.** The proofs take that number from the program.
- **The report is written correctly.** That includes each barrier's gaps and their widths, which number
  goes in which row and in which unit, the order of every list, `--failures`, the exit code and the maps.
- A table's obstacle is no larger than the convex outline around it and its chairs, rounded outward.
- Mirroring, reordering or moving a plan changes no point destination's width, and enlarging it scales
  each exactly.
- No plan causes a panic, by failing the check above or in any other way.

The main test runs hundreds of generated plans, from 12 mm to 14 km across, through the command in both
units. It holds each report, without its maps, word for word to an exact model that shares no code with
the program, and that moves the footprint for each width that it tries. The model leaves open which of
two tied barriers is named, and it checks a gap's position to within its rounding.

## Working on the code

`stet test` runs the tests. A change has to pass `stet prove --thorough` and
`stet test --thorough --scripts`, and keep the rules in NOTES.md.

In src/, main.stet reads the command line with width_option.stet, and the plan with plan.stet. It hands
them to survey.stet, which finds each row's limit and whose first comment lists its parts. approach.stet
finds a side's room. report.stet and text_map.stet write the answer. Tests that run the whole command
share the helpers in tool.tests. A `spec fn` or a slow model may look just like the code that it checks,
but they're kept apart so that one slip can't change both.

Three words name a closed chain of obstacles that separates the entrance from a destination:
- A *fence* is any such chain, however wide its gaps are. It's the claims' word, and they cover every
  fence that a plan has (trip.stet).
- A *ring* is a chain as the search holds it, which is a list of steps along the gaps that it has
  measured (rings.stet). The first ring to separate the two ends is the narrowest fence.
- A *barrier* is a ring that limits some row, as the report shows it, with a letter and its open gaps
  (barriers.stet).

These words have one meaning each:
- A *clearance* is the distance from a point to the nearest obstacle. A *room* is always the whole width
  of a footprint, so a point's room is twice its clearance.
- A *reach* is a line of a plan. The *cutoff* is the width from which the search leaves gaps out.
- A *tick* is a step of rounding, by which a table's sides are compared. A *mark* is a map's X.
- A *spot* is where a footprint pulls up to a side.
