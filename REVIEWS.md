# Reviews

## 2027-01-08, at 37e2596

**No bug was found.**

### What was tried
- 20,000 random plans, from 6 mm to 20 km across, against a model written for this review. They had many
  ties, slanted and tiny sides, overlaps and huge chair allowances. Each ran in both units, with the required
  width at the edge of a verdict, and again with `--failures`. All 138,066 rows agreed in width, verdict,
  side and kind of limit. Every barrier with gaps cut its destinations off, and nothing panicked.
- About 50 spellings of `--width`, and about 30 odd plans: names with `#`, commas, emoji or keywords,
  stray line breaks, bad outlines, and one table or one whole plan given twice.
- A plan through a link, a pipe and `/dev/stdin`, a folder as the plan, closed input and output, and the
  report piped back in.
- Uneven halls of 4,900 tables. Four-sided ones took under 3 s, or 19 s with `--tables` inside a fence
  200 m away. Round ones took 11 s with a destination at each (3 s without the 1,012 maps), and 45 s with
  `--tables`.

### For the owner to decide
Each of these follows NOTES.md, but could hurt a user. The worst is first.

1. **A table can pass behind an opening that no wheelchair fits through.** Only the thin line from a side's
   middle to its spot has to be clear. This booth's only door is 50 cm wide, and the table passes at
   400.0 cm, because its chairs reach the doorway:

       wall booth: 185,0 320,0 320,195 0,195 0,0 135,0
       table Dice: 60,60 260,60 260,135 60,135 chairs 60
       entrance: 160,-200
       reach Dice:

   With `chairs 40` it fails, so more chairs turn a failure into a pass. It also passes if the door is a
   crack of 2 mm, and so does a side behind two other tables that stand 1 cm apart among its chairs. Does
   that count as reaching a table through a wall or another table (rule 9)?
2. **An aisle of exactly 36 in can fail `36in`.** A plan can't hold 91.44 cm, and the nearest that it can,
   91.4, gives `35.9 in  FAIL`. A side's room is also cut to whole millimeters first. With
   `table Dice: 0,0 200,0 200,75 0,75`, `wall post: 102,166.4 102,300`, `entrance: -500,0` and
   `reach Dice: 3`, a footprint of 91.44 cm fits, but the row is `35.9 in  FAIL`. Both err on the safe side.
3. **An unquoted `--width 36 in` isn't named as a bad width when the plan is on standard input,** as the
   ticket asks. The message is `"in": no such file or folder`. If there is a plan called `in`, that one is
   checked at 36 cm, and may exit with 0. After a plan's name, an unquoted `-w 36 IN` or `-w 3 ft` gets
   "too many arguments", which doesn't name `--width` either.
4. **The unit can change a row's side and limit,** though the ticket says that it doesn't. This is the open
   question in NOTES.md. This plan gives `side 1: room up to wall w (part 2)` at `91.4`, and
   `side 3: barrier A` at `36in`. Both verdicts are right.

       wall w: -500,100 -500,-91.4 900,-91.4 900,275 -503,275 -503,191.4
       table a: 0,0 200,0 200,75 0,75
       entrance: -900,150
       reach a: 1 3

## 2027-01-08, at 792180c

**No bug was found.** This review looked where the one above didn't.

### What was tried
- 3,000 random plans, from 60 cm to 10 km across, with slanted tables, uneven chairs and crossing walls:
  - In centimeters, each printed exactly what f1bf0a4, from before inches, prints.
  - Removing a table or allowing more sides never reduced a width, in either unit. Asking for tables never
    changed another row's width or verdict.
  - In 2,848 barriers, every gap had the right width and position, and every E, X and number that was drawn
    was in its place. The maps were the same in inches.
  - 3,575 rows were held to a footprint that's pushed over a 2 cm grid, with no fences, and all but one
    agreed to 4 cm. In that one, another table's corner stood under 1 mm out from a slanted side, and the
    outward rounding of chairs, which NOTES.md allows, put the spot beyond it.
- 22 odd command lines, against f1bf0a4. Only two error messages differ, and both are due to inches.
- The example plan cut short at every byte, mistyped `chairs` and `reach` lines, and names in Persian,
  Hebrew and Japanese. Nothing panicked.
- Other large plans, with `--tables` and maps. A curved wall of 3,600 parts, 1,000 tables on one spot, and
  4,900 tables that were turned 45°, set end to end or lined up in one corridor each took 5 s or less.
  4,900 walled booths took 14 s. Round tables inside a distant fence took 3 s for 400, and 100 s and
  536 MB for 4,900, which README.md warns of.

### For the owner to decide
Both follow README.md or NOTES.md, but give a pass that could mislead. The worse is first.

1. **A destination can pass by a route that leaves the building.** Here the entrance and the stage are both
   indoors, and the aisles between them are 40 cm wide. The stage passes at 120.0 cm, by going out of one
   door, around the outside and in at the other. The report doesn't say so, and `--failures` hides its
   barrier. The plan has to draw a wall across each fire exit or loading door, and then this one fails.

       wall north: 0,140 0,0 800,0 800,140
       wall south: 0,260 0,400 800,400 800,260
       table Dice: 350,40 450,40 450,360 350,360
       entrance: 150,200
       destination Stage: 650,200

2. **A side that's written `#1` allows every side,** since `#` begins a comment there. A user whose tables
   are called #4 might well write it. This passes at 285.0 cm by side 3, and exits with 0. With
   `reach Dice: 1` it fails at 40.0 cm.

       wall hall: 0,0 800,0 800,400 0,400 0,0
       table Dice: 300,40 500,40 500,115 300,115
       entrance: 150,250
       reach Dice: #1
