# Reviews

## 2027-01-08, at 37e2596

**No bug was found.**

### What was tried
- 20,000 random plans, from 6 mm to 20 km across, against a model written for this review. They had many
  ties, slanted and tiny sides, overlaps and huge chair allowances. Each ran in both units, with the required
  width at the edge of a verdict, and again with `--failures`. All 138,066 rows agreed in width, verdict,
  side and kind of limit. Every barrier with gaps cut its destinations off, and nothing panicked.
- About 50 spellings of `--width`, and about 30 odd plans: names with `#`, commas, emoji or keywords,
  stray line breaks, bad outlines, and one table or one whole plan given twice.
- A plan through a link, a pipe and `/dev/stdin`, a folder as the plan, closed input and output, and the
  report piped back in.
- Uneven halls of 4,900 tables. Four-sided ones took under 3 s, or 19 s with `--tables` inside a fence
  200 m away. Round ones took 11 s with a destination at each (3 s without the 1,012 maps), and 45 s with
  `--tables`.

### For the owner to decide
Each of these follows NOTES.md, but could hurt a user. The worst is first.

1. **A table can pass behind an opening that no wheelchair fits through.** Only the thin line from a side's
   middle to its spot has to be clear. This booth's only door is 50 cm wide, and the table passes at
   400.0 cm, because its chairs reach the doorway:

       wall booth: 185,0 320,0 320,195 0,195 0,0 135,0
       table Dice: 60,60 260,60 260,135 60,135 chairs 60
       entrance: 160,-200
       reach Dice:

   With `chairs 40` it fails, so more chairs turn a failure into a pass. It also passes if the door is a
   crack of 2 mm, and so does a side behind two other tables that stand 1 cm apart among its chairs. Does
   that count as reaching a table through a wall or another table (rule 9)?
2. **An aisle of exactly 36 in can fail `36in`.** A plan can't hold 91.44 cm, and the nearest that it can,
   91.4, gives `35.9 in  FAIL`. A side's room is also cut to whole millimeters first. With
   `table Dice: 0,0 200,0 200,75 0,75`, `wall post: 102,166.4 102,300`, `entrance: -500,0` and
   `reach Dice: 3`, a footprint of 91.44 cm fits, but the row is `35.9 in  FAIL`. Both err on the safe side.
3. **An unquoted `--width 36 in` isn't named as a bad width when the plan is on standard input,** as the
   ticket asks. The message is `"in": no such file or folder`. If there is a plan called `in`, that one is
   checked at 36 cm, and may exit with 0. After a plan's name, an unquoted `-w 36 IN` or `-w 3 ft` gets
   "too many arguments", which doesn't name `--width` either.
4. **The unit can change a row's side and limit,** though the ticket says that it doesn't. This is the open
   question in NOTES.md. This plan gives `side 1: room up to wall w (part 2)` at `91.4`, and
   `side 3: barrier A` at `36in`. Both verdicts are right.

       wall w: -500,100 -500,-91.4 900,-91.4 900,275 -503,275 -503,191.4
       table a: 0,0 200,0 200,75 0,75
       entrance: -900,150
       reach a: 1 3
