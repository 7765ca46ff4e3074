# Notes

## Open questions about the spec
None.

## Rules that must always hold
1. A reported width is the widest round footprint that can really get from the entrance to the
   destination. A table's is the widest, to the millimeter below, that can get from the entrance and
   stand at an allowed side with its lane clear.
2. Gaps are compared exactly, diagonal ones too. Rounding never makes a gap look wider than it is.
3. A destination fails if its width is under the required width, and passes if it's equal or over.
4. The barrier that's named really cuts the destination off, and its widest gap is the reported width.
5. Removing a table never reduces another row's width. Allowing more sides never reduces a table's.
6. Chairs never get less room than their allowance.
7. A plan with a mistake in it is refused, with its line. No part of a plan is silently skipped.
8. Asking for a table never changes another row's width or verdict.
9. Nobody reaches a table through a wall or another table.
10. Two ways of writing one width, such as `50in` and `127`, give the same verdicts and exit code.

## Other rules
- The entrance and a point destination are where the middle of the footprint stands. So the room
  around the point can set the limit when no barrier does, and one that's hard against a table fails.
- Chairs pull straight out from each side, and the obstacle is the convex outline around the table
  and those strips. So a corner between two rows of chairs is cut diagonally, and chairs along just
  one end of a long edge block a wedge along the rest of it.
- The required width is 91.5 cm unless the user gives another. Its size changes only the verdicts.
- A width in inches is exact, so `36in` is 91.44 cm, and a diagonal gap of 91.45 cm passes. A length is
  printed in inches by rounding its exact value down to a tenth. A side's room is in whole
  millimeters in either unit, so it takes 91.5 cm of that to pass `36in`.
- A plan can be called `in`, `ft` or `cm` anywhere but straight after a width with no unit, so
  `--width 36in in` and `--width 36 -- in` both read the file `in`.
- Chairs on a slanted side are rounded outward to whole millimeters, which adds under 1.5 mm.
- Tables, chairs and walls may touch or overlap. Such a joint closes a barrier, and isn't listed as a gap.
- An entrance or a destination that's on a wall, on a table or among its chairs has a width of 0. It
  fails, and the plan isn't refused.
- If a barrier ties with the room at an end, the report names the end. If the ends tie, it names the
  entrance. If barriers tie, it names just one.
- A plan with no tables or walls has no limit. Its widths are printed as "any", and pass.
- A plan has exactly one entrance, and at least one row: a destination, a `reach` line, or a table
  that `--tables` adds.
- A side's spot is straight out from its middle, level with the farthest that the table and its chairs
  extend that way. The footprint stands just beyond the spot, touching it, with its middle on that line.
- A side is blocked, with a width of 0, if a wall or another table or its chairs touches the line from
  its middle to its spot, ends included. Otherwise its room is the widest footprint, in whole
  millimeters, that can stand there with its lane clear. Touching things is allowed, so something
  that's only level with the side doesn't count.
- A side's width is the least of its room, the entrance's and the tightest barrier, and ties go to the
  entrance, then the side. So if a side and the entrance are both blocked, the entrance is named.
- One side's limits are compared exactly, with its room in whole millimeters. So a room of 100.0 cm is
  named before an entrance of 100.04 cm, though both print alike.
- A table's width is its best side's, or the lowest-numbered of those that print alike in centimeters.
  Where two print alike only in centimeters, as 91.41 and 91.48 cm do, a report in inches names the
  wider side, and its limit.
- On a slanted side, the footprint may be taken as up to 0.71 mm wider than it is, which moves its
  middle out by half that. On a side of 50 cm, it's at most 0.002 mm. Its lane goes by the same width.
  Neither is ever taken as narrower.
- A `reach` line is refused for an unknown table, a table that already has one, and a side that's
  repeated or that the table lacks. Its name is matched as names are compared below, and its row is
  spelled as the table's own line has it.
- A destination that's named like a table's row is refused with the destination's line, whichever
  comes first. If that table has no row, the name is free.
- Barriers are lettered in the order of the rows that they limit, whether or not `--failures` hides some.
- Names may have spaces, but no colon. Two tables, two walls or two destinations can't share one.
  Capitals count, but the kind of space and how an accent is encoded don't. A wall with several parts
  also takes up the names that a report gives them, such as "hall (part 2)".
- `#` begins a comment at the start of a line or anywhere after the colon, so a table can be called #4.
  A `reach` line is refused if that `#` has a digit, of any script, straight after it.
- A line ends with LF or CR LF. One with any other line break in the middle, such as a lone carriage
  return, a form feed or U+2028, is refused, even in a comment.
- A floor that's too large to draw at 30 cm a column is cropped to the barrier's gaps and destinations.
  A gap's number or a destination's mark is left off a map where it would run into another.
