# Notes

## Open questions about the spec
- **What's named if a side is blocked and the entrance is too?** Both have a width of 0. We take that
  as a tie, which the entrance wins, as in `side 1: the entrance being blocked by wall hall`.
- **Is a tie between a side's limits exact, or as printed?** We compare exactly, with the side's room
  in whole millimeters. So a room of 100.0 cm is named before an entrance of 100.04 cm, though both
  print alike. Only the choice among sides goes by printed widths.

## Rules that must always hold
1. A reported width is the widest round footprint that can really get from the entrance to the
   destination. A table's is the widest, to the millimeter below, that can get there and pull up at
   an allowed side.
2. Gaps are compared exactly, diagonal ones too. Rounding never makes a gap look wider than it is.
3. A destination fails if its width is under the required width, and passes if it's equal or over.
4. The barrier that's named really cuts the destination off, and its widest gap is the reported width.
5. Removing a table never reduces another row's width. Allowing more sides never reduces a table's.
6. Chairs never get less room than their allowance.
7. A plan with a mistake in it is refused, with its line. No part of a plan is silently skipped.
8. Asking for a table never changes another row's width or verdict.
9. Nobody reaches a table through a wall or another table.

## Other rules
- The entrance and a point destination are where the middle of the footprint stands. So the room
  around the point can set the limit when no barrier does, and one that's hard against a table fails.
- Chairs pull straight out from each side, and the obstacle is the convex outline around the table
  and those strips. So a corner between two rows of chairs is cut diagonally, and chairs along just
  one end of a long edge block a wedge along the rest of it.
- The required width is 91.5 cm unless the user gives another. It changes only the verdicts.
- Chairs on a slanted side are rounded outward to whole millimeters, which adds under 1.5 mm.
- Tables, chairs and walls may touch or overlap. Such a joint closes a barrier, and isn't listed as a gap.
- An entrance or a destination that's on a wall, on a table or among its chairs has a width of 0. It
  fails, and the plan isn't refused.
- If a barrier ties with the room at an end, the report names the end. If the ends tie, it names the
  entrance. If barriers tie, it names just one.
- A plan with no tables or walls has no limit. Its widths are printed as "any", and pass.
- A plan has exactly one entrance, and at least one row: a destination, a `reach` line, or a table
  that `--tables` adds.
- A side's spot is straight out from its middle, level with the farthest that the table and its chairs
  extend that way. The footprint stands just beyond the spot, touching it, with its middle on that line.
- A side is blocked, with a width of 0, if a wall or another table or its chairs touches the line from
  its middle to its spot, ends included. Otherwise its room is the widest footprint, in whole
  millimeters, that can stand there. Touching things is allowed.
- A side's width is the least of its room, the entrance's and the tightest barrier, and ties go to the
  entrance, then the side. A table's is its best side's, or the lowest-numbered of those that print alike.
- On a slanted side, the footprint may be taken as up to 0.71 mm wider than it is, which moves its
  middle out by half that. On a side of 50 cm, it's at most 0.002 mm. It's never taken as narrower.
- A `reach` line is refused for an unknown table, a table that already has one, and a side that's
  repeated or that the table lacks. Its name is matched as names are compared below, and its row is
  spelled as the table's own line has it.
- A destination that's named like a table's row is refused with the destination's line, whichever
  comes first. If that table has no row, the name is free.
- Barriers are lettered in the order of the rows that they limit, whether or not `--failures` hides some.
- Names may have spaces, but no colon. Two tables, two walls or two destinations can't share one.
  Capitals count, but the kind of space and how an accent is encoded don't. A wall with several parts
  also takes up the names that a report gives them, such as "hall (part 2)".
- `#` begins a comment at the start of a line or anywhere after the colon, so a table can be called #4.
- A line ends with LF or CR LF. One with any other line break in the middle, such as a lone carriage
  return, a form feed or U+2028, is refused, even in a comment.
- A floor that's too large to draw at 30 cm a column is cropped to the barrier's gaps and destinations.
  A gap's number or a destination's mark is left off a map where it would run into another.
