# Notes

## Open questions about the spec
None.

## Rules that must always hold
1. A reported width is that of the widest round footprint that can really get from the entrance to the
   destination, rounded down to a tenth of the report's unit. At a table, the footprint has to stand at
   an allowed side with its lane clear, and only that side's room is first cut to whole millimeters.
   So a gap of 91.449 cm on the way to a table passes `36in`, which is 91.44 cm.
2. Gaps are compared exactly, diagonal ones too. Rounding never makes a gap look wider than it is.
3. A destination fails if its width is under the required width, and passes if it's equal or over. So two
   ways of writing one width, such as `50in` and `127`, give the same verdicts and exit code.
4. The barrier that's named really cuts the destination off, and its widest gap is the reported width.
5. Removing a table never reduces another row's width. Allowing more sides never reduces a table's.
6. Chairs never get less room than their allowance.
7. A plan with a mistake in it is refused, with its line. No part of a plan is silently skipped.
8. Asking for a table never changes another row's width or verdict.
9. Nobody reaches a table through a wall or another table.

## Other rules
SPEC.md and README.md give the rest.

### The plan
- A plan has exactly one entrance, and at least one row: a destination, a `reach` line, or a table
  that `--tables` adds.
- A line ends with LF or CR LF. One with any other line break in the middle, such as a lone carriage
  return, a form feed or U+2028, is refused, even in a comment.
- `#` begins a comment at the start of a line or anywhere after the colon, so a table can be called #4.
  A `reach` line is refused if that `#` has a digit, of any script, straight after it.
- Names may have spaces, but no colon. Wherever they're compared, capitals count, but the kind of space
  and how an accent is encoded don't. A table's row is spelled as the table's own line has it.
- Two tables, two walls or two destinations can't share a name. A wall with several parts also takes up
  the names that a report gives them, such as "hall (part 2)". A table that has a row takes up that
  row's name, and a destination that's named like it is refused with its own line, whichever comes first.
- A `reach` line is refused for an unknown table, a table that already has one, and a side that's
  repeated or that the table lacks.

### Measuring
- Chairs pull straight out from each side, so chairs along just one end of a long edge block a wedge along
  the rest of it. On a slanted side they're rounded outward to whole millimeters, which adds under 1.5 mm.
- On a slanted side, a footprint and its lane are never taken as narrower than they are. What they gain
  moves the footprint's middle out by half as much, and on a side of 50 cm it's at most 0.002 mm.
- Tables, chairs and walls may touch or overlap. Such a joint closes a barrier, and isn't listed as a gap.
- An entrance or a destination that's on a wall, on a table or among its chairs has a width of 0. It
  fails, and the plan isn't refused.
- A plan with no tables or walls has no limit. Its widths are printed as "any", and pass.

### The report
- A point or a side is limited by the least of three things: the room at the entrance, its own room and
  the tightest barrier. Ties go in that order, even at 0, and if barriers tie, just one is named. They're
  compared before they're rounded for printing, so a side's room of 100.0 cm is named before an
  entrance's of 100.04 cm.
- The required width's size changes the verdicts, but no row's width or limit.
- Barriers are lettered in the order of the rows that they limit, whether or not `--failures` hides some.
- A floor that's too large to draw at 30 cm a column is cropped to the barrier's gaps and destinations.
  A gap's number or a destination's X is left off a map where it would run into another.
