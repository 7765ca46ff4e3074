# Notes

## Open questions about the spec
- **Where exactly is a destination?** We take it, and the entrance, to be a point that the middle of
  the footprint stands on. So the room around that point can set the limit when no barrier does.
  Barriers alone would pass a destination deep in a tapering dead end that no wheelchair fits into.
  The price is that a destination drawn hard against a table fails, and the report says why.
- **What shape is a chair allowance?** We pull the chairs straight out from each side, and the
  obstacle is the convex outline around the table and those strips. A corner between two sides with
  chairs is therefore cut diagonally, and is less than the allowance away from the table's corner.
  That can decide a verdict: two square tables with 60 cm of chairs all around, whose corners are 125 cm
  apart each way, pass at 91.9 cm. With the allowance carried around each corner, they'd leave 56.7 cm.
  The outline can also take in free floor: chairs along just one end of a long side block a wedge
  along the rest of it.
- **What is the required width?** The spec gives none. It's 91.5 cm (36 inches, rounded up) unless
  the user gives another.

## Rules that must always hold
1. A reported width is the widest round footprint that can really get from the entrance to the
   destination.
2. Gaps are compared exactly, diagonal ones too. Rounding never makes a gap look wider than it is.
3. A destination fails if its width is under the required width, and passes if it's equal or over.
4. The barrier that's named really cuts the destination off, and its widest gap is the reported width.
5. Removing a table never reduces a reported width.
6. Chairs never get less room than their allowance.
7. A plan with a mistake in it is refused, with its line. No part of a plan is silently skipped.

## Other rules
- Chairs on a slanted side are rounded outward to whole millimeters, which adds under 1.5 mm.
- Tables, chairs and walls may touch or overlap. Such a joint closes a barrier, and isn't listed as a gap.
- An entrance or a destination that's on a wall, on a table or among its chairs has a width of 0. It
  fails, and the plan isn't refused.
- If a barrier ties with the room at an end, the report names the end. If the ends tie, it names the
  entrance. If barriers tie, it names just one.
- A plan with no tables or walls has no limit. Its widths are printed as "any", and pass.
- A plan has exactly one entrance, and at least one destination.
- Names may have spaces, but no colon. Two tables, two walls or two destinations can't share one.
  Capitals count, but the kind of space and how an accent is encoded don't. A wall with several parts
  also takes up the names that a report gives them, such as "hall (part 2)".
- `#` begins a comment at the start of a line or anywhere after the colon, so a table can be called #4.
- A line ends with LF or CR LF. One with any other line break in the middle, such as a lone carriage
  return, a form feed or U+2028, is refused, even in a comment.
- A floor that's too large to draw at 30 cm a column is cropped to the barrier's gaps and destinations.
  A gap's number or a destination's mark is left off a map where it would run into another.
