#!/bin/sh
# A hall of 4,900 tables, with a destination beside each, and a back room behind one narrow door.
set -eu

# The aisles are 150 cm wide one way and 135 cm the other. Only the door is under 91.5 cm.
awk 'BEGIN {
  print "wall hall: 0,0 24000,0 24000,23300 0,23300 0,0"
  print "wall back room: 23500,80 23500,23300"
  print "entrance: 150,150"
  print "destination Back room: 23750,500"
  for (column = 0; column < 70; column++) for (row = 0; row < 70; row++) {
    x = 300 + column * 330; y = 300 + row * 330
    printf "table %d-%d: %d,%d %d,%d %d,%d %d,%d chairs 60 0 60 0\n",
      column, row, x, y, x + 180, y, x + 180, y + 75, x, y + 75
    printf "destination %d-%d: %d,%d\n", column, row, x - 75, y - 127
  }
}' > plan

code=0
"$PROGRAM" plan > out || code=$?
[ "$code" = 1 ]
grep -qx 'A footprint of 91.5 cm reaches 4,900 of 4,901 destinations.' out
grep -qx 'Back room  *80.0 cm  FAIL  *barrier A' out
grep -qx '35-35  *150.0 cm  pass  *barrier [A-Z]*' out
