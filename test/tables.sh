#!/bin/sh
# 4,900 tables with --tables: in a hall that has a back room, in a field with a far entrance, and
# in long rows.
set -eu

# The aisles are 150 cm wide past the tables' ends, and 135 cm between their chairs.
awk 'BEGIN {
  for (column = 0; column < 70; column++) for (row = 0; row < 70; row++) {
    x = 300 + column * 330; y = 300 + row * 330
    printf "table %d-%d: %d,%d %d,%d %d,%d %d,%d chairs 60 0 60 0\n",
      column, row, x, y, x + 180, y, x + 180, y + 75, x, y + 75
  }
}' > tables

cat - tables > hall <<'END'
wall hall: 0,0 24000,0 24000,23300 0,23300 0,0
wall back room: 23500,80 23500,23300
entrance: 150,150
table Staff: 23700,500 23800,500 23800,600 23700,600 chairs 50
END

code=0
timeout 45 "$PROGRAM" hall --tables --failures > out || code=$?
[ "$code" = 1 ] || { echo "exit code $code (124 if it ran out of time)"; exit 1; }
grep -qx 'A footprint of 91.5 cm reaches 4,900 of 4,901 destinations.' out
grep -qx 'table Staff  80.0 cm  FAIL     side 1: barrier A' out

code=0
timeout 45 "$PROGRAM" hall --tables --failures --width 36in > out || code=$?
[ "$code" = 1 ] || { echo "exit code $code (124 if it ran out of time)"; exit 1; }
grep -qx 'A footprint of 36.0 in reaches 4,900 of 4,901 destinations.' out
grep -qx 'table Staff  31.4 in  FAIL     side 1: barrier A' out

echo 'entrance: -25000,300' | cat - tables > field
timeout 45 "$PROGRAM" field --tables > out || { echo "exit code $? (124 if it ran out of time)"; exit 1; }
grep -qx 'table 35-35  *150.0 cm  pass  *side 2: room up to table 36-35' out
grep -qx 'table 69-35  *50600.0 cm  pass  *side 2: the entrance being 25300.0 cm from table 0-0' out

# Set end to end, each table has a lane of its own length between its neighbors' chairs.
awk 'BEGIN {
  print "wall hall: 0,0 9000,0 9000,28300 0,28300 0,0"
  print "entrance: 150,150"
  for (column = 0; column < 70; column++) for (row = 0; row < 70; row++) {
    x = 300 + column * 120; y = 300 + row * 400
    printf "table %d-%d: %d,%d %d,%d %d,%d %d,%d chairs 60 0 60 0\n",
      column, row, x, y, x + 120, y, x + 120, y + 75, x, y + 75
  }
}' > rows

timeout 45 "$PROGRAM" rows --tables > out || { echo "exit code $? (124 if it ran out of time)"; exit 1; }
grep -qx 'table 35-35  *120.0 cm  pass  *side 1: room up to table 34-35, table 36-35' out
