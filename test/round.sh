#!/bin/sh
# A fair of 900 round tables, with both ends so far outside it that every pair has to be measured.
# The fence beyond the bus stop keeps that from being outside everything, which needs no search.
set -eu

awk 'BEGIN {
  print "entrance: -25000,5000"
  print "destination Bus stop: 37000,5000"
  print "wall fence: 70000,0 70000,10000"
  step = 2 * atan2(0, -1) / 72
  for (column = 0; column < 30; column++) for (row = 0; row < 30; row++) {
    printf "table %d-%d:", column, row
    for (corner = 0; corner < 72; corner++)
      printf " %.1f,%.1f", 400 * column + 90 * cos(corner * step), 400 * row + 90 * sin(corner * step)
    print " chairs 50"
  }
}' > plan

timeout 45 "$PROGRAM" plan > out || { echo "exit code $? (124 if it ran out of time)"; exit 1; }
grep -q '^Bus stop  *497[0-9.]* cm  pass  *the entrance being' out
