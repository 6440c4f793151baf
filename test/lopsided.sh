#!/bin/sh
# Compares estimates of 150,000 lines in which most lines are about one panel. Each run takes about
# a second, or minutes if a step goes through that panel's lines once for each of its overlaps.
set -eu

# Writes supplement $1, whose prices are all $1. It follows the overlap rules in every shape.
estimate() {
  awk -v price="$1" -v hub="$hub" -v neighbors="$neighbors" -v painted="$painted" 'BEGIN {
    print "estimate LOPSIDED"
    print "supplement " price
    for (i = 0; i < 50000; i++) {
      neighbor = "panel " (i % neighbors)
      print "overlap " hub " + " neighbor " | 0.4"
      print i " | " hub " | " (painted == "hub" ? "paint" : "repair") " | 1 | " price
      print i " | " neighbor " | " (painted == "neighbors" ? "paint" : "repair") " | 1 | " price
    }
  }'
}

# The hood is the first panel of its pairs, and the roof is the second.
for hub in hood roof; do
  for neighbors in 1 50000; do
    for painted in hub neighbors; do
      estimate 1 > s1
      estimate 2 > s2
      timeout 30 "$PROGRAM" s1 s2 > out || {
        echo "exit code $? for the $hub and $neighbors neighbors, with the $painted painted"
        exit 1
      }

      test "$(grep -c '^changed .* +1\.00 ' out)" = 100000
      grep -q '^Net change  *0\.00  *+100,000\.00$' out
    done
  done
done
