#!/bin/sh
# Runs about 100,000 radios on a grid that spans the whole range of coordinates, so that nearly
# every decision is a tie or a straight line. A long lake splits the grid, apart from its two ends.
set -eux

awk 'BEGIN {
  side = 321; step = 6250000; middle = 160
  print "range 9000000"
  print "hops 1000000"
  print "beacons every 1000"  # So seldom that packets find the crashes first.
  for (x = 0; x < side; x++) for (y = 0; y < side; y++) {
    if (x >= 150 && x <= 170 && y >= 2 && y < side - 2) continue
    printf "radio r%d_%d %d %d\n", x, y, (x - middle) * step, (y - middle) * step
  }

  # These cross the lake, while some radios on the way crash.
  for (y = 0; y < side; y++) printf "send r0_%d to r320_%d at %d\n", y, side - 1 - y, y
  for (y = 10; y < 310; y += 10) printf "crash r60_%d from 1\n", y

  # This one is for the middle of the lake.
  print "send r0_0 to 0 0 at 0"

  # This one comes long after both ends have been cut.
  for (y = 0; y < 2; y++) printf "crash r160_%d from 5000\ncrash r160_%d from 5000\n", y, 320 - y
  print "send r0_0 to r320_320 at 1000000000000000000"
}' > script

"$PROGRAM" script > out
grep -q '^  no answer: ' out
grep -qx '  on the map: no radio stands at (0, 0)' out
grep -qx '  on the map: no chain of working radios led from .* to r320_320' out
test "$(tail -n 1 out)" = "323 packets: 321 delivered, 2 failed"
