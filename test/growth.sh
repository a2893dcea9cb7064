#!/bin/sh
# Runs long scripts of awkward shapes. Each needs a second at most, unless the work grows much
# faster than the script.
set -eux
. "$(dirname "$0")/helpers.sh"

# B sleeps for half of every 20 ticks, and gets a packet each time that it wakes.
awk 'BEGIN {
  print "range 1\nradio A 0 0\nradio B 1 0"
  for (t = 0; t < 3000000; t += 20) {
    printf "send A to B at %d\ncrash B from %d until %d\n", t, t + 10, t + 20
  }
}' > script
expect_totals 10 "150000 packets: 150000 delivered, 0 failed"

# Every radio in a row is in range of S, and crashes. S tries each in turn.
awk 'BEGIN {
  print "range 6000\nradio S 0 0\nsend S to 5 0 at 1"
  for (x = 6000; x > 0; x--) printf "radio r%d %d 0\ncrash r%d from 1\n", x, -x, x
}' > script
expect_totals 10 "1 packet: 0 delivered, 1 failed"
test "$(grep -c '^  no answer: ' out)" = 6000

# The batteries of 100,000 radios run out one by one, while packets fail to cross a river.
awk 'BEGIN {
  print "range 1\nhops 3\nradio A 0 -1\nradio B 400 -1"
  for (x = 0; x <= 400; x++) for (y = 0; y < 250 && x != 200; y++) {
    printf "radio r%d_%d %d %d\ncrash r%d_%d from %d\n", x, y, x, y, x, y, ++n * 7919 % 100000
  }

  for (t = 0; t < 100000; t += 10) printf "send A to B at %d\n", t
}' > script
expect_totals 10 "10000 packets: 0 delivered, 10000 failed"
test "$(grep -c '^  on the map: no chain ' out)" = 10000

# Each of 100,000 radios reboots twice, with no regular beacons after tick 0. Every row then
# reports to one sink, by radios that know only what they've asked for.
awk 'BEGIN {
  print "range 1\nhops 1000\nbeacons every 1000000"
  for (x = 0; x < 400; x++) for (y = 0; y < 250; y++) {
    printf "radio r%d_%d %d %d\n", x, y, x, y
    for (t = 1; t < 2000; t += 1000) {
      printf "crash r%d_%d from %d until %d\n", x, y, t, t + 1
      if (x == 399) printf "send r%d_%d to r0_0 at %d\n", x, y, t + 1
    }
  }
}' > script
expect_totals 10 "500 packets: 500 delivered, 0 failed"

# In a field of 100,000 radios that all reboot, 20,000 packets go to different places between them.
awk 'BEGIN {
  print "range 4"
  for (x = 0; x < 400; x++) for (y = 0; y < 250; y++) {
    printf "radio r%d_%d %d %d\ncrash r%d_%d from 1 until 2\n", x, y, 4 * x, 4 * y, x, y
    if (x % 10 != 5 || y == 249) continue
    printf "send r%d_%d near %d %d at %d\n", x - 3, y, 4 * x + 2, 4 * y + 2, x + y
    printf "send r%d_%d to %d %d within 3 at %d\n", x + 3, y, 4 * x + 2, 4 * y + 2, x + y
  }
}' > script
expect_totals 10 "19920 packets: 19920 delivered, 0 failed"

# A moat shuts off the middle of such a field. The circles hold most of the middle, and the radios
# at their centers crash one by one.
awk 'BEGIN {
  print "range 1\nhops 0"
  for (x = -160; x <= 160; x++) for (y = -160; y <= 160; y++) {
    squared = x * x + y * y
    if (squared < 150 * 150 || squared > 152 * 152) printf "radio r%d_%d %d %d\n", x, y, x, y
  }

  for (x = -35; x < 35; x++) for (y = -35; y < 35; y++) {
    printf "crash r%d_%d from %d\n", x, y, ++t
    printf "send r160_160 to %d %d within 100 at %d\nsend r160_160 near %d %d at %d\n", x, y, t, x, y, t
  }
}' > script
expect_totals 10 "9800 packets: 0 delivered, 9800 failed"
test "$(grep -c 'no chain of working radios led from r160_160' out)" = 9800

# After a power cut, 100,000 radios wake one by one, and each sends a reading to the next in its
# row. The first beacons to get through are in the far future.
awk 'BEGIN {
  print "range 1\nhold packets"
  for (x = 0; x < 400; x++) for (y = 0; y < 250; y++) {
    t = 2 + ++n * 7919 % 9
    printf "radio r%d_%d %d %d\ncrash r%d_%d from 1 until %d\n", x, y, x, y, x, y, t
    printf "lose r%d_%d from 1 until 999999999999999995\n", x, y
    if (x > 0) printf "send r%d_%d to r%d_%d at %d\n", x, y, x - 1, y, t
  }
}' > script
expect_totals 10 "99750 packets: 99750 delivered, 0 failed"
test "$(grep -c '^  waited: .* until tick 1000000000000000000$' out)" = 99750

# A hears B in every other period, and soon forgets it. Meanwhile C's faults take turns to hide C.
awk 'BEGIN {
  print "range 1\nhold packets\nradio A 0 0\nradio B 1 0\nradio C -1 0"
  for (t = 0; t < 1000000; t += 20) {
    printf "crash B from %d until %d\nsend A to B at %d\n", t + 2, t + 15, t + 3
    printf "crash C from %d until %d\nlose C to A from %d until %d\n", t, t + 1, t + 10, t + 11
  }
}' > script
expect_totals 10 "50000 packets: 50000 delivered, 0 failed"
test "$(grep -c '^  waited: ' out)" = 50000
