#!/bin/sh
# Runs long scripts of awkward shapes. Each needs a second at most, unless the work grows much
# faster than the script.
set -eux

# Runs the file named script, with 10 s of processor time, and checks the totals.
expect_totals() {
  (ulimit -t 10; "$PROGRAM" script > out)
  test "$(tail -n 1 out)" = "$1"
}

# B sleeps for half of every 20 ticks, and gets a packet each time that it wakes.
awk 'BEGIN {
  print "range 1\nradio A 0 0\nradio B 1 0"
  for (t = 0; t < 3000000; t += 20) {
    printf "send A to B at %d\ncrash B from %d until %d\n", t, t + 10, t + 20
  }
}' > script
expect_totals "150000 packets: 150000 delivered, 0 failed"

# Every radio in a row is in range of S, and crashes. S tries each in turn.
awk 'BEGIN {
  print "range 6000\nradio S 0 0\nsend S to 5 0 at 1"
  for (x = 6000; x > 0; x--) printf "radio r%d %d 0\ncrash r%d from 1\n", x, -x, x
}' > script
expect_totals "1 packet: 0 delivered, 1 failed"
test "$(grep -c '^  no answer: ' out)" = 6000

# The batteries of 100,000 radios run out one by one, while packets fail to cross a river.
awk 'BEGIN {
  print "range 1\nhops 3\nradio A 0 -1\nradio B 400 -1"
  for (x = 0; x <= 400; x++) for (y = 0; y < 250 && x != 200; y++) {
    printf "radio r%d_%d %d %d\ncrash r%d_%d from %d\n", x, y, x, y, x, y, ++n * 7919 % 100000
  }

  for (t = 0; t < 100000; t += 10) printf "send A to B at %d\n", t
}' > script
expect_totals "10000 packets: 0 delivered, 10000 failed"
test "$(grep -c '^  on the map: no chain ' out)" = 10000

# Each of 100,000 radios reboots twice, with no regular beacons after tick 0. Every row then
# reports to one sink, by radios that know only what they've asked for.
awk 'BEGIN {
  print "range 1\nhops 1000\nbeacons every 1000000"
  for (x = 0; x < 400; x++) for (y = 0; y < 250; y++) {
    printf "radio r%d_%d %d %d\n", x, y, x, y
    for (t = 1; t < 2000; t += 1000) {
      printf "crash r%d_%d from %d until %d\n", x, y, t, t + 1
      if (x == 399) printf "send r%d_%d to r0_0 at %d\n", x, y, t + 1
    }
  }
}' > script
expect_totals "500 packets: 500 delivered, 0 failed"
