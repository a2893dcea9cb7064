#!/bin/sh
# Runs crowds of radios that crash. Each script has a limit of processor time, in seconds.
set -eux
. "$(dirname "$0")/helpers.sh"

# One packet tries each of 100,000 crashed neighbors.
awk 'BEGIN {
  print "range 1000\nradio S -1 0\nsend S to r0 at 1"
  for (i = 0; i < 100000; i++) printf "radio r%d %d %d\ncrash r%d from 1\n", i, i % 400, i / 400, i
}' > script
expect_totals 10 "1 packet: 0 delivered, 1 failed"
test "$(grep -c '^  no answer: ' out)" = 100000

# At the center of a ring, a radio keeps every link.
awk 'BEGIN {
  print "range 1000002\nradio S 0 0\nsend S to 5 0 at 1"
  for (i = 0; i < 4000; i++) {
    a = 6.283185307 * i / 4000
    printf "radio r%d %d %d\ncrash r%d from 1\n", i, 1e6 * cos(a), 1e6 * sin(a), i
  }
}' > script
expect_totals 10 "1 packet: 0 delivered, 1 failed"
test "$(grep -c '^  no answer: ' out)" = 4000

# Of 6,400 radios that all hear each other, half crash, and each survivor sends to a crashed one.
awk 'BEGIN {
  print "range 200"
  for (x = 0; x < 80; x++) for (y = 0; y < 80; y++) {
    printf "radio r%d_%d %d %d\n", x, y, x, y
    printf(x < 40 ? "crash r%d_%d from 1\n" : "send r%d_%d to r0_0 at 1\n", x, y)
  }
}' > script
expect_totals 30 "3200 packets: 0 delivered, 3200 failed"

# Two crowds of 50,000 are just out of each other's range, and each radio reboots once.
awk 'BEGIN {
  print "range 1000\nradio A -5000 0\nradio B 5000 0"
  for (i = 0; i < 100000; i++) {
    t = i * 7919 % 100000
    printf "radio r%d %d %d\n", i, i % 200 + (i < 50000 ? 0 : 1250), i % 50000 / 200
    printf "crash r%d from %d until %d\n", i, t, t + 5
  }

  for (t = 0; t < 100000; t += 100) printf "send A to B at %d\n", t
}' > script
expect_totals 10 "1000 packets: 0 delivered, 1000 failed"
test "$(grep -c '^  on the map: no chain ' out)" = 1000
