# Reviews

## 2027-01-08, at 4e999cf
No wrong answer or panic was found. Two layouts take minutes where README.md promises seconds.

What was tried:
- 50,000 random scripts with 650,000 packets, against a separate tick-by-tick model written from
  README.md and NOTES.md. They mixed all three kinds of packet, waits, crashes, lost beacons, ties,
  small hop limits, huge coordinates and radios named like keywords. Every printed line agreed.
- The largest range, distance, hop limit, interval and tick together, and waits that end past 10^18.
- Empty, doubled and non-UTF-8 scripts, a byte order mark, CR LF, odd names, a link, a folder, and
  the program's own output as its input.
- Large lines, fields, crowds and rings, with mass crashes. 100,000 radios that all report to one
  sink took 14 s and 1.5 GB, for 150 MB of output.

### Bug 1: two crowds just out of range take a minute and a half once their radios reboot
Each of 100,000 radios reboots once. A, far from them all, sends 1,000 packets that never leave it.

    awk 'BEGIN { print "range 1000\nradio A -5000 0\nradio B 5000 0"
      for (i = 0; i < 100000; i++) { t = i * 7919 % 100000
        printf "radio r%d %d %d\n", i, i % 200 + (i < 50000 ? 0 : 1250), i % 50000 / 200
        printf "crash r%d from %d until %d\n", i, t, t + 5 }
      for (t = 0; t < 100000; t += 100) printf "send A to B at %d\n", t }' | tmp/main

- **Right:** 1,000 failures in a few seconds at most. README.md says that two such crowds "take
  seconds", and that 100,000 radios are quick "even if all of them crash one by one". The script
  takes 5 s without its `crash` lines, and 0.4 s with the crowds far apart (9000 for 1250).
- **Seen:** the right report after 88 s, and after 53 s with only 100 packets. Two crowds of just
  10,000 whose radios each reboot ten times took 29 s, on a busy machine.

### Bug 2: one packet takes a minute and a half at the center of a ring of 4,000 crashed radios

    awk 'BEGIN { print "range 1000002\nradio S 0 0\nsend S to 5 0 at 1"
      for (i = 0; i < 4000; i++) { a = 6.283185307 * i / 4000
        printf "radio r%d %d %d\ncrash r%d from 1\n", i, 1e6 * cos(a), 1e6 * sin(a), i } }' | tmp/main

- **Right:** 4,000 `no answer` lines and one failure, in seconds. README.md says that "a ring of
  thousands that have crashed" takes seconds. With S a tenth of the way to the ring, and the range
  raised to match, it takes 1.8 s.
- **Seen:** the right report after 92 s. Twice the radios take eight times as long: 2,000 took 12 s,
  and 8,000 were stopped after 200 s. It's an unusual layout, but the one that README.md names.

### Known gaps, for the owner to decide
Each is documented, and behaves as described.
- **A packet that would wait forever looks as if it was never held.** With `range 5`, `hold packets`,
  A at (0, 0), B at (4, 0) and `lose B from 0`, `send A to B at 3` fails at tick 3 with "knew of no
  neighbor" and no `waited` line. The ticket says that the radio keeps it, and nothing in the report
  says why it didn't. This is the open question in NOTES.md.
- **One crash that hasn't been noticed can fail a packet that has a route.** With `range 5`, A (1, 2),
  B (4, 2), C (8, 3), D (2, 6), E (6, 0), F (1, 0) and `crash B from 1`, `send A to C at 1` fails with
  "the whole boundary had been walked", though A F E C works. The `on the map` line does say so.
- **A lone radio never takes a `near` packet,** unless it stands exactly at the place. With only A at
  (0, 0), `send A near 1 0 at 0` fails, and then says "the nearest working radio was A".
- **A CR alone doesn't end a comment, so the line after it is lost without warning.** With `# note`,
  a CR and `crash B from 0`, packets are still delivered to B.
