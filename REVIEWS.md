# Reviews
Bugs 1 to 4 below, and the gap about a CR in a comment, have been dealt with since. The owner has
decided that the other gaps stand as built.

## 2027-01-08, at 4e999cf
No wrong answer or panic was found. Two layouts take minutes where README.md promises seconds.

What was tried:
- 50,000 random scripts with 650,000 packets, against a separate tick-by-tick model written from
  README.md and NOTES.md. They mixed all three kinds of packet, waits, crashes, lost beacons, ties,
  small hop limits, huge coordinates and radios named like keywords. Every printed line agreed.
- The largest range, distance, hop limit, interval and tick together, and waits that end past 10^18.
- Empty, doubled and non-UTF-8 scripts, a byte order mark, CR LF, odd names, a link, a folder, and
  the program's own output as its input.
- Large lines, fields, crowds and rings, with mass crashes. 100,000 radios that all report to one
  sink took 14 s and 1.5 GB, for 150 MB of output.

### Bug 1: two crowds just out of range take a minute and a half once their radios reboot
Each of 100,000 radios reboots once. A, far from them all, sends 1,000 packets that never leave it.

    awk 'BEGIN { print "range 1000\nradio A -5000 0\nradio B 5000 0"
      for (i = 0; i < 100000; i++) { t = i * 7919 % 100000
        printf "radio r%d %d %d\n", i, i % 200 + (i < 50000 ? 0 : 1250), i % 50000 / 200
        printf "crash r%d from %d until %d\n", i, t, t + 5 }
      for (t = 0; t < 100000; t += 100) printf "send A to B at %d\n", t }' | tmp/main

- **Right:** 1,000 failures in a few seconds at most. README.md says that two such crowds "take
  seconds", and that 100,000 radios are quick "even if all of them crash one by one". The script
  takes 5 s without its `crash` lines, and 0.4 s with the crowds far apart (9000 for 1250).
- **Seen:** the right report after 88 s, and after 53 s with only 100 packets. Two crowds of just
  10,000 whose radios each reboot ten times took 29 s, on a busy machine.

### Bug 2: one packet takes a minute and a half at the center of a ring of 4,000 crashed radios

    awk 'BEGIN { print "range 1000002\nradio S 0 0\nsend S to 5 0 at 1"
      for (i = 0; i < 4000; i++) { a = 6.283185307 * i / 4000
        printf "radio r%d %d %d\ncrash r%d from 1\n", i, 1e6 * cos(a), 1e6 * sin(a), i } }' | tmp/main

- **Right:** 4,000 `no answer` lines and one failure, in seconds. README.md says that "a ring of
  thousands that have crashed" takes seconds. With S a tenth of the way to the ring, and the range
  raised to match, it takes 1.8 s.
- **Seen:** the right report after 92 s. Twice the radios take eight times as long: 2,000 took 12 s,
  and 8,000 were stopped after 200 s. It's an unusual layout, but the one that README.md names.

### Known gaps, for the owner to decide
Each is documented, and behaves as described.
- **A packet that would wait forever looks as if it was never held.** With `range 5`, `hold packets`,
  A at (0, 0), B at (4, 0) and `lose B from 0`, `send A to B at 3` fails at tick 3 with "knew of no
  neighbor" and no `waited` line. The ticket says that the radio keeps it, and nothing in the report
  says why it didn't. This is the open question in NOTES.md.
- **One crash that hasn't been noticed can fail a packet that has a route.** With `range 5`, A (1, 2),
  B (4, 2), C (8, 3), D (2, 6), E (6, 0), F (1, 0) and `crash B from 1`, `send A to C at 1` fails with
  "the whole boundary had been walked", though A F E C works. The `on the map` line does say so.
- **A lone radio never takes a `near` packet,** unless it stands exactly at the place. With only A at
  (0, 0), `send A near 1 0 at 0` fails, and then says "the nearest working radio was A".
- **A CR alone doesn't end a comment, so the line after it is lost without warning.** With `# note`,
  a CR and `crash B from 0`, packets are still delivered to B.

## 2027-01-08, second review, at 45c0751
Two more bugs were found: a wrong answer when a radio wakes during a walk, and minutes of work after
a mass crash in a plain field. The two bugs above are still open, and weren't run again.

The first review compared the program with a model of the same rules. This one judged outcomes from
the map alone, so that a mistake in the rules would show. What was tried:
- 300,000 packets of all three kinds on spirals, concentric circles, streets and grids with holes,
  after faults had settled. Places included the middles of links and the centers of circles. Every
  packet ended where the map says it should.
- 5 million packets on small maps where one radio wakes late, and every table is true at every tick.
- The ticket's power cut among 2,000 radios, and the cases in examples.jsonl and ticket.jsonl.
- Fields whose radios all hear each other, 2,500 radios that sleep half of the time (a million
  crashes and 100,000 packets, 27 s), and grids spaced by powers of two.
- Odd numbers and names, UTF-16, a slow pipe, closed input and output, and odd arguments. None of
  these showed a fault.

### Bug 3: a radio that wakes during a walk fails a packet that has a route, though all tables are true

    range 5
    radio A 1 3
    radio B 5 0
    radio C 3 8
    radio D 0 7
    radio E 2 10
    crash E from 0 until 20
    send C to B at 19
    send C near B at 19

- **Right:** both are delivered to B, by rules 6 and 13 of NOTES.md. The chain C D A B works the whole
  time, and no beacon is lost. Nobody knows E while it's down, and it wakes at a tick of regular
  beacons, so every radio knows its true neighbors at every tick. Both do arrive if E is always up or
  always down. README.md blames such failures only on lost beacons and unnoticed crashes.
- **Seen:** both go C D E C. The first fails with "C found that the whole boundary had been walked",
  though it walked parts of two different boundaries (rule 8). The second is delivered to C, its
  own sender. The `on the map` lines do say that a chain led to B.
- Other maps end with "going in circles". Of 4.7 million plain packets sent just before a radio woke,
  each with a route throughout, 578 failed. If the owner accepts this, rules 6 and 13 and README.md
  promise too much.

### Bug 4: a power cut in half of a field of 6,400 radios takes two and a half minutes
All are in range of each other. The sink's half crashes, and each survivor sends it one packet.

    awk 'BEGIN { print "range 200"
      for (x = 0; x < 80; x++) for (y = 0; y < 80; y++) { printf "radio r%d_%d %d %d\n", x, y, x, y
        if (x < 40) printf "crash r%d_%d from 1\n", x, y
        else printf "send r%d_%d to r0_0 at 1\n", x, y } }' | tmp/main

- **Right:** 3,200 failures in seconds. README.md names just two slow layouts, and this is neither.
  The report is 186 MB, but the first review saw 150 MB printed in 14 s.
- **Seen:** 3,200 failures after 150 s. It takes 3 s with 1,600 radios, and 30 s with 3,600.
- A single packet can do it too, with no ring and only 3 MB of output. This took 243 s, with other
  runs beside it, and 7 s with 25,000 radios:

      awk 'BEGIN { print "range 1000\nradio S -1 0\nsend S to r0 at 1"
        for (i = 0; i < 100000; i++)
          printf "radio r%d %d %d\ncrash r%d from 1\n", i, i % 400, i / 400, i }' | tmp/main

### Known gaps, for the owner to decide
- **`hold packets` still loses 30% of the readings in a power cut like the ticket's.** Here 603 of
  2,000 fail, against 974 without the setting, and none if they're all sent at tick 10. Each of the
  603 had a route when it was dropped, and ended with "going in circles" or "the whole boundary had
  been walked". Only a radio that knows nobody holds a packet, as the ticket asks. Of the 603, 16 had
  waited first. Three random fields lost 25% to 34%.

      awk 'BEGIN { print "range 2\nhold packets\nhops 10000"
        for (i = 0; i < 2000; i++) { t = 2 + i * i % 1009 % 9
          printf "radio r%d %d %d\ncrash r%d from 1 until %d\n", i, i % 50, i / 50, i, t
          printf "send r%d to r0 at %d\n", i, t } }' | tmp/main

- **10,000 radios in range of each other need 7.5 GB to send one packet each, of one hop.** With
  4,900 it's 1.8 GB, and with 14,400 it's 10.8 GB. Larger ones weren't run, for fear of using up the
  machine's memory. README.md says only that memory grows with the number of neighbors.

      awk 'BEGIN { print "range 200"; for (i = 0; i < 10000; i++)
        printf "radio r%d %d %d\nsend r%d to r0 at 1\n", i, i % 100, i / 100, i }' | tmp/main
