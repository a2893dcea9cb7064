# Notes

## Rules that must always hold
They cover every kind of packet. The destination of a `within` or `near` packet is its place.

1. A packet that isn't on a boundary walk goes to the neighbor nearest its destination, and only if
   that neighbor is closer than the radio that holds it.
2. A packet leaves a boundary walk only at a point strictly closer than where it really got stuck,
   even if it has started again.
3. A packet starts again at most once in a walk.
4. Crossing and turning decisions are exact, even for radios in a straight line or on one circle.
5. Every packet ends in delivery or a recorded failure within its hop limit.
6. A radio decides from its own position, its neighbors' and the packet, and from nothing else.
7. A packet is only passed between radios that are on the map, up and in range of each other.
8. With enough hops, and true tables that don't change while it's under way, a packet goes where the
   chains of links from its sender allow. A plain one arrives if a chain leads to its destination,
   and a `within` one if a chain leads inside its distance. A `near` one whose sender has a neighbor
   ends at the nearest radio that a chain leads to, so connected senders all reach the same one.
   With other tables, a failure's reason says what its radio found, and there may still have been a
   route. For example, a radio sets a link aside for a crashed neighbor until it notices the crash,
   so one crash can fail a walk among five radios.
9. No `within` packet is delivered outside its distance, or passed on or dropped by a working radio
   inside it.
10. As a radio restarts, it knows just the working radios in range whose beacons reach it at that
    tick, and nothing from before its crash. So however often it has restarted, it never says that it
    knew of no neighbor if one is in range that never crashes and never loses a beacon to it.
11. No packet waits at a radio that knows a neighbor.

## Other rules

### Choosing a hop
- Of two radios that are equally near the destination, the one with the smaller x counts as nearer,
  and then the one with the smaller y. That picks a neighbor, a walk's best radio and the map's
  nearest working radio. It never makes a radio closer than the holder, or ends a walk.
- A try that gets no answer costs no hop and no time. The radio decides again without that link, so
  the try neither uses up a second start nor begins a second round.
- A radio that would take a packet without trying any neighbor does so even with no hops left. One
  that would first have to try a neighbor, even a crashed one or to start again, says that the hop
  limit ran out.

### Walks
- A radio sets a link aside if a neighbor that it knows stands in or on the circle that has the link
  as its diameter. A walk uses only the other links, which are the *kept* ones.
- A walk keeps the gap on its right, with x to the east and y to the north. It begins on the first
  kept link counterclockwise from the destination, and goes on by the first one counterclockwise from
  the link that it came by.
- A walk moves to the next boundary at a radio whose link crosses the line from where it got stuck to
  the destination, unless that link leads closer. The link has to lead from the line's left to its
  right, and cross it beyond the last place where the walk moved. Of several, the farthest counts.
  It only happens at a radio that doesn't know the one where the packet got stuck, after lost beacons
  or a crash. Once a walk has started again, its stand-in takes that radio's place in all of this.
- A walk has covered its whole boundary when it's about to take that boundary's first link again. It's
  going in circles when it's about to repeat the latest of that boundary's 2nd, 4th, 8th … links.
- A change of boundary keeps a walk's best radio and its round. A strictly closer radio ends the walk
  on either round, and the next walk starts afresh, with a second start of its own.

### `near` packets
- A walk's *best* radio is the nearest that has held the packet on that walk, counting where it got
  stuck and the present holder.
- A radio that finds the whole boundary walked, and doesn't start again, takes the packet if it's the
  best. Otherwise it starts a second round of the same detour, on that boundary's first link,
  counting links afresh.
- On a second round, the best radio takes the packet as soon as it holds it, even if it knows no
  neighbor or could start again. Any other holder may start again on either round. If it doesn't,
  walking a whole boundary again fails, and so does going in circles on either round.
- A sender that knows no neighbor drops or holds the packet, unless it stands exactly at the place.

### Time, restarts and waits
- Within a tick, crashes and restarts come first, then beacons, whether regular or asked for, then
  packets in the script's order. So two radios that restart together can learn each other, and a
  crash at the tick of the beacon that would end a wait loses the packet.
- A radio deals with a packet one tick after it's passed on. If it has crashed by then, the packet is
  lost, even at its destination.
- Only beacons teach a radio its neighbors, and only beacons are lost. Packets never collide.
- A radio restarts at the first tick when it's up again, so crashes that overlap or touch make one
  restart. Asking for beacons then takes no time, costs no hop and prints nothing. A radio that it
  missed stays unknown until a regular beacon gets through, and one that answered is forgotten as any
  neighbor is, counting the regular beacons after the restart.
- With `hold packets`, a packet waits just where it would have failed with "knew of no neighbor", even
  if the last neighbor has only just failed to answer. As its wait ends, it takes its turn in the
  script's order among that tick's packets, however long each has waited.

### Scripts and reports
- A script's lines end with LF or CR LF. Outside a comment, a CR alone is white space. So are spaces,
  tabs and form feeds, and nothing else.
- A radio's name is one word, with no `#` or control characters. Two radios can't share a name or a
  position, and a setting can't be given twice.
- An `on the map` line is about the packet's last tick and last holder. A holder that's down gets none.
- Numbers are printed as plain digits, with no commas.
