# Notes

## Open questions
- **Should a packet get through whenever there's a route, even with stale tables?** Here it needn't.
  A radio sets a link aside for a crashed neighbor until it notices the crash, so one crash can fail
  a walk among five radios. The alternative is to ask that neighbor first, which costs messages.
- **Should a radio that has just restarted accept packets?** Here it does, and drops those that aren't
  for it until it hears a beacon. So a short crash can lose a packet that a lasting one wouldn't. It
  could instead stay silent until then, or ask for beacons as it starts.
- **What counts as delivery to a map position?** Here, reaching the radio that stands exactly there.
  A packet for an empty spot fails. The other reading would deliver it to the nearest radio.
- **May two radios share a position?** Here they can't, because a position is a radio's address.
- **How large is the map?** The spec gives no size. Coordinates are limited to a billion either side
  of 0, so that exact answers fit in machine integers.

## Rules that must always hold
1. A packet that isn't on a boundary walk goes to the neighbor nearest its destination, and only if
   that neighbor is closer than the radio that holds it.
2. A packet leaves a boundary walk only at a point strictly closer than where it got stuck.
3. Crossing and turning decisions are exact, even for radios in a straight line or on one circle.
4. Every packet ends in delivery or a recorded failure within its hop limit.
5. A radio decides from its own position, its neighbors' and the packet, and from nothing else.
6. When every radio knows its true neighbors, a packet with enough hops gets to any radio that a
   chain of links leads to.
7. A packet is only passed between radios that are on the map, up and in range of each other.
8. The reason that's given for a failure is true.

## Other rules
- Of two neighbors that are equally near the destination, the one with the smaller x gets the packet,
  and then the one with the smaller y.
- A walk keeps the gap on its right, with x to the east and y to the north.
- A walk moves to the next boundary at a radio whose link crosses the line from where it got stuck to
  the destination, unless that link leads closer. The link has to lead from the line's left to its
  right, and cross it beyond the last place where the walk moved. Of several, the farthest counts.
  It only happens at a radio that doesn't know the one where the packet got stuck, after lost beacons
  or a crash.
- A walk has covered its whole boundary when it's about to take that boundary's first link again. It's
  going in circles when it's about to repeat the latest of that boundary's 2nd, 4th, 8th … links.
- Within a tick, crashes and restarts come first, then beacons, then packets in the script's order.
- A try that gets no answer costs no hop and no time.
- A radio deals with a packet one tick after it's passed on. If it has crashed by then, the packet is
  lost, even at its destination.
- Only beacons teach a radio its neighbors, and only beacons are lost. Packets never collide.
- A packet that arrives on its last hop is delivered.
- A script's lines end with LF or CR LF. A CR alone ends neither a line nor a comment.
- Numbers are printed as plain digits, with no commas.
- A radio's name is one word, with no `#` or control characters. A name or a setting can't be given
  twice.
