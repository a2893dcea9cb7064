# Notes

## Open questions
None.

## Rules that must always hold
1. A packet that isn't on a boundary walk goes to the neighbor nearest its destination, and only if
   that neighbor is closer than the radio that holds it.
2. A packet leaves a boundary walk only at a point strictly closer than where it really got stuck,
   even if it has started again.
3. Crossing and turning decisions are exact, even for radios in a straight line or on one circle.
4. Every packet ends in delivery or a recorded failure within its hop limit.
5. A radio decides from its own position, its neighbors' and the packet, and from nothing else.
6. When tables are true and don't change while it's under way, a packet with enough hops gets to any
   radio that a chain of links leads to, unless it's a `within` packet that's taken on the way.
7. A packet is only passed between radios that are on the map, up and in range of each other.
8. A failure's reason says what its radio found. If tables were wrong or changed under way, there may
   still have been a route.
9. As a radio restarts, it knows just the working radios in range whose beacons reach it at that
   tick, and nothing from before its crash.
10. No radio says that it knew of no neighbor if one is in range that never crashes and never loses
    a beacon to it, however often the radio itself has restarted.
11. Asking for beacons changes nothing that's printed for a script in which no radio restarts.
12. No `within` packet is delivered outside its distance, or passed on or dropped by a working radio
    inside it.
13. With enough hops, and true tables that don't change while it's under way, a `near` packet whose
    sender has a neighbor ends at the nearest radio that a chain of links leads to, so connected
    senders all reach the same one. Likewise, a `within` packet arrives whenever a chain leads inside
    its distance.
14. No packet waits at a radio that knows a neighbor.
15. A packet starts again at most once in a walk.

Rules 1 to 11 and 15 cover `within` and `near` packets too. Their destination is their place.

## Other rules
- With stale tables, a packet may fail although there's a route. A radio sets a link aside for a
  crashed neighbor until it notices the crash, so one crash can fail a walk among five radios.
- A packet for a map position, with neither `within` nor `near`, is delivered only to a radio that
  stands exactly there.
- Two radios can't share a position.
- Coordinates stay within a billion either side of 0.
- Of two neighbors that are equally near the destination, the one with the smaller x gets the packet,
  and then the one with the smaller y.
- A walk keeps the gap on its right, with x to the east and y to the north.
- A walk moves to the next boundary at a radio whose link crosses the line from where it got stuck to
  the destination, unless that link leads closer. The link has to lead from the line's left to its
  right, and cross it beyond the last place where the walk moved. Of several, the farthest counts.
  It only happens at a radio that doesn't know the one where the packet got stuck, after lost beacons
  or a crash. Once a walk has started again, its stand-in takes that radio's place in all of this.
- A walk has covered its whole boundary when it's about to take that boundary's first link again. It's
  going in circles when it's about to repeat the latest of that boundary's 2nd, 4th, 8th … links.
- A packet only starts again where it would otherwise be dropped, taken or sent on a second round for
  what its holder found. That may be on either round. With no hops left, it fails for the hop limit.
- If the link that it would start again on doesn't answer, the walk still has its second start, and
  the radio decides again without that link.
- A walk's best radio is the nearest that has held the packet on that walk, counting where it got
  stuck and the present holder. Ties go to the smaller x and then the smaller y, as they do for the
  map's nearest working radio.
- A radio that finds the whole boundary walked, and doesn't start again, takes a `near` packet if it's
  the best. Otherwise it starts a second round of the same detour, on that boundary's first link,
  counting links afresh. If that link doesn't answer, no round has begun, and the radio decides again
  without it.
- On a second round, the best radio takes the packet as soon as it holds it, even if it knows no
  neighbor or could start again. Unless the packet starts again, walking a whole boundary again fails,
  and so does going in circles on either round.
- A change of boundary keeps a walk's best radio and its round. A strictly closer radio ends the walk
  on either round, and the next walk starts afresh, with a second start of its own.
- A sender that knows no neighbor drops or holds a `near` packet, unless it stands exactly at the
  place.
- Within a tick, crashes and restarts come first, then beacons, whether regular or asked for, then
  packets in the script's order. So two radios that restart together can learn each other.
- A radio restarts at the first tick when it's up again, so crashes that overlap or touch make one
  restart.
- A radio asks for beacons once, as it restarts. That takes no time, costs no hop and prints nothing.
  A radio that it missed stays unknown until a regular beacon gets through. If it heard nobody, it
  drops or holds packets as any radio that knows no neighbor does.
- Only the radio that asks learns anything. A neighbor that had forgotten it waits for its next
  regular beacon, and nobody overhears the answers.
- A neighbor that was learned by asking is forgotten after three missed regular beacons in a row
  after the restart, or at once if it doesn't answer a packet.
- A restart at a tick of regular beacons gives just the table that those beacons do.
- A try that gets no answer costs no hop and no time.
- With `hold packets`, a packet waits just where it would have failed with "knew of no neighbor", even
  if the last neighbor has only just failed to answer. One that's taken, or fails for another reason,
  doesn't wait.
- A packet that would wait forever fails at the tick when its wait would begin, with no `waited` line.
- A waiting radio asks for nothing, so its wait ends at the first regular beacon that reaches it, or
  at its crash. If both fall on one tick, the crash comes first, and the packet is lost.
- As a wait ends, the packet takes its turn in the script's order among that tick's packets, however
  long each has waited. It has all the hops that it had, and stays on its walk.
- A radio deals with a packet one tick after it's passed on. If it has crashed by then, the packet is
  lost, even at its destination.
- Only beacons teach a radio its neighbors, and only beacons are lost. Packets never collide.
- A radio that would take a packet without trying any neighbor does so even with no hops left. One
  that would first have to try a neighbor, even a crashed one, says that the hop limit ran out.
- An `on the map` line is about the packet's last tick and last holder. A holder that's down gets none.
- A script's lines end with LF or CR LF. A CR alone ends neither a line nor a comment, and outside a
  comment it's white space. So are spaces, tabs and form feeds, and nothing else.
- Numbers are printed as plain digits, with no commas.
- A radio's name is one word, with no `#` or control characters. A name or a setting can't be given
  twice.
