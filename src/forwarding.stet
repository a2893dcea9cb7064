// What a radio does with a packet. The decision sees only the radio's own position, the positions
// of the neighbors that it knows, and the packet.
must not panic

part walk_rules, proofs/forwarding

import ./aims { Aim }
import ./geometry { Crossing, Point, Sweep, is_closer, squared_distance }
import ./laps { Lap, Link }
import ./links

pub data Packet { target: Point, aim: Aim = :exact, hops_left: Size, walk: Walk? = none }

// What a packet carries while it follows a boundary.
pub data Walk {
  stuck_at: Point,
  came_from: Point,
  // Where the line from line_start() to the target comes in through the present boundary.
  entered_at: Crossing = geometry.start_of_line,
  lap: Lap,
  best: Point,  // The nearest radio that has passed the packet on in this walk.
  is_second_round: Bool = false,
  stand_in: Point? = none,  // There's one from when the walk starts again.
}

// The radio that changes of boundary are measured from. Only stuck_at says when the walk ends.
pub fn Walk.line_start(self) -> Point { @stand_in else @stuck_at }

pub type Failure =
  | out_of_hops
  | no_neighbors
  | boundary_walked  // The walk went all the way around its boundary.
  | circling         // The walk fell into a loop that its first link isn't on.

pub type Decision = deliver | forward(to: Point, Packet) | drop(Failure)

pub fn decide(here: Point, neighbors: [Point], packet: Packet) -> Decision {
  proved require not neighbors.has(here), packet.walk?.came_from != here
  claim (result is :deliver)
    == (has_arrived(here, packet) or ends_first_round(here, neighbors, packet))
  claim (result is :drop(:out_of_hops)) == (result is not :deliver and packet.hops_left == 0)
  claim (result is :drop(:no_neighbors))
    == (result is not :deliver and packet.hops_left > 0 and neighbors.is_empty())
  claim if result is :drop(:boundary_walked | :circling) { not is_free(here, packet) }
  claim if result is :forward(to, next) {
    neighbors.has(to) and is_fair_hop(here, packet, to, next)
  }

  // A hop that isn't part of a walk goes to the neighbor nearest the target.
  claim if result is :forward(to, next) and next.walk is none {
    every other in neighbors { is_preferred(to, other, packet.target) }
  }

  // A packet that's free to move closer always does.
  claim if packet.hops_left > 0 and is_free(here, packet) and not has_arrived(here, packet) {
    every other in neighbors {
      if is_closer(other, here, packet.target) { result is :forward(_, next) and next.walk is none }
    }
  }

  // A walk starts on the first kept link counterclockwise from the target.
  claim if is_free(here, packet) and result is :forward(to, next) and next.walk is some(walk) {
    is_first_turn(here, links.kept(here, neighbors), packet.target, to)
      and walk.entered_at == geometry.start_of_line
      and not walk.is_second_round
      and walk.lap == Lap.new(Link { from: here, to }, next.hops_left)
  }

  // It stays on its boundary until its holder is closer than a stand-in, or a kept link is an exit.
  claim if not is_free(here, packet)
      and packet.walk is some(walk)
      and result is not :deliver | :drop(:out_of_hops | :no_neighbors) {
    kept = links.kept(here, neighbors)
    if is_closer(here, walk.line_start(), packet.target) {
      becomes_stand_in(here, kept, packet.target, walk, result)
    } else if every end in kept { exit_at(here, end, packet.target, walk) is none } {
      follows_boundary(here, kept, packet, walk, result)
    } else {
      takes_farthest_exit(here, kept, packet.target, walk, result)
    }
  }

  proof first_turn_is_unique(here, neighbors, packet.walk?.came_from else packet.target)
  proof first_turn_is_unique(here, neighbors, packet.target)
  hop_closer(here, neighbors, packet)
    else decide_by_links(here, links.kept(here, neighbors), packet)
}

// The packet's walk, unless it ends at this radio.
pub fn walk_at(here: Point, packet: Packet) -> Walk? {
  walk = try packet.walk
  if is_closer(here, walk.stuck_at, packet.target) { none } else { walk }
}

// The hop of a packet that's free to move closer, if a neighbor is closer.
pub fn hop_closer(here: Point, neighbors: [Point], packet: Packet) -> Decision? {
  if walk_at(here, packet) is not none or packet.aim.is_met(here, packet.target) { return none }
  if packet.hops_left == 0 { return none }

  nearest = try nearest_to(packet.target, neighbors)
  if is_closer(nearest, here, packet.target) { :forward(nearest, after_hop(packet)) } else { none }
}

// Every other decision needs only the links that the radio keeps.
pub fn decide_by_links(here: Point, kept: [Point], packet: Packet) -> Decision {
  claim if result is :forward(to, _) { kept.has(to) }

  if takes_at_once(here, packet) { return :deliver }
  if walk_at(here, packet) is some(walk) and not kept.is_empty() {
    return continue_walk(here, kept, packet, walk)
  }

  if packet.hops_left == 0 { return :drop(:out_of_hops) }
  if kept.is_empty() { return :drop(:no_neighbors) }

  // The boundary to follow is the one around the gap that lies toward the target.
  spent = after_hop(packet)
  lap = new_lap(here, kept, after: packet.target, spent.hops_left)
  start_lap(spent, Walk { stuck_at: here, came_from: here, lap, best: here })
}

fn after_hop(packet: Packet) -> Packet {
  proved require packet.hops_left > 0

  Packet { target: packet.target, aim: packet.aim, hops_left: packet.hops_left - 1 }
}

// Whether the radio takes the packet without a look at its links. That needs no hop.
fn takes_at_once(here: Point, packet: Packet) -> Bool {
  packet.aim.is_met(here, packet.target)
    or (leads_walk(here, packet) and packet.walk?.is_second_round == true)
}

// Whether a packet for the nearest radio is still on a walk here, and this radio is its best.
fn leads_walk(here: Point, packet: Packet) -> Bool {
  packet.aim is :nearest
    and walk_at(here, packet) is some(walk)
    and nearer(here, walk.best, packet.target) == here
}

// If this is false, the decision is the same whatever neighbors the radio knows.
pub fn needs_table(here: Point, packet: Packet) -> Bool {
  proved require packet.walk?.came_from != here
  claim result
    == (not has_arrived(here, packet) and (packet.hops_left > 0 or is_best(here, packet)))

  // Even with no hops left, a walk's best radio may find the boundary walked, and take the packet.
  not takes_at_once(here, packet) and (packet.hops_left > 0 or leads_walk(here, packet))
}

// A packet is free unless it's on a walk, and no closer than where it got stuck.
pub spec fn is_free(here: Point, packet: Packet) -> Bool {
  if packet.walk is some(walk) { is_closer(here, walk.stuck_at, packet.target) } else { true }
}

// What every hop obeys. A free packet moves closer or gets stuck here, and any other stays on its
// walk.
pub spec fn is_fair_hop(here: Point, packet: Packet, to: Point, next: Packet) -> Bool {
  next.target == packet.target
    and next.aim == packet.aim
    and next.hops_left == packet.hops_left - 1
    and to != here
    and records_link(packet, Link { from: here, to }, next)
    and keeps_best(here, packet, next)
    and remembers_second_start(here, packet, next)
    and if not is_free(here, packet) {
      next.walk?.stuck_at == packet.walk?.stuck_at
    } else if next.walk is some(walk) {
      walk.stuck_at == here
    } else {
      is_closer(to, here, packet.target)
    }
}

// A tie goes to the west and then the south, so that the order of a radio's table never matters.
pub spec fn is_preferred(chosen: Point, other: Point, target: Point) -> Bool {
  wins_tie = chosen.x < other.x or (chosen.x == other.x and chosen.y <= other.y)
  not is_closer(other, chosen, target) and (is_closer(chosen, other, target) or wins_tie)
}

fn nearest_to(target: Point, neighbors: [Point]) -> Point? {
  neighbors.min_by(neighbor => rank(neighbor, target))
}

pub fn nearer(a: Point, b: Point, target: Point) -> Point {
  claim result == if is_preferred(a, b, target) { a } else { b }

  if rank(a, target) <= rank(b, target) { a } else { b }
}

// Of two radios, the one with the lower rank is preferred.
pub fn rank(radio: Point, target: Point) -> (Int, Int, Int) {
  (squared_distance(radio, target), radio.x, radio.y)
}

// A way onto another boundary, which begins just counterclockwise of the direction `toward`.
data Entrance { toward: Point, at: Crossing }

// What a walk calls for at a radio, whatever the packet's aim and however many hops it has left.
type Step =
  | go_on(Link)
  | change_boundary(Entrance)
  | become_stand_in  // The walk starts again here, or this radio takes over from its stand-in.
  | boundary_walked
  | circling

// The rules of a walk, of which the first that applies wins.
fn next_step(here: Point, kept: [Point], target: Point, walk: Walk) -> Step {
  proved require not kept.is_empty()

  // This can only be closer than a stand-in, or the walk would have ended.
  if is_closer(here, walk.line_start(), target) { return :become_stand_in }
  if next_boundary(here, kept, target, walk) is some(entrance) { return :change_boundary(entrance) }

  link = Link { from: here, to: next_link(here, kept, after: walk.came_from) }
  if link == walk.lap.first_link {
    if has_new_beginning(here, kept, target, walk) { :become_stand_in } else { :boundary_walked }
  } else if link == walk.lap.checkpoint {
    if walk.stand_in is none { :become_stand_in } else { :circling }
  } else {
    :go_on(link)
  }
}

// Whether a walk that's back at its first link is still on the boundary where it got stuck, but
// would now begin on another link.
fn has_new_beginning(here: Point, kept: [Point], target: Point, walk: Walk) -> Bool {
  proved require not kept.is_empty()

  walk.stand_in is none
    and walk.entered_at == geometry.start_of_line
    and next_link(here, kept, after: target) != walk.lap.first_link.to
}

// Carries out the walk's next step.
fn continue_walk(here: Point, kept: [Point], packet: Packet, was: Walk) -> Decision {
  proved require not kept.is_empty()

  step = next_step(here, kept, packet.target, was)
  if step is :boundary_walked and leads_walk(here, packet) { return :deliver }
  if packet.hops_left == 0 { return :drop(:out_of_hops) }

  spent = after_hop(packet)
  walk = Walk { ..was, came_from: here, best: nearer(here, was.best, packet.target) }
  match step {
    :go_on(link) => {
      lap = was.lap.extended(link, spent.hops_left)
      :forward(link.to, Packet { ..spent, walk: Walk { ..walk, lap } })
    }
    :change_boundary(entrance) => {
      lap = new_lap(here, kept, after: entrance.toward, spent.hops_left)
      start_lap(spent, Walk { ..walk, lap, entered_at: entrance.at })
    }
    :become_stand_in => {
      // A stand-in picks its link as if the packet had got stuck there.
      lap = new_lap(here, kept, after: packet.target, spent.hops_left)
      start_lap(spent, Walk { ..walk, lap, entered_at: geometry.start_of_line, stand_in: here })
    }
    :boundary_walked if packet.aim is :nearest and not was.is_second_round => {
      // The best radio is somewhere back along the walk, so the packet goes around again.
      lap = new_lap(here, kept, after: was.came_from, spent.hops_left)
      start_lap(spent, Walk { ..walk, lap, is_second_round: true })
    }
    :boundary_walked => :drop(:boundary_walked)
    :circling => :drop(:circling)
  }
}

// Every lap begins on the first turn from some direction, and counts its links afresh.
fn new_lap(here: Point, kept: [Point], after: Point, hops_left: Size) -> Lap {
  proved require not kept.is_empty()

  Lap.new(Link { from: here, to: next_link(here, kept, after) }, hops_left)
}

// Passes the packet along the first link of its walk's lap.
fn start_lap(packet: Packet, walk: Walk) -> Decision {
  :forward(walk.lap.first_link.to, Packet { ..packet, walk })
}

// If the line to the target crosses one of this radio's links, the walk moves to the boundary on
// that link's other side. A link to a closer radio doesn't count, since following it ends the walk
// or finds a new stand-in. That leaves only links that were kept because this radio doesn't know
// the one at the line's start.
fn next_boundary(here: Point, kept: [Point], target: Point, walk: Walk) -> Entrance? {
  claim is_farthest_exit(result, here, kept, target, walk)

  var farthest: Entrance? = none
  for index, end in kept {
    invariant is_farthest_exit(farthest, here, kept[..index], target, walk)

    if is_closer(end, walk.line_start(), target) { continue }
    at = geometry.crossing(walk.line_start(), target, here, end) else continue
    spec best = farthest?.at else walk.entered_at
    proof farther_exit_leads(at, best, here, kept[..index], target, walk)
    if at.is_beyond(farthest?.at else walk.entered_at) { farthest = Entrance { toward: end, at } }
  }

  farthest
}

// The right-hand rule. Taking the next link counterclockwise keeps the gap on the packet's right.
fn next_link(here: Point, kept: [Point], after: Point) -> Point {
  proved require not kept.is_empty()
  claim kept.has(result)
  claim if after != here and not kept.has(here) { is_first_turn(here, kept, after, result) }

  sweep = Sweep { center: here, start: after }
  var first = kept[0]
  for index, end in kept {
    if sweep.meets_before(end, first) {
      prove if after != here and not kept.has(here) {
        every other in kept[..index] { not sweep.meets_before(other, end) }
      } by {
        nothing_precedes(sweep, kept[..index], end, first)
      }

      first = end
    }
  }

  first
}
