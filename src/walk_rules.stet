// The rules of a boundary walk, as forwarding's claims state them. None of this runs.
part of forwarding

// After a hop, a walk knows where it came from. Its lap has either just begun, or gained that link.
pub spec fn records_link(before: Packet, link: Link, after: Packet) -> Bool {
  walk = after.walk else return true
  lap = walk.lap
  is_new = lap.first_link == link and lap.checkpoint == link
  goes_on = before.walk is some(was)
    and walk.stuck_at == was.stuck_at
    and lap.first_link == was.lap.first_link
    and (lap.checkpoint == link or lap.checkpoint == was.lap.checkpoint)
  walk.came_from == link.from and (is_new or goes_on)
}

// After a hop, a walk's best radio is the nearer of its sender and the best until then.
pub spec fn keeps_best(here: Point, before: Packet, after: Packet) -> Bool {
  walk = after.walk else return true
  if before.walk is some(was) and not is_free(here, before) {
    walk.best == if is_preferred(here, was.best, before.target) { here } else { was.best }
  } else {
    walk.best == here
  }
}

// A walk begins with no stand-in, and once it has had one, it always does.
pub spec fn remembers_second_start(here: Point, before: Packet, after: Packet) -> Bool {
  if is_free(here, before) {
    after.walk?.stand_in is none
  } else {
    before.walk?.stand_in is none or after.walk?.stand_in is not none
  }
}

// Whether a packet for the nearest radio is still on a walk here, and this is the walk's best.
pub spec fn is_best(here: Point, packet: Packet) -> Bool {
  packet.aim is :nearest
    and not is_free(here, packet)
    and packet.walk is some(walk)
    and is_preferred(here, walk.best, packet.target)
}

// Whether a radio takes the packet as soon as it holds it.
pub spec fn has_arrived(here: Point, packet: Packet) -> Bool {
  packet.aim.is_met(here, packet.target)
    or (is_best(here, packet) and packet.walk?.is_second_round == true)
}

// Whether the best radio finds that the whole boundary has been walked, and doesn't start again.
pub spec fn ends_first_round(here: Point, neighbors: [Point], packet: Packet) -> Bool {
  walk = packet.walk else return false
  kept = links.kept(here, neighbors)
  is_best(here, packet)
    and walk.lap.first_link.from == here
    and is_first_turn(here, kept, walk.came_from, walk.lap.first_link.to)
    and not would_begin_elsewhere(here, kept, packet.target, walk)
    and not is_closer(here, walk.line_start(), packet.target)
    and every end in kept { exit_at(here, end, packet.target, walk) is none }
}

// Whether a walk has neither started again nor changed boundary, and wouldn't now begin as it did.
pub spec fn would_begin_elsewhere(here: Point, kept: [Point], target: Point, walk: Walk) -> Bool {
  walk.stand_in is none
    and walk.entered_at == geometry.start_of_line
    and not is_first_turn(here, kept, target, walk.lap.first_link.to)
}

// Whether `to` is the first kept link counterclockwise from the direction of `after`.
pub spec fn is_first_turn(here: Point, kept: [Point], after: Point, to: Point) -> Bool {
  sweep = Sweep { center: here, start: after }
  kept.has(to) and every end in kept { not sweep.meets_before(end, to) }
}

// A link is an exit from a walk's boundary if it leads no closer, and crosses the line to the
// target beyond where that line came in.
pub spec fn exit_at(here: Point, end: Point, target: Point, walk: Walk) -> Crossing? {
  place = try geometry.crossing(walk.line_start(), target, here, end)
  if place.is_beyond(walk.entered_at) and not is_closer(end, walk.line_start(), target) {
    place
  } else {
    none
  }
}

// The walk takes the first turn after the link that it came by, unless its lap remembers that link.
// Then it starts again if it may. Otherwise a packet for the nearest radio takes the lap's first
// link once more, to start its second round.
pub spec fn follows_boundary(
  here: Point,
  kept: [Point],
  packet: Packet,
  walk: Walk,
  decision: Decision,
) -> Bool {
  any to in kept {
    link = Link { from: here, to }
    starts_again = if link == walk.lap.first_link {
      would_begin_elsewhere(here, kept, packet.target, walk)
    } else {
      link == walk.lap.checkpoint and walk.stand_in is none
    }

    is_first_turn(here, kept, walk.came_from, to)
      and if starts_again {
        becomes_stand_in(here, kept, packet.target, walk, decision)
      } else if link == walk.lap.first_link
          and packet.aim is :nearest
          and not walk.is_second_round {
            decision is :forward(chosen, next)
              and chosen == to
              and next.walk?.stand_in == walk.stand_in
              and next.walk?.entered_at == walk.entered_at
              and next.walk?.is_second_round == true
              and next.walk?.lap == Lap.new(link, next.hops_left)
          } else if link == walk.lap.first_link {
            decision is :drop(:boundary_walked)
          } else if link == walk.lap.checkpoint {
            decision is :drop(:circling)
          } else {
            decision is :forward(chosen, next)
              and chosen == to
              and next.walk?.stand_in == walk.stand_in
              and next.walk?.entered_at == walk.entered_at
              and next.walk?.is_second_round == walk.is_second_round
              and next.walk?.lap == walk.lap.extended(link, next.hops_left)
          }
  }
}

// The walk starts a new line and a new lap from here, on the first turn from the target.
pub spec fn becomes_stand_in(
  here: Point,
  kept: [Point],
  target: Point,
  walk: Walk,
  decision: Decision,
) -> Bool {
  :forward(to, next) = decision else return false
  moved = next.walk else return false
  is_first_turn(here, kept, target, to)
    and moved.stand_in == here
    and moved.entered_at == geometry.start_of_line
    and moved.lap == Lap.new(Link { from: here, to }, next.hops_left)
    and moved.is_second_round == walk.is_second_round
}

// The walk starts a new lap, on the first turn after the exit that's nearest the target.
pub spec fn takes_farthest_exit(
  here: Point,
  kept: [Point],
  target: Point,
  walk: Walk,
  decision: Decision,
) -> Bool {
  :forward(to, next) = decision else return false
  moved = next.walk else return false
  moved.lap == Lap.new(Link { from: here, to }, next.hops_left)
    and moved.is_second_round == walk.is_second_round
    and moved.stand_in == walk.stand_in
    and has_no_exit_beyond(moved.entered_at, here, kept, target, walk)
    and any end in kept {
      exit_at(here, end, target, walk) == moved.entered_at and is_first_turn(here, kept, end, to)
    }
}

pub spec fn has_no_exit_beyond(
  limit: Crossing,
  here: Point,
  ends: [Point],
  target: Point,
  walk: Walk,
) -> Bool {
  every end in ends {
    if exit_at(here, end, target, walk) is some(place) { not place.is_beyond(limit) }
  }
}

spec fn is_farthest_exit(
  found: Entrance?,
  here: Point,
  ends: [Point],
  target: Point,
  walk: Walk,
) -> Bool {
  if found is some(entrance) {
    ends.has(entrance.toward)
      and exit_at(here, entrance.toward, target, walk) == entrance.at
      and has_no_exit_beyond(entrance.at, here, ends, target, walk)
  } else {
    every end in ends { exit_at(here, end, target, walk) is none }
  }
}
