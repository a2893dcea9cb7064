// Why one pass over a radio's links finds the first turn and the farthest crossing.
part of forwarding

proof fn nothing_precedes(sweep: Sweep, ends: [Point], earlier: Point, first: Point) {
  require sweep.start != sweep.center, earlier != sweep.center, first != sweep.center
  require sweep.meets_before(earlier, first)
  require every end in ends { end != sweep.center and not sweep.meets_before(end, first) }
  claim every end in ends { not sweep.meets_before(end, earlier) } by {
    if sweep.meets_before(end, earlier) { geometry.sweep_is_transitive(sweep, end, earlier, first) }
  }
}

proof fn first_turn_is_unique(here: Point, neighbors: [Point], after: Point) {
  require not neighbors.has(here)

  spec kept = links.kept(here, neighbors)
  claim every a in kept {
    every b in kept {
      if after != here
          and is_first_turn(here, kept, after, a)
          and is_first_turn(here, kept, after, b) {
        a == b
      }
    }
  } by {
    if a != b
        and after != here
        and is_first_turn(here, kept, after, a)
        and is_first_turn(here, kept, after, b) {
      geometry.sweep_has_no_false_ties(Sweep { center: here, start: after }, a, b)
      links.same_direction_blocks(here, a, b)
    }
  }
}

proof fn farther_exit_leads(
  farther: Crossing,
  best: Crossing,
  here: Point,
  ends: [Point],
  target: Point,
  walk: Walk,
) {
  claim if farther.is_beyond(best) and best.is_beyond(walk.entered_at) {
    farther.is_beyond(walk.entered_at)
  }

  claim if farther.is_beyond(best) and has_no_exit_beyond(best, here, ends, target, walk) {
    has_no_exit_beyond(farther, here, ends, target, walk)
  }

  // An exit beyond the farther place would have been beyond the best so far too.
  prove every end in ends {
    if exit_at(here, end, target, walk) is some(place)
        and place.is_beyond(farther)
        and farther.is_beyond(best) {
      place.is_beyond(best)
    }
  } by {
    if exit_at(here, end, target, walk) is some(place) {
      // An exit that's beyond the farther one is beyond the earlier best too.
      geometry.beyond_is_transitive(place, farther, best)
    }
  }
}

// A radio that knows the one where a packet got stuck, or its stand-in, never finds an exit.
pub proof fn exits_need_a_missing_neighbor(
  here: Point,
  neighbors: [Point],
  target: Point,
  walk: Walk,
) {
  require neighbors.has(walk.line_start()), not is_closer(here, walk.line_start(), target)
  claim every end in links.kept(here, neighbors) { exit_at(here, end, target, walk) is none } by {
    if exit_at(here, end, target, walk) is not none {
      links.fence_is_blocked(walk.line_start(), target, here, end)
    }
  }
}
