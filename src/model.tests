// A slow, plain version of the rules in README.md and NOTES.md for what a radio does with a packet.
// It calls none of the program's code. It measures angles and crossings in floats, which are a fair
// judge on a small map, and a packet remembers every link that it has walked.
import math { tau }
import ./forwarding { Failure }
import ./geometry { Point }
import ./maps { squared_distance }

pub data Detour {
  stuck_at: Point,
  stand_ins: List<Point> = [],       // The first is where the packet started again.
  changes: Int = 0,                  // How often it has changed boundary.
  entered_at: F64 = 0.0,             // The fraction of the way along the line to the target.
  links: List<(Point, Point)> = [],  // Those walked on the current boundary.
  holders: List<Point> = [],         // Those that have passed the packet on, on any boundary.
  round: Int = 1,
}

pub type Move = pass(to: Point, Detour?) | keep | give_up(Failure)

// Of radios that are equally near, the one with the smaller x, and then the smaller y.
pub fn nearest(radios: [Point], target: Point) -> Point {
  from_west = radios.sorted_by(other => other.y).sorted_by(other => other.x)
  from_west.sorted_by(other => squared_distance(other, target))[0]
}

// What a radio that isn't at the target would do with a packet for the nearest one, given a hop.
pub fn next_move_near(here: Point, known: [Point], target: Point, detour: Detour?) -> Move {
  plain = next_move(here, known, target, detour)
  current = detour else return plain
  if squared_distance(here, target) < squared_distance(current.stuck_at, target) { return plain }

  is_best = nearest(current.holders + [here], target) == here
  if current.round == 2 {
    return if is_best { :keep } else { plain }
  }

  if plain != :give_up(:boundary_walked) { return plain }
  if is_best { return :keep }

  first = current.links[0]
  :pass(first.1, Detour { ..current, links: [first], holders: current.holders + [here], round: 2 })
}

// The packet isn't at its target, and has hops left.
pub fn next_move(here: Point, known: [Point], target: Point, detour: Detour?) -> Move {
  if known.is_empty() { return :give_up(:no_neighbors) }

  distance = squared_distance(here, target)
  if detour is some(current) and distance >= squared_distance(current.stuck_at, target) {
    return walk_on(here, kept_ends(here, known), target, current)
  }

  closer = known.filter(other => squared_distance(other, target) < distance)
  if closer.is_empty() {
    return turn(here, kept_ends(here, known), target, Detour { stuck_at: here })
  }

  :pass(nearest(closer, target), none)
}

fn walk_on(here: Point, ends: [Point], target: Point, detour: Detour) -> Move {
  start = detour.stand_ins.last() else detour.stuck_at
  changed = Detour { ..detour, changes: detour.changes + 1 }
  if squared_distance(here, target) < squared_distance(start, target) {
    return stand_in(here, ends, target, changed)
  }

  exits = ends
    .filter(end => squared_distance(end, target) >= squared_distance(start, target))
    .filter_map(end => fraction_cut(start, target, here, end).map(fraction => (end, fraction)))
  if exits.max_by(exit => exit.1) is some((end, fraction)) and fraction > detour.entered_at {
    return turn(here, ends, end, Detour { ..changed, entered_at: fraction, links: [] })
  }

  came_from = detour.links[detour.links.size - 1].0
  link = (here, first_counterclockwise(here, ends, came_from))
  may_start_again = detour.stand_ins.is_empty()
  if link == detour.links[0] {
    begins_elsewhere = detour.changes == 0 and first_counterclockwise(here, ends, target) != link.1
    if may_start_again and begins_elsewhere { return stand_in(here, ends, target, detour) }
    return :give_up(:boundary_walked)
  }

  var watched = 1
  while 2 * watched <= detour.links.size { watched *= 2 }
  if link == detour.links[watched - 1] {
    return if may_start_again { stand_in(here, ends, target, detour) } else { :give_up(:circling) }
  }

  turn(here, ends, came_from, detour)
}

fn stand_in(here: Point, ends: [Point], target: Point, detour: Detour) -> Move {
  stand_ins = detour.stand_ins + [here]
  turn(here, ends, target, Detour { ..detour, stand_ins, entered_at: 0.0, links: [] })
}

fn turn(here: Point, ends: [Point], after: Point, detour: Detour) -> Move {
  to = first_counterclockwise(here, ends, after)
  :pass(to, Detour {
    ..detour,
    links: detour.links + [(here, to)],
    holders: detour.holders + [here],
  })
}

// The neighbor with which a radio would begin a walk.
pub fn first_end(here: Point, known: [Point], target: Point) -> Point {
  first_counterclockwise(here, kept_ends(here, known), target)
}

// By Pythagoras and Thales, this sum tells whether a point is outside a link's circle.
fn kept_ends(here: Point, known: [Point]) -> List<Point> {
  known.filter(end => known.all(other => {
    other == end
      or squared_distance(here, other) + squared_distance(other, end) > squared_distance(here, end)
  }))
}

fn first_counterclockwise(here: Point, ends: [Point], after: Point) -> Point {
  ends.min_by(end => {
    angle = bearing(here, end) - bearing(here, after)
    if angle < 1e-9 { angle + tau } else { angle }
  }) else panic("the shortest link is always kept")
}

fn bearing(from: Point, to: Point) -> F64 { F64(to.y - from.y).atan2(F64(to.x - from.x)) }

// How far along the line from start to target it's cut by a link that leads from its left to its
// right.
fn fraction_cut(start: Point, target: Point, from: Point, to: Point) -> F64? {
  (from_along, from_left) = seen_along(start, target, from)
  (to_along, to_left) = seen_along(start, target, to)
  if from_left <= 0 or to_left >= 0 { return none }

  // There's only one division, so equal fractions come out equal.
  fraction = F64(to_along * from_left - from_along * to_left)
    / F64((from_left - to_left) * squared_distance(start, target))
  if 0.0 < fraction < 1.0 { fraction } else { none }
}

// How far ahead and how far left a point is, looking from start to target, times the line's length.
fn seen_along(start: Point, target: Point, point: Point) -> (Int, Int) {
  (east, north) = (target.x - start.x, target.y - start.y)
  (x, y) = (point.x - start.x, point.y - start.y)
  (x * east + y * north, y * east - x * north)
}
