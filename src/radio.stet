// One radio. It has a table of the neighbors whose beacons it has heard lately, and that's all
// that its decisions go by. To save time, it also remembers which links that table has it keep.
//
// Its rules are here, and the shortcuts that make them quick among many neighbors are in a part.
part shortcuts

import ./forwarding { Decision, Packet }
import ./geometry { Point, is_closer }
import ./links

// A neighbor is forgotten once this many of its beacons in a row have been missed.
pub const patience = 3

// The time from one tick of regular beacons to the next. Periods are numbered from 0.
pub type Period = Int where it >= 0

pub type Radio {
  pub readonly position: Point,
  last_heard: Map<Point, Period>,
  // Its kept links, once a walk has needed them, until the table changes.
  kept: List<Point>? = none,
}
  claim not @last_heard.has(@position)
  claim if @kept is some(ends) { ends == links.kept(@position, @last_heard.keys()) }
  claim if @kept is some(ends) { ends.is_empty() == @last_heard.is_empty() }

// What became of a packet, and the neighbors that were tried first and didn't answer.
pub data Handling { decision: Decision, silent: List<Point> }

pub spec fn Handling.is_fair(self, here: Point, packet: Packet) -> Bool {
  has_arrived = forwarding.has_arrived(here, packet)
  match @decision {
    :deliver => {
      has_arrived or (forwarding.is_best(here, packet) and packet.walk?.lap.first_link.from == here)
    }
    :forward(to, next) => not has_arrived and forwarding.is_fair_hop(here, packet, to, next)
    :drop(:out_of_hops) => not has_arrived and packet.hops_left == 0
    :drop(:no_neighbors) => not has_arrived and packet.hops_left > 0
    :drop(:boundary_walked | :circling) => {
      not has_arrived
        and packet.hops_left > 0
        and not forwarding.is_free(here, packet)
        and packet.walk is some(walk)
        and (walk.lap.first_link.from == here or walk.lap.checkpoint.from == here)
        and (@decision is :drop(:boundary_walked) or walk.stand_in is not none)
    }
  }
}

// Given this neighbor, the radio doesn't say that it has none, doesn't get stuck if it's closer,
// and doesn't pick a worse one outside a walk.
pub spec fn Handling.considers(self, neighbor: Point, here: Point, packet: Packet) -> Bool {
  match @decision {
    :deliver => true
    :drop(failure) => failure != :no_neighbors
    :forward(to, next) if next.walk is none => forwarding.is_preferred(to, neighbor, packet.target)
    :forward(_, _) =>
      not (forwarding.is_free(here, packet) and is_closer(neighbor, here, packet.target))
  }
}

pub fn Radio.new(position: Point) -> Radio { Radio { position, last_heard: Map() } }

pub fn Radio.neighbors(self) -> List<Point> { @last_heard.keys() }

pub spec fn Radio.knows(self, other: Point) -> Bool { @last_heard.has(other) }

// Takes in a period's beacons, which arrived from these positions.
pub fn Radio.hear(edit self, period: Period, beacons: [Point]) {
  proved require not beacons.has(@position)
  claim @position == old @position

  // It learns just the radios that it heard, and forgets just those that it has missed three times.
  claim every other: Point {
    @last_heard.get(other)
      == if beacons.has(other) {
        some(period)
      } else if (old @last_heard).get(other) is some(heard) and period - heard < 3 {
        some(heard)
      } else {
        none
      }
  }

  @kept = none
  for index, position in beacons {
    invariant every other: Point {
      @last_heard.get(other)
        == if beacons[..index].has(other) { some(period) } else { (old @last_heard).get(other) }
    }

    @last_heard[position] = period
  }

  @last_heard.retain((_, heard) => period - heard < patience)
}

// A neighbor that doesn't answer is forgotten at once, and the radio decides again without it.
pub fn Radio.handle(edit self, packet: Packet, answers: fn(Point) -> Bool) -> Handling {
  proved require packet.walk?.came_from != @position
  claim terminates
  claim @position == old @position
  claim result.is_fair(@position, packet)

  // The decision is the one for the table that's left, so all of decide's claims hold for it.
  claim result.decision == forwarding.decide(@position, @neighbors(), packet)
  claim if result.decision is :forward(to, _) { @knows(to) and answers(to) }

  // The table loses just the neighbors that are reported as silent, and they were.
  claim every other: Point {
    @knows(other) == ((old self).knows(other) and not result.silent.has(other))
  }

  claim every other in result.silent { (old self).knows(other) and not answers(other) }

  claim if result.decision is :drop(:no_neighbors) {
    every other: Point { not @knows(other) }
  }

  // No neighbor that would have answered is overlooked.
  claim every other: Point {
    if (old self).knows(other) and answers(other) { result.considers(other, @position, packet) }
  }

  var silent = List<Point>(), tries = Tries {}
  loop {
    decreases @last_heard.size
    invariant @has_lost_just(silent, old self)
    invariant every other in silent { not answers(other) }

    decision = @decide(packet)
    :forward(to, _) = decision else return Handling { decision, silent }
    if answers(to) { return Handling { decision, silent } }

    lost = tries.unanswered_from(to, self, packet, answers)
    @forget(lost)
    silent.extend(lost)
  }
}

spec fn Radio.has_lost_just(self, lost: [Point], before: Radio) -> Bool {
  (every other in lost { before.knows(other) }) and every other: Point {
    @knows(other) == (before.knows(other) and not lost.has(other))
  }
}

fn Radio.forget(edit self, lost: [Point]) {
  claim @position == old @position
  claim every other: Point {
    @knows(other) == ((old self).knows(other) and not lost.has(other))
  }

  claim if any other in lost { (old self).knows(other) } { @last_heard.size < old @last_heard.size }

  @kept = none
  for other in lost { _ = @last_heard.swap_remove(other) }
}
