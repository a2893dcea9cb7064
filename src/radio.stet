// One radio. All that it stores is a table of the neighbors whose beacons it has heard lately.
import ./forwarding { Decision, Packet }
import ./geometry { Point }

// A neighbor is forgotten once this many of its beacons in a row have been missed.
pub const patience = 3

// Beacons go out in rounds, which are numbered from 0.
pub type Round = Int where it >= 0

pub type Radio { pub readonly position: Point, last_heard: Map<Point, Round> }

// What became of a packet, and the neighbors that were tried first and didn't answer.
pub data Handling { decision: Decision, silent: List<Point> }

pub spec fn Handling.is_fair(self, here: Point, packet: Packet) -> Bool {
  match @decision {
    :deliver => here == packet.target
    :forward(to, next) => forwarding.is_fair_hop(here, packet, to, next)
    :drop(_) => here != packet.target
  }
}

pub fn Radio.new(position: Point) -> Radio { Radio { position, last_heard: Map() } }

pub fn Radio.neighbors(self) -> List<Point> { @last_heard.keys() }

// Ends a round, in which beacons arrived from these positions.
pub fn Radio.hear(edit self, round: Round, beacons: [Point]) {
  for position in beacons { @last_heard[position] = round }
  @last_heard.retain((_, heard) => round - heard < patience)
}

// A neighbor that doesn't answer is forgotten at once, and the radio decides again without it.
pub fn Radio.handle(edit self, packet: Packet, answers: fn(Point) -> Bool) -> Handling {
  claim terminates
  claim @position == old @position
  claim result.is_fair(@position, packet)

  var silent = List<Point>()
  loop {
    decreases @last_heard.size

    decision = forwarding.decide(@position, @neighbors(), packet)
    if decision is :forward(to, _) and not answers(to) {
      _ = @last_heard.swap_remove(to)
      silent.push(to)
    } else {
      return Handling { decision, silent }
    }
  }
}
