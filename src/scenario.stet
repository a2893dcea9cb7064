// Everything that a run is given.
import ./aims { Aim }
import ./faults { Faults }
import ./geometry { Point }
import ./schedule { Tick }

pub type Positive = Int where it >= 1

pub data Scenario {
  names: Map<Point, Text>,  // There's an entry for each radio.
  range: Positive,
  beacon_interval: Positive = 10,
  hop_limit: Size = 255,
  holds_packets: Bool = false,  // Whether a radio that knows no neighbor waits until it learns one.
  faults: Faults = Faults.new([], []),
  sends: List<Send> = [],
}

pub data Send { source: Point, target: Point, aim: Aim = :exact, at: Tick }

// Whether `other` is another radio on the map, within range of `here`.
pub spec fn Scenario.is_neighbor(self, here: Point, other: Point) -> Bool {
  @names.has(other) and other != here and geometry.is_within(here, other, @range)
}

// Whether `other` is a neighbor that no fault in the script can hide from `here`, even if `here`
// itself crashes.
pub spec fn Scenario.is_dependable(self, here: Point, other: Point) -> Bool {
  @is_neighbor(here, other)
    and not @faults.ever_crashes(other)
    and not @faults.ever_loses_beacons(other, here)
}

// Whether a beacon from `other` at this tick gets to `here`.
pub spec fn Scenario.carries_beacon(self, here: Point, other: Point, sent_at: Int) -> Bool {
  @is_neighbor(here, other)
    and 0 <= sent_at <= Int.max_value()
    and @faults.is_up(other, sent_at)
    and not @faults.is_beacon_lost(other, here, sent_at)
}

// Whether a regular beacon gets to `here` at this tick.
pub spec fn Scenario.has_beacon(self, here: Point, tick: Int) -> Bool {
  tick % @beacon_interval == 0 and any other: Point { @carries_beacon(here, other, tick) }
}

// Whether a radio that knows no neighbor stays that way through this tick, and stays up.
pub spec fn Scenario.is_quiet(self, here: Point, tick: Int) -> Bool {
  0 <= tick <= Int.max_value() and @faults.is_up(here, tick) and not @has_beacon(here, tick)
}

// Whether `until` is the first tick after `from` at which the radio hears a beacon or is down.
pub spec fn Scenario.waits_until(self, here: Point, from: Int, until: Int) -> Bool {
  from < until and not @is_quiet(here, until) and every tick: Int {
    if from < tick < until { @is_quiet(here, tick) }
  }
}

pub spec fn Scenario.waits_forever(self, here: Point, from: Int) -> Bool {
  every tick: Int {
    if from < tick { @is_quiet(here, tick) }
  }
}

// Whether `here` has heard `other` as it started, or by a regular beacon since.
pub spec fn Scenario.is_heard_since(self, here: Point, other: Point, start: Int, now: Int) -> Bool {
  any tick in start..=now {
    (tick == start or tick % @beacon_interval == 0) and @carries_beacon(here, other, tick)
  }
}

// Whether `other` answered `here` at `start` and has been up since, all in one period.
pub spec fn Scenario.answer_stands(self, here: Point, other: Point, start: Int, now: Int) -> Bool {
  @carries_beacon(here, other, start)
    and now / @beacon_interval <= start / @beacon_interval
    and every tick in start..=now { @faults.is_up(other, tick) }
}

// The name of the radio at a position, or the coordinates if there's none.
pub fn Scenario.name(self, position: Point) -> Text {
  @names.get(position) else "({position.x}, {position.y})"
}
