// The simulated air between the radios. It carries their beacons, and applies the script's faults.
//
// A radio's table only matters when it has a packet to pass on, so its beacons are delivered just
// before that. Idle radios and idle ticks then cost nothing.
//
// A radio asks for beacons as it restarts. The answers stand in for the present period's beacons,
// so it keeps them until it has missed the next three.
import ./coverage { Coverage }
import ./forecast { Forecast }
import ./forwarding { Packet }
import ./geometry { Point }
import ./radio { Handling, Period, Radio }
import ./scenario { Scenario }

type Station { radio: Radio, started_at: Int, next_period: Period }

pub type Network {
  pub readonly scenario: read Scenario,
  coverage: Coverage,
  stations: Map<Point, Station>,
  forecast: Forecast?,                                 // It's only made if radios hold packets.
  pub readonly clock: ProofOnly<Int> = proof_only(0),  // The tick of the latest packet.
}
  claim every position, station in @stations { station.radio.position == position }
  claim covers(@coverage, @scenario)
  claim every _, station in @stations { knows_only_neighbors(station.radio, @scenario) }
  claim every _, station in @stations { knows_dependable_neighbors(station.radio, @scenario) }
  claim every _, station in @stations { station.has_asked(@scenario) }
  claim every _, station in @stations { station.knows_nothing_older(@scenario, @clock) }
  claim every _, station in @stations { station.knows_all_who_answered(@scenario, @clock) }
  claim @clock >= 0
  claim every _, station in @stations { station.knows_latest_period(@scenario, @clock) }
  claim if @forecast is some(made) { identical(made.scenario, @scenario) }
  claim (@forecast is not none) == @scenario.holds_packets

spec fn covers(coverage: Coverage, scenario: Scenario) -> Bool {
  coverage.range == scenario.range
    and every point: Point { coverage.has(point) == scenario.names.has(point) }
}

spec fn knows_only_neighbors(listener: Radio, scenario: Scenario) -> Bool {
  every other: Point {
    if listener.knows(other) { scenario.is_neighbor(listener.position, other) }
  }
}

spec fn knows_dependable_neighbors(listener: Radio, scenario: Scenario) -> Bool {
  every other: Point {
    if scenario.is_dependable(listener.position, other) { listener.knows(other) }
  }
}

// Whether the radio gets a beacon from `other` in this period, either the regular one or an answer.
spec fn Station.hears(self, other: Point, period: Int, scenario: Scenario) -> Bool {
  regular = period * scenario.beacon_interval
  sent_at = if regular < @started_at { @started_at } else { regular }
  scenario.carries_beacon(@radio.position, other, sent_at)
}

spec fn Station.has_asked(self, scenario: Scenario) -> Bool {
  @next_period > @started_at / scenario.beacon_interval
}

spec fn Station.knows_nothing_older(self, scenario: Scenario, now: Int) -> Bool {
  every other: Point {
    if @radio.knows(other) {
      scenario.is_heard_since(@radio.position, other, @started_at, now)
    }
  }
}

spec fn Station.knows_all_who_answered(self, scenario: Scenario, now: Int) -> Bool {
  every other: Point {
    if scenario.answer_stands(@radio.position, other, @started_at, now) { @radio.knows(other) }
  }
}

// The radio has had no beacons from the future, and knows those that it has had at this very tick.
spec fn Station.knows_latest_period(self, scenario: Scenario, now: Int) -> Bool {
  opaque

  latest = now / scenario.beacon_interval
  @next_period <= latest + 1
    and if @next_period > latest and now % scenario.beacon_interval == 0 {
      every other: Point {
        if scenario.carries_beacon(@radio.position, other, now) { @radio.knows(other) }
      }
    }
}

// Whether the radio at `here` has `other` in its table.
pub spec fn Network.knows(self, here: Point, other: Point) -> Bool {
  @stations.get(here) is some(station) and station.radio.knows(other)
}

pub fn Network.new(scenario: Scenario) -> Network {
  Network {
    scenario,
    coverage: Coverage.new(scenario.names.keys(), scenario.range),
    stations: Map(),
    forecast: if scenario.holds_packets { Forecast(scenario) } else { none },
  }
}

// Has the radio at `here` handle a packet, or returns none if it's down. Calls have to come in the
// order of time.
pub fn Network.hand_to(edit self, here: Point, packet: Packet, now: Int) -> Handling? {
  proved require packet.walk?.came_from != here, now >= 0, now >= @clock
  claim identical(@scenario, old @scenario) and @clock == now
  claim (result is none) == not @scenario.faults.is_up(here, now)
  claim if result is some(handling) { handling.is_fair(here, packet) }
  claim if result is some(handling) and handling.decision is :forward(to, _) {
    @scenario.is_neighbor(here, to) and @scenario.faults.is_up(to, now)
  }

  claim if result is some(handling) {
    every other in handling.silent {
      @scenario.is_neighbor(here, other) and not @scenario.faults.is_up(other, now)
    }
  }

  claim if result is some(handling) {
    every other: Point {
      if @scenario.is_dependable(here, other) { handling.considers(other, here, packet) }
    }
  }

  // A radio only says that it knows no neighbor if its table is empty, and never as a beacon
  // arrives.
  claim if result is some(handling) and handling.decision is :drop(:no_neighbors) {
    not @scenario.has_beacon(here, now) and every other: Point { not @knows(here, other) }
  }

  // A radio that routes a packet knows nothing from before its crash, and everyone who answered as
  // it restarted. At the tick of the restart, that's just the radios whose beacons reach it then.
  claim if result is not none and forwarding.needs_table(here, packet) {
    start = @scenario.faults.started_at(here, now)
    every other: Point {
      (if @knows(here, other) { @scenario.is_heard_since(here, other, start, now) })
        and (if @scenario.answer_stands(here, other, start, now) { @knows(here, other) })
        and if now == start {
          @knows(here, other) == @scenario.carries_beacon(here, other, now)
        }
    }
  }

  claim if result is some(handling) {
    start = @scenario.faults.started_at(here, now)
    every other in handling.silent { @scenario.is_heard_since(here, other, start, now) }
  }

  // A later tick with beacons is in a period that no radio has had yet.
  prove every _, known in @stations { known.knows_latest_period(@scenario, now) }

  @clock = proof_only(now)
  faults = @scenario.faults
  if not faults.is_up(here, now) { return none }

  // A packet that goes no farther seldom needs a table, so a busy sink's restarts cost nothing.
  if not forwarding.needs_table(here, packet) {
    return Handling { decision: forwarding.decide(here, [], packet), silent: [] }
  }

  // A crash wipes a radio's table.
  started_at = faults.started_at(here, now)
  first_period = started_at / @scenario.beacon_interval
  blank = Station { radio: Radio.new(here), started_at, next_period: first_period }
  edit station = @stations.get_or_insert(here, blank)
  if station.started_at != started_at { station = blank }

  prove station.knows_latest_period(@scenario, now)
  station.catch_up(@scenario, @coverage, now)
  prove station.next_period > now / @scenario.beacon_interval
  station.radio.handle(packet, to => faults.is_up(to, now))
}

// How long a working radio that knows no neighbor keeps a packet: until it learns one, or crashes.
// This is none if radios don't hold packets. It's also none if neither ever happens, because every
// packet has to end.
pub fn Network.end_of_wait(edit self, here: Point, now: Int) -> Int? {
  proved require now >= 0, @scenario.faults.is_up(here, now)
  claim identical(self, Network { ..old self, forecast: @forecast })
  claim if result is some(until) {
    @scenario.holds_packets and @scenario.waits_until(here, now, until)
  }

  claim if result is none and @scenario.holds_packets { @scenario.waits_forever(here, now) }

  edit forecast = @forecast else return none
  beacon = forecast.next_beacon(here, now, @coverage)
  crash = @scenario.faults.next_crash(here, now) else return beacon
  min(beacon else crash, crash)
}

// Delivers the beacons that the radio hasn't had yet, apart from any that it would have forgotten.
fn Station.catch_up(edit self, scenario: Scenario, coverage: Coverage, now: Int) {
  proved require covers(coverage, scenario), knows_only_neighbors(@radio, scenario)
  proved require 0 <= @started_at <= now
  claim @radio.position == old @radio.position and knows_only_neighbors(@radio, scenario)
  claim if old @next_period <= now / scenario.beacon_interval
      or knows_dependable_neighbors(old @radio, scenario) {
    knows_dependable_neighbors(@radio, scenario)
  }

  claim @started_at == old @started_at and @has_asked(scenario)
  claim if (old self).knows_nothing_older(scenario, now) { @knows_nothing_older(scenario, now) }
  claim if not (old self).has_asked(scenario) or (old self).knows_all_who_answered(scenario, now) {
    @knows_all_who_answered(scenario, now)
  }

  claim if (old self).knows_latest_period(scenario, now) { @knows_latest_period(scenario, now) }

  // It learns every neighbor whose latest beacon got through, and none whose last three didn't.
  claim every other: Point {
    last_period = now / scenario.beacon_interval
    if old @next_period <= last_period and @hears(other, last_period, scenario) {
      @radio.knows(other)
    } else if @radio.knows(other) and not (old @radio).knows(other) {
      any period in max(old @next_period, last_period - 2)..=last_period {
        @hears(other, period, scenario)
      }
    }
  }

  latest = now / scenario.beacon_interval
  if latest < @next_period { return }

  here = @radio.position
  senders = coverage.around(here)
  earliest = max(@next_period, latest - radio.patience + 1)
  for period in earliest..=latest {
    invariant every other: Point {
      if @radio.knows(other) and not (old @radio).knows(other) {
        any past in earliest..=latest { @hears(other, past, scenario) }
      }
    }

    // If the period's beacons went out before the radio restarted, it hears the answers instead.
    sent_at = max(period * scenario.beacon_interval, @started_at)
    heard = senders.filter(sender => {
      scenario.faults.is_up(sender, sent_at)
        and not scenario.faults.is_beacon_lost(sender, here, sent_at)
    })

    prove every sender in heard { @hears(sender, period, scenario) }
    @radio.hear(period, heard)
  }

  @next_period = latest + 1
}
