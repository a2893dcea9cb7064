// The simulated air between the radios. It carries their beacons, and applies the script's faults.
//
// A radio's table only matters when it holds a packet, so its beacons are delivered just before
// that. Idle radios and idle ticks then cost nothing.
import ./coverage { Coverage }
import ./forwarding { Packet }
import ./geometry { Point }
import ./radio { Handling, Radio, Round }
import ./scenario { Scenario }

type Station { radio: Radio, started_at: Int, next_round: Round }

pub type Network { scenario: read Scenario, coverage: Coverage, stations: Map<Point, Station> }
  claim every position, station in @stations { station.radio.position == position }

pub fn Network.new(scenario: Scenario) -> Network {
  Network {
    scenario,
    coverage: Coverage.new(scenario.names.keys(), scenario.range),
    stations: Map(),
  }
}

// Has the radio at `here` handle a packet, or returns none if it's down. Calls have to come in the
// order of time.
pub fn Network.hand_to(edit self, here: Point, packet: Packet, now: Int) -> Handling? {
  claim if result is some(handling) { handling.is_fair(here, packet) }

  faults = @scenario.faults
  if not faults.is_up(here, now) { return none }

  // A crash wipes a radio's table.
  started_at = faults.started_at(here, now)
  first_round = started_at.ceil_div(@scenario.beacon_interval)
  blank = Station { radio: Radio.new(here), started_at, next_round: first_round }
  edit station = @stations.get_or_insert(here, blank)
  if station.started_at != started_at { station = blank }

  station.catch_up(@scenario, @coverage, now)
  station.radio.handle(packet, to => faults.is_up(to, now))
}

// Delivers the beacons that the radio hasn't had yet, apart from any that it would have forgotten.
fn Station.catch_up(edit self, scenario: Scenario, coverage: Coverage, now: Int) {
  latest = now / scenario.beacon_interval
  if latest < @next_round { return }

  here = @radio.position
  senders = coverage.around(here)
  for round in max(@next_round, latest - radio.patience + 1)..=latest {
    sent_at = round * scenario.beacon_interval
    heard = senders.filter(sender => {
      scenario.faults.is_up(sender, sent_at)
        and not scenario.faults.is_beacon_lost(sender, here, sent_at)
    })

    @radio.hear(round, heard)
  }

  @next_round = latest + 1
}
