// Why a station's claim outlasts a tick: a later tick with beacons is in a round that it hasn't
// had.
part of network

proof fn latest_round_stays_known(station: Station, scenario: Scenario, earlier: Int, now: Int) {
  require 0 <= earlier <= now, station.knows_latest_round(scenario, earlier)
  claim station.knows_latest_round(scenario, now)

  interval = scenario.beacon_interval
  prove earlier / interval <= now / interval
  prove if earlier < now and now % interval == 0 { earlier / interval < now / interval }
}
