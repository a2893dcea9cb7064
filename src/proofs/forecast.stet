// Why it's enough to list the beacons that follow the end of a fault.
part of forecast

spec fn is_sent(scenario: Scenario, sender: Point, tick: Int) -> Bool {
  0 <= tick <= Int.max_value()
    and tick % scenario.beacon_interval == 0
    and scenario.faults.is_on_air(sender, tick)
}

spec fn is_heard(scenario: Scenario, sender: Point, listener: Point, tick: Int) -> Bool {
  is_sent(scenario, sender, tick) and not scenario.faults.has_loss(sender, listener, tick)
}

// After any tick when the sender is off the air, the list has the next beacon that it sends.
spec fn lists_air(ticks: [Int], scenario: Scenario, sender: Point) -> Bool {
  ticks.is_sorted()
    and (every tick in ticks { is_sent(scenario, sender, tick) })
    and every missed: Int {
      every sent: Int {
        if 0 <= missed < sent
            and not scenario.faults.is_on_air(sender, missed)
            and is_sent(scenario, sender, sent) {
          any tick in ticks { missed < tick <= sent }
        }
      }
    }
}

// After any tick of a loss between the two, the list has the next beacon that's heard.
spec fn lists_link(ticks: [Int], scenario: Scenario, sender: Point, listener: Point) -> Bool {
  ticks.is_sorted()
    and (every tick in ticks { is_heard(scenario, sender, listener, tick) })
    and every missed: Int {
      every heard: Int {
        if 0 <= missed < heard
            and scenario.faults.has_loss(sender, listener, missed)
            and is_heard(scenario, sender, listener, heard) {
          any tick in ticks { missed < tick <= heard }
        }
      }
    }
}

// If the link stays clear from `end` until a beacon is sent, one of the ticks is in between.
spec fn covers_end(
  ticks: [Int],
  scenario: Scenario,
  sender: Point,
  listener: Point,
  end: Int,
) -> Bool {
  every sent: Int {
    if end <= sent
        and is_sent(scenario, sender, sent)
        and scenario.faults.clear_since(sender, listener, sent) == end
        and not scenario.faults.has_loss(sender, listener, sent) {
      any tick in ticks { end <= tick <= sent }
    }
  }
}
