// When a radio will next hear a regular beacon, found without stepping through ticks or faults.
//
// Beacons that are missed can only come back just after a fault has ended. So the ticks at which
// they do are listed once, and each question is a search in those lists.
part proofs/forecast

import ./coverage { Coverage }
import ./geometry { Point }
import ./scenario { Scenario }

// No beacon gets to a radio after `from`, until the one at `until`, if there is one.
data Lull { from: Int, until: Int? }

pub type Forecast {
  pub readonly scenario: read Scenario,

  // Regular beacons that a sender gets out after a fault of its own. All its listeners share these.
  back_on_air: Map<Point, List<Int>>,

  // Those that get from a sender to a listener after a loss between just those two.
  back_on_link: Map<(Point, Point), List<Int>>,

  // Each radio's latest answer, so that all the packets that wait there share one search.
  lulls: Map<Point, Lull> = Map(),
}
  claim every sender, ticks in @back_on_air { lists_air(ticks, @scenario, sender) }
  claim every link, ticks in @back_on_link { lists_link(ticks, @scenario, link.0, link.1) }
  claim every here, lull in @lulls { is_next_beacon(lull.until, @scenario, here, lull.from) }

pub spec fn is_next_beacon(next: Int?, scenario: Scenario, here: Point, now: Int) -> Bool {
  (if next is some(tick) { now < tick and scenario.has_beacon(here, tick) }) and every tick: Int {
    if now < tick and scenario.has_beacon(here, tick) { next is some(first) and first <= tick }
  }
}

pub fn Forecast.new(scenario: Scenario) -> Forecast {
  claim identical(result.scenario, scenario)

  var back_on_air = Map<Point, List<Int>>(), back_on_link = Map<(Point, Point), List<Int>>()
  for sender, _ in scenario.names { back_on_air[sender] = air_comebacks(scenario, sender) }
  for (sender, listener) in scenario.faults.lossy_links() {
    back_on_link[(sender, listener)] =
      link_comebacks(scenario, sender, listener, back_on_air[sender])
  }

  Forecast { scenario, back_on_air, back_on_link }
}

fn air_comebacks(scenario: Scenario, sender: Point) -> List<Int> {
  claim lists_air(result, scenario, sender)

  faults = scenario.faults
  due = faults.off_air_ends(sender).map(end => end.round_up(scenario.beacon_interval))
  due.filter(tick => faults.is_on_air(sender, tick)).sorted()
}

fn link_comebacks(
  scenario: Scenario,
  sender: Point,
  listener: Point,
  back_on_air: [Int],
) -> List<Int> {
  proved require lists_air(back_on_air, scenario, sender)
  claim lists_link(result, scenario, sender, listener)

  var ticks = List<Int>()
  ends = scenario.faults.loss_ends(sender, listener)
  for index, end in ends {
    invariant every tick in ticks { is_heard(scenario, sender, listener, tick) }
    invariant every past in ends[..index] { covers_end(ticks, scenario, sender, listener, past) }

    tick = first_sent(scenario, sender, end, back_on_air) else continue
    if not scenario.faults.has_loss(sender, listener, tick) { ticks.push(tick) }
  }

  ticks.sorted()
}

// The first tick after `now` at which a regular beacon gets to `here`, if one ever does.
pub fn Forecast.next_beacon(edit self, here: Point, now: Int, coverage: Coverage) -> Int? {
  proved require now >= 0
  proved require every other: Point {
    coverage.reaches(here, other) == @scenario.is_neighbor(here, other)
  }

  claim identical(@scenario, old @scenario)
  claim is_next_beacon(result, @scenario, here, now)

  if @lulls.get(here) is some(lull) and lull.has(now) { return lull.until }

  var until: Int? = none
  senders = coverage.around(here)
  for index, sender in senders {
    invariant if until is some(tick) { now < tick and @scenario.has_beacon(here, tick) }
    invariant every other in senders[..index] {
      every tick: Int {
        if now < tick and is_heard(@scenario, other, here, tick) {
          until is some(first) and first <= tick
        }
      }
    }

    heard = @first_heard(sender, here, now + 1) else continue
    prove @scenario.carries_beacon(here, sender, heard)
    until = min(until else heard, heard)
  }

  @lulls[here] = Lull { from: now, until }
  until
}

fn Lull.has(self, now: Int) -> Bool { @from <= now and not (@until is some(end) and end <= now) }

// The tick of the sender's first regular beacon, from `start` on, that gets to a listener in range.
fn Forecast.first_heard(self, sender: Point, listener: Point, start: Int) -> Int? {
  proved require start >= 0
  claim if result is some(tick) {
    start <= tick and is_heard(@scenario, sender, listener, tick)
  }

  claim every tick: Int {
    if start <= tick and is_heard(@scenario, sender, listener, tick) {
      result is some(first) and first <= tick
    }
  }

  sent = try first_sent(@scenario, sender, start, @back_on_air[sender])
  if not @scenario.faults.has_loss(sender, listener, sent) { return sent }
  first_after(@back_on_link[(sender, listener)], sent)
}

// The tick of its first regular beacon, from `start` on, that it's on the air for.
fn first_sent(scenario: Scenario, sender: Point, start: Int, back_on_air: [Int]) -> Int? {
  proved require start >= 0, lists_air(back_on_air, scenario, sender)
  claim if result is some(tick) { start <= tick and is_sent(scenario, sender, tick) }
  claim every tick: Int {
    if start <= tick and is_sent(scenario, sender, tick) { result is some(first) and first <= tick }
  }

  due = start.round_up(scenario.beacon_interval)
  if scenario.faults.is_on_air(sender, due) { return due }
  first_after(back_on_air, due)
}

fn first_after(ticks: [Int], now: Int) -> Int? {
  proved require ticks.is_sorted()
  claim if result is some(first) { now < first and ticks.has(first) }
  claim every tick in ticks {
    if now < tick { result is some(first) and first <= tick }
  }

  ticks.get(ticks.partition_point(tick => tick <= now))
}
