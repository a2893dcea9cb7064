// When a radio will next hear a regular beacon, found without stepping through ticks or faults.
//
// Beacons that are missed can only come back just after a fault has ended. So the ticks at which
// they do are listed once, and each question is a search in those lists.
import ./coverage { Coverage }
import ./geometry { Point }
import ./scenario { Scenario }

// No beacon gets to a radio after `from`, until the one at `until`, if there is one.
data Lull { from: Int, until: Int? }

pub type Forecast {
  scenario: read Scenario,

  // Regular beacons that a sender gets out after a fault of its own. All its listeners share these.
  back_on_air: Map<Point, List<Int>> = Map(),

  // Those that get from a sender to a listener after a loss between just those two.
  back_on_link: Map<(Point, Point), List<Int>> = Map(),

  // Each radio's latest answer, so that all the packets that wait there share one search.
  lulls: Map<Point, Lull> = Map(),
}

pub fn Forecast.new(scenario: Scenario) -> Forecast {
  faults = scenario.faults
  var forecast = Forecast { scenario }
  for sender, _ in scenario.names {
    rounds = faults.off_air_ends(sender).map(end => end.round_up(scenario.beacon_interval))
    forecast.back_on_air[sender] = rounds.filter(tick => faults.is_on_air(sender, tick)).sorted()
  }

  for (sender, listener) in faults.lossy_links() {
    sent = faults.loss_ends(sender, listener).filter_map(end => forecast.first_sent(sender, end))
    heard = sent.filter(tick => not faults.is_beacon_lost(sender, listener, tick))
    forecast.back_on_link[(sender, listener)] = heard.sorted()
  }

  forecast
}

// The first tick after `now` at which a regular beacon gets to `here`, if one ever does.
pub fn Forecast.next_beacon(edit self, here: Point, now: Int, coverage: Coverage) -> Int? {
  if @lulls.get(here) is some(lull) and lull.has(now) { return lull.until }

  until = coverage.around(here).filter_map(sender => @first_heard(sender, here, now + 1)).min()
  @lulls[here] = Lull { from: now, until }
  until
}

fn Lull.has(self, now: Int) -> Bool { @from <= now and not (@until is some(end) and end <= now) }

// The tick of the sender's first regular beacon, from `start` on, that gets to a listener in range.
fn Forecast.first_heard(self, sender: Point, listener: Point, start: Int) -> Int? {
  sent = try @first_sent(sender, start)
  if not @scenario.faults.is_beacon_lost(sender, listener, sent) { return sent }
  first_from(@back_on_link[(sender, listener)], sent)
}

// The tick of its first regular beacon, from `start` on, that it's on the air for.
fn Forecast.first_sent(self, sender: Point, start: Int) -> Int? {
  due = start.round_up(@scenario.beacon_interval)
  if @scenario.faults.is_on_air(sender, due) { return due }
  first_from(@back_on_air[sender], due)
}

fn first_from(ticks: [Int], start: Int) -> Int? {
  proved require ticks.is_sorted()

  ticks.get(ticks.partition_point(tick => tick < start))
}
