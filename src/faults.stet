// When radios are down, and which beacons are lost. A radio is known by its position.
import ./geometry { Point }

// Time is counted in ticks from 0. The limit leaves room to add any hop limit.
pub const max_tick = 1_000_000_000_000_000_000
pub type Tick = Int where 0 <= it <= max_tick

// It includes `from` but not `until`, and without `until` it never ends.
pub data Span { from: Tick, until: Tick? = none }

fn Span.has(self, now: Int) -> Bool { @from <= now and not @has_ended(now) }
fn Span.has_ended(self, now: Int) -> Bool { @until is some(end) and end <= now }

pub type Faults {
  outages: Map<Point, List<Span>>,
  // By sender and listener, where none is every listener.
  losses: Map<(Point, Point?), List<Span>>,
}

pub fn Faults.new() -> Faults {
  claim every radio: Point {
    every now: Int { result.is_up(radio, now) }
  }

  Faults { outages: Map(), losses: Map() }
}

pub fn Faults.crash(edit self, radio: Point, span: Span) {
  // It takes that radio down for just that span, whatever other crashes there are.
  claim every other: Point {
    every now: Int {
      is_hit = other == radio and span.from <= now and not (span.until is some(end) and end <= now)
      @is_up(other, now) == ((old self).is_up(other, now) and not is_hit)
    }
  }

  @outages.get_or_insert(radio, []).push(span)
}

pub fn Faults.lose_beacons(edit self, sender: Point, listener: Point?, span: Span) {
  @losses.get_or_insert((sender, listener), []).push(span)
}

pub fn Faults.is_up(self, radio: Point, now: Int) -> Bool {
  spans = @outages.get(radio) else return true
  not spans.any(span => span.has(now))
}

pub spec fn Faults.ever_crashes(self, radio: Point) -> Bool { @outages.has(radio) }

// When a radio that's up now last started.
pub fn Faults.started_at(self, radio: Point, now: Int) -> Int {
  spans = @outages.get(radio) else return 0
  spans.filter(span => span.has_ended(now)).filter_map(span => span.until).max() else 0
}

// In rising order.
pub fn Faults.crash_and_restart_ticks(self) -> List<Int> {
  var ticks = List<Int>()
  for _, spans in @outages {
    for span in spans {
      ticks.push(span.from)
      if span.until is some(end) { ticks.push(end) }
    }
  }

  ticks.sorted()
}

pub fn Faults.is_beacon_lost(self, sender: Point, listener: Point, now: Int) -> Bool {
  @has_loss(sender, listener, now) or @has_loss(sender, none, now)
}

pub spec fn Faults.ever_loses_beacons(self, sender: Point, listener: Point) -> Bool {
  @losses.has((sender, some(listener))) or @losses.has((sender, none))
}

fn Faults.has_loss(self, sender: Point, listener: Point?, now: Int) -> Bool {
  spans = @losses.get((sender, listener)) else return false
  spans.any(span => span.has(now))
}
